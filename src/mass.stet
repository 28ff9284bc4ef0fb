// Converts volumes and moles to mass.
import json { Json }
import ./refusal { Refusal }
import ./units {
  Amount, Concentration, Density, Grams, Measure, MolarMass, Positive, SignedGrams, one,
}

// A chemical, or a mix of them. A property is only needed if a conversion uses it.
pub data Substance {
  name: Text,
  density: Density? = none,       // g/mL
  molar_mass: MolarMass? = none,  // g/mol
  contains: List<Content> = [],   // These make it a premix.
}

// How much of a material a premix's pure mass has.
pub data Content { name: Text, concentration: Concentration }

pub Substance is Json

internal fn Substance.is_premix(self) -> Bool { not @contains.is_empty() }

// An amount of something, in this measure, has to be turned into a mass.
pub spec data Conversion { name: Text, measure: Measure }

internal spec fn Substance.lacks(self, conversion: Conversion) -> Bool {
  @name == conversion.name and match conversion.measure {
    :mass => false
    :volume => @density is none
    :moles => @molar_mass is none
  }
}

// A premix's concentrations convert its contents, and also the premix itself.
internal spec fn Substance.converts(self, conversion: Conversion) -> Bool {
  any content in @contains {
    conversion == Conversion { name: content.name, measure: content.concentration.scale.solute }
      or conversion == Conversion { name: @name, measure: content.concentration.scale.basis }
  }
}

// The conversion that a refusal says there's no property for, if that's what it's about.
pub spec fn blamed_by(refusal: Refusal) -> Conversion? {
  match refusal {
    :no_density(name) => Conversion { name, measure: :volume }
    :no_molar_mass(name) => Conversion { name, measure: :moles }
    else => none
  }
}

// Returns the grams in one gram, milliliter or mole of a substance. Every conversion asks here.
pub fn grams_per(measure: Measure, substance: Substance) -> Positive {
  claim match measure {
    :mass => succeeds and result == 1
    :volume => if substance.density is some(density) {
      succeeds and result == density
    } else {
      fails Refusal.no_density(name) and name == substance.name
    }
    :moles => if substance.molar_mass is some(molar_mass) {
      succeeds and result == molar_mass
    } else {
      fails Refusal.no_molar_mass(name) and name == substance.name
    }
  }

  match measure {
    :mass => 1
    :volume => substance.density else fail Refusal.no_density(substance.name)
    :moles => substance.molar_mass else fail Refusal.no_molar_mass(substance.name)
  }
}

// One mass over another, exactly.
pub data MassRatio { numerator: i128, denominator: i128 }

// Returns a solute's mass over that of the mix or the solvents that its concentration is in.
pub fn mass_ratio(concentration: Concentration, solute: Substance, basis: Substance) -> MassRatio {
  Concentration { value, scale } = concentration
  MassRatio {
    numerator: i128(value.units) * grams_per(scale.solute, solute).units,
    denominator: i128(scale.per) * one * grams_per(scale.basis, basis).units,
  }
}

// This is 0 if the substance lacks the property that it takes.
pub spec fn micrograms_in(amount: Amount, substance: Substance) -> Int {
  opaque

  micrograms_per_unit = match amount.unit.measure {
    :mass => one
    :volume => substance.density?.units else 0
    :moles => substance.molar_mass?.units else 0
  }

  amount.value.units * amount.unit.millionths * micrograms_per_unit / (one * one)
}

// Returns the mass of an amount, rounded down so that a bottle never counts for more than it holds.
pub fn mass_of(amount: Amount, substance: Substance) -> Grams {
  claim if amount.unit.measure is :volume and substance.density is none {
    fails Refusal.no_density(name) and name == substance.name
  }

  claim if amount.unit.measure is :moles and substance.molar_mass is none {
    fails Refusal.no_molar_mass(name) and name == substance.name
  }

  claim if succeeds { result.units == micrograms_in(amount, substance) }

  factor = grams_per(amount.unit.measure, substance)
  size = i128(amount.value.units) * amount.unit.millionths
  micrograms =
    size.mul_div(factor.units, one * one, :floor) else fail Refusal.too_large(substance.name)
  grams(micrograms, substance.name)
}

// Narrows the result of wide arithmetic. `name` is what to blame if it doesn't fit.
pub fn grams(micrograms: i128, name: Str) -> Grams {
  require micrograms >= 0
  claim succeeds == (micrograms <= Int.max_value())
  claim if succeeds { result.units == micrograms }

  SignedGrams.units(Int.of(micrograms) else fail Refusal.too_large(name))
}

pub fn add_grams(a: Grams, b: Grams, name: Str) -> Grams { grams(i128(a.units) + b.units, name) }
