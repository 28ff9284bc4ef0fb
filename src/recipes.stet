// Recipes, and the mass of each ingredient in a given mass of one.
import json { Json }
import ./mass { Conversion, MassRatio, Substance, blamed_by, grams, grams_per, mass_ratio }
import ./refusal { Refusal }
import ./units { Concentration, Count, Density, Grams, Measure, Positive, Purity }

// An electrolyte or a stock solution. Each ingredient names a material or another recipe.
pub data Recipe {
  name: Text,
  min_purity: Purity,
  density: Density? = none,  // of the finished mix, in g/mL
  salts: List<Solute> = [],
  solvents: Blend,
  blend_by: Measure,  // what the solvents' parts count
  additives: List<Solute> = [],
  dry_box_minutes: Count = 0,  // how long it takes to mix
}

// An ingredient's own `min_purity` can raise its recipe's, but never lowers it.
pub data Solute {
  name: Text,
  concentration: Concentration,
  min_purity: Purity? = none,
  final: Bool = false,  // The concentration counts what the other ingredients bring.
  from: Text? = none,   // the stock solution or premix that a final's top-up is poured as
}

pub data Solvent { name: Text, parts: Positive, min_purity: Purity? = none }
pub type Blend = List<Solvent> where it.size > 0, "must have a solvent"

pub Recipe is Json

// An ingredient with this name is a stock solution, since one of the recipes has it too.
pub spec fn is_stock(name: Str, recipes: [Recipe]) -> Bool {
  any recipe in recipes { recipe.name == name }
}

// How much of one ingredient a mix has, before any allowance for purity.
pub data Portion { name: Text, mass: Grams, min_purity: Purity }

internal fn Recipe.substance(self) -> Substance {
  // Other claims call this too, so they wouldn't notice if it made up a property.
  claim result.name == @name and result.density == @density and result.molar_mass is none

  Substance { name: @name, density: @density }
}

internal fn Recipe.ingredient_names(self) -> List<Text> {
  claim result.size == @ingredients().size
  claim every at, name in result { name == @ingredients()[at].name }

  (@salts + @additives).map(solute => solute.poured()) + @solvents.map(solvent => solvent.name)
}

internal fn Solute.poured(self) -> Text {
  // Other claims call this and the next, so they wouldn't notice a slip in either.
  claim if @from is some(source) { result == source } else { result == @name }

  @from else @name
}

// A final's own purity is for its material, and not for the rest of what that's poured as.
fn Solute.poured_purity(self) -> Purity? {
  claim @from is not none or result == @min_purity

  if @from is none { @min_purity } else { none }
}

internal fn Recipe.finals(self) -> List<Solute> {
  (@salts + @additives).filter(solute => solute.final)
}

// A salt, an additive or a solvent, as its recipe lists it.
pub spec data Ingredient { name: Text, min_purity: Purity?, is_final: Bool = false }

internal spec fn Recipe.ingredients(self) -> [Ingredient] {
  (@salts + @additives).map(each => Ingredient {
    name: each.poured(),
    min_purity: each.poured_purity(),
    is_final: each.final,
  }) + @solvents.map(each => Ingredient { name: each.name, min_purity: each.min_purity })
}

spec fn is_portion_of(name: Str, own_purity: Purity?, portion: Portion) -> Bool {
  portion.name == name and if own_purity is some(own) { portion.min_purity >= own }
}

// There's a portion for each ingredient, which is held to that ingredient's own purity. Only a
// final's can be empty.
pub spec fn line_up(ingredients: [Ingredient], portions: [Portion]) -> Bool {
  portions.size == ingredients.size and every at, portion in portions {
    is_portion_of(ingredients[at].name, ingredients[at].min_purity, portion)
      and (portion.mass > 0 or ingredients[at].is_final)
  }
}

// The same, with the empty ones left out.
pub spec fn are_portions_of(ingredients: [Ingredient], portions: [Portion]) -> Bool {
  opaque

  any listed: [Portion] {
    line_up(ingredients, listed) and portions == listed.filter(portion => portion.mass > 0)
  }
}

// A concentration converts its solute, and also the mix that it's measured against.
internal spec fn Solute.converts(self, mix: Str, conversion: Conversion) -> Bool {
  conversion == Conversion { name: @name, measure: @concentration.scale.solute }
    or conversion == Conversion { name: mix, measure: @concentration.scale.basis }
}

spec fn Recipe.solutes_convert(self, conversion: Conversion) -> Bool {
  any solute in @salts + @additives { solute.converts(@name, conversion) }
}

spec fn Recipe.solvents_convert(self, conversion: Conversion) -> Bool {
  any solvent in @solvents {
    conversion == Conversion { name: solvent.name, measure: @blend_by }
  }
}

internal spec fn Recipe.converts(self, conversion: Conversion) -> Bool {
  @solutes_convert(conversion) or @solvents_convert(conversion)
}

pub spec fn is_lacking(substances: Map<Text, Substance>, conversion: Conversion) -> Bool {
  substances.get(conversion.name) is some(substance) and substance.lacks(conversion)
}

// Each substance is under its own name, and this recipe is one of them.
internal spec fn Recipe.is_among(self, substances: Map<Text, Substance>) -> Bool {
  substances.get(@name) == @substance()
    and every name, substance in substances { substance.name == name }
}

// Divides `total` among the salts, the additives and the solvents, in that order. `top_ups` has the
// mass to pour for each final, which may be 0.
internal fn Recipe.portions(
  self,
  total: Grams,
  substances: Map<Text, Substance>,
  top_ups: Map<Text, Grams>,
) -> List<Portion> {
  proved require @is_among(substances)
  claim if succeeds { line_up(@ingredients(), result) }
  claim if succeeds {
    result.sum(portion => portion.mass.units) == total.units and total > 0
  }

  claim if succeeds {
    every portion in result { portion.min_purity >= @min_purity }
  }

  claim if succeeds {
    every gap: Conversion {
      if is_lacking(substances, gap) { not @converts(gap) }
    }
  }

  claim if fails refusal and blamed_by(refusal) is some(gap) {
    is_lacking(substances, gap) and @converts(gap)
  }

  if total == 0 { fail Refusal.too_small(@name) }
  solutes = @solute_portions(total, substances, top_ups)
  portions = solutes + @solvent_portions(@left_over(total, solutes), substances)

  // An ingredient that rounds to nothing would be silently missing from the mix.
  listed = @salts + @additives
  for at, portion in portions {
    if portion.mass == 0 and listed.get(at)?.final != true { fail Refusal.too_small(portion.name) }
  }

  portions
}

fn Recipe.solute_portions(
  self,
  total: Grams,
  substances: Map<Text, Substance>,
  top_ups: Map<Text, Grams>,
) -> List<Portion> {
  proved require @is_among(substances)
  spec listed = @salts + @additives
  claim if succeeds {
    result.size == listed.size and every at, portion in result {
      is_portion_of(listed[at].poured(), listed[at].poured_purity(), portion)
        and portion.min_purity >= @min_purity
    }
  }

  claim if succeeds {
    every gap: Conversion {
      if is_lacking(substances, gap) { not @solutes_convert(gap) }
    }
  }

  claim if fails refusal and blamed_by(refusal) is some(gap) {
    is_lacking(substances, gap) and @solutes_convert(gap)
  }

  blend = @blend_mass(total, substances, top_ups)
  (@salts + @additives).map(solute => {
    @solute_portion(solute, if solute.is_molal() { blend } else { total }, substances, top_ups)
  })
}

internal fn Solute.is_molal(self) -> Bool { @concentration.scale is :molal }

// Returns the mass of the solvents, which molal solutes are measured against.
fn Recipe.blend_mass(
  self,
  total: Grams,
  substances: Map<Text, Substance>,
  top_ups: Map<Text, Grams>,
) -> Grams {
  proved require @is_among(substances)
  claim if fails refusal and blamed_by(refusal) is some(gap) {
    is_lacking(substances, gap) and @solutes_convert(gap)
  }

  solutes = @salts + @additives
  others = solutes.filter(solute => not solute.is_molal())
  room =
    @left_over(total, others.map(solute => @solute_portion(solute, total, substances, top_ups)))

  // The blend and its molal solutes share that room. If the blend took it all, the two would come
  // to `overfilled`, so both shrink by that ratio.
  var overfilled = i128(room.units)
  for solute in solutes {
    if solute.is_molal() {
      overfilled += @solute_portion(solute, room, substances, top_ups).mass.units
    }
  }

  grams(i128(room.units) * room.units / overfilled, @name)
}

// Returns the solute's mass over that of the mix, or if it's molal, of the solvents. The portions
// and a recipe's exact Formula are both worked out from this and the next.
internal fn Recipe.solute_ratio(
  self,
  solute: Solute,
  substances: Map<Text, Substance>,
) -> MassRatio {
  mass_ratio(solute.concentration, @ingredient(solute.name, substances), @substance())
}

// Returns a number that's in proportion to the solvent's mass in the blend.
internal fn Recipe.solvent_weight(
  self,
  solvent: Solvent,
  substances: Map<Text, Substance>,
) -> i128 {
  i128(solvent.parts.units) * grams_per(@blend_by, @ingredient(solvent.name, substances)).units
}

// `base` is the mass that the solute's concentration is measured against.
fn Recipe.solute_portion(
  self,
  solute: Solute,
  base: Grams,
  substances: Map<Text, Substance>,
  top_ups: Map<Text, Grams>,
) -> Portion {
  proved require @is_among(substances)
  claim if succeeds {
    every gap: Conversion {
      if is_lacking(substances, gap) { not solute.converts(@name, gap) }
    }
  }

  claim if fails refusal and blamed_by(refusal) is some(gap) {
    is_lacking(substances, gap) and solute.converts(@name, gap)
  }

  ratio = @solute_ratio(solute, substances)
  if solute.final {
    return @portion(solute.poured(), top_ups[solute.name], solute.poured_purity())
  }

  micrograms = i128(base.units).mul_div(ratio.numerator, ratio.denominator, :half_even)
    else fail Refusal.too_large(solute.name)
  @portion(solute.poured(), grams(micrograms, solute.name), solute.poured_purity())
}

fn Recipe.solvent_portions(self, blend: Grams, substances: Map<Text, Substance>) -> List<Portion> {
  proved require @is_among(substances)
  claim if succeeds { result.sum(portion => portion.mass.units) == blend.units }
  claim if succeeds {
    result.size == @solvents.size and every at, portion in result {
      is_portion_of(@solvents[at].name, @solvents[at].min_purity, portion)
        and portion.min_purity >= @min_purity
    }
  }

  claim if succeeds {
    every gap: Conversion {
      if is_lacking(substances, gap) { not @solvents_convert(gap) }
    }
  }

  claim if fails refusal and blamed_by(refusal) is some(gap) {
    is_lacking(substances, gap) and @solvents_convert(gap)
  }

  // No share is more than the blend, so no parts or properties are too large.
  claim if fails refusal {
    blamed_by(refusal) is not none or refusal is :unknown_ingredient(_, _)
  }

  weights = @solvents.map(solvent => @solvent_weight(solvent, substances))
  shares = blend.split_by_weights(scaled_to_fit(weights))
    else panic("a blend has a solvent with a positive weight")
  var portions = List<Portion>()
  for at, solvent in @solvents {
    portions.push(@portion(solvent.name, shares[at], solvent.min_purity))
  }

  portions
}

// Shrinks positive weights alike until each fits in an Int. If it has to, the largest keeps 62
// bits, so their ratios hold far more closely than a microgram in a tonne.
fn scaled_to_fit(weights: [i128]) -> List<Int> {
  largest = weights.max() else return []
  divisor = largest.div_round(Int.max_value(), :ceiling) else never
  weights.map(weight => Int(weight.div_round(divisor, :ceiling) else never))
}

// Returns what's left of `total` after these solutes, which has to be something. `check_room`
// doesn't make sure of that, since it goes by the exact figures. They can leave a sliver that the
// rounded portions take, as 99.999999 wt% of 1 g does.
fn Recipe.left_over(self, total: Grams, solutes: [Portion]) -> Grams {
  var left = total
  for solute in solutes {
    if solute.mass >= left { fail Refusal.no_room_for_solvent(@name) }
    left -= solute.mass
  }

  left
}

fn Recipe.portion(self, name: Str, mass: Grams, own_purity: Purity?) -> Portion {
  Portion { name, mass, min_purity: max(@min_purity, own_purity else @min_purity) }
}

internal fn Recipe.ingredient(self, name: Str, substances: Map<Text, Substance>) -> read Substance {
  substances.get(name) else fail Refusal.unknown_ingredient(@name, name)
}
