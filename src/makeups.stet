// Lists what each finished mix holds, through its stock solutions.
import json { Json }
import ./compositions { Composition, Formula, Mixtures }
import ./fractions { Fraction }
import ./mass { Substance }
import ./mixes { Mix }
import ./recipes { Recipe }
import ./refusal { Refusal }

pub type Figure = Decimal(3)

// A row of a makeup. It leaves out impurities.
pub data Constituent { name: Text, wt_percent: Figure, molar: Figure? }

pub Constituent is Json { writes_null = true }

// Returns each mix's makeup. A stock solution has to come ahead of its uses.
pub fn makeups(
  mixes: [Mix],
  recipes: Map<Text, Recipe>,
  substances: Map<Text, Substance>,
) -> List<List<Constituent>> {
  var mixtures = Mixtures(), rows = List<List<Constituent>>()
  for mix in mixes {
    recipe = recipes[mix.name]
    composition = Formula(recipe, substances).composition(mixtures)
    materials = composition.keys()
      .sorted_by(name => substances.position(name) else panic("it's been converted"))
    rows.push(materials.map(name => constituent(substances[name], composition[name], recipe)))
    mixtures[mix.name] = composition
  }

  rows
}

fn constituent(material: Substance, fraction: Fraction, mix: Recipe) -> Constituent {
  Constituent {
    name: material.name,
    wt_percent: figure(fraction.times(Fraction(100))) else fail Refusal.too_large(mix.name),
    molar: molarity(material, fraction, mix),
  }
}

fn molarity(material: Substance, fraction: Fraction, mix: Recipe) -> Figure? {
  density = try mix.density
  molar_mass = try material.molar_mass
  figure(fraction.times(Fraction(i128(density.units) * 1000, molar_mass.units)))
}

// Rounds to three decimals, with a half going up.
fn figure(exact: Fraction) -> Figure? {
  Figure.units(try exact.times(Fraction(1000)).rounded(:half_up))
}
