// What a recipe or a premix is made of, from its figures alone. Nothing here depends on how much is
// mixed.
import ./fractions { Fraction, sum }
import ./mass { Conversion, MassRatio, Substance, blamed_by, mass_ratio }
import ./recipes { Recipe, Solute, is_lacking }
import ./refusal { Refusal }

// Each material's fraction of the mass. A premix's name stands for the rest that it doesn't list.
pub type Composition = Map<Text, Fraction>

// The compositions of stock solutions and premixes, by name. Any other ingredient is all one
// material.
pub type Mixtures = Map<Text, Composition>

// An ingredient, and its fraction of some mass.
pub data Part { name: Text, fraction: Fraction }

// A recipe's figures, as fractions by mass. Its top-ups are dosed once they've been worked out.
pub data Formula {
  dosed: List<Part>,   // the solutes that are a set fraction of the mix
  filler: List<Part>,  // the solvents and the molal solutes, as fractions of the rest
}

// Each recipe and each substance is under its own name, and each recipe is also a substance.
pub spec fn are_indexed(recipes: Map<Text, Recipe>, substances: Map<Text, Substance>) -> Bool {
  every name, recipe in recipes {
    recipe.name == name and substances.get(name) == recipe.substance()
  } and every name, substance in substances { substance.name == name }
}

// If the refusal is for a property, that's lacking, and some recipe or premix would need it.
pub spec fn is_fair(
  refusal: Refusal,
  recipes: Map<Text, Recipe>,
  substances: Map<Text, Substance>,
) -> Bool {
  if blamed_by(refusal) is some(gap) {
    is_lacking(substances, gap)
      and (any _, recipe in recipes { recipe.converts(gap) }
        or any _, substance in substances { substance.converts(gap) })
  }
}

// If this is a premix, its contents need no property that's lacking.
pub spec fn has_known_contents(name: Str, substances: Map<Text, Substance>) -> Bool {
  every gap: Conversion {
    if substances.get(name) is some(premix) and is_lacking(substances, gap) {
      not premix.converts(gap)
    }
  }
}

pub spec fn are_known(mixtures: Mixtures, substances: Map<Text, Substance>) -> Bool {
  every name, _ in mixtures { has_known_contents(name, substances) }
}

pub fn Formula.new(recipe: Recipe, substances: Map<Text, Substance>) -> Formula {
  proved require recipe.is_among(substances)
  claim if fails refusal and blamed_by(refusal) is some(gap) {
    is_lacking(substances, gap) and recipe.converts(gap)
  }

  var dosed = List<Part>(), molal = List<Part>()
  for solute in recipe.salts + recipe.additives {
    if solute.final { continue }
    part = Part { name: solute.name, fraction: fraction_of(solute, recipe, substances) }
    if solute.is_molal() { molal.push(part) } else { dosed.push(part) }
  }

  solvents = recipe.solvents.map(solvent => {
    Part { name: solvent.name, fraction: Fraction(recipe.solvent_weight(solvent, substances)) }
  })

  Formula { dosed, filler: normalized(molal + normalized(solvents)) }
}

// Refuses a recipe whose salts and additives come to its whole mass or more. This goes by the
// figures, since the rounded portions can leave a microgram. Molal ones always leave some solvent,
// and so do finals that can be reached.
pub fn check_room(recipe: Recipe, substances: Map<Text, Substance>) {
  proved require recipe.is_among(substances)
  claim if fails refusal and blamed_by(refusal) is some(gap) {
    is_lacking(substances, gap) and recipe.converts(gap)
  }

  var taken = Fraction(0)
  for solute in recipe.salts + recipe.additives {
    if solute.final or solute.is_molal() { continue }
    taken = taken.plus(fraction_of(solute, recipe, substances))
  }

  if not taken.is_below(Fraction(1)) { fail Refusal.no_room_for_solvent(recipe.name) }
}

pub fn fraction_of(solute: Solute, recipe: Recipe, substances: Map<Text, Substance>) -> Fraction {
  proved require recipe.is_among(substances)
  claim if fails refusal and blamed_by(refusal) is some(gap) {
    is_lacking(substances, gap) and solute.converts(recipe.name, gap)
  }

  as_fraction(recipe.solute_ratio(solute, substances))
}

fn as_fraction(ratio: MassRatio) -> Fraction { Fraction(ratio.numerator, ratio.denominator) }

pub fn Formula.composition(self, mixtures: Mixtures) -> Composition {
  rest = Fraction(1).minus(total(@dosed))
  combined(@dosed + scaled(@filler, rest), mixtures)
}

// Adds the premixes that a recipe names.
pub fn add_premixes(
  edit mixtures: Mixtures,
  recipe: Recipe,
  recipes: Map<Text, Recipe>,
  substances: Map<Text, Substance>,
) {
  proved require are_indexed(recipes, substances) and are_known(mixtures, substances)
  claim are_known(mixtures, substances)
  claim if fails refusal { is_fair(refusal, recipes, substances) }
  claim if succeeds {
    every ingredient in recipe.ingredients() { has_known_contents(ingredient.name, substances) }
  }

  for name in recipe.ingredient_names() {
    ingredient = recipe.ingredient(name, substances)
    if ingredient.is_premix() and not mixtures.has(name) {
      mixtures[name] = premix_composition(ingredient, recipes, substances)
    }
  }
}

fn premix_composition(
  premix: Substance,
  recipes: Map<Text, Recipe>,
  substances: Map<Text, Substance>,
) -> Composition {
  proved require are_indexed(recipes, substances) and substances.get(premix.name) == premix
  claim if succeeds { has_known_contents(premix.name, substances) }
  claim if fails refusal { is_fair(refusal, recipes, substances) }

  var composition = Composition()
  for content in premix.contains {
    if content.concentration.scale is :molal {
      fail Refusal.molal_content(premix.name, content.name)
    }

    material =
      substances.get(content.name) else fail Refusal.not_plain_content(premix.name, content.name)
    if material.is_premix() or recipes.has(content.name) {
      fail Refusal.not_plain_content(premix.name, content.name)
    }

    ratio = mass_ratio(content.concentration, material, premix)
    add(edit composition, content.name, as_fraction(ratio))
  }

  rest = Fraction(1).minus(sum(composition.values()))
  if rest.sign() < 0 { fail Refusal.overfull_premix(premix.name) }
  if rest.sign() > 0 { composition[premix.name] = rest }
  composition
}

// Adds up what the parts bring of each material.
pub fn combined(parts: [Part], mixtures: Mixtures) -> Composition {
  var composition = Composition()
  for part in parts {
    if mixtures.get(part.name) is some(contents) {
      for material, within in contents {
        add(edit composition, material, within.times(part.fraction))
      }
    } else {
      add(edit composition, part.name, part.fraction)
    }
  }

  composition
}

pub fn amount_in(composition: Composition, material: Str) -> Fraction {
  composition.get(material) else Fraction(0)
}

fn add(edit composition: Composition, material: Str, take more: Fraction) {
  composition[material] = if composition.get(material) is some(so_far) {
    so_far.plus(more)
  } else {
    more
  }
}

pub fn total(parts: [Part]) -> Fraction { sum(parts.map(part => part.fraction)) }

fn scaled(parts: [Part], factor: Fraction) -> List<Part> {
  parts.map(part => Part { name: part.name, fraction: part.fraction.times(factor) })
}

fn normalized(parts: [Part]) -> List<Part> { scaled(parts, Fraction(1).over(total(parts))) }
