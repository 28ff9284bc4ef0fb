// Lists what each finished mix holds, through its stock solutions and premixes.
import json { Json }
import ./compositions {
  Composition, Formula, Mixtures, add_premixes, are_indexed, are_known, has_known_contents, is_fair,
}
import ./fractions { Fraction }
import ./mass { Substance }
import ./mixes { Mix }
import ./recipes { Recipe }
import ./refusal { Refusal }

pub type Figure = Decimal(3)

// A row of a makeup. It leaves out impurities.
pub data Constituent { name: Text, wt_percent: Figure, molar: Figure? }

pub Constituent is Json { writes_null = true }

// No premix that these mixes' recipes name needs a property that's lacking.
pub spec fn have_known_premixes(
  mixes: [Mix],
  recipes: Map<Text, Recipe>,
  substances: Map<Text, Substance>,
) -> Bool {
  every mix in mixes {
    if recipes.get(mix.name) is some(recipe) {
      every ingredient in recipe.ingredients() { has_known_contents(ingredient.name, substances) }
    }
  }
}

// Returns each mix's makeup. A stock solution has to come ahead of its uses. `topped_up` has the
// composition of any mix with a final.
pub fn makeups(
  mixes: [Mix],
  topped_up: Mixtures,
  recipes: Map<Text, Recipe>,
  substances: Map<Text, Substance>,
) -> List<List<Constituent>> {
  proved require are_indexed(recipes, substances) and are_known(topped_up, substances)
  claim if succeeds { have_known_premixes(mixes, recipes, substances) }
  claim if fails refusal { is_fair(refusal, recipes, substances) }

  // Exact fractions get longer with each stock solution that they pass through, so that a deep plan
  // would take quadratic time. They're cut short instead, unless that could change a figure.
  var bits: Size = 100
  loop {
    if makeups_within(bits, mixes, topped_up, recipes, substances) is some(settled) {
      return settled
    }

    bits *= 2
  }
}

// Returns none if a figure takes more than this many binary places to settle.
fn makeups_within(
  bits: Size,
  mixes: [Mix],
  topped_up: Mixtures,
  recipes: Map<Text, Recipe>,
  substances: Map<Text, Substance>,
) -> List<List<Constituent>>? {
  proved require are_indexed(recipes, substances) and are_known(topped_up, substances)
  claim if succeeds and result is not none { have_known_premixes(mixes, recipes, substances) }
  claim if fails refusal { is_fair(refusal, recipes, substances) }

  var mixtures = copy topped_up, all_rows = List<List<Constituent>>()
  var cuts = 0  // Each can leave a fraction too low by one in its last place.
  for done, mix in mixes {
    invariant are_known(mixtures, substances)
    invariant have_known_premixes(mixes[..done], recipes, substances)

    recipe = recipes[mix.name]
    add_premixes(edit mixtures, recipe, recipes, substances)
    var composition =
      mixtures.swap_remove(mix.name) else Formula(recipe, substances).composition(mixtures)
    if topped_up.has(mix.name) { keep_poured(edit composition, mix, mixtures) }
    margin = Fraction.binary(cuts, bits)
    var rows = List<Constituent>()
    for material in materials_in(composition, substances) {
      low = composition[material.name]
      row = constituent(material, low, recipe)
      if cuts > 0 and row != constituent(material, low.plus(margin), recipe) { return none }
      rows.push(row)
    }

    for _, edit fraction in composition {
      if fraction.cut_to(bits) { cuts += 1 }
    }

    all_rows.push(rows)
    mixtures[mix.name] = composition
  }

  all_rows
}

// Leaves out the materials that would only have come with a top-up that isn't poured.
fn keep_poured(edit composition: Composition, mix: Mix, mixtures: Mixtures) {
  poured =
    Set.of(mix.portions.flat_map(portion => mixtures.get(portion.name)?.keys() else [portion.name]))
  composition.retain((material, _) => poured.has(material))
}

// Lists them in the plan's order.
fn materials_in(
  composition: Composition,
  substances: Map<Text, Substance>,
) -> List<read Substance> {
  positions = composition.map((name, _) => substances.position(name) else panic("it was converted"))
  positions.sorted().map(at => substances.value_at(at))
}

fn constituent(material: Substance, fraction: Fraction, mix: Recipe) -> Constituent {
  wt_percent = figure(fraction, 100, 1) else fail Refusal.too_large(mix.name)
  if material.is_premix() {
    Constituent { name: "rest of {material.name}", wt_percent, molar: none }
  } else {
    Constituent { name: material.name, wt_percent, molar: molarity(material, fraction, mix) }
  }
}

fn molarity(material: Substance, fraction: Fraction, mix: Recipe) -> Figure? {
  density = try mix.density
  molar_mass = try material.molar_mass
  figure(fraction, i128(density.units) * 1000, molar_mass.units)
}

// Returns the fraction times `scale` over `per`, to three decimals, with a half going up.
fn figure(fraction: Fraction, scale: i128, per: Int) -> Figure? {
  Figure.units(try fraction.rounded(:half_up, scale * 1000, per))
}
