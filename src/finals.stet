// Works out the top-ups that bring a recipe's final ingredients to their concentrations.
part finals_precision

import ./compositions {
  Composition, Formula, Mixtures, Part, add_premixes, amount_in, are_indexed, are_known, is_fair,
  combined, fraction_of, total,
}
import ./fractions { Fraction, sum }
import ./mass { Substance, blamed_by, grams }
import ./recipes { Recipe, Solute, is_lacking }
import ./refusal { Refusal }
import ./units { Grams }

// What the recipes' figures say about a batch's finals, before any mix is sized.
pub type Finals {
  pub readonly mixtures: Mixtures,  // for each recipe with a final and all that goes into it
  top_ups: Map<Text, List<TopUp>>,  // by recipe
}

type TopUp {
  material: Text,
  poured: Part,       // It's negative if some would have to be taken out.
  is_supplied: Bool,  // The other ingredients bring some of the material.
  is_exceeded: Bool,  // They bring too much if nothing is topped up.
}

// `order` lists the batch's recipes, each after its stock solutions.
pub fn Finals.new(
  order: [Text],
  recipes: Map<Text, Recipe>,
  substances: Map<Text, Substance>,
) -> Finals {
  proved require are_indexed(recipes, substances)
  claim if succeeds { are_known(result.mixtures, substances) }
  claim if fails refusal { is_fair(refusal, recipes, substances) }

  var needed = Set<Text>()
  for _, name in reverse order {
    recipe = recipes[name]
    check_finals(recipe, recipes, substances)
    if not recipe.finals().is_empty() { needed.add(name) }
    if needed.has(name) { needed.extend(recipe.ingredient_names()) }
  }

  needed_in_order = order.filter(name => needed.has(name))
  var bits: Size = first_cut
  loop {
    if finals_within(bits, needed_in_order, recipes, substances) is some(settled) { return settled }
    bits *= 2
  }
}

// Works out each recipe's top-ups and composition, with long fractions cut to this many binary
// places. Returns none if a top-up takes more than that to settle.
fn finals_within(
  bits: Size,
  order: [Text],
  recipes: Map<Text, Recipe>,
  substances: Map<Text, Substance>,
) -> Finals? {
  proved require are_indexed(recipes, substances)
  claim if succeeds and result is some(finals) { are_known(finals.mixtures, substances) }
  claim if fails refusal { is_fair(refusal, recipes, substances) }

  var mixtures = Mixtures(), top_ups = Map<Text, List<TopUp>>()
  var precision = Precision { bits }
  for name in order {
    recipe = recipes[name]
    add_premixes(edit mixtures, recipe, recipes, substances)
    precision.inherit(recipe)
    formula = Formula(recipe, substances)
    var composition = if recipe.finals().is_empty() {
      formula.composition(mixtures)
    } else {
      goals = goals_of(recipe, formula, mixtures, substances)
      if not precision.spend_on(goals, recipe) { return none }
      (own, with_top_ups) = topped_up(recipe, formula, goals, mixtures, substances)
      top_ups[name] = own
      with_top_ups
    }

    precision.cut(name, edit composition)
    mixtures[name] = composition
  }

  Finals { mixtures, top_ups }
}

fn check_finals(recipe: Recipe, recipes: Map<Text, Recipe>, substances: Map<Text, Substance>) {
  var seen = Set<Text>()
  for solute in recipe.salts + recipe.additives {
    if not solute.final {
      if solute.from is none { continue }
      fail Refusal.from_without_final(recipe.name, solute.name)
    }

    if solute.is_molal() { fail Refusal.molal_final(recipe.name, solute.name) }
    if recipes.has(solute.name) or recipe.ingredient(solute.name, substances).is_premix() {
      fail Refusal.final_mixture(recipe.name, solute.name)
    }

    if seen.has(solute.name) { fail Refusal.repeated_final(recipe.name, solute.name) }
    seen.add(solute.name)
  }
}

// Returns a recipe's top-ups, and its composition with them in it.
fn topped_up(
  recipe: Recipe,
  take formula: Formula,
  goals: [Goal],
  mixtures: Mixtures,
  substances: Map<Text, Substance>,
) -> (List<TopUp>, Composition) {
  proved require recipe.is_among(substances)
  claim if fails refusal and blamed_by(refusal) is some(gap) {
    is_lacking(substances, gap) and recipe.converts(gap)
  }

  claim if succeeds { reaches_finals(result.1, recipe, substances) }

  room = Fraction(1).minus(total(formula.dosed))
  filled = filler_for(goals, room) else fail unreachable(recipe)
  top_ups = goals.map(goal => TopUp {
    material: goal.solute.name,
    poured: Part { name: goal.solute.poured(), fraction: goal.top_up(filled) },
    is_supplied: goal.brought(filled).sign() > 0,
    is_exceeded: goal.wanted.is_below(goal.brought(room)),
  })

  formula.dosed.append(top_ups.map(top_up => top_up.poured))
  composition = formula.composition(mixtures)
  if not reaches_finals(composition, recipe, substances) { panic("the top-ups miss a final") }

  (top_ups, composition)
}

// Tests that each final is at exactly its concentration, from all sources together.
fn reaches_finals(
  composition: Composition,
  recipe: Recipe,
  substances: Map<Text, Substance>,
) -> Bool {
  proved require recipe.is_among(substances)

  recipe.finals().all(solute => {
    wanted = fraction_of(solute, recipe, substances) catch _ { return false }
    composition.get(solute.name) == wanted
  })
}

fn goals_of(
  recipe: Recipe,
  formula: Formula,
  mixtures: Mixtures,
  substances: Map<Text, Substance>,
) -> List<Goal> {
  proved require recipe.is_among(substances)
  claim if fails refusal and blamed_by(refusal) is some(gap) {
    is_lacking(substances, gap) and recipe.converts(gap)
  }

  dosed = combined(formula.dosed, mixtures)
  filler = combined(formula.filler, mixtures)
  var goals = List<Goal>()
  for solute in recipe.salts + recipe.additives {
    if not solute.final { continue }
    goals.push(Goal {
      solute,
      wanted: fraction_of(solute, recipe, substances),
      dosed: amount_in(dosed, solute.name),
      in_filler: amount_in(filler, solute.name),
      strength: strength_of(solute, recipe, mixtures),
    })
  }

  goals
}

// Returns how much of what a final's top-up is poured as is that material.
fn strength_of(solute: Solute, recipe: Recipe, mixtures: Mixtures) -> Fraction {
  claim if fails refusal { blamed_by(refusal) is none }

  source = combined([Part { name: solute.poured(), fraction: Fraction(1) }], mixtures)
  strength = amount_in(source, solute.name)
  if strength.sign() <= 0 { fail Refusal.from_holds_none(recipe.name, solute.name) }
  if solute.from is none { return strength }

  for other in recipe.finals() {
    if other.name != solute.name and amount_in(source, other.name).sign() != 0 {
      fail Refusal.from_holds_another(recipe.name, solute.name, other.name)
    }
  }

  strength
}

// A final, and the fractions by mass that decide its top-up.
type Goal {
  solute: Solute,
  wanted: Fraction,
  dosed: Fraction,      // what the solutes with a set fraction of the mix bring
  in_filler: Fraction,  // how much of the filler it is
  strength: Fraction,   // how much of its top-up it is
}

// `filled` is the filler's fraction of the mix.
fn Goal.brought(self, filled: Fraction) -> Fraction { @dosed.plus(@in_filler.times(filled)) }

fn Goal.top_up(self, filled: Fraction) -> Fraction {
  @wanted.minus(@brought(filled)).over(@strength)
}

// Returns the filler's fraction of the mix, such that it and the top-ups just take up `room`. It's
// none unless there's exactly one, and it's above 0.
fn filler_for(goals: [Goal], room: Fraction) -> Fraction? {
  // No top-up holds another final, so they only affect each other by the filler that they displace.
  // The room that's taken is then a straight line in the filler's fraction.
  at_none = sum(goals.map(goal => goal.top_up(Fraction(0))))
  slope = slope_of(goals)
  if slope.sign() == 0 { return none }
  filled = room.minus(at_none).over(slope)
  if no_filler.is_below(filled) { filled } else { none }
}

// This is far below a microgram of any mix, and far above what a cut can turn 0 into.
const no_filler = Fraction.binary(1, 100)

// Returns the room that more filler takes up, less that of the top-ups which it saves.
fn slope_of(goals: [Goal]) -> Fraction {
  Fraction(1).minus(sum(goals.map(goal => goal.in_filler.over(goal.strength))))
}

fn unreachable(recipe: Recipe) -> Refusal {
  Refusal.unreachable_finals(recipe.name, recipe.finals().map(solute => solute.name))
}

// Returns the top-ups to pour into this mass of a recipe, by their finals' materials.
pub fn Finals.top_up_masses(self, recipe: Recipe, mass: Grams) -> Map<Text, Grams> {
  claim if fails refusal { blamed_by(refusal) is none }

  top_ups = @top_ups.get(recipe.name) else []

  // Taking one material out makes room for more solvent, so others can then be over too.
  over = top_ups.filter(top_up => not Fraction(-1).is_below(top_up.micrograms(mass)))
  if over.first_where(top_up => top_up.is_exceeded) is some(cause) {
    fail Refusal.too_much(recipe.name, cause.material)
  }

  if not over.is_empty() { fail unreachable(recipe) }
  Map.of(top_ups, top_up => (top_up.material, top_up.mass_in(mass)))
}

fn TopUp.micrograms(self, mix: Grams) -> Fraction { @poured.fraction.times(Fraction(mix.units)) }

fn TopUp.mass_in(self, mix: Grams) -> Grams {
  exact = @micrograms(mix)
  if @is_supplied and exact.is_below(Fraction(1)) { return 0 }
  nearest = exact.rounded(:half_even) else fail Refusal.too_large(@material)

  // Nothing else brings the material, so it would be silently missing from the mix.
  if nearest <= 0 { fail Refusal.too_small(@material) }
  grams(nearest, @material)
}
