// Compares batches that have finals and premixes with a slow model in floats. It calls none of the
// library's code, and solves each recipe as a general system of equations.
import random
import ./costing { Costing, Job, Plan, cost_batch }
import ./losses { TransferLoss }
import ./mass { Content, Substance }
import ./recipes { Recipe, Solute, Solvent }
import ./refusal { Refusal }
import ./samples { amount, final, premix, product, solute }
import ./units { Amount, Concentration, Density, Measure, MolarMass, Number, Purity }

// The first five are plain materials, and the last two are premixes.
const materials: List<Text> = ["a", "b", "c", "d", "e", "P", "Q"]
const doses: List<Text> = ["0.5 M", "1 M", "2 wt%", "10 wt%", "5 vol%", "0.4 mol/kg"]
const purities: List<Purity> = [99, 99.9, 99.99]

fn any_of(edit rng: random.Rng, choices: [Text]) -> Text { choices[rng.below(choices.size)] }

// A final is a or b. It's from any mixture, which often holds none or holds the other.
fn random_recipe(edit rng: random.Rng, number: Int) -> Recipe {
  stocks = List.filled_by(number, earlier => "R{earlier}")
  var salts = List<Solute>()
  for name in ["a", "b"] {
    if rng.below(3) == 0 { continue }
    from = if rng.below(6) == 0 { any_of(edit rng, materials[5..] + stocks) } else { none }
    min_purity = purities.get(rng.below(5))
    salts.push(Solute { ..final(name, any_of(edit rng, doses[..5]), from), min_purity })
  }

  additives = List.filled_by(rng.below(3), _ => {
    if rng.below(2) == 0 {
      return solute(any_of(edit rng, materials[2..] + stocks), "2 wt%")
    }

    solute(any_of(edit rng, materials[1..]), any_of(edit rng, doses))
  })

  solvents = List.filled_by(1 + rng.below(3), _ => Solvent {
    name: any_of(edit rng, materials[2..] + stocks + stocks),
    parts: Number(1 + rng.below(7)),
    min_purity: purities.get(rng.below(20)),
  })

  blend_by: Measure = if rng.below(2) == 0 { :mass } else { :volume }
  Recipe { name: "R{number}", min_purity: 99, density: 1.25, salts, solvents, blend_by, additives }
}

fn random_plan(seed: u64) -> Plan {
  var rng = random.new(seed)
  contents: List<List<(Str, Str)>> = [[("a", "1 M")], [("b", "20 vol%"), ("c", "30 wt%")]]
  Plan {
    project: "model",
    materials: List.filled_by(materials.size, at => Substance {
      ..premix(materials[at], contents.get(at - 5) else []),
      density: Number.units(900_000 + 70_000 * at),
      molar_mass: Number(150 - 11 * at),
    }),
    catalog: materials.flat_map(material => purities.map(purity => {
      product("{material} {purity}", purity, "100 g", 10, material: material)
    })),
    recipes: List.filled_by(4, number => random_recipe(edit rng, number)),
    batch: [3, rng.below(4)].map(number => Job { recipe: "R{number}", amount: amount("500 g") }),
    transfer_loss: TransferLoss { percent: 2, residue_grams: 5 },
  }
}

fn Plan.material(self, name: Str) -> Substance? {
  @materials.first_where(each => each.name == name)
}

fn Plan.density(self, name: Str) -> F64 { F64(@material(name)?.density else 1.25) }

fn Plan.molar_mass(self, name: Str) -> F64 {
  F64(@material(name)?.molar_mass else panic("only a material is measured in moles"))
}

// Returns the grams of `name` in a gram of `mix`, or for molality, in a gram of solvent.
fn Plan.fraction(self, name: Str, concentration: Concentration, mix: Str) -> F64 {
  F64(concentration.value) * match concentration.scale {
    :molar => @molar_mass(name) / 1000.0 / @density(mix)
    :molal => @molar_mass(name) / 1000.0
    :mass_percent => 0.01
    :volume_percent => @density(name) / 100.0 / @density(mix)
  }
}

// The grams of each material in a gram of something. A premix's own entry is its rest.
type Holds = Map<Text, F64>

fn grams_of(holds: Holds, material: Str) -> F64 { holds.get(material) else 0.0 }

fn Plan.bought(self) -> Map<Text, Holds> {
  Map.of(@materials, material => {
    var holds = Map.of(material.contains, each => {
      (each.name, @fraction(each.name, each.concentration, material.name))
    })

    holds[material.name] = 1.0 - holds.values().sum()
    (material.name, holds)
  })
}

fn poured_together(amounts: [(Text, F64)], known: Map<Text, Holds>) -> Holds {
  var holds = Holds()
  for (name, grams) in amounts {
    for material, within in known[name] { holds.get_or_insert(material, 0.0) += grams * within }
  }

  holds
}

fn is_zero(x: F64) -> Bool { x.abs() < 1e-11 }

// Gauss-Jordan elimination. Each row ends with its right side.
fn solve(take rows: List<List<F64>>) -> List<F64>? {
  size = rows.size
  for at in 0..size {
    rows.swap(at, at + (rows[at..].find_max_by(row => row[at].abs()) else 0))
    pivot = copy rows[at]
    if is_zero(pivot[at]) { return none }
    for other, edit row in rows {
      factor = if other == at { 0.0 } else { row[at] / pivot[at] }
      for column, edit x in row { x -= factor * pivot[column] }
    }
  }

  List.filled_by(size, at => rows[at][size] / rows[at][at])
}

fn poured_names(recipe: Recipe) -> List<Text> {
  (recipe.salts + recipe.additives).map(each => each.from else each.name)
    + recipe.solvents.map(each => each.name)
}

// Returns the grams of each ingredient in a gram of the recipe, or none if it has no one answer.
// Every ingredient is an unknown, and every figure of the recipe is an equation.
fn Plan.amounts(self, recipe: Recipe, known: Map<Text, Holds>) -> List<(Text, F64)>? {
  names = poured_names(recipe)
  solutes = recipe.salts + recipe.additives
  var rows: List<List<F64>> = [List.filled(names.size + 1, 1.0)]
  for at, each in solutes {
    fraction = @fraction(each.name, each.concentration, recipe.name)
    var row = List.filled(names.size + 1, 0.0)
    row[at] = 1.0
    if each.final {
      for other in solutes.filter(other => other.final) {
        if is_zero(grams_of(known[names[at]], other.name)) == (other == each) { return none }
      }

      row = names.map(name => grams_of(known[name], each.name)) + [fraction]
    } else if each.concentration.scale is :molal {
      row[solutes.size..names.size].fill(-fraction)
    } else {
      row[names.size] = fraction
    }

    rows.push(row)
  }

  weights = recipe.solvents.map(each => {
    F64(each.parts) * if recipe.blend_by is :volume { @density(each.name) } else { 1.0 }
  })

  for at in 1..weights.size {
    var row = List.filled(names.size + 1, 0.0)
    row[solutes.size] = weights[at]
    row[solutes.size + at] = -weights[0]
    rows.push(row)
  }

  grams = try solve(rows)
  if grams[solutes.size] < 1e-11 { return none }
  List.filled_by(names.size, at => (names[at], grams[at]))
}

data Model {
  known: Map<Text, Holds>,
  amounts: Map<Text, List<(Text, F64)>> = Map(),
  unsound: List<Text> = [],  // the recipes that the batch should be refused for
  masses: Map<Text, F64> = Map(),
}

fn Model.new(plan: Plan) -> Model {
  var used = Set.of(plan.batch.map(job => job.recipe))
  for _, recipe in reverse plan.recipes {
    if used.has(recipe.name) { used.extend(poured_names(recipe)) }
  }

  var model = Model { known: plan.bought() }
  for recipe in plan.recipes {
    if not used.has(recipe.name) or poured_names(recipe).any(name => not model.known.has(name)) {
      continue
    }

    if plan.amounts(recipe, model.known) is some(amounts) {
      model.known[recipe.name] = poured_together(amounts, model.known)
      model.amounts[recipe.name] = amounts
    } else {
      model.unsound.push(recipe.name)
    }
  }

  if not model.unsound.is_empty() { return model }
  var transfers = plan.batch.map(job => (job.recipe, 500.0))
  for _, recipe in reverse plan.recipes {
    mass = transfers.filter(each => each.0 == recipe.name).sum(each => (each.1 + 5.0) / 0.98)
    if mass == 0.0 { continue }
    model.masses[recipe.name] = mass
    for (name, share) in model.amounts[recipe.name] {
      if share * mass <= -1e-6 { model.unsound.push(recipe.name) }
      if share * mass >= 1e-6 { transfers.push((name, share * mass)) }
    }
  }

  model
}

fn Model.poured(self, mix: Str) -> List<(Text, F64)> {
  @amounts[mix].map(((name, share)) => (name, share * @masses[mix])).filter(each => each.1 >= 1e-6)
}

// Returns the mix and all the stock solutions that go into it.
fn Model.sources(self, mix: Str) -> List<Text> {
  [copy mix] + @poured(mix).filter(each => @amounts.has(each.0)).flat_map(each => @sources(each.0))
}

// The purity of one ingredient of a mix, with `own` from the ingredient's line.
fn Model.purity(self, plan: Plan, mix: Str, name: Str, own: Purity?) -> Purity {
  var required: Purity = own else 99
  for recipe in plan.recipes.filter(recipe => @masses.has(recipe.name)) {
    if not @sources(recipe.name).has(mix) { continue }
    for each in recipe.salts {
      if @known[name].has(each.name) { required = max(required, each.min_purity else 99) }
    }

    for each in recipe.solvents {
      if @amounts.has(each.name) and @sources(each.name).has(mix) {
        required = max(required, each.min_purity else 99)
      }
    }
  }

  required
}

fn check_portions(plan: Plan, model: Model, costing: Costing) {
  expect costing.mixes.map(mix => mix.name).sorted() == model.masses.keys().sorted()
  for mix in costing.mixes {
    poured = model.poured(mix.name)
    expect mix.portions.map(portion => portion.name) == poured.map(each => each.0)
    solvents = plan.recipes.filter(recipe => recipe.name == mix.name)[0].solvents
    for at, portion in mix.portions {
      expect (F64(portion.mass) - poured[at].1).abs() < 0.00002
      if model.amounts.has(portion.name) { continue }
      own = solvents.get(at - (poured.size - solvents.size))?.min_purity
      expect portion.min_purity == model.purity(plan, mix.name, portion.name, own)
    }
  }
}

// Follows the sheets, and returns what's in a pure gram of each mix. A stock's impurities are
// poured along with the rest of it.
fn follow_sheets(plan: Plan, costing: Costing) -> Map<Text, Holds> {
  var known = plan.bought(), pure_shares = Map<Text, F64>()
  for mix in costing.mixes {
    pours = costing.pours.filter(pour => pour.mix == mix.name)
    weighings = costing.weighings.filter(weighing => weighing.mix == mix.name)
    stocks = pours.map(pour => (pour.portion.name, F64(pour.mass) * pure_shares[pour.portion.name]))
    weighed = weighings.map(weighing => {
      (weighing.portion.name, weighing.draws.sum(draw => F64(draw.mass) * F64(draw.purity) / 100.0))
    })

    all = stocks + weighed
    mass = all.sum(each => each.1)
    known[mix.name] = poured_together(all.map(((name, grams)) => (name, grams / mass)), known)
    total = pours.sum(pour => F64(pour.mass))
      + weighings.sum(each => each.draws.sum(draw => F64(draw.mass)))
    pure_shares[mix.name] = mass / total
  }

  known
}

// This doesn't use the model's answer.
fn check_sheets_reach_finals(plan: Plan, costing: Costing) {
  made = follow_sheets(plan, costing)
  for mix in costing.mixes {
    for each in plan.recipes.filter(recipe => recipe.name == mix.name)[0].salts {
      asked = plan.fraction(each.name, each.concentration, mix.name)
      expect (grams_of(made[mix.name], each.name) - asked).abs() * F64(mix.demand.mass) < 0.00001
    }
  }
}

fn check_makeups(plan: Plan, model: Model, costing: Costing) {
  made = follow_sheets(plan, costing)
  for mix in costing.mixes {
    present = materials.filter(material => made[mix.name].has(material))
    expect mix.makeup.size == present.size
    for at, row in mix.makeup {
      share = model.known[mix.name][present[at]]
      expect (F64(row.wt_percent) - 100.0 * share).abs() < 0.000500001
      if materials[5..].has(present[at]) {
        expect row.name == "rest of {present[at]}" and row.molar is none
      } else {
        expect row.name == present[at]
          and row.molar is some(molar)
          and (F64(molar) - share * 1250.0 / plan.molar_mass(row.name)).abs() < 0.000500001
      }
    }
  }
}

fn recipe_in(refusal: Refusal) -> Text {
  match refusal {
    :too_much(recipe, _) | :from_holds_none(recipe, _) => recipe
    :unreachable_finals(recipe, _) => recipe
    :from_holds_another(recipe, _, _) => recipe
    else => panic("refused: {refusal}")
  }
}

// Returns true if the plan was costed.
fn check(plan: Plan) -> Bool {
  model = Model(plan)
  costing = cost_batch(plan) catch refusal {
    expect model.unsound.has(recipe_in(refusal))
    return false
  }

  expect model.unsound.is_empty()
  check_portions(plan, model, costing)
  check_sheets_reach_finals(plan, costing)
  check_makeups(plan, model, costing)
  true
}

test "a batch with finals agrees with the model" (seeds: [u64; 4]) {
  for seed in seeds { _ = check(random_plan(seed)) }
}

test "the generated plans are often costed, and often refused" {
  costed = List.filled_by(200, seed => check(random_plan(u64(seed)))).count(is_costed => is_costed)
  expect 50 <= costed <= 150
}

// A hundred recipes, which each blend two of the four before them and have a final. That's poured
// neat or from the last recipe that has more of it. The plain solvent keeps each within reach.
fn deep_plan(seed: u64) -> Plan {
  var rng = random.new(seed)
  var strong = Map<Text, Text>()
  recipes = List.filled_by(100, number => {
    name = any_of(edit rng, ["a", "b"])
    from = if rng.below(3) == 0 { copy strong.get(name) } else { none }
    if from is none { strong[name] = "R{number}" }
    plain = Solvent { name: any_of(edit rng, materials[2..5]), parts: Number(5 + rng.below(5)) }
    stocks = List.filled_by(min(number, 2), _ => Solvent {
      name: "R{number - 1 - rng.below(min(number, 4))}",
      parts: Number(1 + rng.below(7)),
    })

    Recipe {
      name: "R{number}",
      min_purity: 99,
      density: 1.25,
      salts: [final(name, if from is none { "1 M" } else { "0.9 M" }, from)],
      solvents: [plain] + stocks,
      blend_by: :volume,
    }
  })

  batch = recipes.map(recipe => Job { recipe: recipe.name, amount: amount("500 g") })
  Plan { ..random_plan(seed), recipes, batch }
}

// The test's limit on steps is what catches figures that grow with each stock.
test "a hundred blended stocks with finals are costed, with each top-up to the nearest microgram" {
  plan = deep_plan(u64(each(0..4)))
  model = Model(plan)
  costing = cost_batch(plan)
  for mix in costing.mixes {
    for at, (_, share) in model.amounts[mix.name] {
      error = (F64(mix.portions[at].mass) - share * F64(mix.demand.mass)).abs()
      expect error < if at == 0 { 0.000000501 } else { 0.0000015 }
    }
  }

  check_makeups(plan, model, costing)
}

test "no final's or premix's numbers make the library panic" (
  seed: u64,
  size: Amount,
  concentrations: [Concentration; 2],
  molar_mass: MolarMass,
  densities: [Density; 2],
) {
  var plan = random_plan(seed)
  match seed % 4 {
    0 => plan.batch[0].amount = size
    1 => plan.materials[5].contains = [Content { name: "a", concentration: concentrations[0] }]
    2 => for edit recipe in plan.recipes {
      for at, edit each in recipe.salts { each.concentration = concentrations[at] }
    }
    else => {
      plan.materials[0].molar_mass = molar_mass
      plan.materials[5].density = densities[0]
      plan.recipes[3].density = densities[1]
    }
  }

  _ = cost_batch(plan) catch _ {}
}
