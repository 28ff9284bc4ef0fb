// Works out what to mix for a batch, including the stock solutions that its recipes are made from.
part mixes_proofs

import ./compositions { are_indexed, are_known, check_room, has_known_contents, is_fair }
import ./finals { Finals }
import ./floors { Floors }
import ./losses { TransferLoss }
import ./makeups { Constituent, have_known_premixes, makeups }
import ./mass { Conversion, Substance, add_grams, blamed_by, mass_of, micrograms_in }
import ./recipes { Portion, Recipe, are_portions_of, is_lacking, line_up }
import ./refusal { Refusal }
import ./units { Amount, Count, Grams, Purity }

// A lab's materials and recipes, by name. Each recipe is also a substance.
pub type Cookbook { recipes: Map<Text, Recipe>, substances: Map<Text, Substance> }
  claim are_indexed(@recipes, @substances)

pub spec fn Cookbook.lacks(self, conversion: Conversion) -> Bool {
  is_lacking(@substances, conversion)
}

pub spec fn is_lacking_in(
  materials: [Substance],
  recipes: [Recipe],
  conversion: Conversion,
) -> Bool {
  any material in materials { material.lacks(conversion) }
    or any recipe in recipes { recipe.substance().lacks(conversion) }
}

pub spec fn Cookbook.has_just(self, recipes: [Recipe]) -> Bool {
  every recipe in recipes { @recipes.get(recipe.name) == recipe }
    and every _, recipe in @recipes { recipes.has(recipe) }
}

// It has these materials, and no other premix.
pub spec fn Cookbook.lists(self, materials: [Substance]) -> Bool {
  every material in materials { @substances.get(material.name) == material }
    and every _, substance in @substances {
      materials.has(substance) or substance.contains.is_empty()
    }
}

pub spec fn are_named_apart(materials: [Substance], recipes: [Recipe]) -> Bool {
  materials.all_distinct(material => material.name)
    and recipes.all_distinct(recipe => recipe.name)
    and every material in materials {
      every recipe in recipes { material.name != recipe.name }
    }
}

pub fn Cookbook.new(materials: [Substance], recipes: [Recipe]) -> Cookbook {
  claim if fails refusal { blamed_by(refusal) is none }
  claim if succeeds {
    result.has_just(recipes) and result.lists(materials) and are_named_apart(materials, recipes)
  }

  claim if succeeds {
    every gap: Conversion { result.lacks(gap) == is_lacking_in(materials, recipes, gap) }
  }

  var substances = Map<Text, Substance>()
  listed = materials + recipes.map(recipe => recipe.substance())
  for done, substance in listed {
    invariant every at in 0..done { substances.get(listed[at].name) == listed[at] }
    invariant every name, each in substances { each.name == name and listed[..done].has(each) }
    invariant listed[..done].all_distinct(each => each.name)

    if substances.has(substance.name) { fail Refusal.duplicate_name(substance.name) }
    substances[substance.name] = substance
  }

  prove every at, recipe in recipes { listed[materials.size + at].name == recipe.name }
  prove recipes.all_distinct(recipe => recipe.name)
  Cookbook { recipes: Map.of(recipes, recipe => (recipe.name, recipe)), substances }
}

pub fn Cookbook.is_recipe(self, name: Str) -> Bool { @recipes.has(name) }

// An amount of a recipe that has to be left after every loss.
pub data Target { recipe: Text, amount: Amount }

pub spec fn Target.converts(self, conversion: Conversion) -> Bool {
  conversion == Conversion { name: @recipe, measure: @amount.unit.measure }
}

// All that a batch takes of one recipe.
pub data Demand {
  wanted: Grams = 0,
  mass: Grams = 0,     // what to mix, which is `wanted` and the transfer losses
  min_purity: Purity,  // the strictest of the recipe's own and those of the mixes that it goes into
}

// Each recipe is mixed once, however many targets and other mixes draw on it.
pub data Mix {
  name: Text,
  demand: Demand,
  portions: List<Portion>,
  dry_box_minutes: Count,
  makeup: List<Constituent>,
}

// The portions add up to the mix, and each is held to the mix's purity.
pub spec fn is_divided_right(mix: Mix) -> Bool {
  mix.portions.sum(portion => portion.mass.units) == mix.demand.mass.units
    and every portion in mix.portions { portion.min_purity >= mix.demand.min_purity }
}

pub spec fn follows(mix: Mix, recipe: Recipe) -> Bool {
  mix.name == recipe.name
    and mix.demand.min_purity >= recipe.min_purity
    and mix.dry_box_minutes == recipe.dry_box_minutes
    and are_portions_of(recipe.ingredients(), mix.portions)
}

pub spec fn Cookbook.is_followed_by(self, mix: Mix) -> Bool {
  @recipes.get(mix.name) is some(recipe) and follows(mix, recipe)
}

// One of these mixes is the portion's stock solution, and it's held to the portion's purity.
pub spec fn has_stock_for(mixes: [Mix], portion: Portion) -> Bool {
  any stock in mixes {
    stock.name == portion.name and stock.demand.min_purity >= portion.min_purity
  }
}

spec fn Target.micrograms(self, recipe: Recipe) -> Int {
  micrograms_in(@amount, recipe.substance())
}

spec fn wanted_by_targets(targets: [Target], recipe: Recipe) -> Int {
  targets.sum(target => if target.recipe == recipe.name { target.micrograms(recipe) } else { 0 })
}

spec fn drawn_by_targets(targets: [Target], recipe: Recipe, loss: TransferLoss) -> Int {
  targets.sum(target => {
    if target.recipe == recipe.name { loss.least_draw(target.micrograms(recipe)) } else { 0 }
  })
}

spec fn wanted_by(portions: [Portion], stock: Str) -> Int {
  portions.sum(portion => if portion.name == stock { portion.mass.units } else { 0 })
}

spec fn drawn_by(portions: [Portion], stock: Str, loss: TransferLoss) -> Int {
  portions.sum(portion => if portion.name == stock {
    loss.least_draw(portion.mass.units)
  } else {
    0
  })
}

// The demand is just enough for a separate transfer to each target, and to each use in a mix.
pub spec fn covers_transfers(
  demand: Demand,
  recipe: Recipe,
  targets: [Target],
  mixes: [Mix],
  loss: TransferLoss,
) -> Bool {
  demand.wanted.units
      == wanted_by_targets(targets, recipe) + mixes.sum(mix => wanted_by(mix.portions, recipe.name))
    and demand.mass.units
      == drawn_by_targets(targets, recipe, loss)
        + mixes.sum(mix => drawn_by(mix.portions, recipe.name, loss))
}

// What has been asked of a recipe so far, which at first is nothing, at the lowest purity.
spec fn asked(demands: Map<Text, Demand>, name: Str) -> Demand {
  demands.get(name) else Demand { min_purity: 1.000001 }
}

pub spec fn Cookbook.converts(self, name: Str, conversion: Conversion) -> Bool {
  @recipes.get(name) is some(recipe) and recipe.converts(conversion)
}

// The portion is that material, or a premix that lists it.
spec fn brings(portion: Portion, material: Str, materials: [Substance]) -> Bool {
  portion.name == material or any premix in materials {
    premix.name == portion.name and any content in premix.contains { content.name == material }
  }
}

// Whatever brings the material to the mix at this position is that pure, through any of its stocks.
pub spec fn gets_purely(
  mixes: [Mix],
  at: Int,
  material: Str,
  purity: Purity,
  materials: [Substance],
) -> Bool {
  decreases max(at, 0)

  if 0 <= at < mixes.size {
    every portion in mixes[at].portions {
      (if brings(portion, material, materials) { portion.min_purity >= purity })
        and every stock in 0..at {
          if mixes[stock].name == portion.name {
            gets_purely(mixes, stock, material, purity, materials)
          }
        }
    }
  }
}

// Each of a mix's finals is held to its own purity, wherever the mix gets that material.
pub spec fn are_finals_pure(mixes: [Mix], recipes: [Recipe], materials: [Substance]) -> Bool {
  opaque

  every at, mix in mixes {
    every recipe in recipes {
      every solute in recipe.salts + recipe.additives {
        if recipe.name == mix.name and solute.final and solute.min_purity is some(own) {
          gets_purely(mixes, at, solute.name, own, materials)
        }
      }
    }
  }
}

pub spec fn Cookbook.has_premix_that_converts(self, conversion: Conversion) -> Bool {
  any _, substance in @substances { substance.converts(conversion) }
}

pub spec fn Cookbook.knows_contents_of(self, name: Str) -> Bool {
  has_known_contents(name, @substances)
}

// The mix's floors cover its own finals. Its portions meet them, and its stocks' floors cover them.
pub spec fn Cookbook.is_held(self, mix: Mix, floors: Floors) -> Bool {
  opaque

  @recipes.get(mix.name) is some(recipe)
    and floors.cover_finals(recipe)
    and every portion in mix.portions {
      floors.are_met(mix.name, portion, @substances)
        and if @is_recipe(portion.name) { floors.are_passed_on(mix.name, portion.name) }
    }
}

// Returns the mixes in an order to make them in, with each stock solution ahead of its uses.
pub fn Cookbook.mixes(self, targets: [Target], loss: TransferLoss) -> List<Mix> {
  claim if succeeds {
    every mix in result { is_divided_right(mix) and @is_followed_by(mix) }
  }

  claim if succeeds { result.all_distinct(mix => mix.name) }
  claim if succeeds {
    every target in targets {
      any mix in result { mix.name == target.recipe }
    }
  }

  claim if succeeds {
    every at, mix in result {
      every portion in mix.portions {
        if @is_recipe(portion.name) { has_stock_for(result[..at], portion) }
      }
    }
  }

  claim if succeeds {
    every mix in result {
      @recipes.get(mix.name) is some(recipe)
        and covers_transfers(mix.demand, recipe, targets, result, loss)
    }
  }

  claim if succeeds {
    every gap: Conversion {
      if @lacks(gap) {
        every target in targets { not target.converts(gap) }
          and every mix in result { not @converts(mix.name, gap) }
      }
    }
  }

  claim if succeeds {
    every mix in result {
      every portion in mix.portions { @knows_contents_of(portion.name) }
    }
  }

  claim if succeeds {
    any floors: Floors {
      every mix in result { @is_held(mix, floors) }
    }
  }

  claim if succeeds {
    every mix in result { mix.demand.mass > 0 }
  }

  claim if fails refusal and blamed_by(refusal) is some(gap) {
    @lacks(gap)
      and (any target in targets { target.converts(gap) }
        or any name: Text { @converts(name, gap) }
        or @has_premix_that_converts(gap))
  }

  demands = @demands_of(targets, loss)
  order = @mixing_order(targets)
  finals = Finals(order, @recipes, @substances)
  sizing = @size_mixes(order, demands, finals, loss, proof_only(targets))
  in_order = sizing.mixes.reversed()
  proof sizing_is_complete(self, sizing, order, targets, loss, in_order)
  spec sized = in_order
  finished = @with_makeups(in_order, finals)
  proof makeups_change_nothing(self, sized, finished, targets, loss, sizing.floors)
  finished
}

// The mixes that have been sized so far, and all that they and the targets ask of each recipe.
type Sizing { mixes: List<Mix>, demands: Map<Text, Demand>, floors: Floors }

// Goes backward through `order`, so that a mix is sized only after everything that draws on it.
// `demands` are the targets' own.
fn Cookbook.size_mixes(
  self,
  order: [Text],
  take demands: Map<Text, Demand>,
  finals: Finals,
  loss: TransferLoss,
  targets: ProofOnly<List<Target>>,
) -> Sizing {
  proved require order.all_distinct(name => name) and @has_stocks_first(order)
  proved require @cover_transfers(demands, targets, [], loss)
  claim if succeeds {
    result.is_sound(self, targets, loss) and result.has_reached(self, order, 0)
  }

  claim if fails refusal and blamed_by(refusal) is some(gap) {
    @lacks(gap) and any name: Text { @converts(name, gap) }
  }

  var sizing = Sizing { mixes: [], demands, floors: Floors() }
  for at, name in reverse order {
    invariant sizing.is_sound(self, targets, loss) and sizing.has_reached(self, order, at)

    // This comes before the skip below. A top-up is worked out from the figures of the stock that
    // it's from, so those have to make sense even if none of that stock is then poured.
    check_room(@recipes[name], @substances)

    // It was only listed for top-ups that turned out not to be needed.
    if not sizing.demands.has(name) { continue }

    spec before = sizing
    mix = @size_mix(@recipes[name], edit sizing.demands, edit sizing.floors, finals, loss)
    prove every portion in mix.portions {
      if @is_recipe(portion.name) { @draws_on(name, portion.name) }
    }

    prove every portion in mix.portions {
      if @is_recipe(portion.name) { order[..at].has(portion.name) }
    }

    prove every portion in mix.portions {
      if @is_recipe(portion.name) { not order[at..].has(portion.name) }
    }

    prove every each in sizing.mixes { @is_held(each, sizing.floors) } by {
      stays_held(self, each, before.floors, sizing.floors)
    }

    sizing.mixes.push(mix)
  }

  sizing
}

// Makes a mix for all that's asked of a recipe, and asks its stock solutions for what it pours.
fn Cookbook.size_mix(
  self,
  recipe: Recipe,
  edit demands: Map<Text, Demand>,
  edit floors: Floors,
  finals: Finals,
  loss: TransferLoss,
) -> Mix {
  proved require @recipes.get(recipe.name) == recipe and not @draws_on(recipe.name, recipe.name)

  name = recipe.name
  demand = Demand { ..demands[name], min_purity: max(recipe.min_purity, demands[name].min_purity) }
  floors.add_finals(recipe)
  portions = @portions(recipe, demand, finals, floors)
  @draw_on_stocks(edit demands, portions, loss)
  mix = Mix { name, demand, portions, dry_box_minutes: recipe.dry_box_minutes, makeup: [] }
  @pass_on_floors(edit floors, mix)
  mix
}

// Divides a mix among its ingredients. A final that needs no top-up has no portion.
fn Cookbook.portions(
  self,
  recipe: Recipe,
  demand: Demand,
  finals: Finals,
  floors: Floors,
) -> List<Portion> {
  proved require @recipes.get(recipe.name) == recipe
  claim if succeeds { are_portions_of(recipe.ingredients(), result) }
  claim if succeeds {
    result.sum(portion => portion.mass.units) == demand.mass.units and demand.mass > 0
  }

  claim if succeeds {
    every portion in result {
      portion.min_purity >= demand.min_purity
        and floors.are_met(recipe.name, portion, @substances)
        and any ingredient in recipe.ingredients() { ingredient.name == portion.name }
    }
  }

  claim if succeeds {
    every gap: Conversion {
      if @lacks(gap) { not recipe.converts(gap) }
    }
  }

  claim if fails refusal and blamed_by(refusal) is some(gap) {
    @lacks(gap) and recipe.converts(gap)
  }

  top_ups = finals.top_up_masses(recipe, demand.mass)
  raised = Recipe { ..copy recipe, min_purity: demand.min_purity }
  listed = raised.portions(demand.mass, @substances, top_ups)
    .map(portion => floors.applied_to(recipe.name, portion, @substances))
  prove line_up(recipe.ingredients(), listed)
  listed.filter(portion => portion.mass > 0)
}

// Passes a mix's floors on to the stock solutions that it pours.
fn Cookbook.pass_on_floors(self, edit floors: Floors, mix: Mix) {
  proved require @recipes.get(mix.name) is some(recipe) and floors.cover_finals(recipe)
  proved require every portion in mix.portions {
    floors.are_met(mix.name, portion, @substances) and portion.name != mix.name
  }

  claim @is_held(mix, floors) and floors.keep(old floors)
  claim every name: Text {
    floors.agree_on(old floors, name)
      or @is_recipe(name) and any portion in mix.portions { portion.name == name }
  }

  for portion in mix.portions {
    invariant floors.keep(old floors) and floors.agree_on(old floors, mix.name)

    if @is_recipe(portion.name) { floors.pass_on(mix.name, portion.name) }
  }
}

fn Cookbook.with_makeups(self, take mixes: List<Mix>, finals: Finals) -> List<Mix> {
  proved require are_known(finals.mixtures, @substances)
  claim if succeeds {
    result.size == (old mixes).size
      and every at, mix in result { mix == Mix { ..(old mixes)[at], makeup: mix.makeup } }
  }

  claim if succeeds { have_known_premixes(old mixes, @recipes, @substances) }
  claim if fails refusal { is_fair(refusal, @recipes, @substances) }

  for at, makeup in take makeups(mixes, finals.mixtures, @recipes, @substances) {
    mixes[at].makeup = makeup
  }

  mixes
}

// Returns what the targets themselves draw from each recipe.
fn Cookbook.demands_of(self, targets: [Target], loss: TransferLoss) -> Map<Text, Demand> {
  claim if succeeds {
    every target in targets { @is_recipe(target.recipe) and result.has(target.recipe) }
  }

  claim if succeeds {
    every name, recipe in @recipes {
      asked(result, name).wanted.units == wanted_by_targets(targets, recipe)
        and asked(result, name).mass.units == drawn_by_targets(targets, recipe, loss)
    }
  }

  claim if succeeds {
    every target in targets {
      every gap: Conversion {
        if @lacks(gap) { not target.converts(gap) }
      }
    }
  }

  claim if fails refusal and blamed_by(refusal) is some(gap) {
    @lacks(gap) and any target in targets { target.converts(gap) }
  }

  var demands = Map<Text, Demand>()
  for done, target in targets {
    invariant every each in targets[..done] { @is_recipe(each.recipe) and demands.has(each.recipe) }
    invariant every name, recipe in @recipes {
      asked(demands, name).wanted.units == wanted_by_targets(targets[..done], recipe)
        and asked(demands, name).mass.units == drawn_by_targets(targets[..done], recipe, loss)
    }

    recipe = @recipes.get(target.recipe) else fail Refusal.unknown_recipe(target.recipe)
    wanted = mass_of(target.amount, recipe.substance())
    if wanted == 0 { fail Refusal.too_small(recipe.name) }
    add_transfer(edit demands, recipe.name, wanted, recipe.min_purity, loss)
  }

  demands
}

// Adds a transfer for each portion that's a stock solution.
fn Cookbook.draw_on_stocks(
  self,
  edit demands: Map<Text, Demand>,
  portions: [Portion],
  loss: TransferLoss,
) {
  claim if fails { fails Refusal.too_large(_) }
  claim every name: Text {
    asked(demands, name).min_purity >= asked(old demands, name).min_purity
  }

  claim every name, _ in old demands { demands.has(name) }
  claim every name: Text {
    demands.get(name) == (old demands).get(name)
      or @is_recipe(name) and any portion in portions { portion.name == name }
  }

  claim if succeeds {
    every portion in portions {
      if @is_recipe(portion.name) {
        demands.has(portion.name) and asked(demands, portion.name).min_purity >= portion.min_purity
      }
    }
  }

  claim if succeeds {
    every name, _ in @recipes {
      asked(demands, name).wanted.units
          == asked(old demands, name).wanted.units + wanted_by(portions, name)
        and asked(demands, name).mass.units
          == asked(old demands, name).mass.units + drawn_by(portions, name, loss)
    }
  }

  for done, portion in portions {
    invariant every name, _ in @recipes {
      asked(demands, name).wanted.units
          == asked(old demands, name).wanted.units + wanted_by(portions[..done], name)
        and asked(demands, name).mass.units
          == asked(old demands, name).mass.units + drawn_by(portions[..done], name, loss)
    }

    if not @is_recipe(portion.name) { continue }
    add_transfer(edit demands, portion.name, portion.mass, portion.min_purity, loss)
  }
}

fn add_transfer(
  edit demands: Map<Text, Demand>,
  from: Str,
  wanted: Grams,
  min_purity: Purity,
  loss: TransferLoss,
) {
  so_far = demands.get(from) else Demand { min_purity }
  demands[from] = Demand {
    wanted: add_grams(so_far.wanted, wanted, from),
    mass: add_grams(so_far.mass, loss.mass_to_draw(wanted, from), from),
    min_purity: max(so_far.min_purity, min_purity),
  }
}

type Step = enter(Text) | finish(Text)

spec fn Cookbook.draws_on(self, name: Text, stock: Text) -> Bool {
  @recipes.has(stock)
    and @recipes.get(name) is some(recipe)
    and any ingredient in recipe.ingredients() { ingredient.name == stock }
}

spec fn Cookbook.has_stocks_first(self, order: [Text]) -> Bool {
  every at, name in order {
    every stock: Text {
      if @draws_on(name, stock) { order[..at].has(stock) }
    }
  }
}

// One of the steps from this position on will finish the recipe.
spec fn is_pending(steps: [Step], from: Int, name: Text) -> Bool {
  any at, step in steps {
    at >= from and (step == :enter(name) or step == :finish(name))
  }
}

// Lists the recipes that the targets need, each after its stock solutions. This is a depth-first
// search with its own stack, since the plan decides how deep it goes.
fn Cookbook.mixing_order(self, targets: [Target]) -> List<Text> {
  claim if fails { fails Refusal.contains_itself(_) }
  claim if succeeds {
    result.all_distinct(name => name) and @has_stocks_first(result)
  }

  claim if succeeds {
    every target in targets {
      if @recipes.has(target.recipe) { result.has(target.recipe) }
    }
  }

  var steps = targets.reversed().map(target => Step.enter(target.recipe))
  var entered = Set<Text>(), finished = Set<Text>()
  while steps.pop() is some(step) {
    invariant @has_stocks_first(finished.keys())
    invariant every target in targets {
      if @recipes.has(target.recipe) {
        finished.has(target.recipe) or is_pending(steps, 0, target.recipe)
      }
    }

    invariant every at, waiting in steps {
      every stock: Text {
        if waiting is :finish(name) and @draws_on(name, stock) {
          finished.has(stock) or is_pending(steps, at + 1, stock)
        }
      }
    }

    match step {
      :finish(name) => finished.add(name)
      :enter(name) => {
        recipe = @recipes.get(name) else continue
        if finished.has(name) { continue }
        if entered.has(name) { fail Refusal.contains_itself(name) }
        entered.add(name)
        steps.push(:finish(name))
        steps.append(recipe.ingredient_names().reversed().map(each => Step.enter(each)))
      }
    }
  }

  finished.keys()
}
