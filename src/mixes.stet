// Works out what to mix for a batch, including the stock solutions that its recipes are made from.
import ./finals { Finals }
import ./floors { Floors, held_to, pass_on, with_finals }
import ./losses { TransferLoss }
import ./makeups { Constituent, makeups }
import ./mass { Conversion, Substance, add_grams, blamed_by, mass_of, micrograms_in }
import ./recipes { Portion, Recipe, are_portions_of, is_lacking }
import ./refusal { Refusal }
import ./units { Amount, Count, Grams, Purity }

// A lab's materials and recipes, by name. Each recipe is also a substance.
pub type Cookbook { recipes: Map<Text, Recipe>, substances: Map<Text, Substance> }
  claim every name, recipe in @recipes {
    recipe.name == name and @substances.get(name) == recipe.substance()
  }
  claim every name, substance in @substances { substance.name == name }

pub spec fn Cookbook.lacks(self, conversion: Conversion) -> Bool {
  is_lacking(@substances, conversion)
}

pub spec fn is_lacking_in(
  materials: [Substance],
  recipes: [Recipe],
  conversion: Conversion,
) -> Bool {
  any material in materials { material.lacks(conversion) }
    or any recipe in recipes { recipe.substance().lacks(conversion) }
}

pub spec fn Cookbook.has_just(self, recipes: [Recipe]) -> Bool {
  every recipe in recipes { @recipes.get(recipe.name) == recipe }
    and every _, recipe in @recipes { recipes.has(recipe) }
}

pub spec fn are_named_apart(materials: [Substance], recipes: [Recipe]) -> Bool {
  materials.all_distinct(material => material.name)
    and recipes.all_distinct(recipe => recipe.name)
    and every material in materials {
      every recipe in recipes { material.name != recipe.name }
    }
}

pub fn Cookbook.new(materials: [Substance], recipes: [Recipe]) -> Cookbook {
  claim if succeeds {
    result.has_just(recipes) and are_named_apart(materials, recipes)
  }

  claim if succeeds {
    every gap: Conversion { result.lacks(gap) == is_lacking_in(materials, recipes, gap) }
  }

  var substances = Map<Text, Substance>()
  listed = materials + recipes.map(recipe => recipe.substance())
  for done, substance in listed {
    invariant every at in 0..done { substances.get(listed[at].name) == listed[at] }
    invariant every name, each in substances { each.name == name and listed[..done].has(each) }
    invariant listed[..done].all_distinct(each => each.name)

    if substances.has(substance.name) { fail Refusal.duplicate_name(substance.name) }
    substances[substance.name] = substance
  }

  prove every at, recipe in recipes { listed[materials.size + at].name == recipe.name }
  prove recipes.all_distinct(recipe => recipe.name)
  Cookbook { recipes: Map.of(recipes, recipe => (recipe.name, recipe)), substances }
}

pub fn Cookbook.is_recipe(self, name: Str) -> Bool { @recipes.has(name) }

// An amount of a recipe that has to be left after every loss.
pub data Target { recipe: Text, amount: Amount }

pub spec fn Target.converts(self, conversion: Conversion) -> Bool {
  conversion == Conversion { name: @recipe, measure: @amount.unit.measure }
}

// All that a batch takes of one recipe.
pub data Demand {
  wanted: Grams = 0,
  mass: Grams = 0,     // what to mix, which is `wanted` and the transfer losses
  min_purity: Purity,  // the strictest of the recipe's own and those of the mixes that it goes into
}

// Each recipe is mixed once, however many targets and other mixes draw on it.
pub data Mix {
  name: Text,
  demand: Demand,
  portions: List<Portion>,
  dry_box_minutes: Count,
  makeup: List<Constituent>,
}

// The portions add up to the mix, and each is held to the mix's purity.
pub spec fn is_divided_right(mix: Mix) -> Bool {
  mix.portions.sum(portion => portion.mass.units) == mix.demand.mass.units
    and every portion in mix.portions { portion.min_purity >= mix.demand.min_purity }
}

pub spec fn follows(mix: Mix, recipe: Recipe) -> Bool {
  mix.name == recipe.name
    and mix.demand.min_purity >= recipe.min_purity
    and mix.dry_box_minutes == recipe.dry_box_minutes
    and are_portions_of(recipe.ingredients(), mix.portions)
}

pub spec fn Cookbook.is_followed_by(self, mix: Mix) -> Bool {
  @recipes.get(mix.name) is some(recipe) and follows(mix, recipe)
}

// One of these mixes is the portion's stock solution, and it's held to the portion's purity.
pub spec fn has_stock_for(mixes: [Mix], portion: Portion) -> Bool {
  any stock in mixes {
    stock.name == portion.name and stock.demand.min_purity >= portion.min_purity
  }
}

spec fn Target.micrograms(self, recipe: Recipe) -> Int {
  micrograms_in(@amount, recipe.substance())
}

spec fn wanted_by_targets(targets: [Target], recipe: Recipe) -> Int {
  targets.sum(target => if target.recipe == recipe.name { target.micrograms(recipe) } else { 0 })
}

spec fn drawn_by_targets(targets: [Target], recipe: Recipe, loss: TransferLoss) -> Int {
  targets.sum(target => {
    if target.recipe == recipe.name { loss.least_draw(target.micrograms(recipe)) } else { 0 }
  })
}

spec fn wanted_by(portions: [Portion], stock: Str) -> Int {
  portions.sum(portion => if portion.name == stock { portion.mass.units } else { 0 })
}

spec fn drawn_by(portions: [Portion], stock: Str, loss: TransferLoss) -> Int {
  portions.sum(portion => if portion.name == stock {
    loss.least_draw(portion.mass.units)
  } else {
    0
  })
}

// The demand is just enough for a separate transfer to each target, and to each use in a mix.
pub spec fn covers_transfers(
  demand: Demand,
  recipe: Recipe,
  targets: [Target],
  mixes: [Mix],
  loss: TransferLoss,
) -> Bool {
  demand.wanted.units
      == wanted_by_targets(targets, recipe) + mixes.sum(mix => wanted_by(mix.portions, recipe.name))
    and demand.mass.units
      == drawn_by_targets(targets, recipe, loss)
        + mixes.sum(mix => drawn_by(mix.portions, recipe.name, loss))
}

// What has been asked of a recipe so far, which at first is nothing, at the lowest purity.
spec fn asked(demands: Map<Text, Demand>, name: Str) -> Demand {
  demands.get(name) else Demand { min_purity: 1.000001 }
}

pub spec fn Cookbook.converts(self, name: Str, conversion: Conversion) -> Bool {
  @recipes.get(name) is some(recipe) and recipe.converts(conversion)
}

// Returns the mixes in an order to make them in, with each stock solution ahead of its uses.
pub fn Cookbook.mixes(self, targets: [Target], loss: TransferLoss) -> List<Mix> {
  claim if succeeds {
    every mix in result { is_divided_right(mix) and @is_followed_by(mix) }
  }

  claim if succeeds { result.all_distinct(mix => mix.name) }
  claim if succeeds {
    every target in targets {
      any mix in result { mix.name == target.recipe }
    }
  }

  claim if succeeds {
    every at, mix in result {
      every portion in mix.portions {
        if @is_recipe(portion.name) { has_stock_for(result[..at], portion) }
      }
    }
  }

  claim if succeeds {
    every mix in result {
      @recipes.get(mix.name) is some(recipe)
        and covers_transfers(mix.demand, recipe, targets, result, loss)
    }
  }

  claim if succeeds {
    every gap: Conversion {
      if @lacks(gap) {
        every target in targets { not target.converts(gap) }
          and every mix in result { not @converts(mix.name, gap) }
      }
    }
  }

  claim if fails refusal and blamed_by(refusal) is some(gap) {
    @lacks(gap)
      and (any target in targets { target.converts(gap) }
        or any name: Text { @converts(name, gap) })
  }

  var demands = @demands_of(targets, loss)

  order = @mixing_order(targets)
  finals = Finals(order, @recipes, @substances)

  // Going backward, a mix is sized only after everything that draws on it.
  var mixes = List<Mix>(), passed = Map<Text, Floors>()
  for at, name in reverse order {
    invariant mixes.size == order.size - at
    invariant every mix in mixes {
      every gap: Conversion {
        if @lacks(gap) { not @converts(mix.name, gap) }
      }
    }

    invariant every i, mix in mixes { mix.name == order[order.size - 1 - i] }
    invariant every each, recipe in @recipes {
      covers_transfers(asked(demands, each), recipe, targets, mixes, loss)
    }

    invariant every mix in mixes {
      mix.demand.min_purity >= asked(demands, mix.name).min_purity
        and mix.demand.mass == asked(demands, mix.name).mass
        and mix.demand.wanted == asked(demands, mix.name).wanted
    }

    invariant every mix in mixes {
      every portion in mix.portions {
        if @is_recipe(portion.name) {
          asked(demands, portion.name).min_purity >= portion.min_purity
        }
      }
    }

    invariant every i, mix in mixes {
      every portion in mix.portions {
        if @is_recipe(portion.name) { order[..order.size - 1 - i].has(portion.name) }
      }
    }

    invariant every mix in mixes { is_divided_right(mix) and @is_followed_by(mix) }

    // It was only listed for top-ups that turned out not to be needed.
    if not demands.has(name) { continue }

    min_purity = max(@recipes[name].min_purity, demands[name].min_purity)
    demand = Demand { ..demands[name], min_purity }
    recipe = Recipe { ..copy @recipes[name], min_purity }
    floors = with_finals(passed.get(name) else Floors(), recipe)
    portions = held_to(floors, finals.portions(recipe, demand.mass, @substances), @substances)
    prove every portion in portions {
      if @is_recipe(portion.name) { @draws_on(name, portion.name) }
    }

    prove every portion in portions {
      if @is_recipe(portion.name) { order[..at].has(portion.name) }
    }

    @draw_on_stocks(edit demands, portions, loss)
    pass_on(edit passed, floors, portions, @recipes)
    mixes.push(Mix { name, demand, portions, dry_box_minutes: recipe.dry_box_minutes, makeup: [] })
  }

  var in_order = mixes.reversed()
  prove every at, name in order { in_order[at].name == name }
  for at, makeup in take makeups(in_order, finals.mixtures, @recipes, @substances) {
    in_order[at].makeup = makeup
  }

  in_order
}

// Returns what the targets themselves draw from each recipe.
fn Cookbook.demands_of(self, targets: [Target], loss: TransferLoss) -> Map<Text, Demand> {
  claim if succeeds {
    every target in targets { @is_recipe(target.recipe) }
  }

  claim if succeeds {
    every name, recipe in @recipes {
      asked(result, name).wanted.units == wanted_by_targets(targets, recipe)
        and asked(result, name).mass.units == drawn_by_targets(targets, recipe, loss)
    }
  }

  claim if succeeds {
    every target in targets {
      every gap: Conversion {
        if @lacks(gap) { not target.converts(gap) }
      }
    }
  }

  claim if fails refusal and blamed_by(refusal) is some(gap) {
    @lacks(gap) and any target in targets { target.converts(gap) }
  }

  var demands = Map<Text, Demand>()
  for done, target in targets {
    invariant every each in targets[..done] { @is_recipe(each.recipe) }
    invariant every name, recipe in @recipes {
      asked(demands, name).wanted.units == wanted_by_targets(targets[..done], recipe)
        and asked(demands, name).mass.units == drawn_by_targets(targets[..done], recipe, loss)
    }

    recipe = @recipes.get(target.recipe) else fail Refusal.unknown_recipe(target.recipe)
    wanted = mass_of(target.amount, recipe.substance())
    if wanted == 0 { fail Refusal.too_small(recipe.name) }
    add_transfer(edit demands, recipe.name, wanted, recipe.min_purity, loss)
  }

  demands
}

// Adds a transfer for each portion that's a stock solution.
fn Cookbook.draw_on_stocks(
  self,
  edit demands: Map<Text, Demand>,
  portions: [Portion],
  loss: TransferLoss,
) {
  claim if fails { fails Refusal.too_large(_) }
  claim every name: Text {
    asked(demands, name).min_purity >= asked(old demands, name).min_purity
  }

  claim every name: Text {
    demands.get(name) == (old demands).get(name)
      or @is_recipe(name) and any portion in portions { portion.name == name }
  }

  claim if succeeds {
    every portion in portions {
      if @is_recipe(portion.name) {
        asked(demands, portion.name).min_purity >= portion.min_purity
      }
    }
  }

  claim if succeeds {
    every name, _ in @recipes {
      asked(demands, name).wanted.units
          == asked(old demands, name).wanted.units + wanted_by(portions, name)
        and asked(demands, name).mass.units
          == asked(old demands, name).mass.units + drawn_by(portions, name, loss)
    }
  }

  for done, portion in portions {
    invariant every name, _ in @recipes {
      asked(demands, name).wanted.units
          == asked(old demands, name).wanted.units + wanted_by(portions[..done], name)
        and asked(demands, name).mass.units
          == asked(old demands, name).mass.units + drawn_by(portions[..done], name, loss)
    }

    if not @is_recipe(portion.name) { continue }
    add_transfer(edit demands, portion.name, portion.mass, portion.min_purity, loss)
  }
}

fn add_transfer(
  edit demands: Map<Text, Demand>,
  from: Str,
  wanted: Grams,
  min_purity: Purity,
  loss: TransferLoss,
) {
  so_far = demands.get(from) else Demand { min_purity }
  demands[from] = Demand {
    wanted: add_grams(so_far.wanted, wanted, from),
    mass: add_grams(so_far.mass, loss.mass_to_draw(wanted, from), from),
    min_purity: max(so_far.min_purity, min_purity),
  }
}

type Step = enter(Text) | finish(Text)

spec fn Cookbook.draws_on(self, name: Text, stock: Text) -> Bool {
  @recipes.has(stock)
    and @recipes.get(name) is some(recipe)
    and any ingredient in recipe.ingredients() { ingredient.name == stock }
}

spec fn Cookbook.has_stocks_first(self, order: [Text]) -> Bool {
  every at, name in order {
    every stock: Text {
      if @draws_on(name, stock) { order[..at].has(stock) }
    }
  }
}

// One of the steps from this position on will finish the recipe.
spec fn is_pending(steps: [Step], from: Int, name: Text) -> Bool {
  any at, step in steps {
    at >= from and (step == :enter(name) or step == :finish(name))
  }
}

// Lists the recipes that the targets need, each after its stock solutions. This is a depth-first
// search with its own stack, since the plan decides how deep it goes.
fn Cookbook.mixing_order(self, targets: [Target]) -> List<Text> {
  claim if fails { fails Refusal.contains_itself(_) }
  claim if succeeds {
    result.all_distinct(name => name) and @has_stocks_first(result)
  }

  claim if succeeds {
    every target in targets {
      if @recipes.has(target.recipe) { result.has(target.recipe) }
    }
  }

  var steps = targets.reversed().map(target => Step.enter(target.recipe))
  var entered = Set<Text>(), finished = Set<Text>()
  while steps.pop() is some(step) {
    invariant @has_stocks_first(finished.keys())
    invariant every target in targets {
      if @recipes.has(target.recipe) {
        finished.has(target.recipe) or is_pending(steps, 0, target.recipe)
      }
    }

    invariant every at, waiting in steps {
      every stock: Text {
        if waiting is :finish(name) and @draws_on(name, stock) {
          finished.has(stock) or is_pending(steps, at + 1, stock)
        }
      }
    }

    match step {
      :finish(name) => finished.add(name)
      :enter(name) => {
        recipe = @recipes.get(name) else continue
        if finished.has(name) { continue }
        if entered.has(name) { fail Refusal.contains_itself(name) }
        entered.add(name)
        steps.push(:finish(name))
        steps.append(recipe.ingredient_names().reversed().map(each => Step.enter(each)))
      }
    }
  }

  finished.keys()
}
