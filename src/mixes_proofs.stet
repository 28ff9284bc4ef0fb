// The steps that the claims about a batch's mixes rest on. None of this is built.
part of mixes

// Each target's recipe is in demand, and each demand is just enough for the targets and these
// mixes.
spec fn Cookbook.cover_transfers(
  self,
  demands: Map<Text, Demand>,
  targets: [Target],
  mixes: [Mix],
  loss: TransferLoss,
) -> Bool {
  every target in targets { demands.has(target.recipe) } and every name, recipe in @recipes {
    covers_transfers(asked(demands, name), recipe, targets, mixes, loss)
  }
}

// The mix is of the size and the purity that are asked of it, and so is each stock that it pours.
spec fn Cookbook.meets_demands(self, mix: Mix, demands: Map<Text, Demand>) -> Bool {
  mix.demand.mass > 0
    and mix.demand.min_purity >= asked(demands, mix.name).min_purity
    and mix.demand.mass == asked(demands, mix.name).mass
    and mix.demand.wanted == asked(demands, mix.name).wanted
    and every portion in mix.portions {
      if @is_recipe(portion.name) {
        asked(demands, portion.name).min_purity >= portion.min_purity
      }
    }
}

// Each mix so far follows its recipe, meets the demands and the floors, and needs nothing guessed.
spec fn Sizing.is_sound(self, cookbook: Cookbook, targets: [Target], loss: TransferLoss) -> Bool {
  cookbook.cover_transfers(@demands, targets, @mixes, loss)
    and every mix in @mixes { is_divided_right(mix) and cookbook.is_followed_by(mix) }
    and every mix in @mixes { cookbook.meets_demands(mix, @demands) }
    and every mix in @mixes { cookbook.is_held(mix, @floors) }
    and every mix in @mixes {
      every gap: Conversion {
        if cookbook.lacks(gap) { not cookbook.converts(mix.name, gap) }
      }
    }
}

// From this position in the order on, each recipe that's in demand has one mix. No stock was sized
// before a mix that pours it.
spec fn Sizing.has_reached(self, cookbook: Cookbook, order: [Text], at: Int) -> Bool {
  0 <= at <= order.size
    and @mixes.all_distinct(mix => mix.name)
    and every mix in @mixes { order[at..].has(mix.name) }
    and every name in order[at..] {
      if @demands.has(name) {
        any mix in @mixes { mix.name == name }
      }
    }
    and every turn, mix in @mixes {
      every portion in mix.portions {
        if cookbook.is_recipe(portion.name) {
          @demands.has(portion.name)
            and order.has(portion.name)
            and every each in @mixes[..turn + 1] { each.name != portion.name }
        }
      }
    }
}

// Once the whole order is sized, the mixes in reverse serve every target and every use of a stock.
proof fn sizing_is_complete(
  cookbook: Cookbook,
  sizing: Sizing,
  order: [Text],
  targets: [Target],
  loss: TransferLoss,
  in_order: [Mix],
) {
  require sizing.is_sound(cookbook, targets, loss), sizing.has_reached(cookbook, order, 0)
  require in_order == sizing.mixes.reversed(), every target in targets { order.has(target.recipe) }
  claim cookbook.has_stocks_for(in_order)
  claim every target in targets {
    any mix in in_order { mix.name == target.recipe }
  }

  claim every mix in in_order {
    cookbook.recipes.get(mix.name) is some(recipe)
      and covers_transfers(mix.demand, recipe, targets, in_order, loss)
  }

  stocks_come_first(cookbook, sizing.mixes, sizing.demands, in_order)
}

proof fn stays_held(cookbook: Cookbook, mix: Mix, before: Floors, after: Floors) {
  require cookbook.is_held(mix, before), after.keep(before), after.agree_on(before, mix.name)
  claim cookbook.is_held(mix, after)
}

// Each stock solution was sized after its uses, so it's ahead of them once the list is reversed.
proof fn stocks_come_first(
  cookbook: Cookbook,
  sized: [Mix],
  demands: Map<Text, Demand>,
  in_order: [Mix],
) {
  require in_order == sized.reversed()
  require every at, mix in sized {
    every portion in mix.portions {
      if cookbook.is_recipe(portion.name) {
        asked(demands, portion.name).min_purity >= portion.min_purity
          and any stock in sized { stock.name == portion.name }
          and every each in sized[..at + 1] { each.name != portion.name }
      }
    }
  }

  require every mix in sized { mix.demand.min_purity >= asked(demands, mix.name).min_purity }
  claim cookbook.has_stocks_for(in_order)
}

spec fn Cookbook.has_stocks_for(self, mixes: [Mix]) -> Bool {
  every at, mix in mixes {
    every portion in mix.portions {
      if @is_recipe(portion.name) { has_stock_for(mixes[..at], portion) }
    }
  }
}

proof fn makeups_change_nothing(
  cookbook: Cookbook,
  before: [Mix],
  after: [Mix],
  targets: [Target],
  loss: TransferLoss,
  floors: Floors,
) {
  require after.size == before.size
  require every at, mix in after { mix == Mix { ..before[at], makeup: mix.makeup } }
  require cookbook.has_stocks_for(before), before.all_distinct(mix => mix.name)
  require have_known_premixes(before, cookbook.recipes, cookbook.substances)
  require every mix in before {
    cookbook.is_held(mix, floors) and cookbook.is_followed_by(mix)
  }

  require every mix in before {
    cookbook.recipes.get(mix.name) is some(recipe)
      and covers_transfers(mix.demand, recipe, targets, before, loss)
  }

  claim cookbook.has_stocks_for(after) and after.all_distinct(mix => mix.name)
  claim every mix in before {
    any same in after { same.name == mix.name }
  }

  claim every mix in after {
    cookbook.is_held(mix, floors) and cookbook.is_followed_by(mix)
  }

  claim every mix in after {
    every portion in mix.portions { cookbook.knows_contents_of(portion.name) }
  }

  claim every mix in after {
    cookbook.recipes.get(mix.name) is some(recipe)
      and covers_transfers(mix.demand, recipe, targets, after, loss)
  }
}

proof fn floor_reaches_down(
  cookbook: Cookbook,
  mixes: [Mix],
  floors: Floors,
  at: Int,
  material: Str,
  purity: Purity,
  materials: [Substance],
) {
  require cookbook.lists(materials), every mix in mixes { cookbook.is_held(mix, floors) }
  require 0 <= at < mixes.size, floors.at(mixes[at].name, material) >= purity.units
  claim gets_purely(mixes, at, material, purity, materials)
  decreases at

  prove every portion in mixes[at].portions {
    every stock in 0..at {
      if mixes[stock].name == portion.name {
        gets_purely(mixes, stock, material, purity, materials)
      }
    }
  } by {
    floor_reaches_down(cookbook, mixes, floors, stock, material, purity, materials)
  }
}

pub proof fn finals_are_pure(
  cookbook: Cookbook,
  mixes: [Mix],
  floors: Floors,
  recipes: [Recipe],
  materials: [Substance],
) {
  require cookbook.lists(materials), cookbook.has_just(recipes)
  require every mix in mixes { cookbook.is_held(mix, floors) }
  claim are_finals_pure(mixes, recipes, materials)

  prove every at, mix in mixes {
    every recipe in recipes {
      every solute in recipe.salts + recipe.additives {
        if recipe.name == mix.name and solute.final and solute.min_purity is some(own) {
          gets_purely(mixes, at, solute.name, own, materials)
        }
      }
    }
  } by {
    prove cookbook.is_held(mix, floors) and floors.cover_finals(recipe)
    if solute.min_purity is some(required) {
      floor_reaches_down(cookbook, mixes, floors, at, solute.name, required, materials)
    }
  }
}
