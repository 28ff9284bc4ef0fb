// Weighs each use of a stock solution up for the impurities that were weighed into that stock.
import ./catalog { Need, Weighing }
import ./mass { grams }
import ./mixes { Cookbook, Mix, has_stock_for }
import ./recipes { Portion, Recipe, is_stock }
import ./refusal { Refusal }
import ./units { Grams }

// The mass of a stock solution to put on the balance for one of a mix's portions.
pub data Pour { mix: Text, portion: Portion, mass: Grams }

spec fn weighed_into(mix: Str, weighings: [Weighing]) -> Int {
  weighings.sum(each => if each.mix == mix { each.draws.sum(draw => draw.mass.units) } else { 0 })
}

spec fn poured_into(mix: Str, pours: [Pour]) -> Int {
  pours.sum(each => if each.mix == mix { each.mass.units } else { 0 })
}

// The pour is the same share of all that's in the stock's vessel as its portion is of the stock's
// pure mass, rounded down to a microgram.
pub spec fn Pour.is_share_of(self, stock: Mix, weighings: [Weighing], pours: [Pour]) -> Bool {
  total = weighed_into(stock.name, weighings) + poured_into(stock.name, pours)
  pure = stock.demand.mass.units
  @portion.name == stock.name
    and @mass.units * pure <= @portion.mass.units * total < (@mass.units + 1) * pure
}

pub spec fn needs_to_pour(mixes: [Mix], recipes: [Recipe]) -> [Need] {
  mixes.flat_map(mix => {
    mix.portions
      .filter(portion => is_stock(portion.name, recipes))
      .map(portion => Need { mix: mix.name, portion })
  })
}

// Returns a pour for each portion that's a stock solution.
pub fn pours_for(
  mixes: [Mix],
  weighings: [Weighing],
  cookbook: Cookbook,
  recipes: ProofOnly<List<Recipe>>,
) -> List<Pour> {
  proved require cookbook.has_just(recipes)
  proved require mixes.all_distinct(mix => mix.name)
  proved require every at, mix in mixes {
    every portion in mix.portions {
      if cookbook.is_recipe(portion.name) { has_stock_for(mixes[..at], portion) }
    }
  }

  claim if fails { fails Refusal.too_large(_) }
  claim if succeeds {
    result.map(pour => Need { mix: pour.mix, portion: pour.portion })
      == needs_to_pour(mixes, recipes)
  }

  claim if succeeds {
    every pour in result {
      any stock in mixes { pour.is_share_of(stock, weighings, result) }
    }
  }

  weighed = masses_weighed(weighings)
  var pours = List<Pour>(), vessels = Map<Text, Vessel>()
  for done, mix in mixes {
    invariant pours.map(pour => Need { mix: pour.mix, portion: pour.portion })
      == needs_to_pour(mixes[..done], recipes)
    invariant every pour in pours {
      any made in mixes[..done] { made.name == pour.mix }
    }

    invariant every stock in mixes[..done] {
      vessels.get(stock.name) is some(vessel)
        and vessel.pure == stock.demand.mass
        and vessel.total == weighed_into(stock.name, weighings) + poured_into(stock.name, pours)
    }

    invariant every pour in pours {
      any stock in mixes[..done] { stock.name == pour.portion.name }
        and vessels.get(pour.portion.name) is some(vessel)
        and vessel.gives(pour)
    }

    stocks = mix.portions.filter(portion => cookbook.is_recipe(portion.name))
    own = pour_all(mix.name, stocks, vessels)
    total = (weighed.get(mix.name) else 0) + own.sum(pour => i128(pour.mass.units))
    vessels[mix.name] = Vessel { pure: mix.demand.mass, total }
    proof {
      prove every portion in mix.portions {
        cookbook.is_recipe(portion.name) == is_stock(portion.name, recipes)
      }

      prove stocks == mix.portions.filter(portion => is_stock(portion.name, recipes))
      prove mixes[..done + 1] == mixes[..done] + [mix]
      prove every stock in mixes[..done] {
        stock.name != mix.name and poured_into(stock.name, own) == 0
      }

      prove every pour in pours { pour.mix != mix.name }
      prove poured_into(mix.name, pours) == 0
      prove poured_into(mix.name, own) == own.sum(pour => pour.mass.units)
    }

    pours.append(own)
  }

  pours
}

// Returns the micrograms that go into each mix from bottles.
fn masses_weighed(weighings: [Weighing]) -> Map<Text, i128> {
  claim every mix: Text { (result.get(mix) else 0) == weighed_into(mix, weighings) }

  var masses = Map<Text, i128>()
  for done, weighing in weighings {
    invariant every mix: Text {
      (masses.get(mix) else 0) == weighed_into(mix, weighings[..done])
    }

    masses.get_or_insert(weighing.mix, 0) += weighing.draws.sum(draw => i128(draw.mass.units))
  }

  masses
}

// A finished mix, with the mass in its sheet's heading and the micrograms in its Total.
data Vessel { pure: Grams, total: i128 }

spec fn Vessel.gives(self, pour: Pour) -> Bool {
  pour.mass.units * @pure.units
    <= pour.portion.mass.units * @total
    < (pour.mass.units + 1) * @pure.units
}

fn pour_all(mix: Str, portions: [Portion], vessels: Map<Text, Vessel>) -> List<Pour> {
  claim if fails { fails Refusal.too_large(_) }
  claim if succeeds {
    result.map(pour => Need { mix: pour.mix, portion: pour.portion })
      == portions.map(portion => Need { mix, portion })
  }

  claim if succeeds {
    every pour in result {
      pour.mix == mix
        and portions.has(pour.portion)
        and vessels.get(pour.portion.name) is some(vessel)
        and vessel.gives(pour)
    }
  }

  var pours = List<Pour>()
  for portion in portions { pours.push(vessels[portion.name].pour(mix, portion)) }
  pours
}

// This rounds down, so that all the uses of a stock never come to more than there is of it.
fn Vessel.pour(self, mix: Str, portion: Portion) -> Pour {
  require @total >= 0 and @pure > 0
  claim if fails { fails Refusal.too_large(_) }
  claim if succeeds {
    result.mix == mix and result.portion == portion and @gives(result)
  }

  micrograms = @total.mul_div(portion.mass.units, @pure.units, :floor)
    else fail Refusal.too_large(portion.name)
  Pour { mix, portion, mass: grams(micrograms, portion.name) }
}
