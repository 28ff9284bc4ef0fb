// Weighs all of one material's portions from its supplies, and keeps count of what's used of each.
part draws_proofs

import ./cheapest { cheaper_order }
import ./mass { add_grams, blamed_by }
import ./picking { is_marked_taken_first, is_taken_purely, pick, pure_part }
import ./recipes { Portion }
import ./refusal { Refusal }
import ./sharing { Share, Sharing, are_strictest_first, make_up_all, mass_taken, masses_of }
import ./spares {
  has_no_spare, needed_bottles_stay_needed, order_for, order_of, order_so_far, share_without_spares,
  spares_ignore_use,
}
import ./supplies { Product, Supply, are_same_stock, has_no_marked_left }
import ./units { Grams, Purity, hundred_percent }

// A mass to put on the balance. It's heavier than its pure part.
pub data Draw { sku: Text, purity: Purity, mass: Grams }

spec fn pure_mass(draws: [Draw]) -> Int { draws.sum(each => each.mass.units * each.purity.units) }

// The pure parts of the draws come to the portion, with less than a microgram over.
pub spec fn hold(draws: [Draw], portion: Portion) -> Bool {
  0 <= pure_mass(draws) - portion.mass.units * hundred_percent < hundred_percent
}

// The draw is of a product of this material, and lists its real purity.
internal spec fn Draw.is_among(self, products: [Product], material: Str) -> Bool {
  any product in products {
    product.sku == @sku and product.material == material and product.purity == @purity
  }
}

spec fn Draw.is_from(self, supplies: [Supply]) -> Bool {
  any supply in supplies {
    supply.product.sku == @sku and supply.product.purity == @purity
  }
}

pub spec fn mass_drawn(draws: [Draw], sku: Str) -> Int {
  draws.sum(each => if each.sku == sku { each.mass.units } else { 0 })
}

pub spec fn mass_used(supplies: [Supply], sku: Str) -> Int {
  supplies.sum(supply => if supply.product.sku == sku { supply.used.units } else { 0 })
}

pub spec fn are_weighed(portions: [Portion], draws: [List<Draw>]) -> Bool {
  draws.size == portions.size and every at, portion in portions {
    hold(draws[at], portion) and every each in draws[at] { each.purity >= portion.min_purity }
  }
}

pub spec fn are_unused(supplies: [Supply]) -> Bool {
  every supply in supplies { supply.used == 0 }
}

spec fn are_from(draws: [List<Draw>], supplies: [Supply]) -> Bool {
  every weighed in draws {
    every each in weighed { each.is_from(supplies) }
  }
}

// The draws are from these supplies, and are all that's used of them.
spec fn account_for(draws: [List<Draw>], supplies: [Supply]) -> Bool {
  are_from(draws, supplies) and every sku: Text {
    mass_used(supplies, sku) == draws.sum(each => mass_drawn(each, sku))
  }
}

// The draw is of a marked product, and no new bottle of that is opened.
spec fn Draw.is_marked_stock(self, supplies: [Supply]) -> Bool {
  any supply in supplies {
    supply.product.sku == @sku and supply.product.use_first and 0 < supply.used <= supply.on_hand
  }
}

// If marked stock is left that a portion could use, that portion is weighed from marked stock
// alone.
pub spec fn put_marked_first(draws: [List<Draw>], supplies: [Supply], portions: [Portion]) -> Bool {
  draws.size == portions.size and every at, portion in portions {
    has_no_marked_left(supplies, portion.min_purity)
      or every each in draws[at] { each.is_marked_stock(supplies) }
  }
}

// Takes all of a material's portions out of its supplies, and returns each one's draws.
pub fn weigh(edit supplies: List<Supply>, portions: [Portion]) -> List<List<Draw>> {
  proved require are_strictest_first(portions)
  proved require are_unused(supplies) and supplies.all_distinct(supply => supply.product.sku)
  claim if fails refusal { blamed_by(refusal) is none }
  claim if succeeds {
    are_weighed(portions, result) and account_for(result, supplies)
  }

  claim if succeeds { are_same_stock(supplies, old supplies) }

  claim if succeeds { has_no_spare(supplies, order_of(supplies), portions) }
  claim if succeeds { put_marked_first(result, supplies, portions) }

  var draws = weigh_ordering_as_needed(edit supplies, portions)

  // A bottle that a later portion ordered can leave an earlier one spare. This order wasn't made by
  // the rule for sharing, so if the strictest portions all but empty their bottles, rounding can
  // make it run out by that rule. Those portions then keep their weighings.
  if share_without_spares(supplies, order_so_far(supplies), portions) is some(sharing) {
    draws = weigh_again(edit supplies, portions, draws, sharing)
  }

  // That order is made one shortfall at a time, so another may be cheaper. The search only takes an
  // order that supplies every portion by the rule for sharing, so this one can't run out.
  if cheaper_order(supplies, portions) is some(order) {
    sharing = share_without_spares(supplies, order, portions)
      else panic("a cheaper order differs from the first")
    if sharing.start > 0 {
      panic("an order still supplies the portions without its spare bottles")
    }

    draws = weigh_again(edit supplies, portions, draws, sharing)
  }

  draws
}

// Replaces the draws of the portions that have shares.
fn weigh_again(
  edit supplies: List<Supply>,
  portions: [Portion],
  first_draws: [List<Draw>],
  sharing: Sharing,
) -> List<List<Draw>> {
  proved require are_strictest_first(portions)
    and supplies.all_distinct(supply => supply.product.sku)
  proved require are_weighed(portions, first_draws) and account_for(first_draws, supplies)
  proved require sharing.is_of(supplies, portions)
  proved require has_no_spare(supplies, order_for(supplies, portions, sharing), portions)
  claim if fails refusal { blamed_by(refusal) is none }
  claim if succeeds {
    are_weighed(portions, result) and account_for(result, supplies)
  }

  claim if succeeds { are_same_stock(supplies, old supplies) }
  claim if succeeds { has_no_spare(supplies, order_of(supplies), portions) }
  claim if succeeds { put_marked_first(result, supplies, portions) }

  spec ordered = supplies
  kept = first_draws[..sharing.start]
  recount_use(edit supplies, kept)
  prove every at, supply in supplies {
    supply.used
      <= if sharing.ran_out_of(supply.product.purity, portions) { ordered[at].used } else { 0 }
  } by {
    keeping_uses_no_more(ordered, portions, first_draws, sharing.start, at)
  }

  again = draw_shares(edit supplies, portions[sharing.start..], sharing.shares)
  proof {
    spec enough = order_for(ordered, portions, sharing)
    prove every at, supply in supplies { supply.bottles_for(supply.used.units) <= enough[at] }
    needed_bottles_stay_needed(ordered, order_of(supplies), enough, portions)
    spares_ignore_use(supplies, ordered, order_of(supplies), portions)
  }

  draws = kept + again
  check_marked_came_first(draws, supplies, portions)
  draws
}

// Weighing again takes the same marked stock as at first, so this never panics.
fn check_marked_came_first(draws: [List<Draw>], supplies: [Supply], portions: [Portion]) {
  proved require draws.size == portions.size
  claim put_marked_first(draws, supplies, portions)

  left = supplies.filter(supply => supply.marked_left() > 0)
  purest = left.map(supply => supply.product.purity).max() else return
  on_shelf =
    supplies.filter(supply => supply.product.use_first and 0 < supply.used <= supply.on_hand)
  for at, portion in portions {
    if portion.min_purity > purest { continue }
    if not draws[at].all(each => on_shelf.any(supply => supply.product.sku == each.sku)) {
      panic("marked stock is only left if no portion can use more of it")
    }
  }
}

// Counts these draws as all that's used of the supplies.
fn recount_use(edit supplies: List<Supply>, draws: [List<Draw>]) {
  proved require supplies.all_distinct(supply => supply.product.sku)
  proved require are_from(draws, supplies)
  claim are_same_stock(supplies, old supplies) and account_for(draws, supplies)
  claim every supply in supplies {
    supply.used.units == draws.sum(each => mass_drawn(each, supply.product.sku))
  }

  for done, edit supply in supplies {
    invariant every counted in supplies[..done] {
      counted.used.units == draws.sum(each => mass_drawn(each, counted.product.sku))
    }

    sku = supply.product.sku
    supply.used =
      draws.sum(weighed => weighed.filter(each => each.sku == sku).sum(each => each.mass))
  }
}

// Takes each portion's shares out of the supplies.
fn draw_shares(
  edit supplies: List<Supply>,
  portions: [Portion],
  shares: [List<Share>],
) -> List<List<Draw>> {
  proved require make_up_all(supplies, portions, shares)
  claim if fails { fails Refusal.too_large(_) }
  claim if succeeds { are_weighed(portions, result) and are_from(result, supplies) }
  claim if succeeds { are_same_stock(supplies, old supplies) }
  claim if succeeds {
    every at, supply in supplies {
      supply.used.units == (old supplies)[at].used.units + mass_taken(shares, at)
    }
  }

  claim if succeeds {
    every sku: Text {
      mass_used(supplies, sku)
        == mass_used(old supplies, sku) + result.sum(each => mass_drawn(each, sku))
    }
  }

  var draws = List<List<Draw>>()
  for turn, portion in portions {
    invariant are_weighed(portions[..turn], draws)

    draws.push(draw(edit supplies, portion, masses_of(shares[turn], supplies, portion)))
  }

  draws
}

fn weigh_ordering_as_needed(edit supplies: List<Supply>, portions: [Portion]) -> List<List<Draw>> {
  proved require are_strictest_first(portions) and are_unused(supplies)
  claim if fails refusal { blamed_by(refusal) is none }
  claim if succeeds {
    are_weighed(portions, result) and account_for(result, supplies)
  }

  claim if succeeds { are_same_stock(supplies, old supplies) }
  claim if succeeds { put_marked_first(result, supplies, portions) }

  var draws = List<List<Draw>>()
  var later: Grams = 0  // what's still to be weighed at this portion's purity
  for turn, portion in portions {
    if turn == 0 or portions[turn - 1].min_purity != portion.min_purity {
      later = mass_of_first_purity(portions[turn..])
    }

    later -= portion.mass
    masses = pick(supplies, portion, later)
    spec before = supplies
    drawn = draw(edit supplies, portion, masses)
    proof marked_stays_first(before, supplies, portions[..=turn], draws, masses, drawn)
    draws.push(drawn)
  }

  draws
}

// Adds up the leading portions that require the same purity.
fn mass_of_first_purity(portions: [Portion]) -> Grams {
  var total: Grams = 0
  for portion in portions {
    if portion.min_purity != portions[0].min_purity { break }
    total = add_grams(total, portion.mass, portion.name)
  }

  total
}

spec fn are_draws_of(draws: [Draw], supplies: [Supply], masses: [Grams]) -> Bool {
  every each in draws {
    any at, supply in supplies {
      supply.product.sku == each.sku and (masses.get(at) else 0) > 0
    }
  }
}

// Takes a portion out of the supplies, with a mass from each.
fn draw(edit supplies: List<Supply>, portion: Portion, masses: [Grams]) -> List<Draw> {
  proved require is_taken_purely(supplies, portion, masses)

  claim if fails { fails Refusal.too_large(_) }
  claim if succeeds {
    every each in result { each.purity >= portion.min_purity }
  }

  claim if succeeds {
    every each in result { each.is_from(supplies) }
  }

  claim if succeeds {
    every sku: Text {
      mass_used(supplies, sku) == mass_used(old supplies, sku) + mass_drawn(result, sku)
    }
  }

  claim if succeeds {
    every at, supply in supplies { supply.used == (old supplies)[at].used + masses[at] }
  }

  claim if succeeds { pure_mass(result) == pure_part(old supplies, masses) }
  claim if succeeds { are_draws_of(result, old supplies, masses) }

  // A product that's less pure than the portion requires isn't charged for it.
  claim supplies.size == (old supplies).size
  claim every at in 0..supplies.size {
    if supplies[at].product.purity < portion.min_purity { supplies[at] == (old supplies)[at] }
  }

  claim are_same_stock(supplies, old supplies)

  var draws = List<Draw>()
  for at, mass in masses {
    invariant pure_mass(draws) == pure_part(old supplies, masses[..at])
    invariant are_same_stock(supplies, old supplies)
    invariant every each in draws { each.is_from(old supplies) }
    invariant are_draws_of(draws, old supplies, masses)
    invariant every sku: Text {
      mass_used(supplies, sku) == mass_used(old supplies, sku) + mass_drawn(draws, sku)
    }

    if mass == 0 { continue }
    edit supply = supplies[at]
    supply.used = add_grams(supply.used, mass, portion.name)
    draws.push(Draw { sku: supply.product.sku, purity: supply.product.purity, mass })
  }

  draws
}
