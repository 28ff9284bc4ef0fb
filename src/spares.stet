// Takes the spare bottles out of a material's order, and weighs its portions from what remains.
part spares_proofs

import ./recipes { Portion }
import ./sharing {
  Lot, Sharing, are_lots_of, are_purest_first, are_strictest_first, falls_short, is_order_of,
  lots_of, mass_taken, pure_needed, pure_stock, pure_within, share_out,
}
import ./supplies { Supply, are_same_stock }
import ./units { Purity }

pub spec fn pure_shelf(supplies: [Supply], min_purity: Purity) -> Int {
  supplies.sum(supply => pure_within(supply.on_hand.units, supply.product.purity, min_purity))
}

pub spec fn pure_order(supplies: [Supply], min_purity: Purity) -> Int {
  supplies.sum(
    supply => pure_within(
      supply.bottles_for(supply.used.units) * supply.bottle.units,
      supply.product.purity,
      min_purity,
    )
  )
}

// The supplies' own order, which covers what's used of each.
pub spec fn order_of(supplies: [Supply]) -> [Int] {
  supplies.map(supply => supply.bottles_for(supply.used.units))
}

// The order that covers the shares, and what's already used of the supplies that ran out.
pub spec fn order_for(supplies: [Supply], portions: [Portion], sharing: Sharing) -> [Int] {
  range_list(0, supplies.size).map(at => {
    supply = supplies[at]
    supply.bottles_for(
      if sharing.ran_out_of(supply.product.purity, portions) {
        supply.used.units
      } else {
        mass_taken(sharing.shares, at)
      }
    )
  })
}

// None of this supply's bottles is spare, since with one fewer the order would fall short at a
// purity that the supply meets.
spec fn is_needed(supplies: [Supply], order: [Int], portions: [Portion], at: Int) -> Bool {
  bottles = order.get(at) else return true
  supply = supplies.get(at) else return true
  bottles == 0
    or falls_short(supplies, order.with_item_at(at, bottles - 1), portions, supply.product.purity)
}

pub spec fn has_no_spare(supplies: [Supply], order: [Int], portions: [Portion]) -> Bool {
  every at in 0..order.size { is_needed(supplies, order, portions, at) }
}

spec fn is_within(order: [Int], larger: [Int]) -> Bool {
  order.size == larger.size and every at, bottles in order { 0 <= bottles <= larger[at] }
}

// Takes the spare bottles out of `whole`, and returns how to weigh the portions from the rest. It's
// none if that's just the order which `supplies` need so far, whose weighings then stand.
pub fn share_without_spares(supplies: [Supply], whole: [Int], portions: [Portion]) -> Sharing? {
  proved require are_strictest_first(portions)
  require whole.size == supplies.size and whole.all(bottles => bottles >= 0)
  claim if result is some(sharing) { sharing.is_of(supplies, portions) }
  claim match result {
    none => has_no_spare(supplies, order_of(supplies), portions)
    some(sharing) => has_no_spare(supplies, order_for(supplies, portions, sharing), portions)
  }

  so_far = order_so_far(supplies)
  lots = lots_of(supplies)
  order = without_spares(supplies, lots, whole, portions)
  if order == so_far { return none }

  // Portions that get no shares are to keep their weighings, so their bottles have to stay.
  sharing = share_out(supplies, lots, order, portions)
  for at, supply in supplies {
    if sharing.ran_out_of(supply.product.purity, portions) and order[at] < so_far[at] {
      panic("a product only loses a bottle if it doesn't then run out")
    }
  }

  proof needed_bottles_stay_needed(
    supplies,
    order_for(supplies, portions, sharing),
    order,
    portions,
  )
  sharing
}

pub fn order_so_far(supplies: [Supply]) -> List<Int> {
  supplies.map(supply => supply.bottles_to_order())
}

fn without_spares(supplies: [Supply], lots: [Lot], whole: [Int], portions: [Portion]) -> List<Int> {
  proved require are_strictest_first(portions) and is_order_of(supplies, whole)
  proved require are_lots_of(supplies, lots) and are_purest_first(supplies, lots)
  claim is_within(result, whole) and has_no_spare(supplies, result, portions)

  dearest_first =
    supplies.sorted_indexes((a, b) => (a.product.price, a.position) > (b.product.price, b.position))

  // Fewer bottles never leave more of anything, so one that's needed now can't become spare later.
  var order = copy whole
  for done, at in dearest_first {
    invariant every each in dearest_first[..done] { is_needed(supplies, order, portions, each) }

    spec before = order
    strike_spares(edit order, at, supplies, lots, portions)
    proof needed_bottles_stay_needed(supplies, order, before, portions)
  }

  order
}

// Takes out the bottles of one product that the order is enough without. Usually that's none or all
// of them, so those are tried first. Otherwise it bisects, since there may be billions.
fn strike_spares(
  edit order: List<Int>,
  at: Int,
  supplies: [Supply],
  lots: [Lot],
  portions: [Portion],
) {
  proved require are_strictest_first(portions) and 0 <= at < order.size
  proved require are_lots_of(supplies, lots) and are_purest_first(supplies, lots)
  proved require is_order_of(supplies, order)
  claim is_within(order, old order) and is_needed(supplies, order, portions, at)

  var least = 0, enough = order[at], tries = 0
  while least < enough {
    invariant 0 <= least <= enough <= (old order)[at]
      and order == (old order).with_item_at(at, order[at])

    // Anything below `least` is known to fall short.
    invariant least == 0
      or falls_short(
        supplies,
        (old order).with_item_at(at, least - 1),
        portions,
        supplies[at].product.purity,
      )

    order[at] = match tries {
      0 => enough - 1
      1 => least
      else => least + (enough - least) / 2
    }

    is_short =
      share_out(supplies, lots, order, portions).ran_out_of(supplies[at].product.purity, portions)
    if is_short { least = order[at] + 1 } else { enough = order[at] }
    tries += 1
  }

  order[at] = enough
}
