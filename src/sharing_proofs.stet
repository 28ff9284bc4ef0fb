// Why sharing out lots only fails when the stock falls short. None of this is built.
part of sharing

spec fn purity_of(supplies: [Supply], at: Int) -> Int {
  supplies.get(at)?.product.purity.units else 0
}

spec fn lot_count(lots: [Lot], at: Int, is_new: Bool) -> Int {
  lots.count(lot => lot.supply == at and lot.is_new == is_new)
}

// Each supply has one lot for its new bottles, and one for its shelf unless that would be empty.
pub spec fn are_lots_of(supplies: [Supply], lots: [Lot]) -> Bool {
  every lot in lots { 0 <= lot.supply < supplies.size } and every at, supply in supplies {
    lot_count(lots, at, false) == (if supply.on_hand > 0 { 1 } else { 0 })
      and lot_count(lots, at, true) == 1
  }
}

pub spec fn are_purest_first(supplies: [Supply], lots: [Lot]) -> Bool {
  every later in 0..lots.size {
    every earlier in 0..later {
      purity_of(supplies, lots[earlier].supply) >= purity_of(supplies, lots[later].supply)
    }
  }
}

spec fn are_cruder(supplies: [Supply], lots: [Lot], purity: Purity) -> Bool {
  every lot in lots { purity_of(supplies, lot.supply) < purity.units }
}

spec fn lot_mass(supplies: [Supply], order: [Int], lot: Lot) -> Int {
  supply = supplies.get(lot.supply) else return 0
  if lot.is_new {
    supply.bottle.units * (order.get(lot.supply) else 0)
  } else {
    supply.on_hand.units
  }
}

spec fn mass_in_lots(supplies: [Supply], order: [Int], lots: [Lot], at: Int) -> Int {
  lots.sum(lot => if lot.supply == at { lot_mass(supplies, order, lot) } else { 0 })
}

spec fn pure_in_lot(supplies: [Supply], order: [Int], lot: Lot) -> Int {
  lot_mass(supplies, order, lot) * purity_of(supplies, lot.supply)
}

spec fn pure_in_lots(supplies: [Supply], order: [Int], lots: [Lot]) -> Int {
  lots.sum(lot => pure_in_lot(supplies, order, lot))
}

spec fn pure_enough_in_lots(
  supplies: [Supply],
  order: [Int],
  lots: [Lot],
  min_purity: Purity,
) -> Int {
  lots.sum(lot => if purity_of(supplies, lot.supply) >= min_purity.units {
    pure_in_lot(supplies, order, lot)
  } else {
    0
  })
}

spec fn mass_left(remainders: [Remainder], at: Int) -> Int {
  remainders.sum(remainder => if remainder.supply == at { remainder.micrograms } else { 0 })
}

spec fn pure_left(supplies: [Supply], remainders: [Remainder]) -> Int {
  remainders.sum(remainder => remainder.micrograms * purity_of(supplies, remainder.supply))
}

// The shares are all that has gone from the remainders.
spec fn are_taken_from(
  supplies: [Supply],
  before: [Remainder],
  shares: [Share],
  after: [Remainder],
) -> Bool {
  pure_left(supplies, before) == pure_sum(supplies, shares) + pure_left(supplies, after)
    and every at in 0..supplies.size {
      mass_left(before, at) == mass_in(shares, at) + mass_left(after, at)
    }
}

spec fn rounded_up(portions: [Portion]) -> Int {
  portions.sum(portion => (portion.mass.units + 1) * hundred_percent)
}

proof fn mass_by_counts(supplies: [Supply], order: [Int], lots: [Lot], at: Int) {
  require 0 <= at < supplies.size, order.size == supplies.size
  claim mass_in_lots(supplies, order, lots, at)
    == lot_count(lots, at, false) * supplies[at].on_hand.units
      + lot_count(lots, at, true) * (supplies[at].bottle.units * order[at])
}

proof fn lots_hold_the_stock(supplies: [Supply], order: [Int], lots: [Lot], at: Int) {
  require are_lots_of(supplies, lots), is_order_of(supplies, order), 0 <= at < supplies.size
  claim mass_in_lots(supplies, order, lots, at) == supplies[at].stock_with(order[at])

  mass_by_counts(supplies, order, lots, at)
}

proof fn lots_hold_no_more(
  supplies: [Supply],
  order: [Int],
  lots: [Lot],
  from: Int,
  to: Int,
  at: Int,
) {
  require are_lots_of(supplies, lots), is_order_of(supplies, order)
  require 0 <= at < supplies.size, 0 <= from <= to <= lots.size
  claim mass_in_lots(supplies, order, lots[from..to], at) <= supplies[at].stock_with(order[at])

  lots_hold_the_stock(supplies, order, lots, at)
}

spec fn pure_by_supply(supplies: [Supply], order: [Int], lots: [Lot], min_purity: Purity) -> Int {
  range_list(0, supplies.size).sum(
    at => pure_within(
      mass_in_lots(supplies, order, lots, at),
      supplies[at].product.purity,
      min_purity,
    )
  )
}

// Adding up lot by lot is the same as adding up supply by supply.
proof fn pure_by_lot_or_supply(supplies: [Supply], order: [Int], lots: [Lot], min_purity: Purity) {
  require every lot in lots { 0 <= lot.supply < supplies.size }
  decreases lots.size
  claim pure_enough_in_lots(supplies, order, lots, min_purity)
    == pure_by_supply(supplies, order, lots, min_purity)

  if lots.last() is some(last) {
    rest = lots[..lots.size - 1]
    pure_by_lot_or_supply(supplies, order, rest, min_purity)

    sum_differs_at(
      range_list(0, supplies.size),
      last.supply,
      at => pure_within(
        mass_in_lots(supplies, order, lots, at),
        supplies[at].product.purity,
        min_purity,
      ),
      at => pure_within(
        mass_in_lots(supplies, order, rest, at),
        supplies[at].product.purity,
        min_purity,
      ),
    )
  }
}

proof fn lots_hold_the_pure_stock(
  supplies: [Supply],
  order: [Int],
  lots: [Lot],
  min_purity: Purity,
) {
  require are_lots_of(supplies, lots), is_order_of(supplies, order)
  claim pure_enough_in_lots(supplies, order, lots, min_purity)
    == pure_stock(supplies, order, min_purity)

  pure_by_lot_or_supply(supplies, order, lots, min_purity)
  prove every at in 0..supplies.size {
    mass_in_lots(supplies, order, lots, at) == supplies[at].stock_with(order[at])
  } by {
    lots_hold_the_stock(supplies, order, lots, at)
  }
}

proof fn earlier_portions_are_needed(portions: [Portion], turn: Int) {
  require are_strictest_first(portions), 0 <= turn < portions.size
  claim rounded_up(portions[..=turn]) <= pure_needed(portions, portions[turn].min_purity)
}

// The first `count` lots are all that this turn's portion may use. If they hold less than the
// portions up to it take, no other sharing would do.
proof fn running_out_is_short(
  supplies: [Supply],
  order: [Int],
  lots: [Lot],
  count: Int,
  portions: [Portion],
  turn: Int,
) {
  require are_lots_of(supplies, lots),
    are_purest_first(supplies, lots),
    is_order_of(supplies, order)
  require are_strictest_first(portions), 0 <= turn < portions.size, 0 <= count <= lots.size
  require count == lots.size
    or purity_of(supplies, lots[count].supply) < portions[turn].min_purity.units
  claim if pure_in_lots(supplies, order, lots[..count]) < rounded_up(portions[..=turn]) {
    falls_short(supplies, order, portions, portions[turn].min_purity)
  }

  required = portions[turn].min_purity
  lots_hold_the_pure_stock(supplies, order, lots, required)
  earlier_portions_are_needed(portions, turn)
  prove every lot in lots { pure_in_lot(supplies, order, lot) >= 0 }
  prove pure_enough_in_lots(supplies, order, lots[count..], required) == 0
}
