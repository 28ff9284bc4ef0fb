// The rule for weighing a material's portions from its shelf and any given order. It decides which
// bottles are spare, and which orders the search for the cheapest may take.
part sharing_proofs

import ./mass { grams }
import ./picking { is_taken_purely, pure_part }
import ./recipes { Portion }
import ./refusal { Refusal }
import ./supplies { Supply }
import ./units { Grams, Purity, hundred_percent }

// A mass that a portion takes from the supply at this position.
pub data Share { supply: Int, micrograms: i128 }

spec fn meets(supplies: [Supply], at: Int, min_purity: Purity) -> Bool {
  0 <= at < supplies.size and supplies[at].product.purity >= min_purity
}

spec fn pure_sum(supplies: [Supply], shares: [Share]) -> Int {
  shares.sum(share => share.micrograms * (supplies.get(share.supply)?.product.purity.units else 0))
}

spec fn are_pure_enough(supplies: [Supply], portion: Portion, shares: [Share]) -> Bool {
  every share in shares { meets(supplies, share.supply, portion.min_purity) }
}

// The shares are pure enough, and their pure parts come to the portion with under a microgram over.
spec fn make_up(supplies: [Supply], portion: Portion, shares: [Share]) -> Bool {
  are_pure_enough(supplies, portion, shares)
    and 0 <= pure_sum(supplies, shares) - portion.mass.units * hundred_percent < hundred_percent
}

pub spec fn make_up_all(supplies: [Supply], portions: [Portion], shares: [List<Share>]) -> Bool {
  shares.size == portions.size
    and every at in 0..portions.size { make_up(supplies, portions[at], shares[at]) }
}

pub spec fn are_strictest_first(portions: [Portion]) -> Bool {
  every at in 1..portions.size { portions[at - 1].min_purity >= portions[at].min_purity }
}

// The pure mass on the shelf and in the order, in products of at least this purity.
pub spec fn pure_stock(supplies: [Supply], order: [Int], min_purity: Purity) -> Int {
  range_list(0, supplies.size).sum(
    at => pure_within(
      supplies[at].stock_with(order.get(at) else 0),
      supplies[at].product.purity,
      min_purity,
    )
  )
}

// The pure part of a mass, which counts for nothing if it's below `min_purity`.
pub spec fn pure_within(micrograms: Int, purity: Purity, min_purity: Purity) -> Int {
  if purity >= min_purity { micrograms * purity.units } else { 0 }
}

// The pure mass of the portions that require this purity or more, and a microgram for each to be
// rounded up by.
pub spec fn pure_needed(portions: [Portion], min_purity: Purity) -> Int {
  portions.sum(portion => if portion.min_purity >= min_purity {
    (portion.mass.units + 1) * hundred_percent
  } else {
    0
  })
}

// At some purity up to `purest` there's too little, however it's shared out.
pub spec fn falls_short(
  supplies: [Supply],
  order: [Int],
  portions: [Portion],
  purest: Purity,
) -> Bool {
  any portion in portions {
    portion.min_purity <= purest
      and pure_stock(supplies, order, portion.min_purity)
        < pure_needed(portions, portion.min_purity)
  }
}

pub spec fn mass_in(shares: [Share], at: Int) -> Int {
  shares.sum(share => if share.supply == at { share.micrograms } else { 0 })
}

pub spec fn mass_taken(shares: [List<Share>], at: Int) -> Int {
  shares.sum(each => mass_in(each, at))
}

pub spec fn is_order_of(supplies: [Supply], order: [Int]) -> Bool {
  order.size == supplies.size and every bottles in order { bottles >= 0 }
}

// The shares of the portions from `start` on. If that isn't 0, the stock ran out for the portion
// just before it.
pub data Sharing { start: Size, shares: List<List<Share>> }

// The stock ran out for a portion that could use a product of this purity.
pub fn Sharing.ran_out_of(self, purity: Purity, portions: [Portion]) -> Bool {
  portions.get(@start - 1) is some(last) and last.min_purity <= purity
}

// The shares make up their portions, and take nothing that an earlier portion could use.
pub spec fn Sharing.is_of(self, supplies: [Supply], portions: [Portion]) -> Bool {
  @start <= portions.size
    and make_up_all(supplies, portions[@start..], @shares)
    and every at, supply in supplies {
      if @ran_out_of(supply.product.purity, portions) { mass_taken(@shares, at) <= 0 }
    }
}

// What the shelf has of a supply, or its new bottles. A lot with a lower rank is used first.
pub type Lot { supply: Int, is_new: Bool, rank: Int = 0 }

// Marked stock is used first, then the rest of the shelf, and then the new bottles.
fn Lot.turn(self, supplies: [Supply]) -> Int {
  if @is_new { 2 } else if supplies[@supply].product.use_first { 0 } else { 1 }
}

// Returns the lots for any order, purest first.
pub fn lots_of(supplies: [Supply]) -> List<Lot> {
  claim are_lots_of(supplies, result) and are_purest_first(supplies, result)

  var lots = List<Lot>()
  for at, supply in supplies {
    invariant are_lots_of(supplies[..at], lots)

    if supply.on_hand > 0 { lots.push(Lot { supply: at, is_new: false }) }
    lots.push(Lot { supply: at, is_new: true })
  }

  // The sort is stable, so each kind of lot stays in the order of `supplies`.
  lots.sort_by(lot => lot.turn(supplies))
  for rank in 0..lots.size { lots[rank].rank = rank }

  lots.sorted_by(lot => -supplies[lot.supply].product.purity)
}

// What's left of a lot.
data Remainder { rank: Int, supply: Int, micrograms: i128 }

fn is_used_before(a: Remainder, b: Remainder) -> Bool { a.rank < b.rank }

// Shares out the shelf and `order`. Whatever suits a portion suits all the later ones, so it
// doesn't matter to them which lots it takes. If they run out, it starts afresh with the cruder
// lots.
pub fn share_out(supplies: [Supply], lots: [Lot], order: [Int], portions: [Portion]) -> Sharing {
  proved require are_strictest_first(portions)
  proved require are_lots_of(supplies, lots) and are_purest_first(supplies, lots)
  proved require is_order_of(supplies, order)
  claim result.is_of(supplies, portions)
  claim every at, supply in supplies {
    mass_taken(result.shares, at) <= supply.stock_with(order[at])
  }

  claim if result.start > 0 {
    falls_short(supplies, order, portions, portions[result.start - 1].min_purity)
  }

  var usable = Heap<Remainder>(), next = 0
  var start = 0, shares = List<List<Share>>()
  spec var first_lot = 0
  for turn, portion in portions {
    invariant 0 <= start <= turn and 0 <= first_lot <= next <= lots.size
    invariant make_up_all(supplies, portions[start..turn], shares)
    invariant if start > 0 {
      falls_short(supplies, order, portions, portions[start - 1].min_purity)
        and are_cruder(supplies, lots[first_lot..], portions[start - 1].min_purity)
    }

    invariant every remainder in usable.items() {
      remainder.micrograms >= 0
        and turn > 0
        and meets(supplies, remainder.supply, portions[turn - 1].min_purity)
    }

    invariant pure_in_lots(supplies, order, lots[..next])
      <= pure_left(supplies, usable.items()) + rounded_up(portions[..turn])

    // What has come out of the lots is either taken or still usable.
    invariant every at in 0..supplies.size {
      mass_left(usable.items(), at) + mass_taken(shares, at)
        == mass_in_lots(supplies, order, lots[first_lot..next], at)
    }

    while lots.get(next) is some(lot)
        and supplies[lot.supply].product.purity >= portion.min_purity {
      invariant every at in 0..supplies.size {
        mass_left(usable.items(), at) + mass_taken(shares, at)
          == mass_in_lots(supplies, order, lots[first_lot..next], at)
      }

      invariant pure_in_lots(supplies, order, lots[..next])
        <= pure_left(supplies, usable.items()) + rounded_up(portions[..turn])

      Supply { bottle, on_hand, .. } = supplies[lot.supply]
      micrograms: i128 = if lot.is_new {
        i128(bottle.units) * order[lot.supply]
      } else {
        on_hand.units
      }

      prove micrograms == lot_mass(supplies, order, lot) and micrograms >= 0
      usable.push(Remainder { rank: lot.rank, supply: lot.supply, micrograms }, is_used_before)
      next += 1
    }

    proof running_out_is_short(supplies, order, lots, next, portions, turn)
    if take_portion(edit usable, supplies, portion) is some(taken) {
      shares.push(taken)
    } else {
      start = turn + 1
      shares.clear()
      spec first_lot = next
    }
  }

  prove every at, supply in supplies { mass_taken(shares, at) <= supply.stock_with(order[at]) } by {
    lots_hold_no_more(supplies, order, lots, first_lot, next, at)
    prove mass_left(usable.items(), at) >= 0
  }

  Sharing { start, shares }
}

fn take_portion(
  edit usable: Heap<Remainder>,
  supplies: [Supply],
  portion: Portion,
) -> List<Share>? {
  proved require every remainder in usable.items() {
    meets(supplies, remainder.supply, portion.min_purity)
  }

  claim every remainder in usable.items() { meets(supplies, remainder.supply, portion.min_purity) }
  proved require every remainder in usable.items() { remainder.micrograms >= 0 }
  claim every remainder in usable.items() { remainder.micrograms >= 0 }
  claim if result is some(shares) { make_up(supplies, portion, shares) }
  claim if result is some(shares) {
    are_taken_from(supplies, (old usable).items(), shares, usable.items())
  }

  claim if result is none {
    usable.items().is_empty()
      and pure_left(supplies, (old usable).items()) < portion.mass.units * hundred_percent
  }

  // A pure mass is counted in micrograms times a Purity's units, so that it's never rounded.
  var missing = i128(portion.mass.units) * hundred_percent
  var shares = List<Share>()
  while missing > 0 {
    invariant every remainder in usable.items() {
      meets(supplies, remainder.supply, portion.min_purity)
    }

    invariant are_pure_enough(supplies, portion, shares) and missing > -hundred_percent
    invariant missing == portion.mass.units * hundred_percent - pure_sum(supplies, shares)

    invariant every remainder in usable.items() { remainder.micrograms >= 0 }
    invariant are_taken_from(supplies, (old usable).items(), shares, usable.items())

    spec before = usable.items()
    remainder = try usable.pop(is_used_before)
    prove every at in 0..supplies.size {
      mass_left(before, at) == mass_left(usable.items(), at) + mass_left([remainder], at)
    }

    spec popped = usable.items()
    purity = supplies[remainder.supply].product.purity.units
    micrograms = min(remainder.micrograms, missing.div_round(purity, :ceiling) else never)
    shares.push(Share { supply: remainder.supply, micrograms })
    missing -= micrograms * purity
    if micrograms < remainder.micrograms {
      usable.push(
        Remainder { ..remainder, micrograms: remainder.micrograms - micrograms },
        is_used_before,
      )
    }

    prove every at in 0..supplies.size {
      mass_left(usable.items(), at)
        == mass_left(popped, at)
          + if at == remainder.supply { remainder.micrograms - micrograms } else { 0 }
    }
  }

  shares
}

// Tests that the shelf and this order supply every portion, when they're shared out.
pub fn supplies_all(supplies: [Supply], order: [Int], portions: [Portion]) -> Bool {
  proved require are_strictest_first(portions)
  require order.size == supplies.size and order.all(bottles => bottles >= 0)

  share_out(supplies, lots_of(supplies), order, portions).start == 0
}

// Returns the mass that a portion's shares take from each supply.
pub fn masses_of(shares: [Share], supplies: [Supply], portion: Portion) -> List<Grams> {
  proved require are_pure_enough(supplies, portion, shares)
  claim if fails { fails Refusal.too_large(_) }
  claim if succeeds { is_taken_purely(supplies, portion, result) }
  claim if succeeds { pure_part(supplies, result) == pure_sum(supplies, shares) }
  claim if succeeds {
    every at, mass in result { mass.units == mass_in(shares, at) }
  }

  var masses = List<Grams>.filled(supplies.size, 0)
  for done, share in shares {
    invariant pure_part(supplies, masses) == pure_sum(supplies, shares[..done])

    spec before = masses
    masses[share.supply] = grams(share.micrograms + masses[share.supply].units, portion.name)
    proof sum_differs_at(
      range_list(0, supplies.size),
      share.supply,
      i => masses[i].units * supplies[i].product.purity.units,
      i => before[i].units * supplies[i].product.purity.units,
    )
  }

  masses
}
