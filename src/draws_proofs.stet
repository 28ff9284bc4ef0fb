// Why some of a material's weighings can be kept while the rest change, and why marked stock stays
// first. None of this is built.
part of draws

// The first `count` weighings take no more of a supply than all of them do, and nothing of one
// that's too impure for the last of those.
proof fn keeping_uses_no_more(
  supplies: [Supply],
  portions: [Portion],
  draws: [List<Draw>],
  count: Int,
  at: Int,
) {
  require supplies.all_distinct(supply => supply.product.sku), 0 <= at < supplies.size
  require are_strictest_first(portions), 0 <= count <= portions.size
  require are_weighed(portions, draws), account_for(draws, supplies)

  spec kept = draws[..count].sum(each => mass_drawn(each, supplies[at].product.sku))
  claim kept <= supplies[at].used.units
  claim if count == 0 or supplies[at].product.purity < portions[count - 1].min_purity { kept == 0 }

  prove mass_used(supplies, supplies[at].product.sku) == supplies[at].used.units
}

// Marked stock that's left for an earlier portion also suits the last one, which is no stricter. So
// that one takes marked stock alone, and opens no new bottle of what the earlier one was given.
proof fn marked_stays_first(
  before: [Supply],
  after: [Supply],
  portions: [Portion],
  draws: [List<Draw>],
  masses: [Grams],
  drawn: [Draw],
) {
  require portions.size == draws.size + 1, are_strictest_first(portions)
  require put_marked_first(draws, before, portions[..draws.size])
  require is_marked_taken_first(before, portions[draws.size], masses)
  require are_same_stock(after, before), are_draws_of(drawn, before, masses)
  require every at, supply in after {
    supply.used.units == before[at].used.units + masses[at].units
  }

  claim every at in 0..draws.size {
    has_no_marked_left(after, portions[at].min_purity)
      or every each in draws[at] { each.is_marked_stock(after) }
  }

  claim has_no_marked_left(after, portions[draws.size].min_purity)
    or every each in drawn { each.is_marked_stock(after) }
}
