// Why some of a material's weighings can be kept while the rest change. None of this is built.
part of draws

// The first `count` weighings take no more of a supply than all of them do, and nothing of one
// that's too impure for the last of those.
proof fn keeping_uses_no_more(
  supplies: [Supply],
  portions: [Portion],
  draws: [List<Draw>],
  count: Int,
  at: Int,
) {
  require supplies.all_distinct(supply => supply.product.sku), 0 <= at < supplies.size
  require are_strictest_first(portions), 0 <= count <= portions.size
  require are_weighed(portions, draws), account_for(draws, supplies)

  spec kept = draws[..count].sum(each => mass_drawn(each, supplies[at].product.sku))
  claim kept <= supplies[at].used.units
  claim if count == 0 or supplies[at].product.purity < portions[count - 1].min_purity { kept == 0 }

  prove mass_used(supplies, supplies[at].product.sku) == supplies[at].used.units
}
