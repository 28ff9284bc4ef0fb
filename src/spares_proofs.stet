// Why a bottle that's needed stays needed. None of this is built.
part of spares

proof fn fewer_bottles_fall_short(
  supplies: [Supply],
  fewer: [Int],
  order: [Int],
  portions: [Portion],
  purest: Purity,
) {
  require is_within(fewer, order), falls_short(supplies, order, portions, purest)
  claim falls_short(supplies, fewer, portions, purest)

  prove every portion in portions {
    pure_stock(supplies, fewer, portion.min_purity)
      <= pure_stock(supplies, order, portion.min_purity)
  }
}

pub proof fn needed_bottles_stay_needed(
  supplies: [Supply],
  fewer: [Int],
  order: [Int],
  portions: [Portion],
) {
  require is_within(fewer, order)
  claim every at in 0..order.size {
    if is_needed(supplies, order, portions, at) { is_needed(supplies, fewer, portions, at) }
  } by {
    if at < supplies.size and fewer[at] > 0 and is_needed(supplies, order, portions, at) {
      fewer_bottles_fall_short(
        supplies,
        fewer.with_item_at(at, fewer[at] - 1),
        order.with_item_at(at, order[at] - 1),
        portions,
        supplies[at].product.purity,
      )
    }
  }
}

pub proof fn spares_ignore_use(a: [Supply], b: [Supply], order: [Int], portions: [Portion]) {
  require are_same_stock(a, b)
  claim has_no_spare(a, order, portions) == has_no_spare(b, order, portions)

  prove every at in 0..order.size {
    every portion in portions {
      pure_stock(a, order.with_item_at(at, order[at] - 1), portion.min_purity)
        == pure_stock(b, order.with_item_at(at, order[at] - 1), portion.min_purity)
    }
  }
}

proof fn stock_is_shelf_and_order(supplies: [Supply], min_purity: Purity) {
  claim pure_stock(supplies, order_of(supplies), min_purity)
    == pure_shelf(supplies, min_purity) + pure_order(supplies, min_purity)
}

proof fn striking_takes_one_bottle(supplies: [Supply], order: [Int], at: Int, min_purity: Purity) {
  require order.size == supplies.size, 0 <= at < order.size
  claim pure_stock(supplies, order.with_item_at(at, order[at] - 1), min_purity)
    == pure_stock(supplies, order, min_purity)
      - pure_within(supplies[at].bottle.units, supplies[at].product.purity, min_purity)

  struck = order.with_item_at(at, order[at] - 1)
  sum_differs_at(
    range_list(0, supplies.size),
    at,
    i => pure_within(
      supplies[i].stock_with(struck.get(i) else 0),
      supplies[i].product.purity,
      min_purity,
    ),
    i => pure_within(
      supplies[i].stock_with(order.get(i) else 0),
      supplies[i].product.purity,
      min_purity,
    ),
  )
}

// This restates `has_no_spare` with no positions in it.
pub proof fn each_bottle_is_needed(supplies: [Supply], portions: [Portion]) {
  require has_no_spare(supplies, order_of(supplies), portions)
  claim every at, supply in supplies {
    if supply.bottles_for(supply.used.units) > 0 {
      any portion in portions {
        portion.min_purity <= supply.product.purity
          and pure_shelf(supplies, portion.min_purity)
              + pure_order(supplies, portion.min_purity)
              - pure_within(supply.bottle.units, supply.product.purity, portion.min_purity)
            < pure_needed(portions, portion.min_purity)
      }
    }
  } by {
    order = order_of(supplies)
    prove every portion in portions {
      pure_stock(supplies, order.with_item_at(at, order[at] - 1), portion.min_purity)
        == pure_shelf(supplies, portion.min_purity)
          + pure_order(supplies, portion.min_purity)
          - pure_within(supply.bottle.units, supply.product.purity, portion.min_purity)
    } by {
      stock_is_shelf_and_order(supplies, portion.min_purity)
      striking_takes_one_bottle(supplies, order, at, portion.min_purity)
    }
  }
}
