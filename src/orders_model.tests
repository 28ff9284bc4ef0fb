// Compares what one material orders and weighs with slow models in whole micrograms, which call
// none of the library's code.
import ./costing { Costing, cost_batch }
import ./order_checks {
  check_costs, check_marked_stock_is_used, check_no_bottle_is_spare, holds, holds_all, pure_bottle,
  stock_of,
}
import ./order_plans { plans_of_one_material, small_plan, with_marks }
import ./recipes { Portion }
import ./supplies { Product }
import ./units { Number, Purity, hundred_percent }
import ./worlds { product_in }

// The micrograms that each portion takes of each product, both in the plan's order.
type Masses = List<List<Int>>

fn masses_in(costing: Costing, catalog: [Product]) -> Masses {
  costing.weighings.map(weighing => catalog.map(product => {
    weighing.draws.filter(draw => draw.sku == product.sku).sum(draw => draw.mass.units)
  }))
}

fn used_of(masses: Masses, at: Int) -> Int { masses.sum(row => row[at]) }

fn order_for(catalog: [Product], masses: Masses) -> List<Int> {
  List.filled_by(catalog.size, at => bottles_for(catalog[at], used_of(masses, at)))
}

fn price_of(catalog: [Product], order: [Int]) -> Int {
  List.filled_by(order.size, at => order[at] * catalog[at].price.units).sum()
}

fn bottles_for(product: Product, used: Int) -> Int {
  var bottles = 0
  while stock_of(product, bottles) < used { bottles += 1 }
  bottles
}

fn cheapest_first(catalog: [Product]) -> List<Int> {
  catalog.sorted_indexes((a, b) => {
    i128(a.price.units) * pure_bottle(b) < i128(b.price.units) * pure_bottle(a)
  })
}

fn strictest_first(portions: [Portion]) -> List<Int> {
  portions.sorted_indexes((a, b) => a.min_purity > b.min_purity)
}

type Outcome = weighed(Masses) | ran_out(Purity)

type Source = marked_shelf | shelf | shelf_and_order

fn Source.stock(self, product: Product, bottles: Int) -> Int {
  match self {
    :marked_shelf => if product.use_first { stock_of(product, 0) } else { 0 }
    :shelf => stock_of(product, 0)
    :shelf_and_order => stock_of(product, bottles)
  }
}

// Weighs from the marked stock, the rest of the shelf and then `order`, leaving out the portions
// and the products whose purity isn't below `limit`.
fn weigh_from(catalog: [Product], portions: [Portion], order: [Int], limit: Number) -> Outcome {
  var masses: Masses = portions.map(_ => List.filled(catalog.size, 0))
  for turn in strictest_first(portions).filter(turn => portions[turn].min_purity < limit) {
    var missing = portions[turn].mass.units * hundred_percent
    for source in Source.all {
      for at in cheapest_first(catalog).filter(at => catalog[at].purity < limit) {
        purity = catalog[at].purity
        left = source.stock(catalog[at], order[at]) - used_of(masses, at)
        if purity < portions[turn].min_purity or missing <= 0 or left <= 0 { continue }
        mass = min(left, missing.ceil_div(purity.units))
        masses[turn][at] += mass
        missing -= mass * purity.units
      }
    }

    if missing > 0 { return :ran_out(portions[turn].min_purity) }
  }

  :weighed(masses)
}

// Weighs before any bottle is struck, with each shortfall ordered as it comes.
fn weigh_at_first(catalog: [Product], portions: [Portion]) -> Masses {
  var masses: Masses = portions.map(_ => List.filled(catalog.size, 0))
  for turn in strictest_first(portions) {
    required = portions[turn].min_purity
    usable = cheapest_first(catalog).filter(at => catalog[at].purity >= required)
    var missing = portions[turn].mass.units * hundred_percent
    for source in [Source.marked_shelf, Source.shelf_and_order] {
      for at in usable {
        used = used_of(masses, at)
        left = source.stock(catalog[at], bottles_for(catalog[at], used)) - used
        if missing <= 0 or left <= 0 { continue }
        mass = min(left, missing.ceil_div(catalog[at].purity.units))
        masses[turn][at] += mass
        missing -= mass * catalog[at].purity.units
      }
    }

    if missing <= 0 { continue }
    later = portions[turn + 1..].filter(other => other.min_purity == required)
    wanted = missing + later.sum(other => other.mass.units) * hundred_percent
    best = usable.min_by(at => wanted.ceil_div(pure_bottle(catalog[at])) * catalog[at].price.units)
      else panic("the first product is pure")
    masses[turn][best] += missing.ceil_div(catalog[best].purity.units)
  }

  masses
}

// Strikes one spare bottle at a time, and looks at the whole order again after each.
fn weigh_without_spares(catalog: [Product], portions: [Portion]) -> Masses {
  var masses = weigh_at_first(catalog, portions)
  var order = order_for(catalog, masses)

  // What can't be weighed again even from the whole order is left as it is.
  var limit: Number = 101
  while weigh_from(catalog, portions, order, limit) is :ran_out(purity) { limit = purity }

  loop {
    spare = List.filled_by(catalog.size, at => at).filter(at => {
      var struck = copy order
      struck[at] -= 1
      struck[at] >= 0
        and catalog[at].purity < limit
        and weigh_from(catalog, portions, struck, limit) is :weighed(_)
    })

    dearest = spare.max_by(at => (catalog[at].price, at)) else return masses
    order[dearest] -= 1
    :weighed(again) =
      weigh_from(catalog, portions, order, limit) else panic("that bottle was spare")
    for turn, portion in portions {
      if portion.min_purity < limit { masses[turn] = again[turn] }
    }
  }
}

test "what's ordered and weighed agrees with striking one bottle at a time, or is cheaper" (
  seeds: [u64; 8],
) {
  for plan in plans_of_one_material(seeds) {
    costing = cost_batch(plan)
    portions = costing.weighings.map(weighing => weighing.portion)
    masses = masses_in(costing, plan.catalog)
    first = weigh_without_spares(plan.catalog, portions)
    if costing.order_cost.units < price_of(plan.catalog, order_for(plan.catalog, first)) {
      expect weigh_from(plan.catalog, portions, order_for(plan.catalog, masses), 101)
        == :weighed(masses)
    } else {
      expect masses == first
    }
  }
}

// Lists every order under this price that starts with `start` and might supply the portions. It
// leaves out those that go on adding bottles once each portion has a microgram to spare.
fn orders_under(
  cents: Int,
  catalog: [Product],
  portions: [Portion],
  start: [Int] = [],
) -> List<List<Int>> {
  var order = start + List.filled(catalog.size - start.size, 0)
  if start.size == catalog.size {
    return if holds_all(catalog, order, portions) { [order] } else { [] }
  }

  var orders = List<List<Int>>()
  suited = portions.filter(portion => portion.min_purity <= catalog[start.size].purity)
  while price_of(catalog, order) < cents {
    orders.append(orders_under(cents, catalog, portions, order[..=start.size]))
    if suited.all(portion => holds(catalog, order, portions, portion.min_purity, 1)) { break }
    order[start.size] += 1
  }

  orders
}

// Tries every order that's cheaper than the one that's found bottle by bottle.
fn weigh_cheapest(catalog: [Product], portions: [Portion]) -> Masses {
  first = weigh_without_spares(catalog, portions)
  orders = orders_under(price_of(catalog, order_for(catalog, first)), catalog, portions)
    .sorted_by(order => (price_of(catalog, order), order.sum(), order.map(bottles => -bottles)))
  for order in orders {
    if weigh_from(catalog, portions, order, 101) is :weighed(masses) { return masses }
  }

  first
}

test "what's ordered and weighed agrees with trying every cheaper order" (seed: u64) {
  for plan in [small_plan(seed), with_marks(small_plan(~seed), seed)] {
    costing = cost_batch(plan)
    portions = costing.weighings.map(weighing => weighing.portion)
    expect masses_in(costing, plan.catalog) == weigh_cheapest(plan.catalog, portions)
  }
}

test "rows are listed cheapest for a pure gram first, and then as in the catalog" (
  seeds: [u64; 8],
) {
  for plan in plans_of_one_material(seeds) {
    costing = cost_batch(plan)
    ranked = cheapest_first(plan.catalog).map(at => plan.catalog[at].sku)
    sheets = costing.weighings.map(weighing => weighing.draws.map(draw => draw.sku))
    for rows in sheets + [costing.usages.map(usage => usage.sku)] {
      expect rows == ranked.filter(sku => rows.has(sku))
    }
  }
}

test "no order has a spare bottle, or saves one by using what's too impure" (seeds: [u64; 8]) {
  for plan in plans_of_one_material(seeds) {
    costing = cost_batch(plan)
    check_no_bottle_is_spare(plan, costing)
    check_costs(plan, costing)
    for weighing in costing.weighings {
      required = weighing.portion.min_purity
      expect weighing.draws.all(draw => product_in(plan, draw.sku).purity >= required)
    }
  }
}

test "no marked stock is left that the batch could have used" (seeds: [u64; 8]) {
  for plan in plans_of_one_material(seeds) { check_marked_stock_is_used(plan, cost_batch(plan)) }
}

test "a mark does nothing if none of the product is on hand" (seeds: [u64; 8]) {
  for plan in plans_of_one_material(seeds) {
    var flipped = copy plan
    for edit product in flipped.catalog {
      if product.on_hand.value == 0 { product.use_first = not product.use_first }
    }

    expect cost_batch(flipped) == cost_batch(plan)
  }
}
