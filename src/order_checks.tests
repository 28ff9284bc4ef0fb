// What any costing's charges and order have to satisfy, whichever products were chosen. These
// checks call none of the library's code.
import ./costing { Costing, Plan }
import ./recipes { Portion }
import ./supplies { Product }
import ./units { Purity, hundred_percent }
import ./worlds { in_grams }

pub fn check_costs(plan: Plan, costing: Costing) {
  draws = costing.weighings.flat_map(weighing => weighing.draws)
  var order_cents = 0
  for product in plan.catalog {
    used = F64(draws.filter(draw => draw.sku == product.sku).sum(draw => draw.mass.units)) / 1e6
    usages = costing.usages.filter(usage => usage.sku == product.sku)
    expect usages.size == if used > 0.0 { 1 } else { 0 }
    usage = usages.first() else continue

    bottle = in_grams(product.bottle, product.material)
    shortfall = used - in_grams(product.on_hand, product.material)
    var bottles = 0
    while F64(bottles) * bottle < shortfall - 1e-9 { bottles += 1 }
    expect usage.bottles_to_order == bottles
    expect (F64(usage.consumed_cost) - F64(product.price) * used / bottle).abs() < 0.005000001
    order_cents += bottles * product.price.units
  }

  expect costing.order_cost.units == order_cents
}

// A product's stock, with this many new bottles, in micrograms.
pub fn stock_of(product: Product, bottles: Int) -> Int {
  grams = in_grams(product.on_hand, product.material)
    + F64(bottles) * in_grams(product.bottle, product.material)
  (grams * 1e6).round().to_int() else panic("a stock is small")
}

pub fn pure_bottle(product: Product) -> Int {
  (stock_of(product, 1) - stock_of(product, 0)) * product.purity.units
}

// The products of this purity or more hold the portions that require it, with `slack` micrograms
// over for each. The products and the portions are those of one material.
pub fn holds(
  catalog: [Product],
  order: [Int],
  portions: [Portion],
  purity: Purity,
  slack: Int,
) -> Bool {
  var over = 0
  for at, product in catalog {
    if product.purity >= purity { over += stock_of(product, order[at]) * product.purity.units }
  }

  for portion in portions {
    if portion.min_purity >= purity { over -= (portion.mass.units + slack) * hundred_percent }
  }

  over >= 0
}

pub fn holds_all(catalog: [Product], order: [Int], portions: [Portion]) -> Bool {
  portions.all(portion => holds(catalog, order, portions, portion.min_purity, 0))
}

// The order covers the batch, and without any one bottle it doesn't, however the rest is shared.
// What runs short has to be something that the bottle could have gone to.
pub fn check_no_bottle_is_spare(plan: Plan, costing: Costing) {
  // Weighing up for purity rounds to the next microgram, which a bottle may be needed for.
  rounding = if plan.catalog.all(product => product.purity == 100) { 0 } else { 1 }
  for material in plan.materials {
    products = plan.catalog.filter(each => each.material == material.name)
    portions =
      costing.weighings.map(each => each.portion).filter(each => each.name == material.name)
    order = products.map(product => {
      costing.usages.first_where(usage => usage.sku == product.sku)?.bottles_to_order else 0
    })

    expect holds_all(products, order, portions)
    for at, product in products {
      if order[at] == 0 { continue }
      var struck = copy order
      struck[at] -= 1
      expect portions.any(portion => {
        portion.min_purity <= product.purity
          and not holds(products, struck, portions, portion.min_purity, rounding)
      })
    }
  }
}

// No sharing could use more marked stock than this pure mass. At any purity, the portions that
// require it or more can't use more than the marked stock that meets it, and the others can't use
// more than they need. The least of those limits can be reached.
fn most_marked_usable(marked: [Product], portions: [Portion]) -> Int {
  limits = portions.map(portion => {
    marked
        .filter(product => product.purity >= portion.min_purity)
        .sum(product => stock_of(product, 0) * product.purity.units)
      + portions
        .filter(other => other.min_purity < portion.min_purity)
        .sum(other => other.mass.units * hundred_percent)
  })

  all_needed = portions.sum(portion => portion.mass.units * hundred_percent)
  min(all_needed, limits.min() else all_needed)
}

// The batch uses as much marked stock as any sharing could.
pub fn check_marked_stock_is_used(plan: Plan, costing: Costing) {
  for material in plan.materials {
    marked = plan.catalog.filter(each => each.material == material.name and each.use_first)
    weighings = costing.weighings.filter(each => each.portion.name == material.name)
    draws = weighings.flat_map(weighing => weighing.draws)
    from_shelf = marked.sum(product => {
      used = draws.filter(draw => draw.sku == product.sku).sum(draw => draw.mass.units)
      min(used, stock_of(product, 0)) * product.purity.units
    })

    expect from_shelf >= most_marked_usable(marked, weighings.map(each => each.portion))
  }
}
