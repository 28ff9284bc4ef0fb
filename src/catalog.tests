import ./samples { ec, product }
import ./units { Grams }

// Sources portions of EC, each of a mass and a purity.
fn source(products: [Product], portions: [(Grams, Purity)], material: Substance = ec) -> Sourcing {
  Catalog([material], products).source(portions.map(((mass, min_purity)) => {
    Need { mix: "mix", portion: Portion { name: "EC", mass, min_purity } }
  }))
}

fn Sourcing.skus(self) -> List<Text> {
  @weighings.map(weighing => weighing.draws.map(each => each.sku).join("+"))
}

fn Sourcing.order(self) -> Text {
  @usages.map(usage => "{usage.bottles_to_order} {usage.sku}").join(", ")
}

test "the shelf is counted once, and portions share a new bottle" {
  sourcing = source([product("A", 100, "25 g", 40, on_hand: "10 g")], [(8, 99), (8, 99), (8, 99)])
  expect sourcing.usages is [Usage { used: 24, bottles_to_order: 1, .. }]
}

test "the cheapest stock on the shelf is used first" {
  products = [
    product("dear", 100, "25 g", 40, on_hand: "10 g"),
    product("cheap", 100, "100 g", 50, on_hand: "10 g"),
  ]

  expect source(products, [(6, 99), (6, 99), (6, 99)]).skus() == ["cheap", "cheap+dear", "dear"]
}

test "a lax portion doesn't take the stock that a strict one needs" {
  products = [
    product("pure", 100, "25 g", 1, on_hand: "10 g"),
    product("crude", 50, "25 g", 40, on_hand: "20 g"),
  ]

  sourcing = source(products, [(10, 50), (10, 99)])
  expect sourcing.skus() == ["crude", "pure"]
  expect sourcing.order() == "0 pure, 0 crude"
}

test "the rest of a bottle that a strict portion orders goes to a lax one" {
  products = [product("pure", 100, "25 g", 90), product("crude", 50, "25 g", 1)]
  expect source(products, [(10, 50), (10, 99)]).order() == "1 pure"
}

test "many small portions get one large bottle" {
  products = [product("vial", 100, "25 g", 30), product("jar", 100, "250 g", 100)]
  expect source(products, [(20, 99)]).order() == "1 vial"
  expect source(products, List.filled(10, (20, 99))).order() == "1 jar"
}

test "a product that's too impure to use needs no density" {
  products = [product("pure", 100, "25 g", 90), product("crude", 50, "1 L", 1)]
  expect source(products, [(10, 99)], Substance { name: "EC" }).order() == "1 pure"
  expect source(products, [(10, 50)], Substance { name: "EC" }) fails :no_density("EC")
}

test "a catalog that makes no sense is refused" {
  vial = product("A", 100, "25 g", 30)
  expect source([vial, vial], []) fails :duplicate_sku("A")
  expect source([Product { ..vial, material: "ec" }], []) fails :unknown_material("A", "ec")
}
