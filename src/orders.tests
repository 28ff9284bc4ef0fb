// Examples of what a batch orders, and of how it's then weighed and charged.
import ./costing { Costing, Job, Plan, cost_batch }
import ./mass { Substance }
import ./recipes { Recipe, Solvent }
import ./report { report }
import ./samples { amount, ec, emc, lipf6, lp57, made_from, marked, product, solute, solvent_plan }
import ./supplies { Product }
import ./units { Grams, Purity }

fn cost(products: [Product], portions: [(Grams, Purity)]) -> Costing {
  cost_batch(solvent_plan(products, portions))
}

fn Costing.weighed(self) -> List<Text> {
  @weighings.map(weighing => {
    weighing.draws.map(draw => "{draw.mass.text().without_trailing_zeros()} {draw.sku}").join(" + ")
  })
}

fn Costing.charged(self) -> Text {
  @usages.map(usage => "{usage.consumed_cost} {usage.sku}").join(" + ") + " = {@consumed_cost}"
}

fn Costing.ordered(self) -> Text {
  to_order = @usages.filter(usage => usage.bottles_to_order > 0)
  to_order.map(usage => "{usage.bottles_to_order} {usage.sku}").join(" + ") + " = {@order_cost}"
}

fn small(on_hand: Str = "0 g") -> Product { product("S", 100, "100 g", 50, on_hand) }
fn large(purity: Purity = 100) -> Product { product("L", purity, "1 kg", 400) }

test "a small strict mix is weighed from the bottles that a large lax one needs" {
  costing = cost_batch(Plan {
    project: "Reference and pouch cells",
    materials: [lipf6, ec, emc],
    catalog: [
      product("PF-25", 99.99, "25 g", 210, material: "LiPF6"),
      product("PF-250", 99.99, "250 g", 1100, material: "LiPF6"),
      product("EC-500", 99.95, "500 g", 180),
      product("EMC-100", 99.9, "100 mL", 75, material: "EMC"),
      product("EMC-1L", 99.9, "1 L", 390, material: "EMC"),
    ],
    recipes: [
      Recipe { ..lp57(), name: "reference", min_purity: 99.9 },
      Recipe { ..lp57(), name: "pouch", min_purity: 99.5 },
    ],
    batch: [
      Job { recipe: "reference", amount: amount("50 mL") },
      Job { recipe: "pouch", amount: amount("1 L") },
    ],
  })

  expect costing.ordered() == "1 PF-250 + 1 EC-500 + 1 EMC-1L = 1670.00"
  expect costing.charged() == "701.87 PF-250 + 118.91 EC-500 + 298.94 EMC-1L = 1119.72"
  expect costing.weighed() == [
    "7.59601 PF-250",
    "15.72929 EC-500",
    "36.720046 EMC-1L",
    "151.920193 PF-250",
    "314.585793 EC-500",
    "734.400901 EMC-1L",
  ]
}

test "no bottle is spare at a single purity" {
  costing = cost([small(), large()], [(200, 99), (850, 99)])
  expect costing.ordered() == "1 L + 1 S = 450.00"
  expect costing.charged() == "400.00 L + 25.00 S = 425.00"
  expect costing.weighed() == ["200 L", "800 L + 50 S"]
}

test "a large bottle that just covers the batch is the whole order" {
  costing = cost([small(), large()], [(50, 99.9), (950, 99)])
  expect costing.ordered() == "1 L = 400.00"
  expect costing.charged() == "400.00 L = 400.00"
  expect costing.weighed() == ["50 L", "950 L"]
}

test "a bottle that's needed for a microgram stays, and so do the weighings" {
  costing = cost([small(), large()], [(50, 99.9), (950.000001, 99)])
  expect costing.ordered() == "1 L + 1 S = 450.00"
  expect costing.charged() == "360.00 L + 50.00 S = 410.00"
  expect costing.weighed() == ["50 S", "900.000001 L + 50 S"]
}

test "a bottle stays if the rest is too impure to replace it" {
  costing = cost([small(), large(99.5)], [(50, 99.9), (900, 99)])
  expect costing.ordered() == "1 L + 1 S = 450.00"
  expect costing.charged() == "341.71 L + 50.00 S = 391.71"
  expect costing.weighed() == ["50 S", "854.271357 L + 50 S"]
}

test "the shelf is used before the bottles that remain, even if it's dearer" {
  costing = cost([small(on_hand: "30 g"), large()], [(50, 99.9), (930, 99)])
  expect costing.ordered() == "1 L = 400.00"
  expect costing.charged() == "380.00 L + 15.00 S = 395.00"
  expect costing.weighed() == ["20 L + 30 S", "930 L"]
}

test "if either of two bottles could go, the dearer one does" {
  products = [
    product("S", 100, "10 g", 15),
    product("M", 100, "20 g", 25),
    product("L", 100, "100 g", 60),
  ]

  costing = cost(products, [(5, 99.9), (20, 99.5), (85, 99)])
  expect costing.ordered() == "1 L + 1 S = 75.00"
  expect costing.charged() == "60.00 L + 15.00 S = 75.00"
  expect costing.weighed() == ["5 L", "20 L", "75 L + 10 S"]
}

test "of two spare bottles at one price, the one that's later in the catalog goes" {
  a = product("A", 100, "10 g", 15)
  b = product("B", 99.5, "20 g", 15)
  drum = product("L", 100, "100 g", 60)
  portions: [(Grams, Purity)] = [(5, 99.9), (20, 99.5), (85, 99)]
  expect cost([a, b, drum], portions).ordered() == "1 L + 1 A = 75.00"
  expect cost([b, a, drum], portions).ordered() == "1 L + 1 B = 75.00"
}

test "a bottle stays if it's needed for what the weighings round up" {
  products = [product("S", 99.9, "100 g", 50), large(99.9)]
  expect cost(products, [(49.95, 99.9), (949.05, 99)]).ordered() == "1 L = 400.00"
  expect cost(products, [(50, 99.9), (949, 99)]).ordered() == "1 L + 1 S = 450.00"
}

test "a microgram that two weighings round up by needs a second bottle" {
  plan = Plan {
    project: "A microgram over",
    materials: [ec],
    catalog: [product("EC-100", 99.9, "100 g", 50)],
    recipes: [made_from("A", "EC"), made_from("B", "EC")],
    batch: [
      Job { recipe: "A", amount: amount("50 g") },
      Job { recipe: "B", amount: amount("49.9 g") },
    ],
  }

  expect report(cost_batch(plan)) == """
    Project: A microgram over

    Mix A: 50.000000 g, for 50.000000 g after transfer losses
    Ingredient  From    Purity %    Weigh g
    EC          EC-100      99.9  50.050051
    Total                         50.050051

    Mix B: 49.900000 g, for 49.900000 g after transfer losses
    Ingredient  From    Purity %    Weigh g
    EC          EC-100      99.9  49.949950
    Total                         49.949950

    Consumed by the project
    Item                Quantity   Cost
    EC (EC-100)     100.000001 g  50.00
    Total consumed                50.00

    New bottles to order
    Product           Needed g  On hand g  Bottles   Each    Cost
    EC (EC-100)     100.000001   0.000000        2  50.00  100.00
    Total to order                                         100.00

    """
}

// Rule 2 in NOTES.md allows this. One L and one S hold exactly 1095 g when pure, but the first
// mix's 150.753769 g of L is rounded up.
test "a bottle stays if only the rounding of the prescribed weighings needs it" {
  products = [small(), large(99.5)]
  expect cost(products, [(150, 99), (945, 99)]).ordered() == "1 L + 2 S = 500.00"
  expect cost(products, [(150, 99), (944.999999, 99)]).ordered() == "1 L + 1 S = 450.00"
}

// The first two mixes just empty L and S as they're first weighed. The rule for weighing again
// starts with L, whose weights round up, so it can't fit them.
test "a cruder bottle goes even if the stricter mixes can't be weighed again" {
  products = [small(), large(99.5), product("vial", 95, "10 g", 5), product("drum", 95, "1 kg", 60)]
  costing = cost(products, [(50, 99.5), (1045, 99), (5, 90), (500, 80)])
  expect costing.ordered() == "1 drum + 1 L + 1 S = 510.00"
  expect costing.weighed() == ["50 S", "1000 L + 50 S", "5.263158 drum", "526.31579 drum"]

  // With a microgram less it can, so they're weighed again too.
  roomier = cost(products, [(50, 99.5), (1044.999999, 99), (5, 90), (500, 80)])
  expect roomier.ordered() == "1 drum + 1 L + 1 S = 510.00"
  expect roomier.weighed()[0] == "50.251257 L"
}

test "any number of cruder bottles go in that case" {
  crude = [product("jar", 95, "1 kg", 300), product("drum", 95, "25 kg", 2000)]
  costing = cost([small(), large(99.5)] + crude, [(50, 99.5), (1045, 99), (5000, 90), (15_000, 80)])
  expect costing.ordered() == "1 drum + 1 L + 1 S = 2450.00"
}

test "a marked product's new bottle has no priority when it's weighed again" {
  costing = cost([marked(small(on_hand: "10 g")), large()], [(200, 99.9), (850, 99)])
  expect costing.ordered() == "1 L + 1 S = 450.00"
  expect costing.weighed() == ["190 L + 10 S", "810 L + 40 S"]
}

test "marked stock is used up even if the stricter mixes can't be weighed again" {
  products = [
    small(),
    large(99.5),
    marked(product("opened", 100, "1 g", 50, on_hand: "1 g")),
    product("vial", 95, "10 g", 5, on_hand: "1 g"),
    marked(product("jar", 90, "10 g", 9, on_hand: "2 g")),
    product("drum", 95, "1 kg", 60),
  ]

  costing = cost(products, [(51, 99.5), (1045, 99), (5, 90), (500, 80)])
  expect costing.ordered() == "1 drum + 1 L + 1 S = 510.00"
  expect costing.weighed()
    == ["50 S + 1 opened", "1000 L + 50 S", "2.368422 drum + 1 vial + 2 jar", "526.31579 drum"]
}

fn neat_fec_report(products: [Product], wanted: Str) -> Text {
  solvents = [Solvent { name: "FEC", parts: 1 }]
  report(cost_batch(Plan {
    project: "Ties",
    materials: [Substance { name: "FEC" }],
    catalog: products,
    recipes: [Recipe { name: "neat", min_purity: 99.9, solvents, blend_by: :mass }],
    batch: [Job { recipe: "neat", amount: amount(wanted) }],
  }))
}

test "at equal prices, the product that's earlier in the catalog is ordered" {
  products = [
    product("F-10", 99.99, "10 g", 6, material: "FEC"),
    product("F-25", 99.99, "25 g", 15, material: "FEC"),
  ]
  expect neat_fec_report(products, "45 g") == """
    Project: Ties

    Mix neat: 45.000000 g, for 45.000000 g after transfer losses
    Ingredient  From  Purity %    Weigh g
    FEC         F-10     99.99  45.004501
    Total                       45.004501

    Consumed by the project
    Item               Quantity   Cost
    FEC (F-10)      45.004501 g  27.00
    Total consumed               27.00

    New bottles to order
    Product          Needed g  On hand g  Bottles  Each   Cost
    FEC (F-10)      45.004501   0.000000        5  6.00  30.00
    Total to order                                       30.00

    """
}

test "at equal prices, the product that's earlier in the catalog is emptied and listed first" {
  products = [
    product("F-10", 99.99, "10 g", 3, on_hand: "10 g", material: "FEC"),
    product("F-50", 99.99, "50 g", 15, on_hand: "10 g", material: "FEC"),
  ]

  expect neat_fec_report(products, "14.9985 g") == """
    Project: Ties

    Mix neat: 14.998500 g, for 14.998500 g after transfer losses
    Ingredient  From  Purity %    Weigh g
    FEC         F-10     99.99  10.000000
    FEC         F-50     99.99   5.000000
    Total                       15.000000

    Consumed by the project
    Item               Quantity  Cost
    FEC (F-10)      10.000000 g  3.00
    FEC (F-50)       5.000000 g  1.50
    Total consumed               4.50

    Nothing to order

    """
}

test "at equal prices for a pure gram, what remains is used in the catalog's order" {
  products = [
    product("A", 99.99, "10 g", 3, on_hand: "10 g"),
    product("B", 99.99, "50 g", 15, on_hand: "10 g"),
    product("L", 99.99, "1 kg", 100),
  ]

  costing = cost(products, [(14.9985, 99.9), (9.999, 99.9), (899.91, 99)])
  expect costing.ordered() == "1 L = 100.00"
  expect costing.weighed() == ["10 A + 5 B", "5 L + 5 B", "900 L"]
}

// B's bottle holds more when pure, by one part in 10^16.
test "a product that's cheaper by any amount is used first" {
  a = product("A", 99.999998, "100 g", 7, on_hand: "10 g")
  b = product("B", 99.999999, "99.999999 g", 7, on_hand: "10 g")
  expect cost(each([a, b], [b, a]), [(5, 99)]).weighed() == ["5.000001 B"]
}

test "if whole bottles cost the same, the product that's cheaper for a pure gram is ordered" {
  a = product("A", 100, "5 g", 1)
  b = product("B", 100, "9 g", 1)
  expect cost(each([a, b], [b, a]), [(1, 99)]).ordered() == "1 B = 1.00"
}

test "billions of spare bottles are taken out" {
  products = [product("S", 100, "0.001 mg", 0.01), product("L", 100, "100000 kg", 100_000_000)]
  costing = cost(products, [(5000, 99.9), (99_995_001, 99)])
  expect costing.ordered() == "1 L + 1000000 S = 100010000.00"
}

fn emc_cost(mixes: [(Grams, Purity)]) -> Costing {
  products = [
    product("EMC-100", 99.9, "100 mL", 75, material: "EMC"),
    product("EMC-1L", 99.9, "1 L", 390, material: "EMC"),
  ]
  cost_batch(solvent_plan(products, mixes, emc))
}

test "one bottle is ordered for mixes of different purities" {
  costing = emc_cost([(490, 99.9), (490, 99.5)])
  expect costing.ordered() == "1 EMC-1L = 390.00"
  expect costing.charged() == "380.30 EMC-1L = 380.30"
  expect costing.weighed() == ["490.490491 EMC-1L", "490.490491 EMC-1L"]
}

test "an order mixes bottle sizes, whichever job is listed first" {
  costing = emc_cost([(1050, 99.9), (50, 99.9)])
  expect costing.ordered() == "1 EMC-1L + 1 EMC-100 = 465.00"
  expect costing.charged() == "390.00 EMC-1L + 70.90 EMC-100 = 460.90"
  expect costing.weighed() == ["1006 EMC-1L + 45.051052 EMC-100", "50.050051 EMC-100"]
  expect emc_cost([(50, 99.9), (1050, 99.9)]).ordered() == costing.ordered()
}

test "of the cheapest orders, the one with the fewest bottles and then the first product is taken" {
  costing = cost_batch(Plan {
    project: "p",
    materials: [lipf6, ec],
    catalog: [
      product("PF-98", 98, "500 g", 100, material: "LiPF6"),
      marked(product("PF-25", 99.99, "25 g", 210, on_hand: "4 g", material: "LiPF6")),
      product("PF-100", 99.99, "100 g", 560, material: "LiPF6"),
      product("EC-50", 100, "50 g", 25),
      product("EC-250", 100, "250 g", 105),
      product("EC-100", 100, "100 g", 50),
      product("EC-400", 100, "400 g", 150),
      product("EC-150", 100, "150 g", 70),
      product("EC-350", 100, "350 g", 130),
    ],
    recipes: [
      Recipe { ..made_from("E", "EC"), min_purity: 99.9, salts: [solute("LiPF6", "20 wt%")] },
    ],
    batch: [Job { recipe: "E", amount: amount("625 g") }],
  })

  expect costing.ordered() == "1 PF-100 + 1 PF-25 + 1 EC-400 + 1 EC-100 = 970.00"
  expect costing.charged() == "560.00 PF-100 + 210.11 PF-25 + 150.00 EC-400 + 50.00 EC-100 = 970.11"
  expect costing.weighed() == ["100 PF-100 + 25.012502 PF-25", "400 EC-400 + 100 EC-100"]
}

test "an order that nothing is cheaper than stays, even if another has fewer bottles" {
  products = [product("S", 100, "10 g", 5), product("L", 100, "50 g", 25)]
  expect cost(products, [(50, 99)]).ordered() == "5 S = 25.00"
}

test "a cheaper order only counts if the rule for weighing again supplies every weighing" {
  products = [small(), large(99.5)]
  expect cost(products, [(1094.999999, 99)]).ordered() == "1 L + 1 S = 450.00"
  expect cost(products, [(1000, 99), (95, 99)]).ordered() == "1 L + 1 S = 450.00"
  expect cost(products, [(950, 99), (145, 99)]).ordered() == "1 L + 2 S = 500.00"
}

test "a cheaper order has no more free bottles than it needs" {
  products = [small(), large(), product("gift", 95, "10 g", 0)]
  expect cost(products, [(1050, 99), (97.5, 90)]).ordered() == "5 gift + 1 L + 1 S = 450.00"
}
