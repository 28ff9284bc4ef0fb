// Whole plans with stock that's marked to be used first, and the reports that the lab expects.
import ./costing { Job, Plan, cost_batch }
import ./recipes { Recipe }
import ./report { report }
import ./samples {
  amount, ec, emc, final, lipf6, lp57, made_from, marked, premix, product, solute, vc,
}
import ./supplies { Product }
import ./units { Purity }

// A batch of LP57, with 30 mL of EMC open and a sealed litre beside it.
fn lp57_report(project: Str, size: Str) -> Text {
  report(cost_batch(Plan {
    project,
    materials: [lipf6, ec, emc],
    catalog: [
      product("PF-25", 99.99, "25 g", 210, on_hand: "25 g", material: "LiPF6"),
      product("EC-500", 99.95, "500 g", 180, on_hand: "320 g"),
      marked(product("EMC-100", 99.9, "100 mL", 75, on_hand: "30 mL", material: "EMC")),
      product("EMC-1L", 99.9, "1 L", 390, on_hand: "1 L", material: "EMC"),
    ],
    recipes: [Recipe { ..lp57(), min_purity: 99.5 }],
    batch: [Job { recipe: "LP57", amount: amount(size) }],
  }))
}

// A batch of EMC alone, with a name, a purity and an amount for each mix.
fn emc_report(project: Str, products: [Product], mixes: [(Str, Purity, Str)]) -> Text {
  report(cost_batch(Plan {
    project,
    materials: [emc],
    catalog: products,
    recipes: mixes.map(((name, min_purity, _)) => Recipe { ..made_from(name, "EMC"), min_purity }),
    batch: mixes.map(((recipe, _, size)) => Job { recipe, amount: amount(size) }),
  }))
}

test "marked stock is weighed before cheaper stock" {
  expect lp57_report("opened EMC", "20 mL") == """
    Project: opened EMC

    Mix LP57: 24.000000 g, for 24.000000 g after transfer losses
    Ingredient  From     Purity %    Weigh g
    LiPF6       PF-25       99.99   3.038404
    EC          EC-500      99.95   6.291716
    EMC         EMC-100      99.9  14.688019
    Total                          24.018139

    Consumed by the project
    Item               Quantity   Cost
    LiPF6 (PF-25)    3.038404 g  25.52
    EC (EC-500)      6.291716 g   2.27
    EMC (EMC-100)   14.688019 g  10.95
    Total consumed               38.74

    Nothing to order

    """
}

test "when marked stock runs out the rest is found as usual, and the rows follow the ranking" {
  expect lp57_report("opened EMC runs out", "100 mL") == """
    Project: opened EMC runs out

    Mix LP57: 120.000000 g, for 120.000000 g after transfer losses
    Ingredient  From     Purity %     Weigh g
    LiPF6       PF-25       99.99   15.192020
    EC          EC-500      99.95   31.458580
    EMC         EMC-1L       99.9   43.260091
    EMC         EMC-100      99.9   30.180000
    Total                          120.090691

    Consumed by the project
    Item               Quantity    Cost
    LiPF6 (PF-25)   15.192020 g  127.61
    EC (EC-500)     31.458580 g   11.33
    EMC (EMC-1L)    43.260091 g   16.77
    EMC (EMC-100)   30.180000 g   22.50
    Total consumed               178.21

    Nothing to order

    """
}

test "several marked products follow the ranking among themselves" {
  products = [
    marked(product("A", 100, "100 g", 90, on_hand: "40 g", material: "EMC")),
    product("B", 100, "1 kg", 300, on_hand: "1 kg", material: "EMC"),
    marked(product("C", 100, "250 g", 150, on_hand: "25 g", material: "EMC")),
  ]

  expect emc_report("two opened", products, [("rinse", 99, "50 g")]) == """
    Project: two opened

    Mix rinse: 50.000000 g, for 50.000000 g after transfer losses
    Ingredient  From  Purity %    Weigh g
    EMC         C          100  25.000000
    EMC         A          100  25.000000
    Total                       50.000000

    Consumed by the project
    Item               Quantity   Cost
    EMC (C)         25.000000 g  15.00
    EMC (A)         25.000000 g  22.50
    Total consumed               37.50

    Nothing to order

    """
}

test "marked stock that's too impure for one mix still goes first for another" {
  products = [
    marked(product("OLD", 99, "100 g", 90, on_hand: "60 g", material: "EMC")),
    product("NEW", 99.9, "500 g", 200, on_hand: "500 g", material: "EMC"),
  ]

  mixes: [(Str, Purity, Str)] = [("cell", 99.9, "29.97 g"), ("rinse", 99, "19.8 g")]
  expect emc_report("An opened bottle that's too impure", products, mixes) == """
    Project: An opened bottle that's too impure

    Mix cell: 29.970000 g, for 29.970000 g after transfer losses
    Ingredient  From  Purity %    Weigh g
    EMC         NEW       99.9  30.000000
    Total                       30.000000

    Mix rinse: 19.800000 g, for 19.800000 g after transfer losses
    Ingredient  From  Purity %    Weigh g
    EMC         OLD         99  20.000000
    Total                       20.000000

    Consumed by the project
    Item               Quantity   Cost
    EMC (NEW)       30.000000 g  12.00
    EMC (OLD)       20.000000 g  18.00
    Total consumed               30.00

    Nothing to order

    """
}

test "a mark doesn't make a product the one to order" {
  products = [
    marked(product("A", 100, "100 g", 90, on_hand: "40 g", material: "EMC")),
    product("B", 100, "500 g", 200, material: "EMC"),
    marked(product("C", 100, "250 g", 150, material: "EMC")),
  ]

  expect emc_report("order as usual", products, [("rinse", 99, "400 g")]) == """
    Project: order as usual

    Mix rinse: 400.000000 g, for 400.000000 g after transfer losses
    Ingredient  From  Purity %     Weigh g
    EMC         B          100  360.000000
    EMC         A          100   40.000000
    Total                       400.000000

    Consumed by the project
    Item                Quantity    Cost
    EMC (B)         360.000000 g  144.00
    EMC (A)          40.000000 g   36.00
    Total consumed                180.00

    New bottles to order
    Product           Needed g  On hand g  Bottles    Each    Cost
    EMC (B)         360.000000   0.000000        1  200.00  200.00
    Total to order                                          200.00

    """
}

test "what's left in a marked product's new bottle has no priority" {
  products = [
    marked(product("A", 100, "100 g", 90, on_hand: "10 g", material: "EMC")),
    product("B", 99.5, "1 kg", 300, on_hand: "200 g", material: "EMC"),
  ]

  mixes: [(Str, Purity, Str)] = [("cell", 99.9, "30 g"), ("rinse", 99, "19.9 g")]
  expect emc_report("new bottle", products, mixes) == """
    Project: new bottle

    Mix cell: 30.000000 g, for 30.000000 g after transfer losses
    Ingredient  From  Purity %    Weigh g
    EMC         A          100  30.000000
    Total                       30.000000

    Mix rinse: 19.900000 g, for 19.900000 g after transfer losses
    Ingredient  From  Purity %    Weigh g
    EMC         B         99.5  20.000000
    Total                       20.000000

    Consumed by the project
    Item               Quantity   Cost
    EMC (B)         20.000000 g   6.00
    EMC (A)         30.000000 g  27.00
    Total consumed               33.00

    New bottles to order
    Product          Needed g  On hand g  Bottles   Each   Cost
    EMC (A)         30.000000  10.000000        1  90.00  90.00
    Total to order                                        90.00

    """
}

test "a mark holds when a material is weighed again after losing a spare bottle" {
  products = [
    marked(product("A", 100, "10 g", 40, on_hand: "20 g", material: "EMC")),
    product("B", 100, "50 g", 50, on_hand: "20 g", material: "EMC"),
    product("C", 100, "1 kg", 300, material: "EMC"),
  ]

  mixes: [(Str, Purity, Str)] = [
    ("cell", 99.9, "15 g"),
    ("blank", 99.5, "60 g"),
    ("rinse", 99, "800 g"),
  ]
  expect emc_report("spare bottle", products, mixes) == """
    Project: spare bottle

    Mix cell: 15.000000 g, for 15.000000 g after transfer losses
    Ingredient  From  Purity %    Weigh g
    EMC         A          100  15.000000
    Total                       15.000000

    Mix blank: 60.000000 g, for 60.000000 g after transfer losses
    Ingredient  From  Purity %    Weigh g
    EMC         C          100  35.000000
    EMC         B          100  20.000000
    EMC         A          100   5.000000
    Total                       60.000000

    Mix rinse: 800.000000 g, for 800.000000 g after transfer losses
    Ingredient  From  Purity %     Weigh g
    EMC         C          100  800.000000
    Total                       800.000000

    Consumed by the project
    Item                Quantity    Cost
    EMC (C)         835.000000 g  250.50
    EMC (B)          20.000000 g   20.00
    EMC (A)          20.000000 g   80.00
    Total consumed                350.50

    New bottles to order
    Product           Needed g  On hand g  Bottles    Each    Cost
    EMC (C)         835.000000   0.000000        1  300.00  300.00
    Total to order                                          300.00

    """
}

test "a mark holds for a premix, and for what's weighed into a stock solution" {
  plan = Plan {
    project: "stock and premix",
    materials: [lipf6, vc, premix("LP30", [("LiPF6", "1 M")])],
    catalog: [
      product("VC-25", 99.5, "25 g", 140, on_hand: "25 g", material: "VC"),
      marked(product("VC-5", 99.9, "5 g", 60, on_hand: "2 g", material: "VC")),
      product("LP30-500", 99.9, "500 mL", 900, on_hand: "500 mL", material: "LP30"),
      marked(product("LP30-100", 99.9, "100 mL", 260, on_hand: "12 g", material: "LP30")),
    ],
    recipes: [
      Recipe { ..made_from("VC stock", "LP30"), additives: [solute("VC", "10 wt%")] },
      Recipe { ..made_from("cell fill", "LP30"), additives: [final("VC", "2 wt%", "VC stock")] },
    ],
    batch: [Job { recipe: "cell fill", amount: amount("25 g") }],
  }

  expect report(cost_batch(plan)) == """
    Project: stock and premix

    Mix VC stock: 5.000000 g, for 5.000000 g after transfer losses
    Ingredient  From      Purity %   Weigh g
    VC          VC-5          99.9  0.500501
    LP30        LP30-100      99.9  4.504505
    Total                           5.005006

    Makeup of VC stock
    Material         wt%  M
    LiPF6         10.681  -
    VC            10.000  -
    rest of LP30  79.319  -

    Mix cell fill: 25.000000 g, for 25.000000 g after transfer losses
    Ingredient  From            Purity %    Weigh g
    VC stock    stock solution             5.005006
    LP30        LP30-500            99.9  12.524526
    LP30        LP30-100            99.9   7.495495
    Total                                 25.025027

    Makeup of cell fill
    Material         wt%  M
    LiPF6         11.630  -
    VC             2.000  -
    rest of LP30  86.370  -

    Consumed by the project
    Item                Quantity   Cost
    VC (VC-5)         0.500501 g   6.01
    LP30 (LP30-500)  12.524526 g  17.61
    LP30 (LP30-100)  12.000000 g  24.38
    Total consumed                48.00

    Nothing to order

    """
}
