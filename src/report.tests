import json
import ./costing { Job, Plan, cost_batch }
import ./mass { Substance }
import ./recipes { Recipe, Solvent }
import ./samples { amount, ec, emc, example_plan, lipf6, made_from, premix, product }
import ./supplies { Product }

test "a sheet's total is exact even if it's beyond 64 bits of micrograms" {
  solvents = [Solvent { name: "EC", parts: 1 }, Solvent { name: "EMC", parts: 1 }]
  plan = Plan {
    project: "huge",
    materials: [ec, emc],
    catalog: [product("A", 50, "1 kg", 0), product("B", 50, "1 kg", 0, material: "EMC")],
    recipes: [Recipe { name: "blend", min_purity: 50, solvents, blend_by: :mass }],
    batch: [Job { recipe: "blend", amount: amount("9000000000000.000002 g") }],
  }

  total = report(cost_batch(plan)).lines().first_where(row => row.starts_with("Total")) else ""
  expect total.words().list() == ["Total", "18000000000000.000004"]
}

test "a stock's weight is refused if it's beyond 64 bits of micrograms" {
  solvents = [Solvent { name: "EC", parts: 1 }, Solvent { name: "EMC", parts: 1 }]
  plan = Plan {
    project: "huge",
    materials: [ec, emc],
    catalog: [product("A", 50, "1 kg", 0), product("B", 50, "1 kg", 0, material: "EMC")],
    recipes: [
      Recipe { name: "blend", min_purity: 50, solvents, blend_by: :mass },
      Recipe { ..made_from("use", "blend"), min_purity: 50 },
    ],
    batch: [Job { recipe: "use", amount: amount("9000000000000 g") }],
  }

  expect cost_batch(plan) fails :too_large("blend")
}

const open_bench_plan: [u8] = embed "../examples/open-bench.json"

// The plan has a dry box, and a recipe that takes time there, which the batch doesn't mix.
test "a batch that's mixed on the open bench isn't charged for the dry box" {
  expect report(cost_batch(json.decode_strict<Plan>(open_bench_plan))) == """
    Project: Zinc cells

    Mix 2 m ZnSO4: 132.294000 g, for 132.294000 g after transfer losses
    Ingredient  From    Purity %     Weigh g
    ZnSO4       ZS-500      99.5   32.456282
    water       W-1          100  100.000000
    Total                         132.456282

    Consumed by the project
    Item                Quantity  Cost
    ZnSO4 (ZS-500)   32.456282 g  4.15
    water (W-1)     100.000000 g  1.20
    Total consumed                5.35

    Nothing to order

    """
}

test "an empty batch costs nothing" {
  plan = Plan { ..json.decode_strict<Plan>(example_plan), batch: [] }
  expect report(cost_batch(plan)) == """
    Project: NMC811 additive screen

    Consumed by the project
    Item            Quantity  Cost
    Total consumed            0.00

    Nothing to order

    """
}

test "a stock solution's one minute in the dry box is charged with the setup" {
  var plan = json.decode_strict<Plan>(example_plan)
  plan.recipes[0].dry_box_minutes = 1
  plan.recipes[1].dry_box_minutes = 0
  plan.batch = [Job { recipe: "LP57 + 2% VC", amount: amount("60 g") }]
  expect report(cost_batch(plan)) == """
    Project: NMC811 additive screen

    Mix LP57: 61.734694 g, for 60.250000 g after transfer losses
    Ingredient  From     Purity %    Weigh g
    LiPF6       PF-4N       99.99   7.815623
    EC          EC-500      99.95  16.184049
    EMC         EMC-100      99.9  37.781679
    Total                          61.781351

    Mix LP57 + 2% VC: 61.479592 g, for 60.000000 g after transfer losses
    Ingredient  From            Purity %    Weigh g
    VC          VC-25               99.5   1.235771
    LP57        stock solution            60.295534
    Total                                 61.531305

    Makeup of LP57 + 2% VC
    Material     wt%  M
    LiPF6     12.406  -
    EC        25.678  -
    EMC       59.916  -
    VC         2.000  -

    Consumed by the project
    Item               Quantity    Cost
    LiPF6 (PF-4N)    7.815623 g   65.65
    EC (EC-500)     16.184049 g    5.83
    EMC (EMC-100)   37.781679 g   28.17
    VC (VC-25)       1.235771 g    6.92
    Dry box              31 min   20.67
    Total consumed               127.24

    New bottles to order
    Product          Needed g  On hand g  Bottles    Each    Cost
    LiPF6 (PF-4N)    7.815623   4.000000        1  210.00  210.00
    EMC (EMC-100)   37.781679  30.180000        1   75.00   75.00
    VC (VC-25)       1.235771   0.000000        1  140.00  140.00
    Total to order                                         425.00

    """
}

fn neat_fec_report(products: [Product], wanted: Str) -> Text {
  solvents = [Solvent { name: "FEC", parts: 1 }]
  report(cost_batch(Plan {
    project: "Ties",
    materials: [Substance { name: "FEC" }],
    catalog: products,
    recipes: [Recipe { name: "neat", min_purity: 99.9, solvents, blend_by: :mass }],
    batch: [Job { recipe: "neat", amount: amount(wanted) }],
  }))
}

test "at equal prices, the product that's earlier in the catalog is ordered" {
  products = [
    product("F-10", 99.99, "10 g", 6, material: "FEC"),
    product("F-25", 99.99, "25 g", 15, material: "FEC"),
  ]
  expect neat_fec_report(products, "45 g") == """
    Project: Ties

    Mix neat: 45.000000 g, for 45.000000 g after transfer losses
    Ingredient  From  Purity %    Weigh g
    FEC         F-10     99.99  45.004501
    Total                       45.004501

    Consumed by the project
    Item               Quantity   Cost
    FEC (F-10)      45.004501 g  27.00
    Total consumed               27.00

    New bottles to order
    Product          Needed g  On hand g  Bottles  Each   Cost
    FEC (F-10)      45.004501   0.000000        5  6.00  30.00
    Total to order                                       30.00

    """
}

test "at equal prices, the product that's earlier in the catalog is emptied and listed first" {
  products = [
    product("F-10", 99.99, "10 g", 3, on_hand: "10 g", material: "FEC"),
    product("F-50", 99.99, "50 g", 15, on_hand: "10 g", material: "FEC"),
  ]

  expect neat_fec_report(products, "14.9985 g") == """
    Project: Ties

    Mix neat: 14.998500 g, for 14.998500 g after transfer losses
    Ingredient  From  Purity %    Weigh g
    FEC         F-10     99.99  10.000000
    FEC         F-50     99.99   5.000000
    Total                       15.000000

    Consumed by the project
    Item               Quantity  Cost
    FEC (F-10)      10.000000 g  3.00
    FEC (F-50)       5.000000 g  1.50
    Total consumed               4.50

    Nothing to order

    """
}

test "a premix is weighed and charged as one material, and its mix has a makeup" {
  plan = Plan {
    project: "Bought",
    materials: [lipf6, premix("LP30", [("LiPF6", "1 M")])],
    catalog: [product("LP", 99, "100 g", 200, on_hand: "20 g", material: "LP30")],
    recipes: [made_from("fill", "LP30")],
    batch: [Job { recipe: "fill", amount: amount("9.9 g") }],
  }

  expect report(cost_batch(plan)) == """
    Project: Bought

    Mix fill: 9.900000 g, for 9.900000 g after transfer losses
    Ingredient  From  Purity %    Weigh g
    LP30        LP          99  10.000000
    Total                       10.000000

    Makeup of fill
    Material         wt%  M
    LiPF6         11.868  -
    rest of LP30  88.132  -

    Consumed by the project
    Item               Quantity   Cost
    LP30 (LP)       10.000000 g  20.00
    Total consumed               20.00

    Nothing to order

    """
}
