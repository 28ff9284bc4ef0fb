import ./costing { Job, Plan, cost_batch }
import ./mass { Substance }
import ./recipes { Solvent }
import ./report { report }
import ./samples { amount, ec, emc, final, made_from, product, solute }

test "a stock is weighed up for its impurities, so that the mix gets all of its salt" {
  plan = Plan {
    project: "p",
    materials: [Substance { name: "LiFSI" }, Substance { name: "EMC" }],
    catalog: [
      product("FSI-95", 95, "100 g", 50, material: "LiFSI"),
      product("EMC-500", 99.9, "500 g", 50, material: "EMC"),
    ],
    recipes: [
      Recipe { ..made_from("stock", "EMC"), min_purity: 95, salts: [solute("LiFSI", "50 wt%")] },
      Recipe {
        ..made_from("mix", "EMC"),
        min_purity: 95,
        salts: [final("LiFSI", "10 wt%", from: "stock")],
      },
    ],
    batch: [Job { recipe: "mix", amount: amount("100 g") }],
  }

  expect report(cost_batch(plan)) == """
    Project: p

    Mix stock: 20.000000 g, for 20.000000 g after transfer losses
    Ingredient  From     Purity %    Weigh g
    LiFSI       FSI-95         95  10.526316
    EMC         EMC-500      99.9  10.010011
    Total                          20.536327

    Mix mix: 100.000000 g, for 100.000000 g after transfer losses
    Ingredient  From            Purity %     Weigh g
    stock       stock solution             20.536327
    EMC         EMC-500             99.9   80.080081
    Total                                 100.616408

    Makeup of mix
    Material     wt%  M
    LiFSI     10.000  -
    EMC       90.000  -

    Consumed by the project
    Item               Quantity   Cost
    LiFSI (FSI-95)  10.526316 g   5.26
    EMC (EMC-500)   90.090092 g   9.01
    Total consumed               14.27

    New bottles to order
    Product          Needed g  On hand g  Bottles   Each    Cost
    LiFSI (FSI-95)  10.526316   0.000000        1  50.00   50.00
    EMC (EMC-500)   90.090092   0.000000        1  50.00   50.00
    Total to order                                        100.00

    """
}

test "a stock's weight is refused if it's beyond 64 bits of micrograms" {
  solvents = [Solvent { name: "EC", parts: 1 }, Solvent { name: "EMC", parts: 1 }]
  plan = Plan {
    project: "huge",
    materials: [ec, emc],
    catalog: [product("A", 50, "1 kg", 0), product("B", 50, "1 kg", 0, material: "EMC")],
    recipes: [
      Recipe { name: "blend", min_purity: 50, solvents, blend_by: :mass },
      Recipe { ..made_from("use", "blend"), min_purity: 50 },
    ],
    batch: [Job { recipe: "use", amount: amount("9000000000000 g") }],
  }

  expect cost_batch(plan) fails :too_large("blend")
}
