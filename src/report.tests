import ./costing { Job, Plan, cost_batch }
import ./recipes { Recipe, Solvent }
import ./samples { amount, ec, emc, example, lipf6, made_from, premix, product }

test "a sheet's total is exact even if it's beyond 64 bits of micrograms" {
  solvents = [Solvent { name: "EC", parts: 1 }, Solvent { name: "EMC", parts: 1 }]
  plan = Plan {
    project: "huge",
    materials: [ec, emc],
    catalog: [product("A", 50, "1 kg", 0), product("B", 50, "1 kg", 0, material: "EMC")],
    recipes: [Recipe { name: "blend", min_purity: 50, solvents, blend_by: :mass }],
    batch: [Job { recipe: "blend", amount: amount("9000000000000.000002 g") }],
  }

  total = report(cost_batch(plan)).lines().first_where(row => row.starts_with("Total")) else ""
  expect total.words().list() == ["Total", "18000000000000.000004"]
}

test "an empty batch costs nothing" {
  plan = Plan { ..example(), batch: [] }
  expect report(cost_batch(plan)) == """
    Project: NMC811 additive screen

    Consumed by the project
    Item            Quantity  Cost
    Total consumed            0.00

    Nothing to order

    """
}

test "a premix is weighed and charged as one material, and its mix has a makeup" {
  plan = Plan {
    project: "Bought",
    materials: [lipf6, premix("LP30", [("LiPF6", "1 M")])],
    catalog: [product("LP", 99, "100 g", 200, on_hand: "20 g", material: "LP30")],
    recipes: [made_from("fill", "LP30")],
    batch: [Job { recipe: "fill", amount: amount("9.9 g") }],
  }

  expect report(cost_batch(plan)) == """
    Project: Bought

    Mix fill: 9.900000 g, for 9.900000 g after transfer losses
    Ingredient  From  Purity %    Weigh g
    LP30        LP          99  10.000000
    Total                       10.000000

    Makeup of fill
    Material         wt%  M
    LiPF6         11.868  -
    rest of LP30  88.132  -

    Consumed by the project
    Item               Quantity   Cost
    LP30 (LP)       10.000000 g  20.00
    Total consumed               20.00

    Nothing to order

    """
}
