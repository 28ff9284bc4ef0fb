import ./costing { Job, Plan, cost_batch }
import ./recipes { Recipe, Solvent }
import ./samples { amount, ec, emc, product }
import ./supplies { Product }

test "a sheet's total is exact even if it's beyond 64 bits of micrograms" {
  half_pure = product("A", 50, "1 kg", 0)
  solvents = [Solvent { name: "EC", parts: 1 }, Solvent { name: "EMC", parts: 1 }]
  plan = Plan {
    project: "huge",
    materials: [ec, emc],
    catalog: [half_pure, Product { ..half_pure, sku: "B", material: "EMC" }],
    recipes: [Recipe { name: "blend", min_purity: 50, solvents, blend_by: :mass }],
    batch: [Job { recipe: "blend", amount: amount("9000000000000.000002 g") }],
  }

  total = report(cost_batch(plan)).lines().first_where(row => row.starts_with("Total")) else ""
  expect total.words().list() == ["Total", "18000000000000.000004"]
}
