// Finals whose figures pass through many stocks.
import ./costing { Job, Plan, cost_batch }
import ./mass { Substance }
import ./recipes { Blend, Recipe, Solvent }
import ./report { report }
import ./samples { amount, final, lipf6, made_from, product }
import ./supplies { Product }

// A plan with a job for each recipe.
fn plan_of(recipes: [Recipe], size: Str = "10 g") -> Plan {
  materials = [lipf6] + ["VC", "EC", "EMC"].map(name => Substance { name })
  Plan {
    project: "p",
    materials,
    catalog: materials.map(each => Product {
      ..product(each.name, 99.9, "500 g", 100),
      material: each.name,
    }),
    recipes,
    batch: recipes.map(recipe => Job { recipe: recipe.name, amount: amount(size) }),
  }
}

// Each recipe blends the two before it with EMC, and tops up LiPF6 or VC, by turns.
fn blends(count: Size) -> List<Recipe> {
  List.filled_by(count, at => {
    names: List<Text> = if at < 2 { ["EC", "EMC"] } else { ["R{at - 1}", "R{at - 2}", "EMC"] }
    solvents: Blend = names.map(name => Solvent { name, parts: 1 })
    additive = if at % 2 == 0 { final("LiPF6", "1 M") } else { final("VC", "2 wt%") }
    Recipe { ..made_from("R{at}", "EMC"), density: 1.2, solvents, additives: [additive] }
  })
}

test "thirty recipes that each blend the two before them are costed" {
  printed = report(cost_batch(plan_of(blends(30))))
  expect printed.cut_text("Mix R29: ").1 == """
    10.000000 g, for 10.000000 g after transfer losses
    Ingredient  From            Purity %    Weigh g
    VC          VC                  99.9   0.104397
    R28         stock solution             3.301871
    R27         stock solution             3.301870
    EMC         EMC                 99.9   3.301871
    Total                                 10.010009

    Makeup of R29
    Material     wt%      M
    LiPF6      6.231  0.492
    VC         2.000      -
    EC         0.013      -
    EMC       91.756      -

    Consumed by the project
    Item                Quantity   Cost
    LiPF6 (LiPF6)    27.431062 g   5.49
    EC (EC)          21.568313 g   4.31
    EMC (EMC)       247.078538 g  49.42
    VC (VC)           4.222421 g   0.84
    Total consumed                60.06

    New bottles to order
    Product           Needed g  On hand g  Bottles    Each    Cost
    LiPF6 (LiPF6)    27.431062   0.000000        1  100.00  100.00
    EC (EC)          21.568313   0.000000        1  100.00  100.00
    EMC (EMC)       247.078538   0.000000        1  100.00  100.00
    VC (VC)           4.222421   0.000000        1  100.00  100.00
    Total to order                                          400.00

    """
}
