// Finals whose figures pass through many stocks.
import ./costing { Job, Plan, cost_batch }
import ./mass { Substance }
import ./recipes { Blend, Recipe, Solute, Solvent }
import ./report { report }
import ./samples { amount, converging, final, lipf6, made_from, product, solute }

// A plan with a job for each recipe.
fn plan_of(recipes: [Recipe], size: Str = "10 g") -> Plan {
  materials = [lipf6] + ["VC", "EC", "EMC"].map(name => Substance { name })
  Plan {
    project: "p",
    materials,
    catalog: materials.map(each => product(each.name, 99.9, "500 g", 100, material: each.name)),
    recipes,
    batch: recipes.map(recipe => Job { recipe: recipe.name, amount: amount(size) }),
  }
}

// Each recipe blends the two before it with EMC, and tops up LiPF6 or VC, by turns.
fn blends(count: Size) -> List<Recipe> {
  List.filled_by(count, at => {
    names: List<Text> = if at < 2 { ["EC", "EMC"] } else { ["R{at - 1}", "R{at - 2}", "EMC"] }
    solvents: Blend = names.map(name => Solvent { name, parts: 1 })
    additive = if at % 2 == 0 { final("LiPF6", "1 M") } else { final("VC", "2 wt%") }
    Recipe { ..made_from("R{at}", "EMC"), density: 1.2, solvents, additives: [additive] }
  })
}

test "thirty recipes that each blend the two before them are costed" {
  printed = report(cost_batch(plan_of(blends(30))))
  expect printed.cut_text("Mix R29: ").1 == """
    10.000000 g, for 10.000000 g after transfer losses
    Ingredient  From            Purity %    Weigh g
    VC          VC                  99.9   0.104397
    R28         stock solution             3.301871
    R27         stock solution             3.301870
    EMC         EMC                 99.9   3.301871
    Total                                 10.010009

    Makeup of R29
    Material     wt%      M
    LiPF6      6.231  0.492
    VC         2.000      -
    EC         0.013      -
    EMC       91.756      -

    Consumed by the project
    Item                Quantity   Cost
    LiPF6 (LiPF6)    27.431062 g   5.49
    EC (EC)          21.568313 g   4.31
    EMC (EMC)       247.078538 g  49.42
    VC (VC)           4.222421 g   0.84
    Total consumed                60.06

    New bottles to order
    Product           Needed g  On hand g  Bottles    Each    Cost
    LiPF6 (LiPF6)    27.431062   0.000000        1  100.00  100.00
    EC (EC)          21.568313   0.000000        1  100.00  100.00
    EMC (EMC)       247.078538   0.000000        1  100.00  100.00
    VC (VC)           4.222421   0.000000        1  100.00  100.00
    Total to order                                          400.00

    """
}

// Returns the portions of a tonne of the recipe Z, which is made from the stocks.
fn poured(stocks: [Recipe], solvents: [Text], additives: [Solute]) -> Text {
  blend: Blend = solvents.map(name => Solvent { name, parts: 1 })
  last = Recipe { ..made_from("Z", "EC"), solvents: blend, additives }
  mixes = cost_batch(plan_of(stocks + [last], "1000 kg")).mixes
  mixes[mixes.size - 1].portions.map(portion => "{portion.name} {portion.mass}").join(", ")
}

// By default, the converging stocks close in on 1 wt% of VC.
test "a top-up is right even if it hangs on a difference that the first cut loses" {
  depth = each(100, 161, 200, 400)
  expect poured(converging(depth), ["B{depth}"], [final("VC", "1 wt%", from: "A{depth}")])
    == "A{depth} 500000.000000, B{depth} 500000.000000"
}

test "a top-up that's as strong as the solvent gives no one answer, even by way of cut figures" {
  even = Recipe { ..made_from("even", "EC"), additives: [solute("VC", "1 wt%")] }
  same = final("VC", each("1 wt%", "2 wt%"), from: "even")
  expect poured(converging(200) + [even], ["A200", "B200"], [same]) fails :unreachable_finals("Z", [
    "VC",
  ])
  expect poured(blends(30), ["R28"], [final("VC", "1 wt%", from: "R28")]) fails :unreachable_finals(
    "Z",
    ["VC"],
  )
}

test "cut figures make no room for solvent" {
  solvents = ["A200", "B200"].map(name => Solvent { name, parts: 1 })
  even = Recipe { ..made_from("even", "EC"), solvents }
  expect poured(
    converging(200) + [even],
    ["EC"],
    [final("VC", "1 wt%", from: "even")],
  ) fails :unreachable_finals("Z", ["VC"])
}

test "a trace of another final isn't lost by a cut" {
  var stocks: List<Recipe> = [
    Recipe { ..made_from("D0", "EC"), additives: [solute("VC", "1 wt%")] },
  ]
  for at in 1..=50 {
    stocks.push(Recipe { ..made_from("D{at}", "EC"), additives: [solute("D{at - 1}", "1 wt%")] })
  }

  finals = [final("EC", "10 wt%", from: "D50"), final("VC", "1 wt%")]
  expect poured(stocks, ["EMC"], finals) fails :from_holds_another("Z", "EC", "VC")
}
