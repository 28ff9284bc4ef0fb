import ./recipes { Solvent }
import ./samples { amount, ec, emc, lipf6, lp57, solute, vc }

// A recipe that is 90% `base` and 10% VC.
fn with_vc(name: Str, base: Str, min_purity: Purity = 99) -> Recipe {
  Recipe {
    name,
    min_purity,
    solvents: [Solvent { name: base, parts: 1 }],
    blend_by: :mass,
    additives: [solute("VC", "10 wt%")],
  }
}

fn mix(
  recipes: [Recipe],
  targets: [(Str, Str)],
  loss: TransferLoss = TransferLoss {},
) -> List<Mix> {
  Cookbook([lipf6, ec, emc, vc], recipes)
    .mixes(targets.map(((recipe, size)) => Target { recipe, amount: amount(size) }), loss)
}

fn sizes(mixes: [Mix]) -> Text {
  mixes.map(each => "{each.name} {each.demand.mass}").join(", ")
}

test "a stock solution is mixed once, ahead of all its uses" {
  recipes = [with_vc("B", "A"), with_vc("A", "LP57"), lp57(), with_vc("unused", "unknown")]
  mixes = mix(recipes, [("B", "100 g"), ("LP57", "10 mL"), ("A", "20 g"), ("A", "10 g")])
  expect sizes(mixes) == "LP57 120.000000, A 120.000000, B 100.000000"
  expect mixes[0].portions[0] == Portion { name: "LiPF6", mass: 15.1905, min_purity: 99 }
}

test "what a stock solution brings isn't counted toward a recipe's concentrations" {
  mixes = mix([with_vc("A", "EC"), with_vc("B", "A")], [("B", "100 g")])
  expect mixes[1].portions.map(portion => (portion.name, portion.mass)) == [("VC", 10), ("A", 90)]
}

test "each transfer has its own loss, and a stock solution covers those after it" {
  loss = TransferLoss { percent: 20, residue_grams: 1 }
  mixes = mix([lp57(), with_vc("A", "LP57")], [("A", "39 g"), ("A", "39 g")], loss)
  expect sizes(mixes) == "LP57 113.750000, A 100.000000"
  expect mixes.map(each => each.demand.wanted) == [90, 78]
}

test "a stock solution is as pure as its strictest use needs, however deep it is" {
  recipes = [lp57(), with_vc("A", "LP57", 98), with_vc("B", "A", 99.9), with_vc("C", "LP57", 90)]
  mixes = mix(recipes, [("B", "1 g"), ("C", "1 g")])
  expect mixes.map(each => each.demand.min_purity) == [99.9, 99.9, 99.9, 90]
  expect mixes[0].portions.all(portion => portion.min_purity == 99.9)
}

test "a stock solution keeps its own purity in a recipe that asks for less" {
  expect mix([lp57(), with_vc("A", "LP57", 90)], [("A", "1 g")])[0].demand.min_purity == 99
}

test "a recipe that's made from itself is refused, and the one that's named is in the loop" {
  expect mix([with_vc("A", "A")], [("A", "1 g")]) fails :contains_itself("A")
  expect mix(
    [with_vc("A", "B"), with_vc("B", "C"), with_vc("C", "B")],
    [("A", "1 g")],
  ) fails :contains_itself("B")
}

test "a target or a name that makes no sense is refused" {
  expect mix([lp57()], [("EC", "1 g")]) fails :unknown_recipe("EC")
  expect mix([lp57()], [("LP57", "0 g")], TransferLoss { residue_grams: 1 }) fails :too_small(
    "LP57"
  )
  expect mix([with_vc("A", "EC")], [("A", "1 mL")]) fails :no_density("A")
  expect mix([lp57(), lp57()], []) fails :duplicate_name("LP57")
  expect mix([with_vc("EC", "EMC")], []) fails :duplicate_name("EC")
}
