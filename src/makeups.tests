import ./losses { TransferLoss }
import ./mixes { Cookbook, Target }
import ./recipes { Solvent }
import ./samples { amount, converging, ec, emc, lipf6, lp57, made_from, premix, solute, vc }

// Returns the makeup of 10 g of the last recipe.
fn makeup_of(recipes: [Recipe], materials: [Substance] = [lipf6, ec, emc, vc]) -> Text {
  target = Target { recipe: recipes[recipes.size - 1].name, amount: amount("10 g") }
  mixes = Cookbook(materials, recipes).mixes([target], TransferLoss {})
  mixes[mixes.size - 1].makeup
    .map(row => { "{row.name} {row.wt_percent} {row.molar?.text() else "-"}" })
    .join(", ")
}

test "a makeup follows the materials, and has M if there's a density and a molar mass" {
  with_vc = Recipe { ..made_from("A", "LP57"), additives: [solute("VC", "2 wt%")] }
  expect makeup_of([lp57()]) == "LiPF6 12.659 1.000, EC 26.202 3.571, EMC 61.139 7.048"
  expect makeup_of([lp57(), with_vc]) == "LiPF6 12.406 -, EC 25.678 -, EMC 59.916 -, VC 2.000 -"
  expect makeup_of([lp57(), Recipe { ..with_vc, density: 1.2 }], [vc, emc, lipf6, ec])
    == "VC 2.000 -, EMC 59.916 6.907, LiPF6 12.406 0.980, EC 25.678 3.499"
}

test "a molal salt is measured against the solvents" {
  recipe = Recipe {
    ..made_from("A", "EC"),
    salts: [solute("LiPF6", "2 mol/kg")],
    additives: [solute("VC", "50 wt%")],
  }

  expect makeup_of([recipe]) == "LiPF6 11.651 -, EC 38.349 -, VC 50.000 -"
}

test "an exact half goes up, even if it comes by way of thirds" {
  stock = Recipe { ..made_from("A", "EC"), additives: [solute("VC", "0.0375 wt%")] }
  solvents = [Solvent { name: "A", parts: 1 }, Solvent { name: "EC", parts: 2 }]
  expect makeup_of([stock, Recipe { ..made_from("B", "A"), solvents }]) == "EC 99.988 -, VC 0.013 -"
  expect makeup_of([Recipe { ..lp57(), salts: [solute("LiPF6", "1.0005 M")] }])
    .starts_with("LiPF6 12.665 1.001,")
}

test "the largest M that a plan allows is given" {
  dense = Recipe { ..made_from("A", "EC"), density: 25 }
  expect makeup_of([dense], [Substance { name: "EC", molar_mass: 1 }]) == "EC 100.000 25000.000"
}

test "an exact half goes up, even if it comes by way of very long fractions" {
  // Each of A and B has the VC that the other lacks, and C is half of each.
  var recipes = converging(60, vc_at_first: "0.025 wt%", own_parts: 100)
  solvents = [Solvent { name: "A60", parts: 1 }, Solvent { name: "B60", parts: 1 }]
  recipes.push(Recipe { ..made_from("C", "A60"), solvents })
  expect makeup_of(recipes) == "EC 99.988 -, VC 0.013 -"
}

// Returns the makeup of a mix that's all the premix P.
fn makeup_of_premix(p: Substance) -> Text {
  other = premix("Q", [("VC", "1 wt%")])
  makeup_of([lp57(), Recipe { ..made_from("A", "P"), density: 1.28 }], [lipf6, p, ec, vc, other])
}

test "what a premix doesn't list is its rest, which is in its place and has no M" {
  p = premix("P", [("VC", "2 vol%"), ("LiPF6", "1 M"), ("EC", "10 wt%"), ("EC", "20 wt%")])
  expect makeup_of_premix(Substance { ..p, molar_mass: 100 })
    == "LiPF6 11.868 1.000, rest of P 56.015 -, EC 30.000 4.361, VC 2.117 -"
  expect makeup_of_premix(premix("P", [("VC", "40 wt%"), ("EC", "60 wt%")]))
    == "EC 60.000 8.721, VC 40.000 -"
  expect makeup_of_premix(premix("P", [])) == "P 100.000 -"
}

test "a premix that makes no sense is refused by name" {
  expect makeup_of_premix(premix("P", [("LiPF6", "1 mol/kg")])) fails :molal_content("P", "LiPF6")
  expect makeup_of_premix(premix("P", [
    ("VC", "40 wt%"),
    ("EC", "60.000001 wt%"),
  ])) fails :overfull_premix("P")
  name = each("P", "Q", "LP57", "unknown")
  expect makeup_of_premix(premix("P", [(name, "1 wt%")])) fails :not_plain_content("P", named)
    and named == name
}

test "a premix's contents are never guessed" {
  p = premix("P", [each(("LiPF6", "1 M"), ("VC", "1 vol%"))])
  expect makeup_of_premix(Substance { ..p, density: none }) fails :no_density("P")
  expect makeup_of_premix(premix("P", [("VC", "1 M")])) fails :no_molar_mass("VC")
  expect makeup_of_premix(premix("P", [("LiPF6", "1 vol%")])) fails :no_density("LiPF6")
}

test "a premix that the batch doesn't use isn't refused" {
  materials = [ec, premix("P", [("unknown", "200 mol/kg")])]
  expect makeup_of([made_from("A", "P"), made_from("B", "EC")], materials) == "EC 100.000 -"
}
