import ./losses { TransferLoss }
import ./mixes { Cookbook, Target }
import ./recipes { Solute }
import ./samples { amount, ec, emc, final, lipf6, made_from, premix, solute, vc }

// A recipe at 99%, with a final of VC at its own purity.
fn pure_vc(name: Str, solvent: Str, concentration: Str, own: Purity, from: Text? = none) -> Recipe {
  additives = [Solute { ..final("VC", concentration, from), min_purity: own }]
  Recipe { ..made_from(name, solvent), additives }
}

// Mixes the jobs, and lists every portion that's held to more than 99%.
fn raised(recipes: [Recipe], jobs: [Str] = ["A"]) -> Text {
  materials = [lipf6, ec, emc, vc, premix("P", [("VC", "5 wt%")]), premix("Q", [("EC", "5 wt%")])]
  stock = Recipe { ..made_from("stock", "EC"), additives: [solute("VC", "10 wt%")] }
  targets = jobs.map(recipe => Target { recipe, amount: amount("10 g") })
  Cookbook(materials, recipes + [stock])
    .mixes(targets, TransferLoss {})
    .flat_map(mix => {
      mix.portions
        .filter(portion => portion.min_purity > 99)
        .map(
          portion => "{portion.name} in {mix.name} {portion.min_purity.text().without_trailing_zeros()}"
        )
    })
    .join(", ")
}

test "a final's purity holds for its material alone, at any depth" {
  expect raised([pure_vc("A", "B", "20 wt%", 99.9), made_from("B", "stock")])
    == "VC in stock 99.9, VC in A 99.9"
  expect raised([pure_vc("A", "EMC", "1 wt%", 99.9, from: "stock")]) == "VC in stock 99.9"
  expect raised([pure_vc("A", "stock", "20 wt%", 90)]) == ""
}

test "it holds if there's no top-up, and for the same material poured beside it" {
  expect raised([pure_vc("A", "stock", "10 wt%", 99.9)]) == "VC in stock 99.9"
  expect raised([Recipe { ..pure_vc("A", "EC", "1 wt%", 99.9), salts: [solute("VC", "1 wt%")] }])
    == "VC in A 99.9"
}

test "a premix that brings some has to meet it, and one that doesn't needn't" {
  expect raised([pure_vc("A", "Q", "1 wt%", 99.9, from: "P")]) == "P in A 99.9"
  expect raised([pure_vc("A", "B", "5 wt%", 99.9), made_from("B", "P")]) == "P in B 99.9"
}

test "a shared stock meets the strictest final" {
  recipes = [pure_vc("A", "stock", "10 wt%", 99.9), pure_vc("B", "stock", "10 wt%", 99.5)]
  expect raised(recipes, each(["A", "B"], ["B", "A"])) == "VC in stock 99.9"
}

test "a stock that isn't poured isn't held to it, even if it's mixed for another job" {
  expect raised([pure_vc("A", "P", "5 wt%", 99.9, from: "stock")], ["stock", "A"]) == "P in A 99.9"
}
