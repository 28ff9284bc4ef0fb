import ./losses { TransferLoss }
import ./mixes { Cookbook, Mix, Target }
import ./recipes { Solvent }
import ./samples { amount, ec, emc, final, lipf6, lp57, made_from, premix, solute, vc }

// 10 wt% of VC in EC.
fn stock() -> Recipe {
  Recipe { ..made_from("stock", "EC"), additives: [solute("VC", "10 wt%")] }
}

// Mixes a recipe named A, which has these additives in one solvent.
fn mix(solvent: Str, additives: [Solute], size: Str = "90 g", others: [Recipe] = []) -> List<Mix> {
  recipe = Recipe { ..made_from("A", solvent), density: 1.2, additives }
  Cookbook(
    [lipf6, ec, emc, vc, premix("P", [("VC", "20 wt%")])],
    [recipe, stock(), lp57()] + others,
  ).mixes([Target { recipe: "A", amount: amount(size) }], TransferLoss {})
}

fn poured(mixes: [Mix]) -> Text {
  mixes[mixes.size - 1].portions.map(portion => "{portion.name} {portion.mass}").join(", ")
}

test "a top-up makes up for the solvent that it displaces" {
  expect poured(mix("stock", [final("VC", "20 wt%")])) == "VC 10.000000, stock 80.000000"
  expect poured(mix("P", [final("VC", "60 wt%")])) == "VC 45.000000, P 45.000000"
}

test "top-ups are worked out together" {
  expect poured(mix("stock", [final("VC", "10 wt%"), final("EMC", "18 wt%")], "100 g"))
    == "VC 2.000000, EMC 18.000000, stock 80.000000"
}

test "a final counts what other solutes bring, and the same material if it's poured too" {
  expect poured(mix("EC", [solute("P", "10 wt%"), solute("VC", "1 wt%"), final("VC", "5 wt%")]))
    == "P 9.000000, VC 0.900000, VC 1.800000, EC 78.300000"

  // A kilogram of EC has 151.905 g of the molal salt.
  expect poured(mix("EC", [solute("LiPF6", "1 mol/kg"), final("LiPF6", "50 wt%")], "2 kg"))
    == "LiPF6 151.905000, LiPF6 848.095000, EC 1000.000000"
}

test "a final that nothing else brings is weighed like any solute" {
  concentration = each("1.2 M", "2 wt%", "0.00025 wt%", "0.00035 wt%", "0.00007 wt%")
  expect poured(mix("EC", [final("LiPF6", concentration)], "1 g"))
    == poured(mix("EC", [solute("LiPF6", concentration)], "1 g"))
  expect mix("EC", [final("VC", "0.00001 wt%")], "1 g") fails :too_small("VC")
}

test "a top-up under a microgram either way is left out" {
  // In 90 g, each millionth of a percent takes a microgram.
  near = each("10 wt%", "10.000001 wt%", "9.999999 wt%")
  expect poured(mix("stock", [final("VC", near)], "89.999999 g")) == "stock 89.999999"
  expect poured(mix("stock", [final("VC", "10.000001 wt%")])) == "VC 0.000001, stock 89.999999"
  expect mix("stock", [final("VC", "9.999999 wt%")]) fails :too_much("A", "VC")
}

test "too much is blamed on the final that causes it" {
  expect mix("LP57", [final("LiPF6", "0.8 M")]) fails :too_much("A", "LiPF6")
  expect mix("EC", [solute("VC", "2 wt%"), final("VC", "1 wt%")]) fails :too_much("A", "VC")

  // The EMC would be just right, if no VC had to come out.
  both = Recipe { ..stock(), name: "both", salts: [solute("EMC", "10 wt%")] }
  finals = [final("EMC", "10 wt%"), final("VC", "5 wt%")]
  expect mix("both", finals, others: [both]) fails :too_much("A", "VC")
}

test "a stock that's too strong for one final can be diluted by another's top-up" {
  expect poured(mix("stock", [final("VC", "5 wt%"), final("EMC", "50 wt%")]))
    == "EMC 45.000000, stock 45.000000"
}

test "finals that leave no solvent, or that no one set of amounts reaches, are refused" {
  expect mix("EC", [final("VC", each("100 wt%", "101 wt%"))]) fails :unreachable_finals("A", ["VC"])
  expect mix("VC", [final("VC", each("50 wt%", "100 wt%"))]) fails :unreachable_finals("A", ["VC"])
  expect mix("stock", [final("VC", "20 wt%"), final("EC", "80 wt%")]) fails :unreachable_finals(
    "A",
    ["VC", "EC"],
  )
}

test "a final that makes no sense is refused with its recipe" {
  expect mix("EC", [final("LiPF6", "1 mol/kg")]) fails :molal_final("A", "LiPF6")
  expect mix("EC", [final("stock", "1 wt%")]) fails :final_mixture("A", "stock")
  expect mix("EC", [final("P", "1 wt%")]) fails :final_mixture("A", "P")
  expect mix("EC", [final("VC", "1 wt%"), final("VC", "1 vol%")]) fails :repeated_final("A", "VC")
  expect mix("EC", [final("FEC", "1 wt%")]) fails :unknown_ingredient("A", "FEC")
  expect mix("EC", [final("VC", "1 M")]) fails :no_molar_mass("VC")
}

test "a recipe that the batch doesn't use isn't refused for its finals" {
  unused = Recipe { ..stock(), name: "unused", salts: [final("LP57", "1 mol/kg")] }
  expect poured(mix("EC", [], others: [unused])) == "EC 90.000000"
}

test "a top-up is poured as what it's from" {
  expect poured(mix("EC", [final("VC", "1 wt%", from: "stock")])) == "stock 9.000000, EC 81.000000"
  expect poured(mix("stock", [final("VC", "12 wt%", from: "P")])) == "P 18.000000, stock 72.000000"
  expect poured(mix("EC", [final("VC", "1 wt%", from: "VC")])) == "VC 0.900000, EC 89.100000"
}

test "a top-up that's weaker than the solvent dilutes it" {
  expect poured(mix("P", [final("VC", "12 wt%", from: "stock")])) == "stock 72.000000, P 18.000000"
  beyond = final("VC", each("5 wt%", "10 wt%", "25 wt%"), from: "stock")
  expect mix("P", [beyond]) fails :unreachable_finals("A", ["VC"])
}

test "a top-up that's as strong as the solvent gives no one answer" {
  same = final("VC", each("10 wt%", "11 wt%"), from: "stock")
  expect mix("stock", [same]) fails :unreachable_finals("A", ["VC"])
}

test "a stock that isn't poured isn't mixed, and nor are its own, and they add no row" {
  strong = Recipe { ..made_from("strong", "LP57"), additives: [solute("VC", "50 wt%")] }
  near = each("10 wt%", "10.000001 wt%", "9.999999 wt%")
  mixes = mix("stock", [final("VC", near, from: "strong")], "10 g", [strong])
  expect mixes.map(made => made.name) == ["stock", "A"]
  expect mixes[1].makeup.map(row => (row.name, row.wt_percent)) == [("EC", 90), ("VC", 10)]
}

test "a stock with no room for solvent is refused even if it isn't poured" {
  full = Recipe { ..made_from("full", "EC"), additives: [solute("VC", "100 wt%")] }
  supplied = final("VC", "10 wt%", from: "full")
  expect mix("stock", [supplied], others: [full]) fails :no_room_for_solvent("full")
}

test "a top-up that's just below nothing makes no room for solvent" {
  additives = [solute("EMC", "50 wt%"), solute("VC", "50 wt%"), final("VC", "49.999999 wt%")]
  expect mix("EC", additives, "30.000001 g") fails :no_room_for_solvent("A")
}

test "a from that makes no sense is refused with its recipe" {
  not_final = Solute { ..solute("VC", "1 wt%"), from: "stock" }
  expect mix("EC", [not_final]) fails :from_without_final("A", "VC")
  expect mix("EC", [final("EMC", "1 wt%", from: each("stock", "P", "EC"))]) fails :from_holds_none(
    "A",
    "EMC",
  )
  expect mix("EC", [final("VC", "1 wt%", from: "Q")]) fails :unknown_ingredient("A", "Q")
  expect mix("EC", [final("VC", "1 wt%", from: "A")]) fails :contains_itself("A")
  finals = [final("VC", "1 wt%", from: "stock"), final("EC", "50 wt%")]
  expect mix("EMC", finals) fails :from_holds_another("A", "VC", "EC")
}

test "the check of a composition rejects a final that's off, or missing" {
  recipe = Recipe { ..made_from("A", "EC"), additives: [final("VC", "2 wt%")] }
  substances = Map.of([ec, vc, recipe.substance()], substance => (substance.name, substance))
  expect reaches_finals(Map.of_pairs([("VC", Fraction(1, 50))]), recipe, substances)
  expect not reaches_finals(Map.of_pairs([("VC", Fraction(1, 51))]), recipe, substances)
  expect not reaches_finals(Map.of_pairs([("EC", Fraction(1))]), recipe, substances)
}
