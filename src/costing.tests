import ./mass { Substance }
import ./recipes { Solute }
import ./report { report }
import ./samples { amount, ec, emc, example, lipf6, lp57, made_from, product, refusal_text, solute }
import ./units { Density, MolarMass, Number }
import ./worlds { World }

test "the example's figures match a calculation by hand" {
  costing = cost_batch(example())
  expect costing.mixes.map(mix => mix.demand.mass) == [123.214286, 61.479592]
  expect costing.usages.map(usage => usage.sku) == ["PF-4N", "EC-500", "EMC-100", "VC-25"]
  expect costing.usages.map(usage => usage.consumed_cost) == [131.03, 11.63, 56.22, 6.92]
  expect costing.usages.map(usage => usage.bottles_to_order) == [1, 0, 1, 1]
  expect costing.dry_box == DryBoxCharge { minutes: 90, cost: 60 }
  expect costing.tests_cost == 84.50
  expect costing.consumed_cost == 350.30
  expect costing.order_cost == 425
}

test "a recipe's purity reaches the materials of its stock solution" {
  var plan = example()
  plan.recipes[1].min_purity = 99.92
  expect cost_batch(plan) fails :not_pure_enough("EMC", 99.92)
}

test "a property that's missing inside a stock solution is refused by name" {
  var plan = example()
  _ = plan.batch.remove(0)
  plan.materials[0].molar_mass = none
  expect cost_batch(plan) fails :no_molar_mass("LiPF6")
}

// LP57's solvents, blended by volume and by moles, with amounts in many units.
fn plan_in_many_units() -> Plan {
  Plan {
    project: "Blends and units",
    materials: [
      Substance { ..lipf6, density: 1.5 },
      ec,
      emc,
      Substance { name: "FEC", density: 1.454, molar_mass: 106.05 },
    ],
    catalog: [
      product("PF", 99.99, "100 mmol", 140, on_hand: "2500 mg", material: "LiPF6"),
      product("EC-500", 99.95, "0.5 kg", 180, on_hand: "1 mol"),
      product("EMC-1L", 99.9, "1 L", 390, on_hand: "200 mL", material: "EMC"),
      product("FEC-25", 99.9, "25 g", 120, on_hand: "500 uL", material: "FEC"),
    ],
    recipes: [
      Recipe {
        ..lp57(),
        name: "by volume",
        min_purity: 99.5,
        density: 1.22,
        blend_by: :volume,
        additives: [solute("FEC", "5 vol%")],
      },
      Recipe {
        ..lp57(),
        name: "by moles",
        min_purity: 99.5,
        density: 1.1,
        blend_by: :moles,
        salts: [],
      },
    ],
    batch: [
      Job { recipe: "by volume", amount: amount("20 mL") },
      Job { recipe: "by moles", amount: amount("800 uL") },
    ],
  }
}

test "blends by volume and by moles, and amounts in any unit, are converted to mass" {
  expect report(cost_batch(plan_in_many_units())) == """
    Project: Blends and units

    Mix by volume: 24.400000 g, for 24.400000 g after transfer losses
    Ingredient  From    Purity %    Weigh g
    LiPF6       PF         99.99   3.038404
    FEC         FEC-25      99.9   1.455456
    EC          EC-500     99.95   7.169126
    EMC         EMC-1L      99.9  12.755115
    Total                         24.418101

    Mix by moles: 0.880000 g, for 0.880000 g after transfer losses
    Ingredient  From    Purity %   Weigh g
    EC          EC-500     99.95  0.234264
    EMC         EMC-1L      99.9  0.646501
    Total                         0.880765

    Consumed by the project
    Item               Quantity   Cost
    LiPF6 (PF)       3.038404 g  28.00
    FEC (FEC-25)     1.455456 g   6.99
    EC (EC-500)      7.403390 g   2.67
    EMC (EMC-1L)    13.401616 g   5.20
    Total consumed               42.86

    New bottles to order
    Product         Needed g  On hand g  Bottles    Each    Cost
    LiPF6 (PF)      3.038404   2.500000        1  140.00  140.00
    FEC (FEC-25)    1.455456   0.727000        1  120.00  120.00
    Total to order                                        260.00

    """
}

test "a blend by moles is refused for a solvent that has no molar mass" {
  var plan = plan_in_many_units()
  plan.materials[2].molar_mass = none
  expect refusal_text(plan) == "EMC has no molar mass, so its moles can't be converted to mass"
}

// Costs a recipe named r, with these additives in EC. Each of the materials has a density of 1.5
// and a molar mass of 100.
fn cost_additives(additives: [Solute], size: Str, loss: TransferLoss = TransferLoss {}) -> Costing {
  names: List<Text> = ["EC", "FEC", "TTE", "VC"]
  cost_batch(Plan {
    project: "p",
    materials: names.map(name => Substance { name, density: 1.5, molar_mass: 100 }),
    catalog: names.map(material => product(material, 100, "1 kg", 10, material: material)),
    recipes: [Recipe { ..made_from("r", "EC"), density: 1.25, additives }],
    batch: [Job { recipe: "r", amount: amount(size) }],
    transfer_loss: loss,
  })
}

test "additives that fill the mix are refused, even if rounding would leave a microgram" {
  halves = ["FEC", "TTE"].map(name => solute(name, "50 wt%"))
  loss = TransferLoss { percent: 2 }
  expect cost_additives(halves, each("20 g", "30 g", "50 g"), loss) fails :no_room_for_solvent("r")
}

test "additives that just overfill the mix are refused" {
  thirds = ["FEC", "TTE", "VC"].map(name => solute(name, "33.333334 wt%"))
  expect cost_additives(thirds, each("1 g", "10 g", "100 g")) fails :no_room_for_solvent("r")
}

test "a sliver of room for solvent is refused at an amount whose rounded portions leave none" {
  sliver = [solute("VC", "99.999999 wt%")]
  expect cost_additives(sliver, "1 g") fails :no_room_for_solvent("r")
  expect cost_additives(sliver, "100 g").mixes[0].portions.map(each => each.mass)
    == [99.999999, 0.000001]
}

// With the figures above, one of each unit is this many tenths of a percent by mass.
table Dose  | symbol: Str | tenths: Int {
  by_mass   | "wt%"       | 10
  by_volume | "vol%"      | 12
  molar     | "M"         | 80
}

type Doses = List<(Dose, u8)> where 1 <= it.size <= 3
type Excess = Int where -2 <= it <= 2

test "a recipe has room for solvent just if its figures leave some, whatever the amount" (
  doses: Doses,
  excess: Excess,
  has_molal: Bool,
  micrograms: u32,
) {
  var additives = List<Solute>()
  var rest = 100_000_000  // in millionths of a percent
  for (dose, size) in doses {
    value = (Int(size) + 1) * 14_990
    additives.push(solute("FEC", "{Number.units(value)} {dose.symbol}"))
    rest -= value * dose.tenths / 10
  }

  additives.push(solute("TTE", "{Number.units(rest + excess)} wt%"))
  if has_molal { additives.push(solute("VC", "1 mol/kg")) }
  if excess >= 0 {
    size = "{Number.units(Int(micrograms) + 1)} g"
    expect cost_additives(additives, size) fails :no_room_for_solvent("r")
  } else {
    expect cost_additives(additives, "10 kg").mixes[0].portions.last()?.name == "EC"
  }
}

test "no plan's numbers make the library panic" (
  world: World,
  loss: TransferLoss,
  size: Amount,
  offered: Product,
  added: Solute,
  density: Density,
  molar_mass: MolarMass,
) {
  var plan = Plan { ..world.plan(), transfer_loss: loss }
  plan.batch[0].amount = size
  plan.catalog.push(Product { ..offered, material: "salt" })
  plan.recipes[0].additives.push(Solute { ..added, name: "salt" })
  plan.materials[0].density = density
  plan.materials[0].molar_mass = molar_mass
  _ = cost_batch(plan) catch _ {}
}
