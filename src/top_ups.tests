// Whole plans with final concentrations, and the reports that the lab expects of them.
import ./costing { Job, Plan, cost_batch }
import ./mass { Substance }
import ./recipes { Recipe, Solute }
import ./report { report }
import ./samples { amount, example, final, lp57, made_from, premix, product, refusal_text, solute }
import ./supplies { Product }
import ./units { Density }

// The example's lab and its LP57, with these recipes, and a job for the last of them.
fn lab(project: Str, size: Str, recipes: [Recipe]) -> Plan {
  plan = example()
  batch = [Job { recipe: recipes[recipes.size - 1].name, amount: amount(size) }]
  Plan { ..plan, project, recipes: plan.recipes[..1] + recipes, batch }
}

// Adds FEC, and the premix LP30 in this bottle.
fn Plan.add_lp30(edit self, density: Density?, bottle: Product) {
  @materials.push(Substance { name: "FEC", density: 1.454, molar_mass: 106.05 })
  @materials.push(Substance { ..premix("LP30", [("LiPF6", "1 M")]), density })
  @catalog.push(product("FEC-25", 99.9, "25 g", 120, material: "FEC"))
  @catalog.push(bottle)
}

test "a 1 M stock is topped up to 1.2 M" {
  plan = lab("Salt series", "50 mL", [
    Recipe {
      ..made_from("1.2 M", "LP57"),
      min_purity: 99.5,
      density: 1.22,
      salts: [final("LiPF6", "1.2 M")],
      dry_box_minutes: 10,
    },
  ])

  expect report(cost_batch(plan)) == """
    Project: Salt series

    Mix LP57: 62.363794 g, for 60.866518 g after transfer losses
    Ingredient  From     Purity %    Weigh g
    LiPF6       PF-4N       99.99   7.895267
    EC          EC-500      99.95  16.348970
    EMC         EMC-100      99.9  38.166689
    Total                          62.410926

    Mix 1.2 M: 62.500000 g, for 61.000000 g after transfer losses
    Ingredient  From            Purity %    Weigh g
    LiPF6       PF-4N              99.99   1.633646
    LP57        stock solution            60.912518
    Total                                 62.546164

    Makeup of 1.2 M
    Material     wt%      M
    LiPF6     14.941  1.200
    EC        25.518      -
    EMC       59.541      -

    Consumed by the project
    Item               Quantity    Cost
    LiPF6 (PF-4N)    9.528913 g   80.04
    EC (EC-500)     16.348970 g    5.89
    EMC (EMC-100)   38.166689 g   28.45
    Dry box              85 min   56.67
    Total consumed               171.05

    New bottles to order
    Product          Needed g  On hand g  Bottles    Each    Cost
    LiPF6 (PF-4N)    9.528913   4.000000        1  210.00  210.00
    EMC (EMC-100)   38.166689  30.180000        1   75.00   75.00
    Total to order                                         285.00

    """
}

test "a premix's salt is topped up for the FEC that dilutes it" {
  var plan = lab("Silicon anodes", "60 mL", [
    Recipe {
      ..made_from("LP30 + 10% FEC", "LP30"),
      min_purity: 99.5,
      density: 1.3,
      salts: [final("LiPF6", "1 M")],
      additives: [solute("FEC", "10 wt%")],
      dry_box_minutes: 10,
    },
  ])

  plan.add_lp30(1.28, product("LP30-100", 99.9, "100 mL", 260, on_hand: "20 mL", material: "LP30"))
  expect report(cost_batch(plan)) == """
    Project: Silicon anodes

    Mix LP30 + 10% FEC: 79.846939 g, for 78.000000 g after transfer losses
    Ingredient  From      Purity %    Weigh g
    LiPF6       PF-4N        99.99   0.909866
    FEC         FEC-25        99.9   7.992687
    LP30        LP30-100      99.9  71.023494
    Total                           79.926047

    Makeup of LP30 + 10% FEC
    Material         wt%      M
    LiPF6         11.685  1.000
    FEC           10.000  1.226
    rest of LP30  78.315      -

    Consumed by the project
    Item                Quantity    Cost
    LiPF6 (PF-4N)     0.909866 g    7.64
    FEC (FEC-25)      7.992687 g   38.36
    LP30 (LP30-100)  71.023494 g  144.27
    Dry box               40 min   26.67
    Total consumed                216.94

    New bottles to order
    Product           Needed g  On hand g  Bottles    Each    Cost
    FEC (FEC-25)      7.992687   0.000000        1  120.00  120.00
    LP30 (LP30-100)  71.023494  25.600000        1  260.00  260.00
    Total to order                                          380.00

    """
}

test "a stock that brings too much is refused" {
  plan = lab("Too much salt", "25 mL", [
    Recipe {
      ..made_from("dilute", "LP57"),
      min_purity: 99.5,
      density: 1.18,
      salts: [final("LiPF6", "0.8 M")],
      dry_box_minutes: 10,
    },
  ])

  expect refusal_text(plan) == "the other ingredients of dilute already bring too much LiPF6"
}

test "a premix in M with no density is refused" {
  var plan = lab("Premix with no density", "40 g", [
    Recipe {
      ..made_from("with FEC", "LP30"),
      min_purity: 99.5,
      salts: [final("LiPF6", "15 wt%")],
      additives: [solute("FEC", "10 wt%")],
      dry_box_minutes: 10,
    },
  ])

  plan.add_lp30(none, product("LP30-100", 99.9, "100 g", 220, material: "LP30"))
  expect refusal_text(plan) == "LP30 has no density, so its volume can't be converted to mass"
}

test "two finals are poured as stocks" {
  plan = lab("Dilutions", "95 mL", [
    Recipe {
      ..made_from("VC stock", "EMC"),
      min_purity: 99.5,
      additives: [solute("VC", "5 wt%")],
      dry_box_minutes: 10,
    },
    Recipe {
      ..lp57(),
      name: "0.4 M",
      min_purity: 99.5,
      density: 1.14,
      salts: [final("LiPF6", "0.4 M", from: "LP57")],
      additives: [final("VC", "0.1 wt%", from: "VC stock")],
      dry_box_minutes: 10,
    },
  ])

  expect report(cost_batch(plan)) == """
    Project: Dilutions

    Mix LP57: 47.844923 g, for 46.638024 g after transfer losses
    Ingredient  From     Purity %    Weigh g
    LiPF6       PF-4N       99.99   6.057175
    EC          EC-500      99.95  12.542778
    EMC         EMC-100      99.9  29.281130
    Total                          47.881083

    Mix VC stock: 2.515619 g, for 2.215306 g after transfer losses
    Ingredient  From     Purity %   Weigh g
    VC          VC-25        99.5  0.126414
    EMC         EMC-100      99.9  2.392231
    Total                          2.518645

    Mix 0.4 M: 110.765307 g, for 108.300000 g after transfer losses
    Ingredient  From            Purity %     Weigh g
    LP57        stock solution             46.673271
    VC stock    stock solution              2.217970
    EC          EC-500             99.95   18.582885
    EMC         EMC-100             99.9   43.381766
    Total                                 110.855892

    Makeup of 0.4 M
    Material     wt%      M
    LiPF6      5.330  0.400
    EC        27.801      -
    EMC       66.769      -
    VC         0.100      -

    Consumed by the project
    Item               Quantity    Cost
    LiPF6 (PF-4N)    6.057175 g   50.88
    EC (EC-500)     31.125663 g   11.21
    EMC (EMC-100)   75.055127 g   55.96
    VC (VC-25)       0.126414 g    0.71
    Dry box              95 min   63.33
    Total consumed               182.09

    New bottles to order
    Product          Needed g  On hand g  Bottles    Each    Cost
    LiPF6 (PF-4N)    6.057175   4.000000        1  210.00  210.00
    EMC (EMC-100)   75.055127  30.180000        1   75.00   75.00
    VC (VC-25)       0.126414   0.000000        1  140.00  140.00
    Total to order                                         425.00

    """
}

test "a stock that no top-up needs isn't mixed or charged" {
  plan = lab("Nothing to add", "25 mL", [
    Recipe {
      ..lp57(),
      name: "3 M",
      min_purity: 99.5,
      density: 1.36,
      salts: [solute("LiPF6", "3 M")],
      dry_box_minutes: 60,
    },
    Recipe {
      ..made_from("1.0 M", "LP57"),
      min_purity: 99.5,
      density: 1.2,
      salts: [final("LiPF6", "1 M", from: "3 M")],
      dry_box_minutes: 5,
    },
  ])

  expect report(cost_batch(plan)) == """
    Project: Nothing to add

    Mix LP57: 31.752395 g, for 30.867347 g after transfer losses
    Ingredient  From     Purity %    Weigh g
    LiPF6       PF-4N       99.99   4.019858
    EC          EC-500      99.95   8.324045
    EMC         EMC-100      99.9  19.432490
    Total                          31.776393

    Mix 1.0 M: 30.867347 g, for 30.000000 g after transfer losses
    Ingredient  From            Purity %    Weigh g
    LP57        stock solution            30.890676
    Total                                 30.890676

    Makeup of 1.0 M
    Material     wt%      M
    LiPF6     12.659  1.000
    EC        26.202      -
    EMC       61.139      -

    Consumed by the project
    Item               Quantity    Cost
    LiPF6 (PF-4N)    4.019858 g   33.77
    EC (EC-500)      8.324045 g    3.00
    EMC (EMC-100)   19.432490 g   14.49
    Dry box              80 min   53.33
    Total consumed               104.59

    New bottles to order
    Product         Needed g  On hand g  Bottles    Each    Cost
    LiPF6 (PF-4N)   4.019858   4.000000        1  210.00  210.00
    Total to order                                        210.00

    """
}

test "a stock with no room for solvent is refused even if no top-up needs it" {
  plan = Plan {
    project: "p",
    materials: [Substance { name: "VC" }, Substance { name: "EC" }],
    catalog: [product("VC", 100, "1 kg", 10, material: "VC"), product("EC", 100, "1 kg", 10)],
    recipes: [
      Recipe { ..made_from("fill", "stock"), additives: [final("VC", "10 wt%", from: "full")] },
      Recipe { ..made_from("stock", "EC"), additives: [solute("VC", "10 wt%")] },
      Recipe { ..made_from("full", "EC"), additives: [solute("VC", "100 wt%")] },
    ],
    batch: [Job { recipe: "fill", amount: amount("90 g") }],
  }

  expect refusal_text(plan) == "the salts and additives of full leave no room for solvent"
}

test "a stock that holds two finals is refused" {
  plan = lab("One stock for two finals", "25 mL", [
    Recipe {
      ..made_from("VC stock", "LP57"),
      min_purity: 99.5,
      additives: [solute("VC", "5 wt%")],
      dry_box_minutes: 10,
    },
    Recipe {
      ..made_from("cell fill", "LP57"),
      min_purity: 99.5,
      density: 1.21,
      salts: [final("LiPF6", "1.1 M")],
      additives: [final("VC", "1 wt%", from: "VC stock")],
      dry_box_minutes: 10,
    },
  ])

  expect refusal_text(plan)
    == "cell fill takes its VC from something that also holds its final LiPF6"
}

test "a final's purity reaches its material through stocks of stocks, and no other" {
  plan = lab("Stocks of stocks", "45 g", [
    Recipe {
      ..lp57(),
      name: "base",
      min_purity: 98,
      density: 1.2,
      salts: [solute("LiPF6", "1 M")],
      dry_box_minutes: 45,
    },
    Recipe {
      ..made_from("base + 1% VC", "base"),
      min_purity: 98,
      additives: [solute("VC", "1 wt%")],
      dry_box_minutes: 10,
    },
    Recipe {
      ..made_from("cell fill", "base + 1% VC"),
      min_purity: 98,
      salts: [Solute { ..final("LiPF6", "14 wt%"), min_purity: 99.99 }],
      additives: [final("VC", "2 wt%")],
      dry_box_minutes: 10,
    },
  ])

  expect report(cost_batch(plan)) == """
    Project: Stocks of stocks

    Mix base: 46.750936 g, for 45.565917 g after transfer losses
    Ingredient  From     Purity %    Weigh g
    LiPF6       PF-4N       99.99   5.918676
    EC          EC-500      99.95  12.255984
    EMC         EMC-100      99.9  28.611608
    Total                          46.786268

    Mix base + 1% VC: 46.026179 g, for 44.855655 g after transfer losses
    Ingredient  From            Purity %    Weigh g
    VC          VC-25               99.5   0.462575
    base        stock solution            45.600353
    Total                                 46.062928

    Makeup of base + 1% VC
    Material     wt%  M
    LiPF6     12.532  -
    EC        25.940  -
    EMC       60.527  -
    VC         1.000  -

    Mix cell fill: 46.173470 g, for 45.000000 g after transfer losses
    Ingredient    From            Purity %    Weigh g
    LiPF6         PF-4N              99.99   0.842987
    VC            VC-25               99.5   0.477300
    base + 1% VC  stock solution            44.891469
    Total                                   46.211756

    Makeup of cell fill
    Material     wt%  M
    LiPF6     14.000  -
    EC        25.200  -
    EMC       58.800  -
    VC         2.000  -

    Consumed by the project
    Item               Quantity    Cost
    LiPF6 (PF-4N)    6.761663 g   56.80
    EC (EC-500)     12.255984 g    4.41
    EMC (EMC-100)   28.611608 g   21.33
    VC (VC-25)       0.939875 g    5.26
    Dry box              95 min   63.33
    Total consumed               151.13

    New bottles to order
    Product         Needed g  On hand g  Bottles    Each    Cost
    LiPF6 (PF-4N)   6.761663   4.000000        1  210.00  210.00
    VC (VC-25)      0.939875   0.000000        1  140.00  140.00
    Total to order                                        350.00

    """
}
