import ./samples { ec, emc, lipf6, lp57, solute, vc }

fn Recipe.split(self, total: Grams) -> List<Portion> {
  @portions(total, Map.of([lipf6, ec, emc, vc, @substance()], each => (each.name, each)), Map())
}

fn Recipe.masses(self, total: Grams) -> Text {
  @split(total).map(portion => "{portion.name} {portion.mass}").join(", ")
}

test "120 g of LP57 is 100 mL, and has a tenth of a mole of salt" {
  expect lp57().masses(120) == "LiPF6 15.190500, EC 31.442850, EMC 73.366650"
}

test "an additive takes the place of solvent" {
  by_mass = Recipe { ..lp57(), additives: [solute("VC", "2 wt%")] }
  expect by_mass.masses(120) == "LiPF6 15.190500, VC 2.400000, EC 30.722850, EMC 71.686650"
  by_volume = Recipe { ..lp57(), additives: [solute("VC", "2 vol%")] }
  expect by_volume.masses(120) == "LiPF6 15.190500, VC 2.710000, EC 30.629850, EMC 71.469650"
}

test "a blend can be by volume or by moles" {
  // 3 mL of EC and 7 mL of EMC weigh 3.96 g and 7.042 g.
  expect Recipe { ..lp57(), salts: [], blend_by: :volume }.masses(11.002)
    == "EC 3.960000, EMC 7.042000"
  expect Recipe { ..lp57(), salts: [], blend_by: :moles }.masses(992.88)
    == "EC 264.180000, EMC 728.700000"
}

test "only the ratio of a blend's parts matters, however large they are" {
  solvents: Blend = [
    Solvent { name: "EC", parts: 30_000_000 },
    Solvent { name: "EMC", parts: 70_000_000 },
  ]
  recipe = Recipe { ..lp57(), blend_by: each(Measure.all) }
  expect Recipe { ..recipe, solvents }.masses(120) == recipe.masses(120)
}

test "a polymer can be blended by moles" {
  peo = Substance { name: "PEO", molar_mass: 5_000_000 }
  solvents: Blend = [Solvent { name: "PEO", parts: 2 }, Solvent { name: "EC", parts: 99_998 }]
  recipe = Recipe { ..lp57(), salts: [], solvents, blend_by: :moles }
  substances = Map.of([peo, ec, recipe.substance()], each => (each.name, each))
  expect recipe.portions(18.805824, substances, Map()).map(portion => portion.mass)
    == [10, 8.805824]
}

test "molality is per kilogram of the blend, and needs no density" {
  recipe = Recipe { ..lp57(), density: none, salts: [solute("LiPF6", "2 mol/kg")] }
  expect recipe.masses(1303.81) == "LiPF6 303.810000, EC 300.000000, EMC 700.000000"
  expect Recipe { ..recipe, additives: [solute("VC", "50 wt%")] }.masses(2607.62)
    == "LiPF6 303.810000, VC 1303.810000, EC 300.000000, EMC 700.000000"
}

test "an ingredient can ask for more purity than its recipe, but not for less" {
  solvents: Blend = [
    Solvent { name: "EC", parts: 3, min_purity: 99.99 },
    Solvent { name: "EMC", parts: 7, min_purity: 90 },
  ]

  expect Recipe { ..lp57(), solvents }.split(120).map(each => each.min_purity) == [99, 99.99, 99]
}

test "a missing property is refused with the name of what lacks it" {
  expect Recipe { ..lp57(), density: none }.split(1) fails :no_density("LP57")
  expect Recipe { ..lp57(), additives: [solute("VC", each("0.1 M", "0.1 mol/kg"))] }.split(
    1
  ) fails :no_molar_mass("VC")
  expect Recipe { ..lp57(), salts: [solute("LiPF6", "5 vol%")] }.split(1) fails :no_density("LiPF6")
  expect Recipe {
    ..lp57(),
    solvents: [Solvent { name: "LiPF6", parts: 1 }],
    blend_by: :volume,
  }.split(1) fails :no_density("LiPF6")

  expect Recipe { ..lp57(), solvents: [Solvent { name: "VC", parts: 1 }], blend_by: :moles }.split(
    1
  ) fails :no_molar_mass("VC")
}

test "a recipe that can't be mixed is refused" {
  expect Recipe { ..lp57(), additives: [solute("FEC", "2 wt%")] }.split(
    1
  ) fails :unknown_ingredient("LP57", "FEC")
  expect Recipe { ..lp57(), salts: [solute("LiPF6", each("8 M", "100 wt%"))] }.split(
    1
  ) fails :no_room_for_solvent("LP57")
  expect Recipe { ..lp57(), additives: [solute("VC", "0.00001 wt%")] }.split(1) fails :too_small(
    "VC"
  )
  expect lp57().split(0) fails :too_small("LP57")
}
