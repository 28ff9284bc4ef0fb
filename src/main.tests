// These tests run the real main on a simulated machine.
import server/scenarios { CommandResult, run_command, start_command }
import ./costing { Costing }
import ./samples { example_plan }

const example_report: [u8] = embed "../examples/report.txt"
const stock_plan: [u8] = embed "../test/fixtures/stock.json"
const stock_costing: [u8] = embed "../test/fixtures/stock-costing.json"

fn example() -> Str { example_plan.utf8() else panic("the example is text") }

fn with_tool(scene: fn()) {
  scenarios.run(main, autostart: false, files: [("plan.json", example())], scene)
}

// Runs the command on the example, with one piece of its text replaced.
fn run_edited(before: Str, after: Str) -> CommandResult {
  expect example().contains(before)
  run_command("-", input: example().replace(before, after))
}

fn stopped(exit_code: u8, message: Str) -> CommandResult {
  CommandResult { exit_code, stderr: "electrolyte-cost: {message}\n" }
}

test "a plan is read from a file or from standard input" with scenarios {
  with_tool(() => {
    from_file = run_command("--json plan.json")
    expect json.decode<Costing>(from_file.stdout) == cost_batch(json.decode<Plan>(example_plan))
    expect run_command("--json -", input: example()) == from_file
  })
}

test "the example's report" with scenarios {
  with_tool(() => {
    expect run_command("plan.json") == CommandResult { stdout: example_report.utf8_lossy() }
  })
}

test "the JSON has every field of a costing, in order" with scenarios {
  with_tool(() => {
    expect run_command("--json -", input: stock_plan.utf8_lossy())
      == CommandResult { stdout: stock_costing.utf8_lossy() }
  })
}

test "a full shelf leaves nothing to order" with scenarios {
  with_tool(() => {
    var plan = json.decode<Plan>(example_plan)
    for edit product in plan.catalog { product.on_hand = product.bottle }
    printed = run_command("-", input: json.encode(plan)).stdout
    expect printed.ends_with("\n\nNothing to order\n")
  })
}

test "a name can't send control characters to the terminal" with scenarios {
  with_tool(() => {
    printed = run_edited(each("NMC811", "LP57", "EMC", "Karl"), `\u001b[2J`).stdout
    expect printed.contains("[2J") and not printed.has(0x1b)
  })
}

test "a refusal names the ingredient, and no costs are printed" with scenarios {
  with_tool(() => {
    expect run_edited(`, "density": 1.006`, "")
      == stopped(1, "refused: EMC has no density, so its volume can't be converted to mass")
    expect run_edited(`, "molar_mass": 151.905`, "")
      == stopped(1, "refused: LiPF6 has no molar mass, so its moles can't be converted to mass")
    expect run_edited("99.99", "99.8")
      == stopped(1, "refused: the catalog has no LiPF6 that is at least 99.9% pure")
  })
}

test "a refusal gives the purity that a stock's use requires, and not its own" with scenarios {
  with_tool(() => {
    strict = stock_plan.utf8_lossy().replace(`"fill", "min_purity": 80`, `"fill", "min_purity": 99`)
    expect run_command("-", input: strict)
      == stopped(1, "refused: the catalog has no LiFSI that is at least 99% pure")
  })
}

test "a final and a premix are read from the plan" with scenarios {
  with_tool(() => {
    vc = `"concentration": "2 wt%"`
    expect run_edited(vc, vc + `, "final": true`) == run_command("plan.json")
    expect run_edited(vc, vc + `, "final": true, "from": "LP57"`)
      == stopped(1, "refused: LP57 + 2% VC takes its VC from something that holds none")
    expect run_edited(`"parts": 1`, `"parts": 1, "final": true`).exit_code == 2

    contents = `"contains": [{"name": "EC", "concentration": "101 wt%"}]`
    expect run_edited(`{"name": "VC"}`, `{"name": "VC", ` + contents + "}")
      == stopped(1, "refused: the contents of the premix VC exceed its mass")
  })
}

// Runs the example with a litre of EMC on the shelf, and this mark on the 30 mL beside it.
fn run_marked(mark: Str) -> CommandResult {
  stocked = example().replace(`"price": 390`, `"price": 390, "on_hand": "1 L"`)
  run_command("-", input: stocked.replace(`"30 mL"`, `"30 mL"` + mark))
}

test "a mark is true or false, and false is the same as none" with scenarios {
  with_tool(() => {
    expect run_marked(`, "use_first": true`).stdout.contains("EMC-100")
    expect run_marked("") is CommandResult { exit_code: 0, stdout, .. }
      and not stdout.contains("EMC-100")
    expect run_marked(`, "use_first": false`) == run_marked("")
    expect run_marked(`, "use_first": ` + each(`"yes"`, `"true"`, "1", "0", "[]"))
      == stopped(2, `"catalog[3].use_first": must be true or false`)
    expect run_marked(`, "use_first": null`) == stopped(2, `"catalog[3].use_first": is null`)
  })
}

test "a plan that can't be read says where it's wrong" with scenarios {
  with_tool(() => {
    expect run_command("x") == stopped(2, `"x": no such file or folder`)
    expect run_edited("on_hand", "onhand")
      == stopped(2, `"catalog[0]": line 10: onhand isn't allowed here. Did you mean on_hand?`)
    expect run_edited("99.99", "100.1") == bad_purity("catalog[1].purity")
    expect run_edited("1.32", "0") == stopped(2, `"materials[1].density": must be above 0`)
    expect run_edited("210", "-210") == stopped(2, `"catalog[1].price": can't be negative`)
    expect run_edited("1 M", "1 m") == stopped(
      2,
      `"recipes[0].salts[0].concentration": must be a number above 0 followed by one of `
        + "M, mol/kg, wt% and vol%",
    )
  })
}

fn bad_purity(field: Str) -> CommandResult {
  stopped(2, "\"{field}\": must be a percentage above 1 and at most 100, such as 99.9 for 99.9%")
}

test "a purity that's written as a fraction isn't read" with scenarios {
  with_tool(() => {
    fractions = example()
      .replace(`"min_purity": 99.5`, `"min_purity": 0.995`)
      .replace(`"min_purity": 99.9`, `"min_purity": 0.999`)
    expect run_command("-", input: fractions) == bad_purity("recipes[0].min_purity")
    expect run_edited(`99.9, "bottle": "100 mL"`, `0.999, "bottle": "100 mL"`)
      == bad_purity("catalog[3].purity")
  })
}

// Runs the example with a third recipe, which the batch doesn't use.
fn run_with_rinse(purity: Str, solvent_purity: Str) -> CommandResult {
  rinse = `{"name": "rinse", "min_purity": `
    + purity
    + `, "blend_by": "mass", `
    + `"solvents": [{"name": "EMC", "parts": 1, "min_purity": `
    + solvent_purity
    + "}]}"
  run_edited("\n  ],\n  \"batch\"", ", {rinse}], \"batch\"")
}

test "every purity has to be above 1 and at most 100, even if it isn't used" with scenarios {
  with_tool(() => {
    purity = each("0", "0.000001", "0.999", "1", "100.000001")
    expect run_edited(`"purity": 98`, `"purity": ` + purity) == bad_purity("catalog[0].purity")
    expect run_edited(`"1 M", "min_purity": 99.9`, `"1 M", "min_purity": ` + purity)
      == bad_purity("recipes[0].salts[0].min_purity")
    expect run_edited(`"2 wt%"`, `"2 wt%", "min_purity": ` + purity)
      == bad_purity("recipes[1].additives[0].min_purity")
    expect run_with_rinse(purity, "99") == bad_purity("recipes[2].min_purity")
    expect run_with_rinse("99", purity) == bad_purity("recipes[2].solvents[0].min_purity")
  })
}

test "a purity just above 1 is read, and so is a small concentration or loss" with scenarios {
  with_tool(() => {
    expect run_edited(`"purity": 98`, `"purity": 1.000001`) == run_command("plan.json")
    expect run_with_rinse("1.000001", "1.000001") == run_command("plan.json")
    expect run_edited("2 wt%", "0.5 wt%").stdout.contains(" 0.308943\n")
    expect run_edited(`"percent": 2`, `"percent": 0.5`).stdout.contains("VC: 60.552764 g,")
  })
}

fn bad_density(field: Str) -> CommandResult {
  stopped(2, "\"{field}\": must be in g/mL and at most 25, such as 1.2 for 1200 kg/m3")
}

fn bad_molar_mass(field: Str) -> CommandResult {
  stopped(2, "\"{field}\": must be in g/mol and at least 1, such as 152 for 0.152 kg/mol")
}

test "a density in kg/m3 or a molar mass in kg/mol isn't read" with scenarios {
  with_tool(() => {
    expect run_edited("1.006", "1006") == bad_density("materials[2].density")
    expect run_edited("151.905", "0.151905") == bad_molar_mass("materials[0].molar_mass")
  })
}

// Runs the example with a material and a recipe that the batch doesn't use.
fn run_with_unused(density: Str, molar_mass: Str, mix_density: Str) -> CommandResult {
  material = `{"name": "X", "density": ` + density + `, "molar_mass": ` + molar_mass + "}"
  recipe = `{"name": "Y", "min_purity": 99, "blend_by": "mass", "density": `
    + mix_density
    + `, "solvents": [{"name": "X", "parts": 1}]}`
  plan = example()
    .replace(`"materials": [`, "\"materials\": [{material},")
    .replace(`"recipes": [`, "\"recipes\": [{recipe},")
  run_command("-", input: plan)
}

test "a density can be 25 and a molar mass 1, but no further, even if it's unused" with scenarios {
  with_tool(() => {
    expect run_with_unused("25", "1", "25") == run_command("plan.json")
    expect run_with_unused("25.000001", "1", "25") == bad_density("materials[0].density")
    expect run_with_unused("25", "1", "25.000001") == bad_density("recipes[0].density")
    expect run_with_unused("25", each("0.999999", "0", "-1"), "25")
      == bad_molar_mass("materials[0].molar_mass")
  })
}

test "a reader that goes away ends the tool with 141" with scenarios {
  with_tool(() => {
    process = start_command("plan.json")
    process.close_output()
    expect process.wait_for_exit(1m) == 141
  })
}
