// Writes a costing as text for the bench. Its names come from the plan, so each goes through
// format_table or replace_control_chars.
import printf { replace_control_chars }
import unicode { format_table }
import ./catalog { Weighing }
import ./costing { Costing }
import ./mixes { Mix }
import ./pours { Pour }
import ./units { brief, one }

pub fn report(costing: Costing) -> Text {
  weighings = costing.weighings.group_by(weighing => weighing.mix)
  pours = costing.pours.group_by(pour => pour.mix)
  var sections: List<Text> = ["Project: {replace_control_chars(costing.project)}\n"]
  for mix in costing.mixes {
    lines = lines_of(mix, weighings.get(mix.name) else [], pours.get(mix.name) else [])
    sections.push(weigh_sheet(mix, lines))
    if pours_a_mixture(mix, lines) { sections.push(makeup(mix)) }
  }

  sections.push(charges(costing))
  sections.push(order(costing))
  sections.join("\n")
}

// How one portion gets into its mix: from bottles, or from a stock solution.
type Line = weighed(read Weighing) | poured(read Pour)

// Merges a mix's weighings and its pours, each of which is in the order of its portions.
fn lines_of(mix: Mix, weighings: [Weighing], pours: [Pour]) -> List<Line> {
  var lines = List<Line>(), next_weighing = 0, next_pour = 0
  for portion in mix.portions {
    if pours.get(next_pour) is some(pour) and pour.portion == portion {
      lines.push(:poured(pour))
      next_pour += 1
    } else {
      lines.push(:weighed(weighings[next_weighing]))
      next_weighing += 1
    }
  }

  lines
}

fn weigh_sheet(mix: Mix, lines: [Line]) -> Text {
  var rows: List<List<Text>> = [["Ingredient", "From", "Purity %", "Weigh g"]]
  var total: i128 = 0  // in micrograms, since weights that each fit in Grams may not together
  for line in lines {
    match line {
      :weighed(weighing) => for draw in weighing.draws {
        rows.push([weighing.portion.name, draw.sku, brief(draw.purity), "{draw.mass}"])
        total += draw.mass.units
      }
      :poured(pour) => {
        rows.push([pour.portion.name, "stock solution", "", "{pour.mass}"])
        total += pour.mass.units
      }
    }
  }

  rows.push(["Total", "", "", "{total / one}.{Int(total % one).zero_pad(6)}"])

  name = replace_control_chars(mix.name)
  "Mix {name}: {mix.demand.mass} g, for {mix.demand.wanted} g after transfer losses\n"
    + format_table(rows, [:left, :left, :right, :right])
}

// Tests for a stock solution, or for a premix, which has no row under its own name in the makeup.
fn pours_a_mixture(mix: Mix, lines: [Line]) -> Bool {
  if lines.any(line => line is :poured(_)) { return true }
  listed = Set.of(mix.makeup.map(row => row.name))
  mix.portions.any(portion => not listed.has(portion.name))
}

fn makeup(mix: Mix) -> Text {
  var rows: List<List<Text>> = [["Material", "wt%", "M"]]
  for each in mix.makeup {
    rows.push([each.name, "{each.wt_percent}", each.molar?.text() else "-"])
  }

  "Makeup of {replace_control_chars(mix.name)}\n" + format_table(rows, [:left, :right, :right])
}

fn charges(costing: Costing) -> Text {
  var rows: List<List<Text>> = [["Item", "Quantity", "Cost"]]
  for usage in costing.usages {
    rows.push(["{usage.material} ({usage.sku})", "{usage.used} g", "{usage.consumed_cost}"])
  }

  if costing.dry_box.minutes > 0 {
    rows.push(["Dry box", "{costing.dry_box.minutes} min", "{costing.dry_box.cost}"])
  }

  for charge in costing.tests {
    samples = charge.samples.with_noun("sample", "samples")
    rows.push(["{charge.test} on {charge.recipe}", samples, "{charge.cost}"])
  }

  rows.push(["Total consumed", "", "{costing.consumed_cost}"])
  "Consumed by the project\n" + format_table(rows, [:left, :right, :right])
}

fn order(costing: Costing) -> Text {
  to_order = costing.usages.filter(usage => usage.bottles_to_order > 0)
  if to_order.is_empty() { return "Nothing to order\n" }

  var rows: List<List<Text>> = [["Product", "Needed g", "On hand g", "Bottles", "Each", "Cost"]]
  for usage in to_order {
    rows.push([
      "{usage.material} ({usage.sku})",
      "{usage.used}",
      "{usage.on_hand}",
      "{usage.bottles_to_order}",
      "{usage.price}",
      "{usage.order_cost}",
    ])
  }

  rows.push(["Total to order", "", "", "", "", "{costing.order_cost}"])
  "New bottles to order\n" + format_table(rows, [:left, :right, :right, :right, :right, :right])
}
