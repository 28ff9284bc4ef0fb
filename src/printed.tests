// Reads back the reports of generated plans, and checks them against their costings.
import ./costing { Costing, cost_batch }
import ./fees { DryBoxCharge }
import ./losses { TransferLoss }
import ./mixes { Mix }
import ./report { report }
import ./units { Number, hundred_percent }
import ./worlds { Chemical, World, in_grams, product_in }

// A report's sections are set apart by blank lines.
fn sections_of(costing: Costing) -> List<Text> {
  report(costing).split_text("\n\n").map(section => "{section}")
}

fn sheets_of(costing: Costing) -> List<Text> {
  sections_of(costing).filter(section => section.starts_with("Mix "))
}

// Returns the words of each row, after a table's heading and the names of its columns.
fn rows_of(section: Str) -> List<Text> {
  section.lines()[2..].map(row => row.words().list().join(" "))
}

// Reads the last column of a printed row.
fn weight_in(row: Str) -> Number {
  Number.read(row.words().last() else "") else panic("no weight in: {row}")
}

test "every printed sheet ends with the exact sum of its weights" (world: World) {
  costing = cost_batch(world.plan()) catch :not_pure_enough(_, _) { return }
  sheets = sheets_of(costing)
  expect sheets.size == costing.mixes.size
  for sheet in sheets {
    var rows = copy sheet.lines()[2..]  // The heading and the columns' names come first.
    last = rows.pop() else panic("an empty sheet: {sheet}")
    expect last.words().first() == "Total"
    expect weight_in(last).units == rows.sum(row => weight_in(row).units)
  }
}

// What's in a vessel once its printed sheet has been followed.
data Vessel {
  micrograms: Int = 0,
  pure_grams: F64 = 0.0,
  rounding: F64 = 0.0,  // the most that rounding can have moved a pure gram of it
}

// Takes out enough for this much to arrive after the losses.
fn Vessel.transfer(edit self, wanted: Int, loss: TransferLoss) -> F64 {
  pure_share = @pure_grams / F64(@micrograms)
  drawn =
    (wanted + loss.residue_grams.units) * hundred_percent / (hundred_percent - loss.percent.units)
  expect drawn <= @micrograms
  @micrograms -= drawn
  @pure_grams -= F64(drawn) * pure_share
  F64(wanted) * pure_share
}

test "following the sheets gives each mix its pure mass of a stock, and none runs short" (
  world: World,
) {
  plan = world.plan()
  costing = cost_batch(plan) catch :not_pure_enough(_, _) { return }
  sheets = sheets_of(costing)
  var vessels = Map<Text, Vessel>()
  for at, mix in costing.mixes {
    var vessel = Vessel {}
    var stocks = mix.portions.filter(portion => vessels.has(portion.name))
    for row in rows_of(sheets[at]).filter(row => not row.starts_with("Total")) {
      words = row.words().list()
      weight = weight_in(row)
      vessel.micrograms += weight.units
      vessel.rounding += 0.000001 / F64(mix.demand.mass)
      if edit vessels.get(words[0]) is some(stock) {
        pure = stock.transfer(weight.units, plan.transfer_loss)
        portion = F64(stocks.remove(0).mass)
        expect (pure - portion).abs() < 0.000001 + portion * stock.rounding
        vessel.rounding += portion * stock.rounding / F64(mix.demand.mass)
        vessel.pure_grams += pure
      } else {
        vessel.pure_grams += F64(weight) * F64(product_in(plan, words[1]).purity) / 100.0
      }
    }

    expect stocks.is_empty()
    vessels[mix.name] = vessel
  }

  for job in plan.batch {
    wanted = (in_grams(job.amount, job.recipe) * 1e6).round().to_int() else panic("a job is small")
    _ = vessels[job.recipe].transfer(wanted, plan.transfer_loss)
  }
}

fn weights_for(mix: Mix, costing: Costing) -> List<Text> {
  var rows = List<Text>()
  var weighings = costing.weighings.filter(weighing => weighing.mix == mix.name)
  var pours = costing.pours.filter(pour => pour.mix == mix.name)
  for portion in mix.portions {
    if Chemical.from_name(portion.name) is none {
      rows.push("{portion.name} stock solution {pours.remove(0).mass}")
      continue
    }

    for draw in weighings.remove(0).draws {
      purity = draw.purity.text().without_trailing_zeros()
      rows.push("{portion.name} {draw.sku} {purity} {draw.mass}")
    }
  }

  rows
}

test "the report prints every weight, makeup, charge and bottle of the costing" (world: World) {
  costing = cost_batch(world.plan()) catch :not_pure_enough(_, _) { return }
  var sections = sections_of(costing)
  for mix in costing.mixes {
    sheet = sections.remove(1)
    expect sheet.starts_with("Mix {mix.name}: {mix.demand.mass} g, for {mix.demand.wanted} g ")
    rows = rows_of(sheet)
    expect rows[..rows.size - 1] == weights_for(mix, costing)
    if mix.portions.all(portion => Chemical.from_name(portion.name) is not none) { continue }

    makeup = sections.remove(1)
    expect makeup.starts_with("Makeup of {mix.name}\n")
    expect rows_of(makeup)
      == mix.makeup.map(row => "{row.name} {row.wt_percent} {row.molar?.text() else "-"}")
  }

  expect sections.size == 3
  var charges =
    costing.usages.map(each => "{each.material} ({each.sku}) {each.used} g {each.consumed_cost}")
  DryBoxCharge { minutes, cost } = costing.dry_box
  if minutes > 0 { charges.push("Dry box {minutes} min {cost}") }
  for each in costing.tests {
    noun = if each.samples == 1 { "sample" } else { "samples" }
    charges.push("{each.test} on {each.recipe} {each.samples} {noun} {each.cost}")
  }

  charges.push("Total consumed {costing.consumed_cost}")
  expect rows_of(sections[sections.size - 2]) == charges

  order = sections[sections.size - 1]
  bottles = costing.usages.filter(each => each.bottles_to_order > 0).map(each => {
    "{each.material} ({each.sku}) {each.used} {each.on_hand} {each.bottles_to_order} {each.price} {each.order_cost}"
  })

  if bottles.is_empty() {
    expect order == "Nothing to order\n"
  } else {
    expect rows_of(order) == bottles + ["Total to order {costing.order_cost}"]
  }
}
