// Compares whole batches with a slow model in floats, which calls none of the library's code.
import ./costing { Costing, Plan, cost_batch }
import ./order_checks { check_costs, check_marked_stock_is_used, check_no_bottle_is_spare }
import ./recipes { Solute }
import ./supplies { Product }
import ./units { Purity, hundred_percent }
import ./worlds { Chemical, World, density, in_grams, molar_mass, product_in }

// Returns the grams of a solute in a gram of mix, or for molality, in a gram of solvent.
fn fraction(each: Solute) -> F64 {
  value = F64(each.concentration.value)
  match each.concentration.scale {
    :molar => value * molar_mass(each.name) / 1250.0
    :molal => value * molar_mass(each.name) / 1000.0
    :mass_percent => value / 100.0
    :volume_percent => value / 100.0 / 1.25 * density(each.name)
  }
}

pub data Line { mix: Text, name: Text, grams: F64, purity: Purity }

// Returns every ingredient of every mix. A job is a line too, with no mix.
pub fn expand(plan: Plan) -> List<Line> {
  var lines = plan.batch.map(job => {
    Line { mix: "", name: job.recipe, grams: in_grams(job.amount, job.recipe), purity: 1.000001 }
  })

  for _, recipe in reverse plan.recipes {
    draws = lines.filter(line => line.name == recipe.name)
    purity = max(recipe.min_purity, draws.map(line => line.purity).max() else continue)
    loss = plan.transfer_loss
    total =
      draws.sum(line => line.grams + F64(loss.residue_grams)) / (1.0 - F64(loss.percent) / 100.0)

    solutes = recipe.salts + recipe.additives
    molal = solutes.filter(each => each.concentration.scale is :molal).sum(fraction)
    blend = total * (1.0 - (solutes.sum(fraction) - molal)) / (1.0 + molal)
    for each in solutes {
      grams = fraction(each) * if each.concentration.scale is :molal { blend } else { total }
      lines.push(Line {
        mix: recipe.name,
        name: each.name,
        grams,
        purity: max(purity, each.min_purity else purity),
      })
    }

    weights = recipe.solvents.map(each => {
      F64(each.parts) * match recipe.blend_by {
        :mass => 1.0
        :volume => density(each.name)
        :moles => molar_mass(each.name)
      }
    })

    for at, each in recipe.solvents {
      lines.push(Line {
        mix: recipe.name,
        name: each.name,
        grams: blend * weights[at] / weights.sum(),
        purity: max(purity, each.min_purity else purity),
      })
    }
  }

  lines
}

fn Line.is_weighed(self) -> Bool { Chemical.from_name(@name) is not none }

// The library rounds to a microgram at each step, and a stock solution passes that on.
fn is_close(a: F64, b: F64) -> Bool { (a - b).abs() < 0.00002 }

pub fn suiting(plan: Plan, line: Line) -> List<Product> {
  plan.catalog.filter(product => product.material == line.name and product.purity >= line.purity)
}

// Each recipe that's drawn on is mixed once, after its stock solutions, and covers every transfer.
fn check_mixes(plan: Plan, transfers: [Line], costing: Costing) {
  names = costing.mixes.map(mix => mix.name)
  expect names.sorted() == Set.of(transfers.map(line => line.name)).keys().sorted()
  for at, mix in costing.mixes {
    draws = transfers.filter(line => line.name == mix.name)
    expect draws.all(line => line.mix == "" or names[at + 1..].has(line.mix))

    wanted = draws.sum(line => line.grams)
    residues = F64(draws.size) * F64(plan.transfer_loss.residue_grams)
    arrives = F64(mix.demand.mass) * (1.0 - F64(plan.transfer_loss.percent) / 100.0) - residues
    expect is_close(F64(mix.demand.wanted), wanted) and is_close(arrives, wanted)
  }
}

fn check_weighings(plan: Plan, lines: [Line], costing: Costing) {
  weighings = costing.weighings.sorted_by(weighing => weighing.mix)
  expect weighings.size == lines.size
  for at, line in lines.sorted_by(line => line.mix) {
    draws = weighings[at].draws
    expect weighings[at].mix == line.mix
    expect weighings[at].portion.min_purity == line.purity
    expect draws.all(draw => suiting(plan, line).has(product_in(plan, draw.sku)))
    pure = draws.sum(draw => F64(draw.mass) * F64(product_in(plan, draw.sku).purity) / 100.0)
    expect is_close(pure, line.grams)
  }
}

// The pure parts and the stock solutions make up each mix, with under a microgram over for each.
fn check_pure_parts(plan: Plan, costing: Costing) {
  for mix in costing.mixes {
    weighings = costing.weighings.filter(weighing => weighing.mix == mix.name)
    draws = weighings.flat_map(weighing => weighing.draws)
    stocks = mix.portions.filter(portion => Chemical.from_name(portion.name) is none)
    pure = draws.sum(draw => draw.mass.units * product_in(plan, draw.sku).purity.units)
    poured = pure / hundred_percent + stocks.sum(portion => portion.mass.units)
    expect 0 <= poured - mix.demand.mass.units < weighings.size
  }
}

// The dry box is charged once for each recipe that's drawn on, and a test for each sample.
fn check_fees(world: World, transfers: [Line], costing: Costing) {
  var minutes = 0, dry_box_cents = 0
  if world.dry_box is some((hourly_cents, setup)) {
    for number, design in world.designs {
      if transfers.any(line => line.name == "R{number}") { minutes += design.minutes }
    }

    if minutes >= 1 { minutes += setup }
    dry_box_cents = (Int(hourly_cents) * minutes + 30) / 60
  }

  expect costing.dry_box.minutes == minutes and costing.dry_box.cost.units == dry_box_cents

  var tests = List<(Text, Text, Int, Int)>()
  for (number, _, assays) in world.jobs {
    for assay, samples in assays {
      tests.push(("R{number % 4}", assay.name, samples, assay.fee.units * samples))
    }
  }

  expect costing.tests.map(each => (each.recipe, each.test, Int(each.samples), each.cost.units))
    == tests
  materials_cents = costing.usages.sum(usage => usage.consumed_cost.units)
  expect costing.consumed_cost.units == materials_cents + dry_box_cents + tests.sum(each => each.3)
}

// A material is only ordered if, at some purity, the batch needs more of it than the shelf has.
fn check_shelf_comes_first(plan: Plan, lines: [Line], costing: Costing) {
  for usage in costing.usages.filter(usage => usage.bottles_to_order > 0) {
    own = lines.filter(line => line.name == usage.material)
    expect own.any(line => {
      needed = own.filter(other => other.purity >= line.purity).sum(other => other.grams)
      on_hand = suiting(plan, line).sum(product => {
        in_grams(product.on_hand, line.name) * F64(product.purity) / 100.0
      })

      needed > on_hand or is_close(needed, on_hand)
    })
  }
}

test "a batch agrees with the model" (world: World) {
  plan = world.plan()
  ingredients = expand(plan)
  lines = ingredients.filter(line => line.is_weighed())
  costing = cost_batch(plan) catch refusal {
    :not_pure_enough(name, purity) = refusal else panic("refused: {refusal}")
    expect lines.any(
      line => line.name == name and line.purity == purity and suiting(plan, line).is_empty()
    )
    return
  }

  transfers = ingredients.filter(line => not line.is_weighed())
  check_mixes(plan, transfers, costing)
  check_weighings(plan, lines, costing)
  check_pure_parts(plan, costing)
  check_costs(plan, costing)
  check_fees(world, transfers, costing)
  check_shelf_comes_first(plan, lines, costing)
  check_marked_stock_is_used(plan, costing)
  check_no_bottle_is_spare(plan, costing)
}
