// The library's entry point, which turns a plan into weighed ingredients, charges and an order.
import json { Json }
import ./catalog {
  Catalog, Need, Weighing, can_convert, has_no_spare_bottle, is_listed, is_pure_enough,
  mass_charged, mass_weighed, uses_marked_first,
}
import ./draws { hold }
import ./fees { DryBox, DryBoxCharge, TestCharge, charge_dry_box, charge_test }
import ./floors { Floors }
import ./losses { TransferLoss }
import ./mass { Conversion, Substance, blamed_by }
import ./mixes {
  Cookbook, Mix, Target, are_finals_pure, are_named_apart, covers_transfers, finals_are_pure,
  follows, has_stock_for, is_divided_right, is_lacking_in,
}
import ./money { total }
import ./pours { Pour, pours_for, needs_to_pour }
import ./recipes { Recipe, is_stock }
import ./supplies { Product, Usage, is_charged_right, is_ordered_right }
import ./units { Amount, Count, Money }

// Everything that a batch is costed from.
pub data Plan {
  project: Text,
  materials: List<Substance>,
  catalog: List<Product>,
  recipes: List<Recipe>,
  batch: List<Job>,
  transfer_loss: TransferLoss = TransferLoss {},
  dry_box: DryBox? = none,
  test_fees: Map<Text, Money> = Map(),  // for one sample
}

// An amount of a recipe to end up with, and how many samples of it go to each test.
pub data Job { recipe: Text, amount: Amount, tests: Map<Text, Count> = Map() }

pub Plan is Json

pub data Costing {
  project: Text,
  mixes: List<Mix>,           // in an order to make them in
  weighings: List<Weighing>,  // one for each portion of a mix that isn't a stock solution
  pours: List<Pour> = [],     // one for each portion that is
  usages: List<Usage>,
  dry_box: DryBoxCharge,
  tests: List<TestCharge>,
  materials_cost: Money,
  tests_cost: Money,
  consumed_cost: Money,  // the project's charge for materials, the dry box and tests
  order_cost: Money,     // the price of the new bottles, which isn't a further charge
}

pub Costing is Json

spec fn Plan.targets(self) -> [Target] {
  @batch.map(job => Target { recipe: job.recipe, amount: job.amount })
}

spec fn Plan.needs_to_weigh(self, mixes: [Mix]) -> [Need] {
  opaque

  mixes.flat_map(mix => {
    mix.portions
      .filter(portion => not is_stock(portion.name, @recipes))
      .map(portion => Need { mix: mix.name, portion })
  })
}

spec fn Plan.lacks(self, conversion: Conversion) -> Bool {
  is_lacking_in(@materials, @recipes, conversion)
}

// If this is a premix, its contents need no property that the plan lacks.
spec fn Plan.knows_contents_of(self, name: Str) -> Bool {
  every premix in @materials {
    every gap: Conversion {
      if premix.name == name and @lacks(gap) { not premix.converts(gap) }
    }
  }
}

// This covers the products and recipes that the batch doesn't use, too.
spec fn Plan.has_purities_above_one(self) -> Bool {
  every product in @catalog { product.purity > 1 } and every recipe in @recipes {
    recipe.min_purity > 1 and every ingredient in recipe.ingredients() {
      if ingredient.min_purity is some(own) { own > 1 }
    }
  }
}

// This covers the materials and recipes that the batch doesn't use, too.
spec fn Plan.has_possible_properties(self) -> Bool {
  every material in @materials {
    (if material.density is some(density) { density <= 25 })
      and if material.molar_mass is some(molar_mass) { molar_mass >= 1 }
  }
    and every recipe in @recipes {
      if recipe.density is some(density) { density <= 25 }
    }
}

spec fn Job.tests_asked(self) -> [(Text, Text, Count)] {
  @tests.entry_list().map(entry => (@recipe, entry.key, entry.value))
}

// There's a charge for each test of each job, at its fee.
spec fn are_tests_charged(jobs: [Job], fees: Map<Text, Money>, charges: [TestCharge]) -> Bool {
  tests_charged(charges) == jobs.flat_map(job => job.tests_asked())
    and every charge in charges { charge.is_at(fees) }
}

spec fn tests_charged(charges: [TestCharge]) -> [(Text, Text, Count)] {
  charges.map(charge => (charge.recipe, charge.test, charge.samples))
}

// Costs a batch, or fails with a Refusal.
pub fn cost_batch(plan: Plan) -> Costing {
  // A name means one thing, so the claims below can't be met by some other recipe or material.
  claim if succeeds { are_named_apart(plan.materials, plan.recipes) }

  // A purity that's written as a fraction is never taken for a percentage.
  claim if succeeds { plan.has_purities_above_one() }

  // Nor is a density in kg/m3 taken for g/mL, or a molar mass in kg/mol for g/mol.
  claim if succeeds { plan.has_possible_properties() }

  // Each mix has its recipe's ingredients, at their required purities, and they add up to it.
  claim if succeeds {
    every mix in result.mixes { is_divided_right(mix) }
  }

  claim if succeeds {
    every mix in result.mixes {
      any recipe in plan.recipes { follows(mix, recipe) }
    }
  }

  // Every job's recipe is mixed, and a mix has enough for all that draws on it, after the losses.
  claim if succeeds {
    every job in plan.batch {
      any mix in result.mixes { mix.name == job.recipe }
    }
  }

  claim if succeeds {
    every mix in result.mixes {
      every recipe in plan.recipes {
        if recipe.name == mix.name {
          covers_transfers(mix.demand, recipe, plan.targets(), result.mixes, plan.transfer_loss)
        }
      }
    }
  }

  // A stock solution is mixed once, ahead of its uses, and as purely as each of them requires.
  claim if succeeds { result.mixes.all_distinct(mix => mix.name) }
  claim if succeeds {
    every at, mix in result.mixes {
      every portion in mix.portions {
        if is_stock(portion.name, plan.recipes) { has_stock_for(result.mixes[..at], portion) }
      }
    }
  }

  // With the transfers above, this says that nothing is mixed unless something draws on it.
  claim if succeeds {
    every mix in result.mixes { mix.demand.mass > 0 }
  }

  // A final's own purity holds for its material through every stock and premix that brings some.
  claim if succeeds { are_finals_pure(result.mixes, plan.recipes, plan.materials) }

  // Each portion that isn't a stock solution has one weighing, which holds its pure mass.
  claim if succeeds {
    result.weighings.map(each => Need { mix: each.mix, portion: each.portion })
      == plan.needs_to_weigh(result.mixes)
  }

  claim if succeeds {
    every weighing in result.weighings {
      is_pure_enough(weighing) and hold(weighing.draws, weighing.portion)
    }
  }

  claim if succeeds {
    every weighing in result.weighings {
      every draw in weighing.draws { draw.is_among(plan.catalog, weighing.portion.name) }
    }
  }

  // Each portion that's a stock has one pour, which takes its share of the stock's impurities
  // along.
  claim if succeeds {
    result.pours.map(each => Need { mix: each.mix, portion: each.portion })
      == needs_to_pour(result.mixes, plan.recipes)
  }

  claim if succeeds {
    every pour in result.pours {
      any stock in result.mixes { pour.is_share_of(stock, result.weighings, result.pours) }
    }
  }

  // What's weighed of a product is what's charged and ordered for, once, at the catalog's figures.
  claim if succeeds {
    every sku: Text {
      mass_charged(result.usages, sku) == mass_weighed(result.weighings, sku)
    }
  }

  claim if succeeds {
    plan.catalog.all_distinct(product => product.sku)
      and result.usages.all_distinct(usage => usage.sku)
  }

  claim if succeeds {
    every usage in result.usages { is_listed(usage, plan.catalog, plan.materials) }
  }

  claim if succeeds {
    every usage in result.usages { is_ordered_right(usage) and is_charged_right(usage) }
  }

  // No bottle could go, if each weighing is allowed a microgram for rounding. See NOTES.md.
  claim if succeeds {
    has_no_spare_bottle(
      result.usages,
      plan.needs_to_weigh(result.mixes),
      plan.catalog,
      plan.materials,
    )
  }

  // If marked stock is left on the shelf, each weighing that could use it is of marked stock alone.
  claim if succeeds {
    every weighing in result.weighings {
      uses_marked_first(weighing, result.usages, plan.catalog, plan.materials)
    }
  }

  // The fees are at the plan's rates, and the totals are the sums of their lines.
  claim if succeeds {
    result.dry_box.is_for(plan.dry_box, result.mixes.sum(mix => mix.dry_box_minutes))
      and are_tests_charged(plan.batch, plan.test_fees, result.tests)
  }

  claim if succeeds {
    result.materials_cost.units == result.usages.sum(usage => usage.consumed_cost.units)
      and result.tests_cost.units == result.tests.sum(charge => charge.cost.units)
      and result.consumed_cost == result.materials_cost + result.dry_box.cost + result.tests_cost
      and result.order_cost.units == result.usages.sum(usage => usage.order_cost.units)
  }

  // The project only pays for more than its materials and tests if a mix is made in the dry box.
  claim if succeeds and result.consumed_cost != result.materials_cost + result.tests_cost {
    any recipe in plan.recipes {
      recipe.dry_box_minutes >= 1 and any mix in result.mixes { mix.name == recipe.name }
    }
  }

  // Nothing is guessed: no job, recipe, premix or product of a costed batch needs a missing
  // property.
  claim if succeeds {
    every gap: Conversion {
      if plan.lacks(gap) {
        every target in plan.targets() { not target.converts(gap) }
          and every recipe in plan.recipes {
            if any mix in result.mixes { mix.name == recipe.name } { not recipe.converts(gap) }
          }
      }
    }
  }

  claim if succeeds {
    every mix in result.mixes {
      every portion in mix.portions { plan.knows_contents_of(portion.name) }
    }
  }

  claim if succeeds {
    every weighing in result.weighings {
      can_convert(plan.catalog, plan.materials, weighing.portion.name, weighing.portion.min_purity)
    }
  }

  // What a refusal names does lack that property, and the plan has a conversion that needs it.
  claim if fails refusal and blamed_by(refusal) is some(gap) {
    plan.lacks(gap)
      and (any target in plan.targets() { target.converts(gap) }
        or any recipe in plan.recipes { recipe.converts(gap) }
        or any material in plan.materials { material.converts(gap) }
        or any product in plan.catalog { product.converts(gap) })
  }

  cookbook = Cookbook(plan.materials, plan.recipes)
  catalog = Catalog(plan.materials, plan.catalog)
  targets = plan.batch.map(job => Target { recipe: job.recipe, amount: job.amount })
  mixes = cookbook.mixes(targets, plan.transfer_loss)
  prove every floors: Floors {
    if every mix in mixes { cookbook.is_held(mix, floors) } {
      are_finals_pure(mixes, plan.recipes, plan.materials)
    }
  } by {
    finals_are_pure(cookbook, mixes, floors, plan.recipes, plan.materials)
  }

  needs = material_needs(mixes, cookbook)
  prove needs == plan.needs_to_weigh(mixes)
  sourcing = catalog.source(needs)
  prove sourcing.weighings.map(each => Need { mix: each.mix, portion: each.portion }) == needs
  pours = pours_for(mixes, sourcing.weighings, cookbook, proof_only(plan.recipes))
  dry_box = charge_dry_box(plan.dry_box, mixes.map(mix => mix.dry_box_minutes))
  tests = test_charges(plan)

  materials_cost = total(sourcing.usages.map(usage => usage.consumed_cost), plan.project)
  tests_cost = total(tests.map(charge => charge.cost), plan.project)
  Costing {
    project: plan.project,
    mixes,
    weighings: sourcing.weighings,
    pours,
    usages: sourcing.usages,
    dry_box,
    tests,
    materials_cost,
    tests_cost,
    consumed_cost: total([materials_cost, dry_box.cost, tests_cost], plan.project),
    order_cost: total(sourcing.usages.map(usage => usage.order_cost), plan.project),
  }
}

// Returns the needs that the catalog has to meet. Those for a stock solution are met by its mix.
fn material_needs(mixes: [Mix], cookbook: Cookbook) -> List<Need> {
  claim every plan: Plan {
    if cookbook.has_just(plan.recipes) { result == plan.needs_to_weigh(mixes) }
  }

  var needs = List<Need>()
  for mix in mixes {
    for portion in mix.portions {
      if not cookbook.is_recipe(portion.name) { needs.push(Need { mix: mix.name, portion }) }
    }
  }

  needs
}

fn test_charges(plan: Plan) -> List<TestCharge> {
  claim if succeeds { are_tests_charged(plan.batch, plan.test_fees, result) }
  claim if fails refusal { blamed_by(refusal) is none }

  var charges = List<TestCharge>()
  for job in plan.batch { charges.append(job.test_charges(plan.test_fees)) }

  charges
}

fn Job.test_charges(self, fees: Map<Text, Money>) -> List<TestCharge> {
  claim if succeeds {
    tests_charged(result) == @tests_asked() and every charge in result { charge.is_at(fees) }
  }

  claim if fails refusal { blamed_by(refusal) is none }

  @tests.entry_list().map(entry => charge_test(fees, @recipe, entry.key, entry.value))
}
