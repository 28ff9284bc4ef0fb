// Takes densities and molar masses out of generated plans, and checks which are then refused.
import ./costing { Costing, Plan, cost_batch }
import ./model { Line, expand, suiting }
import ./refusal { Refusal }
import ./samples { amount, solute }
import ./units { Measure }
import ./worlds { Chemical, World }

type RecipeNumber = Int where 0 <= it < 4

// A way for a plan to lack a property. A mix never has a molar mass.
type Omission =
  | density(Chemical)
  | molar_mass(Chemical)
  | mix_density(RecipeNumber)
  | blend_by_moles(RecipeNumber)
  | solutes_by_moles(RecipeNumber)
  | job_by_moles

fn Plan.omit(edit self, omission: Omission) {
  match omission {
    :density(chemical) => @materials[Int(chemical)].density = none
    :molar_mass(chemical) => @materials[Int(chemical)].molar_mass = none
    :mix_density(number) => @recipes[number].density = none
    :blend_by_moles(number) => @recipes[number].blend_by = :moles
    :solutes_by_moles(number) => for edit each in @recipes[number].additives {
      each.concentration = solute(each.name, "0.1 mol/kg").concentration
    }
    :job_by_moles => @batch[1].amount = amount("0.1 mol")
  }
}

// Returns the refusal for each of these conversions that the plan lacks a property for.
fn Plan.gaps(self, conversions: [(Text, Measure)]) -> List<Refusal> {
  conversions.filter_map(((name, measure)) => {
    material = @materials.first_where(each => each.name == name)
    recipe = @recipes.first_where(each => each.name == name)
    match measure {
      :volume if (material?.density else recipe?.density) is none => Refusal.no_density(name)
      :moles if material?.molar_mass is none => Refusal.no_molar_mass(name)
      else => none
    }
  })
}

fn conversions_for_mixing(plan: Plan, lines: [Line]) -> List<(Text, Measure)> {
  var conversions = plan.batch.map(job => (job.recipe, job.amount.unit.measure))
  for recipe in plan.recipes.filter(recipe => lines.any(line => line.name == recipe.name)) {
    for each in recipe.solvents { conversions.push((each.name, recipe.blend_by)) }
    for each in recipe.salts + recipe.additives {
      conversions.append(match each.concentration.scale {
        :molar => [(each.name, :moles), (recipe.name, :volume)]
        :molal => [(each.name, :moles)]
        :mass_percent => []
        :volume_percent => [(each.name, :volume), (recipe.name, :volume)]
      })
    }
  }

  conversions
}

fn conversions_for_buying(plan: Plan, lines: [Line]) -> List<(Text, Measure)> {
  lines.flat_map(line => suiting(plan, line)).flat_map(product => {
    [product.bottle, product.on_hand].map(size => (product.material, size.unit.measure))
  })
}

fn refusal_of(plan: Plan) -> Refusal? {
  _ = cost_batch(plan) catch refusal { return refusal }
  none
}

type Omissions = List<Omission> where 1 <= it.size <= 3

test "a missing property is refused by name if it's needed, and otherwise only costs an M" (
  world: World,
  omissions: Omissions,
) {
  complete = world.plan()
  lines = expand(complete)
  var plan = copy complete
  for omission in omissions { plan.omit(omission) }

  mixing_gaps = plan.gaps(conversions_for_mixing(plan, lines))
  if not mixing_gaps.is_empty() {
    expect refusal_of(plan) is some(refusal) and mixing_gaps.has(refusal)
    return
  }

  // This has the plan's measures, and every property.
  var restored = Plan { ..plan, materials: complete.materials }
  for number, edit recipe in restored.recipes { recipe.density = complete.recipes[number].density }

  // Materials are bought one at a time, so another may be refused for its purity first.
  buying_gaps = plan.gaps(conversions_for_buying(plan, lines))
  if not buying_gaps.is_empty() {
    expect refusal_of(plan) is some(refusal)
      and (buying_gaps.has(refusal) or refusal == refusal_of(restored))
    return
  }

  expect refusal_of(plan) == refusal_of(restored)
  costing = cost_batch(restored) catch :not_pure_enough(_, _) { return }
  expect cost_batch(plan) == with_dashes(costing, plan)
}

// Takes out each M of a makeup that this plan lacks a property for.
fn with_dashes(take costing: Costing, plan: Plan) -> Costing {
  for edit mix in costing.mixes {
    for edit row in mix.makeup {
      if not plan.gaps([(mix.name, :volume), (row.name, :moles)]).is_empty() { row.molar = none }
    }
  }

  costing
}
