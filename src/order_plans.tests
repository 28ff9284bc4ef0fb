// Generates plans of one material, whose orders are hard to get right.
import random
import ./costing { Plan }
import ./order_checks { pure_bottle }
import ./samples { amount, product, solvent_plan }
import ./supplies { Product }
import ./units { Grams, Number, Purity, SignedGrams, SignedMoney, hundred_percent }

// One material in bottles of many sizes, where the larger ones tend to be cheaper by the gram.
// Its numbers are few and round, so that prices often tie and bottles are often just emptied.
fn crowded_plan(seed: u64) -> Plan {
  var rng = random.new(seed)
  grades: [Purity] = if rng.below(2) == 0 { [100] } else { [100, 99.9, 99, 80] }
  required: [Purity] = [99.9, 99.5, 99, 50]
  products = List.filled_by(2 + rng.below(5), at => {
    size = rng.below(5)
    product(
      "P{at}",
      if at == 0 { 100 } else { grades[rng.below(grades.size)] },
      "{[10, 20, 50, 100, 250][size]} g",
      SignedMoney([10, 15, 25, 50, 75][size] + 5 * rng.below(3)),
      on_hand: "{[0, 0, 0, 5, 30][rng.below(5)]} g",
    )
  })

  solvent_plan(products, List.filled_by(1 + rng.below(6), _ => {
    (SignedGrams(5 * (1 + rng.below([4, 40][rng.below(2)]))), required[rng.below(4)])
  }))
}

// A crowded plan at lower purities, and ahead of it one or two pairs of stricter mixes. Each pair
// needs all that's in a small and a large bottle of different purities, or a microgram less.
fn brimful_plan(seed: u64) -> Plan {
  var rng = random.new(seed)
  crowded = crowded_plan(seed)
  var products = crowded.catalog.map(each => Product { ..each, purity: each.purity - 10 })
  var portions = List<(Grams, Purity)>()
  for at, job in crowded.batch {
    portions.push((SignedGrams.units(job.amount.value.units), crowded.recipes[at].min_purity - 10))
  }

  for pair in 0..1 + rng.below(2) {
    small: Purity = if pair == 0 { 100 } else { 96 }
    large: Purity = small - Number.units([100_000, 500_000, 1_000_000][rng.below(3)])
    products.push(product("S{pair}", small, "100 g", SignedMoney(200 - 50 * pair)))
    products.push(product("L{pair}", large, "1 kg", SignedMoney(1600 - 400 * pair)))

    // A purity is also the pure grams in 100 g.
    first = small.units * (1 + rng.below(19)) / 20
    second = small.units + 10 * large.units - first - rng.below(2)
    portions.push((SignedGrams.units(first), large))
    portions.push((SignedGrams.units(second), small - 2))
  }

  solvent_plan(products, portions)
}

// A crowded plan whose products all cost one of two prices for a pure gram, in any size and purity.
fn tied_plan(seed: u64) -> Plan {
  var rng = random.new(seed)
  grades: [Purity] = [100, 99.99, 99.9, 99.5, 96]
  var plan = crowded_plan(seed)
  for at, edit each in plan.catalog {
    grams = [10, 25, 30, 50, 70, 250][rng.below(6)]
    each.bottle = amount("{grams} g")
    if at > 0 { each.purity = grades[rng.below(grades.size)] }
    cents = grams * each.purity.units / 10_000 * [3, 3, 3, 4][rng.below(4)]
    each.price = SignedMoney.units(cents)
  }

  plan
}

// A plan that takes so few bottles that every order can be tried. Its masses are in grams or in
// micrograms, where rounding decides much. Some bottles are free, and prices often tie.
pub fn small_plan(seed: u64) -> Plan {
  var rng = random.new(seed)
  unit = [1, 1_000_000][rng.below(2)]
  grades: [Purity] = if rng.below(3) == 0 { [100] } else { [100, 99.5, 99.5, 80] }
  required: [Purity] = [99.9, 99, 50]
  products = List.filled_by(2 + rng.below(5), at => {
    size = 10 * (2 + rng.below(7))
    product(
      "P{at}",
      if at == 0 { 100 } else { grades[rng.below(grades.size)] },
      "{SignedGrams.units(size * unit)} g",
      SignedMoney(if rng.below(30) == 0 { 0 } else { size + 10 * rng.below(3) }),
      on_hand: "{SignedGrams.units([0, 0, 0, 5][rng.below(4)] * unit)} g",
    )
  })

  var masses = List.filled_by(1 + rng.below(4), _ => 5 * (1 + rng.below(9)) * unit)

  // Often the batch needs all that's in a few bottles, or a microgram less.
  few = List.filled_by(3, _ => pure_bottle(products[rng.below(products.size)]))
  rest = few.sum() / hundred_percent - masses.sum() - rng.below(2)
  if rest > 0 and rng.below(2) == 0 { masses.push(rest) }
  solvent_plan(products, masses.map(mass => (SignedGrams.units(mass), required[rng.below(3)])))
}

// Marks about half of the products. Some get a whole bottle on the shelf, so that a plan which just
// empties its bottles still does.
pub fn with_marks(take plan: Plan, seed: u64) -> Plan {
  var rng = random.new(~seed)
  for edit each in plan.catalog {
    each.use_first = rng.below(2) == 0
    if rng.below(4) == 0 { each.on_hand = each.bottle }
  }

  plan
}

pub fn plans_of_one_material(seeds: [u64]) -> List<Plan> {
  seeds.flat_map(seed => {
    unmarked: List<Plan> = [crowded_plan(seed), brimful_plan(seed), tied_plan(seed)]
    unmarked + unmarked.map(plan => with_marks(plan, seed))
  })
}
