// Shares the shelf and the catalog among all the portions of a batch.
import ./mass { Substance, add_grams }
import ./picking { is_taken_purely, pick, pure_part }
import ./recipes { Portion }
import ./refusal { Refusal }
import ./spares { are_strictest_first, masses_of, share_without_spares }
import ./supplies { Product, Supply, Usage, is_charged_right, is_ordered_right }
import ./units { Grams, Purity, hundred_percent }

pub type Catalog { by_material: Map<Text, Listing> }
type Listing { material: Substance, products: List<Product> }

pub fn Catalog.new(materials: [Substance], products: [Product]) -> Catalog {
  var by_material =
    Map.of(materials, material => (material.name, Listing { material, products: [] }))
  var skus = Set<Text>()
  for product in products {
    if skus.has(product.sku) { fail Refusal.duplicate_sku(product.sku) }
    skus.add(product.sku)

    // Skipping a misspelled material would hide its stock, and order more of it.
    edit listing = by_material.get(product.material)
      else fail Refusal.unknown_material(product.sku, product.material)
    listing.products.push(product)
  }

  Catalog { by_material }
}

// A portion of a material, and the mix that it's for.
pub data Need { mix: Text, portion: Portion }

// A mass to put on the balance. It's heavier than its pure part.
pub data Draw { sku: Text, purity: Purity, mass: Grams }

// How a need is met. It has several draws if one product runs out.
pub data Weighing { mix: Text, portion: Portion, draws: List<Draw> }

pub spec fn is_pure_enough(weighing: Weighing) -> Bool {
  every each in weighing.draws { each.purity >= weighing.portion.min_purity }
}

spec fn pure_mass(draws: [Draw]) -> Int { draws.sum(each => each.mass.units * each.purity.units) }

// The pure parts of the draws come to the portion, with less than a microgram over.
pub spec fn hold(draws: [Draw], portion: Portion) -> Bool {
  0 <= pure_mass(draws) - portion.mass.units * hundred_percent < hundred_percent
}

// The weighings are in the order of their needs, and each product that's used has a usage.
pub data Sourcing { weighings: List<Weighing>, usages: List<Usage> }

pub fn Catalog.source(self, needs: [Need]) -> Sourcing {
  claim if succeeds {
    result.weighings.size == needs.size and every at, weighing in result.weighings {
      weighing.mix == needs[at].mix
        and weighing.portion == needs[at].portion
        and hold(weighing.draws, weighing.portion)
    }
  }

  claim if succeeds {
    every weighing in result.weighings { is_pure_enough(weighing) }
  }

  claim if succeeds {
    every usage in result.usages { is_ordered_right(usage) and is_charged_right(usage) }
  }

  var weighings = needs.map(need => Weighing { mix: need.mix, portion: need.portion, draws: [] })
  var usages = List<Usage>()
  positions = positions_by_material(needs)
  for material, of_material in positions {
    invariant weighings.size == needs.size and every at, weighing in weighings {
      weighing.mix == needs[at].mix
        and weighing.portion == needs[at].portion
        and is_pure_enough(weighing)
        and (_rest.has(weighing.portion.name) or hold(weighing.draws, weighing.portion))
    }

    // The strictest needs go first, so that a lax one can't take the only stock that suits them.
    in_turn = of_material.sorted_by(at => -needs[at].portion.min_purity)
    portions = in_turn.map(at => needs[at].portion)
    var supplies = @supplies(material, portions[portions.size - 1].min_purity)
    hand_out(edit weighings, in_turn, weigh(edit supplies, portions))
    for supply in supplies {
      if supply.used > 0 { usages.push(supply.usage()) }
    }
  }

  Sourcing { weighings, usages }
}

fn positions_by_material(needs: [Need]) -> Map<Text, List<Int>> {
  claim every need in needs { result.has(need.portion.name) }
  claim every material, positions in result {
    positions == range_list(0, needs.size).filter(at => needs[at].portion.name == material)
  }

  positions = List.filled_by(needs.size, at => at)
  prove positions == range_list(0, needs.size)
  positions.group_by(at => needs[at].portion.name)
}

// Gives the weighing at each of the positions its draws.
fn hand_out(edit weighings: List<Weighing>, positions: [Int], draws: [List<Draw>]) {
  proved require draws.size == positions.size and positions.all_distinct(at => at)
  proved require every at in positions { 0 <= at < weighings.size }
  claim weighings.size == (old weighings).size
  claim every turn, at in positions {
    weighings[at] == Weighing { ..(old weighings)[at], draws: draws[turn] }
  }

  claim every at, weighing in weighings { positions.has(at) or weighing == (old weighings)[at] }

  for turn, at in positions { weighings[at].draws = draws[turn] }
}

spec fn are_weighed(portions: [Portion], draws: [List<Draw>]) -> Bool {
  draws.size == portions.size and every at, portion in portions {
    hold(draws[at], portion) and every each in draws[at] { each.purity >= portion.min_purity }
  }
}

// Takes all of a material's portions out of its supplies, and returns each one's draws.
fn weigh(edit supplies: List<Supply>, portions: [Portion]) -> List<List<Draw>> {
  proved require are_strictest_first(portions)
  claim if succeeds { are_weighed(portions, result) }

  first_draws = weigh_ordering_as_needed(edit supplies, portions)

  // A bottle that a later portion ordered can leave an earlier one spare.
  shares = share_without_spares(supplies, portions) else return first_draws
  spec ordered = supplies
  for edit supply in supplies { supply.used = 0 }
  var draws = List<List<Draw>>()
  for turn, portion in portions {
    invariant are_weighed(portions[..turn], draws)
    invariant supplies.size == ordered.size
      and every at, supply in supplies { supply.product == ordered[at].product }

    draws.push(draw(edit supplies, portion, masses_of(shares[turn], supplies, portion)))
  }

  draws
}

fn weigh_ordering_as_needed(edit supplies: List<Supply>, portions: [Portion]) -> List<List<Draw>> {
  claim if succeeds { are_weighed(portions, result) }

  var draws = List<List<Draw>>()
  var later: Grams = 0  // what's still to be weighed at this portion's purity
  for turn, portion in portions {
    invariant are_weighed(portions[..turn], draws)

    if turn == 0 or portions[turn - 1].min_purity != portion.min_purity {
      later = mass_of_first_purity(portions[turn..])
    }

    later -= portion.mass
    draws.push(draw(edit supplies, portion, pick(supplies, portion, later)))
  }

  draws
}

// Adds up the leading portions that require the same purity.
fn mass_of_first_purity(portions: [Portion]) -> Grams {
  var total: Grams = 0
  for portion in portions {
    if portion.min_purity != portions[0].min_purity { break }
    total = add_grams(total, portion.mass, portion.name)
  }

  total
}

// Returns a material's products of at least this purity, cheapest first. The others are left out
// before they're converted, so that one that can't be used can't have the batch refused either.
fn Catalog.supplies(self, material: Str, min_purity: Purity) -> List<Supply> {
  listing = @by_material.get(material) else return []
  products = listing.products.filter(product => product.purity >= min_purity)
  List
    .filled_by(products.size, at => Supply(products[at], listing.material, position: at))
    .sorted_by(price_of_pure_mass)
}

// This ranks the rows and the first choice of products. It can split a tie that's exact in
// `Supply.is_cheaper_than`, so swapping one for the other would change some orders.
fn price_of_pure_mass(supply: Supply) -> F64 {
  F64(supply.product.price) / (F64(supply.bottle) * F64(supply.product.purity))
}

// Takes a portion out of the supplies, with a mass from each.
fn draw(edit supplies: List<Supply>, portion: Portion, masses: [Grams]) -> List<Draw> {
  proved require is_taken_purely(supplies, portion, masses)

  claim if succeeds {
    every each in result { each.purity >= portion.min_purity }
  }

  claim if succeeds {
    every each in result {
      any supply in old supplies {
        supply.product.sku == each.sku and supply.product.purity == each.purity
      }
    }
  }

  claim if succeeds { pure_mass(result) == pure_part(old supplies, masses) }

  // A product that's less pure than the portion requires isn't charged for it.
  claim supplies.size == (old supplies).size
  claim every at in 0..supplies.size {
    if supplies[at].product.purity < portion.min_purity { supplies[at] == (old supplies)[at] }
  }

  claim every at in 0..supplies.size { supplies[at].product == (old supplies)[at].product }

  var draws = List<Draw>()
  for at, mass in masses {
    invariant pure_mass(draws) == pure_part(old supplies, masses[..at])

    if mass == 0 { continue }
    edit supply = supplies[at]
    supply.used = add_grams(supply.used, mass, portion.name)
    draws.push(Draw { sku: supply.product.sku, purity: supply.product.purity, mass })
  }

  draws
}
