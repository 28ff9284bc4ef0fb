// Shares the shelf and the catalog among all the portions of a batch.
import ./mass { Substance, add_grams }
import ./picking { is_taken_purely, pick }
import ./recipes { Portion }
import ./refusal { Refusal }
import ./spares { masses_of, share_without_spares }
import ./supplies { Product, Supply, Usage, is_charged_right, is_ordered_right }
import ./units { Grams, Purity }

pub type Catalog { by_material: Map<Text, Listing> }
type Listing { material: Substance, products: List<Product> }

pub fn Catalog.new(materials: [Substance], products: [Product]) -> Catalog {
  var by_material =
    Map.of(materials, material => (material.name, Listing { material, products: [] }))
  var skus = Set<Text>()
  for product in products {
    if skus.has(product.sku) { fail Refusal.duplicate_sku(product.sku) }
    skus.add(product.sku)

    // Skipping a misspelled material would hide its stock, and order more of it.
    edit listing = by_material.get(product.material)
      else fail Refusal.unknown_material(product.sku, product.material)
    listing.products.push(product)
  }

  Catalog { by_material }
}

// A portion of a material, and the mix that it's for.
pub data Need { mix: Text, portion: Portion }

// A mass to put on the balance. It's heavier than its pure part.
pub data Draw { sku: Text, purity: Purity, mass: Grams }

// How a need is met. It has several draws if one product runs out.
pub data Weighing { mix: Text, portion: Portion, draws: List<Draw> }

pub spec fn is_pure_enough(weighing: Weighing) -> Bool {
  every each in weighing.draws { each.purity >= weighing.portion.min_purity }
}

// The weighings are in the order of their needs, and each product that's used has a usage.
pub data Sourcing { weighings: List<Weighing>, usages: List<Usage> }

pub fn Catalog.source(self, needs: [Need]) -> Sourcing {
  claim if succeeds {
    every weighing in result.weighings { is_pure_enough(weighing) }
  }

  claim if succeeds {
    every usage in result.usages { is_ordered_right(usage) and is_charged_right(usage) }
  }

  var positions = Map<Text, List<Int>>()
  for at, need in needs { positions.get_or_insert(need.portion.name, []).push(at) }

  var weighings = needs.map(need => Weighing { mix: need.mix, portion: need.portion, draws: [] })
  var usages = List<Usage>()
  for material, of_material in positions {
    // The strictest needs go first, so that a lax one can't take the only stock that suits them.
    in_turn = of_material.sorted_by(at => -needs[at].portion.min_purity)
    var supplies = @supplies(material, needs[in_turn[in_turn.size - 1]].portion.min_purity)
    for alike in in_turn.chunks_by(at => needs[at].portion.min_purity) {
      var later: Grams = 0
      for at in alike { later = add_grams(later, needs[at].portion.mass, material) }
      for at in alike {
        portion = needs[at].portion
        later -= portion.mass
        weighings[at].draws = draw(edit supplies, portion, pick(supplies, portion, later))
      }
    }

    // A bottle that a later need ordered can leave an earlier one spare.
    portions = in_turn.map(at => needs[at].portion)
    if share_without_spares(supplies, portions) is some(shares) {
      for edit supply in supplies { supply.used = 0 }
      for turn, at in in_turn {
        masses = masses_of(shares[turn], supplies, portions[turn])
        weighings[at].draws = draw(edit supplies, portions[turn], masses)
      }
    }

    for supply in supplies {
      if supply.used > 0 { usages.push(supply.usage()) }
    }
  }

  Sourcing { weighings, usages }
}

// Returns a material's products of at least this purity, cheapest first. The others are left out
// before they're converted, so that one that can't be used can't have the batch refused either.
fn Catalog.supplies(self, material: Str, min_purity: Purity) -> List<Supply> {
  listing = @by_material.get(material) else return []
  products = listing.products.filter(product => product.purity >= min_purity)
  List
    .filled_by(products.size, at => Supply(products[at], listing.material, position: at))
    .sorted_by(price_of_pure_mass)
}

// This ranks the rows and the first choice of products. It can split a tie that's exact in
// `Supply.is_cheaper_than`, so swapping one for the other would change some orders.
fn price_of_pure_mass(supply: Supply) -> F64 {
  F64(supply.product.price) / (F64(supply.bottle) * F64(supply.product.purity))
}

// Takes a portion out of the supplies, with a mass from each.
fn draw(edit supplies: List<Supply>, portion: Portion, masses: [Grams]) -> List<Draw> {
  proved require is_taken_purely(supplies, portion, masses)

  claim if succeeds {
    every each in result { each.purity >= portion.min_purity }
  }

  claim if succeeds {
    every each in result {
      any supply in old supplies {
        supply.product.sku == each.sku and supply.product.purity == each.purity
      }
    }
  }

  // A product that's less pure than the portion requires isn't charged for it.
  claim supplies.size == (old supplies).size
  claim every at in 0..supplies.size {
    if supplies[at].product.purity < portion.min_purity { supplies[at] == (old supplies)[at] }
  }

  claim every at in 0..supplies.size { supplies[at].product == (old supplies)[at].product }

  var draws = List<Draw>()
  for at, mass in masses {
    if mass == 0 { continue }
    edit supply = supplies[at]
    supply.used = add_grams(supply.used, mass, portion.name)
    draws.push(Draw { sku: supply.product.sku, purity: supply.product.purity, mass })
  }

  draws
}
