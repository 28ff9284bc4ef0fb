// Shares the shelf and the catalog among all the portions of a batch.
part catalog_proofs

import ./mass { Conversion, Substance, add_grams, blamed_by, micrograms_in }
import ./picking { is_taken_purely, pick, pure_part }
import ./recipes { Portion }
import ./refusal { Refusal }
import ./spares {
  are_strictest_first, each_bottle_is_needed, has_no_spare, mass_taken, masses_of, order_for,
  order_of, pure_needed, pure_order, pure_shelf, pure_within, share_without_spares,
  spares_ignore_use,
}
import ./supplies { Product, Supply, Usage, are_same_stock, is_charged_right, is_ordered_right }
import ./units { Grams, Purity, hundred_percent }

pub type Catalog {
  by_material: Map<Text, Listing>,
  pub readonly materials: ProofOnly<List<Substance>>,
  pub readonly products: ProofOnly<List<Product>>,
}
  claim @products.all_distinct(product => product.sku)
  claim every material in @materials { @by_material.get(material.name)?.material == material }
  claim every product in @products { @by_material.has(product.material) }
  claim every name, listing in @by_material {
    listing.material.name == name
      and @materials.has(listing.material)
      and listing.products == @products.filter(product => product.material == name)
  }

type Listing { material: Substance, products: List<Product> }

pub fn Catalog.new(materials: [Substance], products: [Product]) -> Catalog {
  proved require materials.all_distinct(material => material.name)
  claim if fails refusal { blamed_by(refusal) is none }
  claim if succeeds {
    result.materials == materials and result.products == products
  }

  var by_material =
    Map.of(materials, material => (material.name, Listing { material, products: [] }))
  var skus = Set<Text>()
  for done, product in products {
    invariant every material in materials { by_material.get(material.name)?.material == material }
    invariant products[..done].all_distinct(each => each.sku)
    invariant every each in products[..done] {
      skus.has(each.sku) and by_material.has(each.material)
    }

    invariant every name, listing in by_material {
      listing.material.name == name
        and materials.has(listing.material)
        and listing.products == products[..done].filter(each => each.material == name)
    }

    if skus.has(product.sku) { fail Refusal.duplicate_sku(product.sku) }
    skus.add(product.sku)

    // Skipping a misspelled material would hide its stock, and order more of it.
    edit listing = by_material.get(product.material)
      else fail Refusal.unknown_material(product.sku, product.material)
    listing.products.push(product)
  }

  Catalog { by_material, materials: proof_only(materials), products: proof_only(products) }
}

// A portion of a material, and the mix that it's for.
pub data Need { mix: Text, portion: Portion }

// A mass to put on the balance. It's heavier than its pure part.
pub data Draw { sku: Text, purity: Purity, mass: Grams }

// How a need is met. It has several draws if one product runs out.
pub data Weighing { mix: Text, portion: Portion, draws: List<Draw> }

pub spec fn is_pure_enough(weighing: Weighing) -> Bool {
  every each in weighing.draws { each.purity >= weighing.portion.min_purity }
}

spec fn pure_mass(draws: [Draw]) -> Int { draws.sum(each => each.mass.units * each.purity.units) }

// The pure parts of the draws come to the portion, with less than a microgram over.
pub spec fn hold(draws: [Draw], portion: Portion) -> Bool {
  0 <= pure_mass(draws) - portion.mass.units * hundred_percent < hundred_percent
}

// The draw is of a product of this material, and lists its real purity.
pub spec fn Draw.is_among(self, products: [Product], material: Str) -> Bool {
  any product in products {
    product.sku == @sku and product.material == material and product.purity == @purity
  }
}

pub spec fn is_listed(usage: Usage, products: [Product], materials: [Substance]) -> Bool {
  any product in products {
    any material in materials { usage.is_of(product, material) }
  }
}

spec fn mass_drawn(draws: [Draw], sku: Str) -> Int {
  draws.sum(each => if each.sku == sku { each.mass.units } else { 0 })
}

pub spec fn mass_weighed(weighings: [Weighing], sku: Str) -> Int {
  weighings.sum(weighing => mass_drawn(weighing.draws, sku))
}

pub spec fn mass_charged(usages: [Usage], sku: Str) -> Int {
  usages.sum(usage => if usage.sku == sku { usage.used.units } else { 0 })
}

spec fn mass_used(supplies: [Supply], sku: Str) -> Int {
  supplies.sum(supply => if supply.product.sku == sku { supply.used.units } else { 0 })
}

// No product that's pure enough needs a property that the material lacks.
pub spec fn can_convert(
  products: [Product],
  materials: [Substance],
  name: Str,
  min_purity: Purity,
) -> Bool {
  every product in products {
    every material in materials {
      every gap: Conversion {
        if product.material == name and product.purity >= min_purity and material.lacks(gap) {
          not product.converts(gap)
        }
      }
    }
  }
}

spec fn Catalog.is_blamed_rightly(self, refusal: Refusal) -> Bool {
  if blamed_by(refusal) is some(gap) {
    any material in @materials { material.lacks(gap) }
      and any product in @products { product.converts(gap) }
  }
}

spec fn pure_on_shelf(products: [Product], material: Substance, min_purity: Purity) -> Int {
  products
    .filter(product => product.material == material.name)
    .sum(
      product => pure_within(micrograms_in(product.on_hand, material), product.purity, min_purity)
    )
}

spec fn pure_on_order(usages: [Usage], min_purity: Purity) -> Int {
  usages.sum(
    usage => pure_within(usage.bottles_to_order * usage.bottle.units, usage.purity, min_purity)
  )
}

// Without one of this usage's bottles, the shelf and the order have too little at some purity for
// the portions that require it. The usages and the portions are those of one material.
spec fn is_bottle_needed(
  usage: Usage,
  products: [Product],
  material: Substance,
  usages: [Usage],
  portions: [Portion],
) -> Bool {
  opaque

  any portion in portions {
    pure_on_shelf(products, material, portion.min_purity)
        + pure_on_order(usages, portion.min_purity)
        - pure_within(usage.bottle.units, usage.purity, portion.min_purity)
      < pure_needed(portions, portion.min_purity)
  }
}

spec fn portions_of(needs: [Need], material: Str) -> [Portion] {
  needs.map(need => need.portion).filter(portion => portion.name == material)
}

pub spec fn has_no_spare_bottle(
  usages: [Usage],
  needs: [Need],
  products: [Product],
  materials: [Substance],
) -> Bool {
  every usage in usages {
    every material in materials {
      if usage.material == material.name and usage.bottles_to_order > 0 {
        is_bottle_needed(
          usage,
          products,
          material,
          usages.filter(each => each.material == material.name),
          portions_of(needs, material.name),
        )
      }
    }
  }
}

// The weighings are in the order of their needs, and each product that's used has a usage.
pub data Sourcing { weighings: List<Weighing>, usages: List<Usage> }

pub fn Catalog.source(self, needs: [Need]) -> Sourcing {
  claim if succeeds {
    result.weighings.size == needs.size and every at, weighing in result.weighings {
      weighing.mix == needs[at].mix
        and weighing.portion == needs[at].portion
        and hold(weighing.draws, weighing.portion)
    }
  }

  claim if succeeds {
    every weighing in result.weighings { is_pure_enough(weighing) }
  }

  claim if succeeds {
    every usage in result.usages { is_ordered_right(usage) and is_charged_right(usage) }
  }

  claim if succeeds {
    every weighing in result.weighings {
      every each in weighing.draws { each.is_among(@products, weighing.portion.name) }
    }
  }

  claim if succeeds {
    every usage in result.usages { is_listed(usage, @products, @materials) }
  }

  claim if succeeds { result.usages.all_distinct(usage => usage.sku) }
  claim if succeeds {
    every sku: Text {
      mass_charged(result.usages, sku) == mass_weighed(result.weighings, sku)
    }
  }

  claim if fails refusal { @is_blamed_rightly(refusal) }
  claim if succeeds {
    every need in needs {
      can_convert(@products, @materials, need.portion.name, need.portion.min_purity)
    }
  }

  claim if succeeds {
    has_no_spare_bottle(result.usages, needs, @products, @materials)
  }

  var weighings = needs.map(need => Weighing { mix: need.mix, portion: need.portion, draws: [] })
  var usages = List<Usage>()
  positions = positions_by_material(needs)
  for material, of_material in positions {
    invariant weighings.size == needs.size and every at, weighing in weighings {
      weighing.mix == needs[at].mix
        and weighing.portion == needs[at].portion
        and is_pure_enough(weighing)
        and (_rest.has(weighing.portion.name) or hold(weighing.draws, weighing.portion))
    }

    invariant every weighing in weighings {
      if _rest.has(weighing.portion.name) { weighing.draws.is_empty() }
    }

    invariant every weighing in weighings {
      every each in weighing.draws { each.is_among(@products, weighing.portion.name) }
    }

    invariant every usage in usages {
      is_listed(usage, @products, @materials) and not _rest.has(usage.material)
    }

    invariant usages.all_distinct(usage => usage.sku)
    invariant every sku: Text { mass_charged(usages, sku) == mass_weighed(weighings, sku) }

    invariant every need in needs {
      _rest.has(need.portion.name)
        or can_convert(@products, @materials, need.portion.name, need.portion.min_purity)
    }

    invariant has_no_spare_bottle(usages, needs, @products, @materials)

    // The strictest needs go first, so that a lax one can't take the only stock that suits them.
    in_turn = of_material.sorted_by(at => -needs[at].portion.min_purity)
    proof permutation_distinct(in_turn, of_material, at => at)
    portions = in_turn.map(at => needs[at].portion)
    (draws, of_this) = @source_material(material, portions)
    proof {
      prove of_material == positions_of(needs, needs.size, material)
      turns_give_portions(needs, material, in_turn)
      prove portions == portions_at(needs, in_turn)
      another_material_has_no_spare(
        usages, of_this, needs, material, portions, @products, @materials,
      )
    }

    hand_out(edit weighings, in_turn, draws)
    usages.append(of_this)
  }

  Sourcing { weighings, usages }
}

// Returns the draws for each of one material's portions, and its usages.
fn Catalog.source_material(
  self,
  material: Str,
  portions: [Portion],
) -> (List<List<Draw>>, List<Usage>) {
  proved require are_strictest_first(portions)
  claim if succeeds { are_weighed(portions, result.0) }
  claim if succeeds {
    every draws in result.0 {
      every each in draws { each.is_among(@products, material) }
    }
  }

  claim if succeeds {
    every usage in result.1 {
      usage.material == material
        and is_listed(usage, @products, @materials)
        and is_ordered_right(usage)
        and is_charged_right(usage)
    }
  }

  claim if succeeds { result.1.all_distinct(usage => usage.sku) }
  claim if succeeds {
    every sku: Text {
      mass_charged(result.1, sku) == result.0.sum(draws => mass_drawn(draws, sku))
    }
  }

  claim if fails refusal { @is_blamed_rightly(refusal) }
  claim if succeeds {
    every portion in portions {
      can_convert(@products, @materials, material, portion.min_purity)
    }
  }

  claim if succeeds {
    are_bottles_needed(result.1, material, portions, @products, @materials)
  }

  var supplies = @supplies(material, portions[portions.size - 1].min_purity)
  spec unused = supplies
  draws = weigh(edit supplies, portions)
  prove every at, supply in supplies {
    supply.product == unused[at].product
      and @products.has(supply.product)
      and supply.product.material == material
      and @by_material.get(material) is some(listing)
      and supply.is_of(listing.material)
  }

  usages = usages_of(supplies)
  proof each_bottle_is_needed(supplies, portions)
  prove every portion in portions { portion.min_purity >= portions[portions.size - 1].min_purity }
  prove every portion in portions {
    pure_shelf(supplies, portion.min_purity) == pure_shelf(unused, portion.min_purity)
  }

  (draws, usages)
}

fn usages_of(supplies: [Supply]) -> List<Usage> {
  proved require supplies.all_distinct(supply => supply.product.sku)
  claim if fails refusal { blamed_by(refusal) is none }
  claim if succeeds { result.all_distinct(usage => usage.sku) }
  claim if succeeds {
    every usage in result {
      any supply in supplies { supply.usage() returns own and own == usage }
    }
  }

  claim if succeeds {
    every sku: Text { mass_charged(result, sku) == mass_used(supplies, sku) }
  }

  claim if succeeds {
    every purity: Purity {
      pure_on_order(result, purity) == pure_order(supplies, purity)
    }
  }

  var usages = List<Usage>()
  for done, supply in supplies {
    invariant every usage in usages {
      any each in supplies[..done] { each.usage() returns own and own == usage }
    }

    invariant every sku: Text {
      mass_charged(usages, sku) == mass_used(supplies[..done], sku)
    }

    if supply.used > 0 { usages.push(supply.usage()) }
  }

  usages
}

fn positions_by_material(needs: [Need]) -> Map<Text, List<Int>> {
  claim every need in needs { result.has(need.portion.name) }
  claim every _, positions in result { positions.all_distinct(at => at) }
  claim every material, positions in result {
    positions == range_list(0, needs.size).filter(at => needs[at].portion.name == material)
  }

  positions = List.filled_by(needs.size, at => at)
  prove positions == range_list(0, needs.size)
  positions.group_by(at => needs[at].portion.name)
}

// Gives the weighing at each of the positions its draws.
fn hand_out(edit weighings: List<Weighing>, positions: [Int], draws: [List<Draw>]) {
  proved require draws.size == positions.size and positions.all_distinct(at => at)
  proved require every at in positions { 0 <= at < weighings.size }
  claim weighings.size == (old weighings).size
  claim every turn, at in positions {
    weighings[at] == Weighing { ..(old weighings)[at], draws: draws[turn] }
  }

  claim every at, weighing in weighings { positions.has(at) or weighing == (old weighings)[at] }

  proved require every at in positions { weighings[at].draws.is_empty() }
  claim every sku: Text {
    mass_weighed(weighings, sku)
      == mass_weighed(old weighings, sku) + draws.sum(each => mass_drawn(each, sku))
  }

  for turn, at in positions {
    invariant every each, weighing in weighings {
      positions[..turn].has(each) or weighing == (old weighings)[each]
    }

    weighings[at].draws = draws[turn]
  }
}

spec fn are_weighed(portions: [Portion], draws: [List<Draw>]) -> Bool {
  draws.size == portions.size and every at, portion in portions {
    hold(draws[at], portion) and every each in draws[at] { each.purity >= portion.min_purity }
  }
}

spec fn are_unused(supplies: [Supply]) -> Bool {
  every supply in supplies { supply.used == 0 }
}

spec fn Draw.is_from(self, supplies: [Supply]) -> Bool {
  any supply in supplies {
    supply.product.sku == @sku and supply.product.purity == @purity
  }
}

// The draws are from these supplies, and are all that's used of them.
spec fn account_for(draws: [List<Draw>], supplies: [Supply]) -> Bool {
  every weighed in draws {
    every each in weighed { each.is_from(supplies) }
  }
    and every sku: Text {
      mass_used(supplies, sku) == draws.sum(each => mass_drawn(each, sku))
    }
}

// Takes all of a material's portions out of its supplies, and returns each one's draws.
fn weigh(edit supplies: List<Supply>, portions: [Portion]) -> List<List<Draw>> {
  proved require are_strictest_first(portions)
  proved require are_unused(supplies)
  claim if fails refusal { blamed_by(refusal) is none }
  claim if succeeds {
    are_weighed(portions, result) and account_for(result, supplies)
  }

  claim if succeeds { are_same_stock(supplies, old supplies) }

  claim if succeeds { has_no_spare(supplies, order_of(supplies), portions) }

  first_draws = weigh_ordering_as_needed(edit supplies, portions)

  // A bottle that a later portion ordered can leave an earlier one spare.
  shares = share_without_spares(supplies, portions) else return first_draws
  spec ordered = supplies
  for edit supply in supplies { supply.used = 0 }
  var draws = List<List<Draw>>()
  for turn, portion in portions {
    invariant are_weighed(portions[..turn], draws)

    invariant every at, supply in supplies { supply.used.units == mass_taken(shares[..turn], at) }

    draws.push(draw(edit supplies, portion, masses_of(shares[turn], supplies, portion)))
  }

  proof spares_ignore_use(supplies, ordered, order_of(supplies), portions)
  prove order_of(supplies) == order_for(ordered, shares)

  draws
}

fn weigh_ordering_as_needed(edit supplies: List<Supply>, portions: [Portion]) -> List<List<Draw>> {
  proved require are_unused(supplies)
  claim if fails refusal { blamed_by(refusal) is none }
  claim if succeeds {
    are_weighed(portions, result) and account_for(result, supplies)
  }

  claim if succeeds { are_same_stock(supplies, old supplies) }

  var draws = List<List<Draw>>()
  var later: Grams = 0  // what's still to be weighed at this portion's purity
  for turn, portion in portions {
    if turn == 0 or portions[turn - 1].min_purity != portion.min_purity {
      later = mass_of_first_purity(portions[turn..])
    }

    later -= portion.mass
    draws.push(draw(edit supplies, portion, pick(supplies, portion, later)))
  }

  draws
}

// Adds up the leading portions that require the same purity.
fn mass_of_first_purity(portions: [Portion]) -> Grams {
  var total: Grams = 0
  for portion in portions {
    if portion.min_purity != portions[0].min_purity { break }
    total = add_grams(total, portion.mass, portion.name)
  }

  total
}

// Returns a material's products of at least this purity, cheapest first. The others are left out
// before they're converted, so that one that can't be used can't have the batch refused either.
fn Catalog.supplies(self, material: Str, min_purity: Purity) -> List<Supply> {
  claim if succeeds {
    are_unused(result) and result.all_distinct(supply => supply.product.sku)
  }

  claim if succeeds {
    every supply in result {
      @products.has(supply.product)
        and supply.product.material == material
        and @by_material.get(material) is some(listing)
        and supply.is_of(listing.material)
    }
  }

  claim if fails refusal { @is_blamed_rightly(refusal) }
  claim if succeeds { can_convert(@products, @materials, material, min_purity) }

  claim if succeeds and @by_material.get(material) is some(listing) {
    every purity: Purity {
      if purity >= min_purity {
        pure_shelf(result, purity) == pure_on_shelf(@products, listing.material, purity)
      }
    }
  }

  listing = @by_material.get(material) else return []
  products = listing.products.filter(product => product.purity >= min_purity)
  var supplies = List<Supply>()
  for position, product in products {
    invariant supplies.size == position
    invariant every each in products[..position] {
      every gap: Conversion {
        if listing.material.lacks(gap) { not each.converts(gap) }
      }
    }

    invariant every at, supply in supplies {
      supply.product == products[at] and supply.is_of(listing.material) and supply.used == 0
    }

    supplies.push(Supply(product, listing.material, position))
  }

  prove supplies.map(supply => supply.product) == products
  prove products.all_distinct(product => product.sku)
  prove supplies.all_distinct(supply => supply.product.sku)
  prove every purity: Purity {
    if purity >= min_purity {
      pure_shelf(supplies, purity) == pure_on_shelf(@products, listing.material, purity)
    }
  } by {
    shelf_is_listed(supplies, @products, listing.material, min_purity, purity)
  }

  supplies.sorted_by(price_of_pure_mass)
}

// This ranks the rows and the first choice of products. It can split a tie that's exact in
// `Supply.is_cheaper_than`, so swapping one for the other would change some orders.
fn price_of_pure_mass(supply: Supply) -> F64 {
  F64(supply.product.price) / (F64(supply.bottle) * F64(supply.product.purity))
}

// Takes a portion out of the supplies, with a mass from each.
fn draw(edit supplies: List<Supply>, portion: Portion, masses: [Grams]) -> List<Draw> {
  proved require is_taken_purely(supplies, portion, masses)

  claim if fails { fails Refusal.too_large(_) }
  claim if succeeds {
    every each in result { each.purity >= portion.min_purity }
  }

  claim if succeeds {
    every each in result { each.is_from(supplies) }
  }

  claim if succeeds {
    every sku: Text {
      mass_used(supplies, sku) == mass_used(old supplies, sku) + mass_drawn(result, sku)
    }
  }

  claim if succeeds {
    every at, supply in supplies { supply.used == (old supplies)[at].used + masses[at] }
  }

  claim if succeeds { pure_mass(result) == pure_part(old supplies, masses) }

  // A product that's less pure than the portion requires isn't charged for it.
  claim supplies.size == (old supplies).size
  claim every at in 0..supplies.size {
    if supplies[at].product.purity < portion.min_purity { supplies[at] == (old supplies)[at] }
  }

  claim are_same_stock(supplies, old supplies)

  var draws = List<Draw>()
  for at, mass in masses {
    invariant pure_mass(draws) == pure_part(old supplies, masses[..at])
    invariant are_same_stock(supplies, old supplies)
    invariant every each in draws { each.is_from(old supplies) }
    invariant every sku: Text {
      mass_used(supplies, sku) == mass_used(old supplies, sku) + mass_drawn(draws, sku)
    }

    if mass == 0 { continue }
    edit supply = supplies[at]
    supply.used = add_grams(supply.used, mass, portion.name)
    draws.push(Draw { sku: supply.product.sku, purity: supply.product.purity, mass })
  }

  draws
}
