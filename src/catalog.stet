// Shares the shelf and the catalog among all the portions of a batch.
part catalog_proofs

import ./draws {
  Draw, are_unused, are_weighed, hold, mass_drawn, mass_used, put_marked_first, weigh,
}
import ./mass { Conversion, Substance, blamed_by, micrograms_in }
import ./recipes { Portion }
import ./refusal { Refusal }
import ./sharing { are_strictest_first, pure_needed, pure_within }
import ./spares { each_bottle_is_needed, pure_order, pure_shelf }
import ./supplies { Product, Supply, Usage, are_ranked, is_charged_right, is_ordered_right, rank }
import ./units { Purity }

pub type Catalog {
  by_material: Map<Text, Listing>,
  pub readonly materials: ProofOnly<List<Substance>>,
  pub readonly products: ProofOnly<List<Product>>,
}
  claim @products.all_distinct(product => product.sku)
  claim every material in @materials { @by_material.get(material.name)?.material == material }
  claim every product in @products { @by_material.has(product.material) }
  claim every name, listing in @by_material {
    listing.material.name == name
      and @materials.has(listing.material)
      and listing.products == @products.filter(product => product.material == name)
  }

type Listing { material: Substance, products: List<Product> }

pub fn Catalog.new(materials: [Substance], products: [Product]) -> Catalog {
  proved require materials.all_distinct(material => material.name)
  claim if fails refusal { blamed_by(refusal) is none }
  claim if succeeds {
    result.materials == materials and result.products == products
  }

  var by_material =
    Map.of(materials, material => (material.name, Listing { material, products: [] }))
  var skus = Set<Text>()
  for done, product in products {
    invariant every material in materials { by_material.get(material.name)?.material == material }
    invariant products[..done].all_distinct(each => each.sku)
    invariant every each in products[..done] {
      skus.has(each.sku) and by_material.has(each.material)
    }

    invariant every name, listing in by_material {
      listing.material.name == name
        and materials.has(listing.material)
        and listing.products == products[..done].filter(each => each.material == name)
    }

    if skus.has(product.sku) { fail Refusal.duplicate_sku(product.sku) }
    skus.add(product.sku)

    // Skipping a misspelled material would hide its stock, and order more of it.
    edit listing = by_material.get(product.material)
      else fail Refusal.unknown_material(product.sku, product.material)
    listing.products.push(product)
  }

  Catalog { by_material, materials: proof_only(materials), products: proof_only(products) }
}

// A portion, and the mix that it's for. It's met by a Weighing if it's of a material, and by a Pour
// if it's of a stock solution.
pub data Need { mix: Text, portion: Portion }

// How a need for a material is met. It has several draws if one product runs out.
pub data Weighing { mix: Text, portion: Portion, draws: List<Draw> }

pub spec fn is_pure_enough(weighing: Weighing) -> Bool {
  every each in weighing.draws { each.purity >= weighing.portion.min_purity }
}

pub spec fn is_listed(usage: Usage, products: [Product], materials: [Substance]) -> Bool {
  any product in products {
    any material in materials { usage.is_of(product, material) }
  }
}

pub spec fn mass_weighed(weighings: [Weighing], sku: Str) -> Int {
  weighings.sum(weighing => mass_drawn(weighing.draws, sku))
}

pub spec fn mass_charged(usages: [Usage], sku: Str) -> Int {
  usages.sum(usage => if usage.sku == sku { usage.used.units } else { 0 })
}

// No product that's pure enough needs a property that the material lacks.
pub spec fn can_convert(
  products: [Product],
  materials: [Substance],
  name: Str,
  min_purity: Purity,
) -> Bool {
  every product in products {
    every material in materials {
      every gap: Conversion {
        if product.material == name and product.purity >= min_purity and material.lacks(gap) {
          not product.converts(gap)
        }
      }
    }
  }
}

spec fn Catalog.is_blamed_rightly(self, refusal: Refusal) -> Bool {
  if blamed_by(refusal) is some(gap) {
    any material in @materials { material.lacks(gap) }
      and any product in @products { product.converts(gap) }
  }
}

spec fn pure_on_shelf(products: [Product], material: Substance, min_purity: Purity) -> Int {
  products
    .filter(product => product.material == material.name)
    .sum(
      product => pure_within(micrograms_in(product.on_hand, material), product.purity, min_purity)
    )
}

spec fn pure_on_order(usages: [Usage], min_purity: Purity) -> Int {
  usages.sum(
    usage => pure_within(usage.bottles_to_order * usage.bottle.units, usage.purity, min_purity)
  )
}

// Without one of this usage's bottles, the shelf and the order have too little at some purity that
// the bottle meets. The usages and the portions are those of one material.
spec fn is_bottle_needed(
  usage: Usage,
  products: [Product],
  material: Substance,
  usages: [Usage],
  portions: [Portion],
) -> Bool {
  opaque

  any portion in portions {
    portion.min_purity <= usage.purity
      and pure_on_shelf(products, material, portion.min_purity)
          + pure_on_order(usages, portion.min_purity)
          - pure_within(usage.bottle.units, usage.purity, portion.min_purity)
        < pure_needed(portions, portion.min_purity)
  }
}

spec fn portions_of(needs: [Need], material: Str) -> [Portion] {
  needs.map(need => need.portion).filter(portion => portion.name == material)
}

pub spec fn has_no_spare_bottle(
  usages: [Usage],
  needs: [Need],
  products: [Product],
  materials: [Substance],
) -> Bool {
  every usage in usages {
    every material in materials {
      if usage.material == material.name and usage.bottles_to_order > 0 {
        is_bottle_needed(
          usage,
          products,
          material,
          usages.filter(each => each.material == material.name),
          portions_of(needs, material.name),
        )
      }
    }
  }
}

// The draw is of a marked product, and none of that is ordered.
spec fn is_marked_stock(draw: Draw, usages: [Usage], products: [Product]) -> Bool {
  any product in products { product.sku == draw.sku and product.use_first }
    and any usage in usages { usage.sku == draw.sku and usage.bottles_to_order == 0 }
}

spec fn is_shelf_emptied(product: Product, usages: [Usage], materials: [Substance]) -> Bool {
  any material in materials {
    material.name == product.material and micrograms_in(product.on_hand, material) == 0
  } or any usage in usages { usage.sku == product.sku and usage.used >= usage.on_hand }
}

// The draws are of marked stock alone, or else the batch leaves none that's pure enough for them.
spec fn wastes_no_marked_stock(
  draws: [Draw],
  material: Str,
  min_purity: Purity,
  usages: [Usage],
  products: [Product],
  materials: [Substance],
) -> Bool {
  every draw in draws { is_marked_stock(draw, usages, products) } or every product in products {
    if product.use_first and product.material == material and product.purity >= min_purity {
      is_shelf_emptied(product, usages, materials)
    }
  }
}

pub spec fn uses_marked_first(
  weighing: Weighing,
  usages: [Usage],
  products: [Product],
  materials: [Substance],
) -> Bool {
  Portion { name, min_purity, .. } = weighing.portion
  wastes_no_marked_stock(weighing.draws, name, min_purity, usages, products, materials)
}

// The weighings are in the order of their needs, and each product that's used has a usage.
pub data Sourcing { weighings: List<Weighing>, usages: List<Usage> }

// Meets needs that are all for materials.
pub fn Catalog.source(self, needs: [Need]) -> Sourcing {
  claim if succeeds {
    result.weighings.size == needs.size and every at, weighing in result.weighings {
      weighing.mix == needs[at].mix
        and weighing.portion == needs[at].portion
        and hold(weighing.draws, weighing.portion)
    }
  }

  claim if succeeds {
    every weighing in result.weighings { is_pure_enough(weighing) }
  }

  claim if succeeds {
    every usage in result.usages { is_ordered_right(usage) and is_charged_right(usage) }
  }

  claim if succeeds {
    every weighing in result.weighings {
      every each in weighing.draws { each.is_among(@products, weighing.portion.name) }
    }
  }

  claim if succeeds {
    every usage in result.usages { is_listed(usage, @products, @materials) }
  }

  claim if succeeds { result.usages.all_distinct(usage => usage.sku) }
  claim if succeeds {
    every sku: Text {
      mass_charged(result.usages, sku) == mass_weighed(result.weighings, sku)
    }
  }

  claim if fails refusal { @is_blamed_rightly(refusal) }
  claim if succeeds {
    every need in needs {
      can_convert(@products, @materials, need.portion.name, need.portion.min_purity)
    }
  }

  claim if succeeds {
    has_no_spare_bottle(result.usages, needs, @products, @materials)
  }

  claim if succeeds {
    every weighing in result.weighings {
      uses_marked_first(weighing, result.usages, @products, @materials)
    }
  }

  var weighings = needs.map(need => Weighing { mix: need.mix, portion: need.portion, draws: [] })
  var usages = List<Usage>()
  positions = positions_by_material(needs)
  for material, of_material in positions {
    invariant weighings.size == needs.size and every at, weighing in weighings {
      weighing.mix == needs[at].mix
        and weighing.portion == needs[at].portion
        and is_pure_enough(weighing)
        and (_rest.has(weighing.portion.name) or hold(weighing.draws, weighing.portion))
    }

    invariant every weighing in weighings {
      if _rest.has(weighing.portion.name) { weighing.draws.is_empty() }
    }

    invariant every weighing in weighings {
      every each in weighing.draws { each.is_among(@products, weighing.portion.name) }
    }

    invariant every usage in usages {
      is_listed(usage, @products, @materials) and not _rest.has(usage.material)
    }

    invariant usages.all_distinct(usage => usage.sku)
    invariant every sku: Text { mass_charged(usages, sku) == mass_weighed(weighings, sku) }

    invariant every need in needs {
      _rest.has(need.portion.name)
        or can_convert(@products, @materials, need.portion.name, need.portion.min_purity)
    }

    invariant has_no_spare_bottle(usages, needs, @products, @materials)
    invariant every weighing in weighings {
      uses_marked_first(weighing, usages, @products, @materials)
    }

    // The strictest needs go first, so that a lax one can't take the only stock that suits them.
    in_turn = of_material.sorted_by(at => -needs[at].portion.min_purity)
    proof permutation_distinct(in_turn, of_material, at => at)
    portions = in_turn.map(at => needs[at].portion)
    (draws, of_this) = @source_material(material, portions)
    proof {
      prove of_material == positions_of(needs, needs.size, material)
      turns_give_portions(needs, material, in_turn)
      prove portions == portions_at(needs, in_turn)
      another_material_has_no_spare(
        usages, of_this, needs, material, portions, @products, @materials,
      )
    }

    spec before = weighings
    hand_out(edit weighings, in_turn, draws)
    prove every at, weighing in weighings {
      uses_marked_first(weighing, usages + of_this, @products, @materials)
    } by {
      more_usages_waste_nothing(weighing, usages, of_this, @products, @materials)
      prove uses_marked_first(before[at], usages, @products, @materials)
      prove if in_turn.has(at) { uses_marked_first(weighing, of_this, @products, @materials) }
    }

    usages.append(of_this)
  }

  Sourcing { weighings, usages }
}

// Returns the draws for each of one material's portions, and its usages.
fn Catalog.source_material(
  self,
  material: Str,
  portions: [Portion],
) -> (List<List<Draw>>, List<Usage>) {
  proved require are_strictest_first(portions)
  claim if succeeds { are_weighed(portions, result.0) }
  claim if succeeds {
    every draws in result.0 {
      every each in draws { each.is_among(@products, material) }
    }
  }

  claim if succeeds {
    every usage in result.1 {
      usage.material == material
        and is_listed(usage, @products, @materials)
        and is_ordered_right(usage)
        and is_charged_right(usage)
    }
  }

  claim if succeeds { result.1.all_distinct(usage => usage.sku) }
  claim if succeeds {
    every sku: Text {
      mass_charged(result.1, sku) == result.0.sum(draws => mass_drawn(draws, sku))
    }
  }

  claim if fails refusal { @is_blamed_rightly(refusal) }
  claim if succeeds {
    every portion in portions {
      can_convert(@products, @materials, material, portion.min_purity)
    }
  }

  claim if succeeds {
    are_bottles_needed(result.1, material, portions, @products, @materials)
  }

  claim if succeeds {
    every at, portion in portions {
      wastes_no_marked_stock(
        result.0[at],
        material,
        portion.min_purity,
        result.1,
        @products,
        @materials,
      )
    }
  }

  var supplies = @supplies(material, portions[portions.size - 1].min_purity)
  spec unused = supplies
  draws = weigh(edit supplies, portions)
  prove every at, supply in supplies {
    supply.product == unused[at].product
      and @products.has(supply.product)
      and supply.product.material == material
      and @by_material.get(material) is some(listing)
      and supply.is_of(listing.material)
  }

  usages = usages_of(supplies)
  proof each_bottle_is_needed(supplies, portions)
  prove every portion in portions { portion.min_purity >= portions[portions.size - 1].min_purity }
  prove every portion in portions {
    pure_shelf(supplies, portion.min_purity) == pure_shelf(unused, portion.min_purity)
  }

  (draws, usages)
}

spec fn is_usage_of(usage: Usage, supply: Supply) -> Bool {
  usage.sku == supply.product.sku
    and usage.used == supply.used
    and usage.on_hand == supply.on_hand
    and usage.bottles_to_order == supply.bottles_for(supply.used.units)
}

fn usages_of(supplies: [Supply]) -> List<Usage> {
  proved require supplies.all_distinct(supply => supply.product.sku)
  claim if fails refusal { blamed_by(refusal) is none }
  claim if succeeds { result.all_distinct(usage => usage.sku) }
  claim if succeeds {
    every usage in result {
      any supply in supplies { supply.usage() returns own and own == usage }
    }
  }

  claim if succeeds {
    every supply in supplies {
      if supply.used > 0 {
        any usage in result { is_usage_of(usage, supply) }
      }
    }
  }

  claim if succeeds {
    every sku: Text { mass_charged(result, sku) == mass_used(supplies, sku) }
  }

  claim if succeeds {
    every purity: Purity {
      pure_on_order(result, purity) == pure_order(supplies, purity)
    }
  }

  var usages = List<Usage>()
  for done, supply in supplies {
    invariant every sku: Text {
      mass_charged(usages, sku) == mass_used(supplies[..done], sku)
    }

    if supply.used > 0 { usages.push(supply.usage()) }
  }

  usages
}

fn positions_by_material(needs: [Need]) -> Map<Text, List<Int>> {
  claim every need in needs { result.has(need.portion.name) }
  claim every _, positions in result { positions.all_distinct(at => at) }
  claim every material, positions in result {
    positions == range_list(0, needs.size).filter(at => needs[at].portion.name == material)
  }

  positions = List.filled_by(needs.size, at => at)
  prove positions == range_list(0, needs.size)
  positions.group_by(at => needs[at].portion.name)
}

// Gives the weighing at each of the positions its draws.
fn hand_out(edit weighings: List<Weighing>, positions: [Int], draws: [List<Draw>]) {
  proved require draws.size == positions.size and positions.all_distinct(at => at)
  proved require every at in positions {
    0 <= at < weighings.size and weighings[at].draws.is_empty()
  }

  claim weighings.size == (old weighings).size
  claim every turn, at in positions {
    weighings[at] == Weighing { ..(old weighings)[at], draws: draws[turn] }
  }

  claim every at, weighing in weighings { positions.has(at) or weighing == (old weighings)[at] }

  claim every sku: Text {
    mass_weighed(weighings, sku)
      == mass_weighed(old weighings, sku) + draws.sum(each => mass_drawn(each, sku))
  }

  for turn, at in positions {
    invariant every each, weighing in weighings {
      positions[..turn].has(each) or weighing == (old weighings)[each]
    }

    weighings[at].draws = draws[turn]
  }
}

// Returns a material's products of at least this purity, in the order that weighing, ordering and
// the rows all prefer them. The others are left out before they're converted, so that one that
// can't be used can't have the batch refused either.
fn Catalog.supplies(self, material: Str, min_purity: Purity) -> List<Supply> {
  claim if succeeds {
    are_unused(result) and result.all_distinct(supply => supply.product.sku)
  }

  claim if succeeds {
    every supply in result {
      @products.has(supply.product)
        and supply.product.material == material
        and @by_material.get(material) is some(listing)
        and supply.is_of(listing.material)
    }
  }

  claim if fails refusal { @is_blamed_rightly(refusal) }
  claim if succeeds { can_convert(@products, @materials, material, min_purity) }

  claim if succeeds {
    every product in @products {
      if product.material == material and product.purity >= min_purity {
        any supply in result { supply.product == product }
      }
    }
  }

  // They're ranked by price and then by position, which follows the catalog.
  claim if succeeds { are_ranked(result) }
  claim if succeeds {
    every supply in result {
      @products
          .filter(product => product.material == material)
          .filter(product => product.purity >= min_purity)
          .get(supply.position)
        == supply.product
    }
  }

  claim if succeeds and @by_material.get(material) is some(listing) {
    every purity: Purity {
      if purity >= min_purity {
        pure_shelf(result, purity) == pure_on_shelf(@products, listing.material, purity)
      }
    }
  }

  listing = @by_material.get(material) else return []
  products = listing.products.filter(product => product.purity >= min_purity)
  var supplies = List<Supply>()
  for position, product in products {
    invariant supplies.size == position
    invariant every each in products[..position] {
      every gap: Conversion {
        if listing.material.lacks(gap) { not each.converts(gap) }
      }
    }

    invariant every at, supply in supplies {
      supply.product == products[at]
        and supply.position == at
        and supply.is_of(listing.material)
        and supply.used == 0
    }

    supplies.push(Supply(product, listing.material, position))
  }

  prove supplies.map(supply => supply.product) == products
  prove products.all_distinct(product => product.sku)
  prove supplies.all_distinct(supply => supply.product.sku)
  prove every purity: Purity {
    if purity >= min_purity {
      pure_shelf(supplies, purity) == pure_on_shelf(@products, listing.material, purity)
    }
  } by {
    shelf_is_listed(supplies, @products, listing.material, min_purity, purity)
  }

  rank(edit supplies)
  supplies
}
