// One product of the catalog: what a batch uses of it, what that costs, and what has to be ordered.
import json { Json }
import ./mass { Conversion, Substance, blamed_by, grams, mass_of, micrograms_in }
import ./money { money, pro_rata }
import ./refusal { Refusal }
import ./units { Amount, Grams, Money, Purity }

// One grade of a material, in one size of bottle.
pub data Product {
  sku: Text,
  material: Text,
  purity: Purity,
  bottle: Amount,
  price: Money,  // of one bottle
  on_hand: Amount = Amount { value: 0, unit: :gram },
  use_first: Bool = false,  // What's on hand is weighed before any unmarked stock or new bottle.
}

pub Product is Json

internal spec fn Product.converts(self, conversion: Conversion) -> Bool {
  conversion.name == @material
    and (conversion.measure == @bottle.unit.measure or conversion.measure == @on_hand.unit.measure)
}

pub type BottleMass = Grams where it > 0

// A product with its amounts as masses, and how much of it the batch has used so far.
pub data Supply {
  product: Product,
  position: Int,  // This is higher for a product that's later in the catalog.
  bottle: BottleMass,
  on_hand: Grams,
  used: Grams = 0,
}

// The supply's masses are its product's amounts of this material.
pub spec fn Supply.is_of(self, material: Substance) -> Bool {
  @bottle.units == micrograms_in(@product.bottle, material)
    and @on_hand.units == micrograms_in(@product.on_hand, material)
}

pub fn Supply.new(product: Product, material: Substance, position: Int = 0) -> Supply {
  claim if succeeds {
    result.product == product and result.is_of(material) and result.used == 0
  }

  claim if succeeds {
    every gap: Conversion {
      if material.lacks(gap) { not product.converts(gap) }
    }
  }

  claim if fails refusal and blamed_by(refusal) is some(gap) and material.name == product.material {
    material.lacks(gap) and product.converts(gap)
  }

  bottle = BottleMass.of(mass_of(product.bottle, material)) else fail Refusal.too_small(product.sku)
  Supply { product, position, bottle, on_hand: mass_of(product.on_hand, material) }
}

// They differ only in how much is used.
pub spec fn are_same_stock(a: [Supply], b: [Supply]) -> Bool {
  a.size == b.size and every at, supply in a { supply == Supply { ..b[at], used: supply.used } }
}

// A price for a pure gram, times the pure mass of both bottles, so that nothing is divided.
spec fn Supply.price_against(self, other: Supply) -> Int {
  @product.price.units * other.bottle.units * other.product.purity.units
}

// The cheapest for a pure gram come first, and at equal prices those that are earlier in the
// catalog.
pub spec fn are_ranked(supplies: [Supply]) -> Bool {
  every at, later in supplies {
    every earlier in supplies[..at] {
      earlier.price_against(later) < later.price_against(earlier)
        or earlier.price_against(later) == later.price_against(earlier)
          and earlier.position < later.position
    }
  }
}

// Sorts supplies that are in the catalog's order.
pub fn rank(edit supplies: List<Supply>) {
  proved require every at, supply in supplies { supply.position == at }
  claim is_permutation(supplies, old supplies) and are_ranked(supplies)

  prove every a in supplies {
    every b in supplies {
      every c in supplies {
        not a.is_cheaper_than(c) or a.is_cheaper_than(b) or b.is_cheaper_than(c)
      }
    }
  } by {
    prices_are_in_order(a, b, c)
  }

  // The sort is stable, so equal prices stay in the catalog's order.
  supplies.sort_with((a, b) => a.is_cheaper_than(b))
}

// Compares the prices of a pure gram exactly, so that equal ones tie. The ranking and the search
// for the cheapest order both ask here, so they can't disagree.
pub fn Supply.is_cheaper_than(self, other: Supply) -> Bool {
  claim result == (@price_against(other) < other.price_against(self))

  own = i128(@product.price.units) * other.bottle.units
  others = i128(other.product.price.units) * @bottle.units
  (purity, other_purity) = (@product.purity.units, other.product.purity.units)

  // Either side could overflow if it were multiplied by its purity, so one is scaled down instead.
  if other_purity <= purity {
    (own.mul_div(other_purity, purity, :floor) else never) < others
  } else {
    own < (others.mul_div(purity, other_purity, :ceiling) else never)
  }
}

// If a is cheaper than c, then any b is dearer than a or cheaper than c, as sorting requires.
proof fn prices_are_in_order(a: Supply, b: Supply, c: Supply) {
  claim if a.price_against(c) < c.price_against(a) {
    a.price_against(b) < b.price_against(a) or b.price_against(c) < c.price_against(b)
  }

  fractions_are_in_order(
    a.product.price.units,
    a.bottle.units * a.product.purity.units,
    b.product.price.units,
    b.bottle.units * b.product.purity.units,
    c.product.price.units,
    c.bottle.units * c.product.purity.units,
  )
}

proof fn fractions_are_in_order(a: Int, x: Int, b: Int, y: Int, c: Int, z: Int) {
  require x > 0, y > 0, z > 0
  claim if a * z < c * x { a * y < b * x or b * z < c * y }
}

spec fn is_covered(supply: Supply, bottles: Int) -> Bool {
  supply.on_hand.units + bottles * supply.bottle.units >= supply.used.units
}

// The micrograms on the shelf and in this many new bottles.
pub spec fn Supply.stock_with(self, bottles: Int) -> Int {
  @on_hand.units + bottles * @bottle.units
}

pub spec fn Supply.bottles_for(self, used: Int) -> Int {
  opaque

  claim result >= 0 and @stock_with(result) >= used
  claim result == 0 or @stock_with(result - 1) < used

  if used <= @on_hand.units { 0 } else { (used - @on_hand.units).ceil_div(@bottle.units) }
}

pub fn Supply.bottles_to_order(self) -> Int {
  claim result == @bottles_for(@used.units)
  claim result >= 0 and is_covered(self, result)
  claim result == 0 or not is_covered(self, result - 1)

  if @used <= @on_hand { 0 } else { (@used - @on_hand).units.ceil_div(@bottle.units) }
}

// Returns what's left on the shelf if that's to be used first, and otherwise nothing.
pub fn Supply.marked_left(self) -> Grams {
  if @product.use_first and @used < @on_hand { @on_hand - @used } else { 0 }
}

// No marked stock of this purity or more is left on the shelf.
pub spec fn has_no_marked_left(supplies: [Supply], min_purity: Purity) -> Bool {
  every supply in supplies {
    if supply.product.use_first and supply.product.purity >= min_purity {
      supply.used >= supply.on_hand
    }
  }
}

// Returns what's left on the shelf and in the bottles that already have to be ordered.
pub fn Supply.left_over(self) -> Grams {
  in_bottles = i128(@bottles_to_order()) * @bottle.units
  grams(in_bottles + @on_hand.units - @used.units, @product.sku)
}

// What a batch uses and orders of one product.
pub data Usage {
  sku: Text,
  material: Text,
  purity: Purity,
  bottle: Grams,
  price: Money,
  on_hand: Grams,
  used: Grams,
  consumed_cost: Money,
  bottles_to_order: Int,
  order_cost: Money,
}

// The order covers the shortfall, and one bottle fewer wouldn't.
pub spec fn is_ordered_right(usage: Usage) -> Bool {
  stocked = usage.on_hand.units + usage.bottles_to_order * usage.bottle.units
  usage.bottles_to_order >= 0
    and stocked >= usage.used.units
    and (usage.bottles_to_order == 0 or stocked - usage.bottle.units < usage.used.units)
    and usage.order_cost.units == usage.bottles_to_order * usage.price.units
}

// The project pays for the part of a bottle that it uses, to within half a cent.
pub spec fn is_charged_right(usage: Usage) -> Bool {
  error = usage.consumed_cost.units * usage.bottle.units - usage.price.units * usage.used.units
  0 - usage.bottle.units < 2 * error <= usage.bottle.units
}

// The usage has the catalog's figures for this product.
internal spec fn Usage.is_of(self, product: Product, material: Substance) -> Bool {
  @sku == product.sku
    and @material == product.material
    and @material == material.name
    and @purity == product.purity
    and @price == product.price
    and @bottle.units == micrograms_in(product.bottle, material)
    and @on_hand.units == micrograms_in(product.on_hand, material)
}

pub fn Supply.usage(self) -> Usage {
  claim if succeeds { is_ordered_right(result) and is_charged_right(result) }
  claim if succeeds {
    result.used == @used
      and result.on_hand == @on_hand
      and result.bottle == @bottle
      and result.price == @product.price
      and result.bottles_to_order == @bottles_for(@used.units)
      and result.sku == @product.sku
      and result.material == @product.material
      and result.purity == @product.purity
  }

  Product { sku, material, purity, price, .. } = @product
  bottles_to_order = @bottles_to_order()
  Usage {
    sku,
    material,
    purity,
    bottle: @bottle,
    price,
    on_hand: @on_hand,
    used: @used,
    consumed_cost: pro_rata(price, @used.units, @bottle.units, sku),
    bottles_to_order,
    order_cost: money(i128(price.units) * bottles_to_order, sku),
  }
}
