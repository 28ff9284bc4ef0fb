// Decides which of a material's products one portion is weighed from.
import ./mass { add_grams, grams }
import ./recipes { Portion }
import ./refusal { Refusal }
import ./supplies { Supply }
import ./units { Grams, Purity, hundred_percent }

// Returns the mass to take from each supply, so that the pure parts add up to the portion.
//
// What's spare is used first, in the order of `supplies`. The rest comes from the product that's
// cheapest to order for both it and `later`, the pure mass that other portions will go on to need.
pub fn pick(supplies: [Supply], portion: Portion, later: Grams) -> List<Grams> {
  claim if succeeds { result.size == supplies.size }
  claim if succeeds {
    every at in 0..supplies.size {
      if result[at] > 0 { supplies[at].product.purity >= portion.min_purity }
    }
  }

  // A pure mass is counted in micrograms times a Purity's units, so that it's never rounded.
  var missing = i128(portion.mass.units) * hundred_percent
  var masses = List<Grams>()
  for supply in supplies {
    purity = supply.product.purity
    is_wanted = missing > 0 and purity >= portion.min_purity
    mass: Grams = if is_wanted {
      min(supply.spare(), mass_holding(missing, purity, portion.name))
    } else {
      0
    }

    masses.push(mass)
    missing -= i128(mass.units) * purity.units
  }

  if missing > 0 {
    at = cheapest_to_order(supplies, portion, missing + i128(later.units) * hundred_percent)
    rest = mass_holding(missing, supplies[at].product.purity, portion.name)
    masses[at] = add_grams(masses[at], rest, portion.name)
  }

  masses
}

// Returns the least mass of this purity that holds `pure`.
fn mass_holding(pure: i128, purity: Purity, name: Str) -> Grams {
  require pure > 0

  grams(pure.div_round(purity.units, :ceiling) else never, name)
}

// Returns the position of the supply whose new bottles hold `pure` for the least money. The earlier
// one wins a tie.
fn cheapest_to_order(supplies: [Supply], portion: Portion, pure: i128) -> Int {
  require pure > 0

  var best: (Int, i128)? = none
  for at, supply in supplies {
    if supply.product.purity < portion.min_purity { continue }
    mass = mass_holding(pure, supply.product.purity, portion.name)
    cents = i128(mass.units.ceil_div(supply.bottle.units)) * supply.product.price.units
    if best is some((_, lowest)) and lowest <= cents { continue }
    best = (at, cents)
  }

  (at, _) = best else fail Refusal.not_pure_enough(portion.name, portion.min_purity)
  at
}
