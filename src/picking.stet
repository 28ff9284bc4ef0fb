// Decides which of a material's products one portion is weighed from.
import ./mass { add_grams, grams }
import ./recipes { Portion }
import ./refusal { Refusal }
import ./supplies { Supply }
import ./units { Grams, Purity, hundred_percent }

// There's a mass for each supply, and none is taken from one that's too impure for the portion.
pub spec fn is_taken_purely(supplies: [Supply], portion: Portion, masses: [Grams]) -> Bool {
  masses.size == supplies.size and every at in 0..supplies.size {
    if masses[at] > 0 { supplies[at].product.purity >= portion.min_purity }
  }
}

pub spec fn pure_part(supplies: [Supply], masses: [Grams]) -> Int {
  range_list(0, min(masses.size, supplies.size))
    .sum(at => masses[at].units * supplies[at].product.purity.units)
}

// The masses are marked stock alone, or else they take all of it that's pure enough.
pub spec fn is_marked_taken_first(supplies: [Supply], portion: Portion, masses: [Grams]) -> Bool {
  masses.size == supplies.size
    and (every at, supply in supplies { masses[at] <= supply.marked_left() }
      or every at, supply in supplies {
        if supply.product.purity >= portion.min_purity { masses[at] >= supply.marked_left() }
      })
}

// Returns the mass to take from each supply, so that the pure parts add up to the portion.
//
// Marked stock is used first, and then whatever else is left over, each in the order of `supplies`.
// The rest comes from the product that's cheapest to order for both it and `later`, the pure mass
// that other portions will need.
pub fn pick(supplies: [Supply], portion: Portion, later: Grams) -> List<Grams> {
  claim if succeeds { result.size == supplies.size }
  claim if succeeds {
    every at in 0..supplies.size {
      if result[at] > 0 { supplies[at].product.purity >= portion.min_purity }
    }
  }

  claim if succeeds { is_marked_taken_first(supplies, portion, result) }

  // A batch is only refused for its purity if nothing is pure enough.
  claim if fails Refusal.not_pure_enough(_, _) {
    every supply in supplies { supply.product.purity < portion.min_purity }
  }

  // The pure parts come to the portion, with less than a microgram over.
  claim if succeeds {
    0 <= pure_part(supplies, result) - portion.mass.units * hundred_percent < hundred_percent
  }

  // A pure mass is counted in micrograms times a Purity's units, so that it's never rounded.
  var missing = i128(portion.mass.units) * hundred_percent
  var masses = List<Grams>()
  for at, supply in supplies {
    invariant masses.size == at and missing > -hundred_percent
    invariant missing == portion.mass.units * hundred_percent - pure_part(supplies, masses)
    invariant every done in 0..at { masses[done] <= supplies[done].marked_left() }
    invariant every done in 0..at {
      if missing > 0 and supplies[done].product.purity >= portion.min_purity {
        masses[done] >= supplies[done].marked_left()
      }
    }

    purity = supply.product.purity
    is_wanted = supply.marked_left() > 0 and missing > 0 and purity >= portion.min_purity
    mass: Grams = if is_wanted {
      min(supply.marked_left(), mass_holding(missing, purity, portion.name))
    } else {
      0
    }

    masses.push(mass)
    missing -= i128(mass.units) * purity.units
  }

  // What's left over of a supply includes the marked stock that was just taken.
  for at, supply in supplies {
    invariant masses.size == supplies.size and missing > -hundred_percent
    invariant missing == portion.mass.units * hundred_percent - pure_part(supplies, masses)
    invariant (missing <= 0
        and every each in 0..supplies.size { masses[each] <= supplies[each].marked_left() })
      or every each in 0..supplies.size {
        if supplies[each].product.purity >= portion.min_purity {
          masses[each] >= supplies[each].marked_left()
        }
      }

    purity = supply.product.purity
    if missing <= 0 { break }
    if purity < portion.min_purity { continue }
    more: Grams = min(supply.left_over() - masses[at], mass_holding(missing, purity, portion.name))
    add_at(edit masses, at, more, supplies, portion.name)
    missing -= i128(more.units) * purity.units
  }

  if missing > 0 {
    at = cheapest_to_order(supplies, portion, missing + i128(later.units) * hundred_percent)
    rest = mass_holding(missing, supplies[at].product.purity, portion.name)
    add_at(edit masses, at, rest, supplies, portion.name)
  }

  masses
}

// Takes more from the supply at this position.
fn add_at(edit masses: List<Grams>, at: Int, more: Grams, supplies: [Supply], name: Str) {
  proved require 0 <= at < masses.size and masses.size == supplies.size
  claim if fails { fails Refusal.too_large(_) }
  claim if succeeds {
    masses == (old masses).with_item_at(at, (old masses)[at] + more)
  }

  claim if succeeds {
    pure_part(supplies, masses)
      == pure_part(supplies, old masses) + more.units * supplies[at].product.purity.units
  }

  masses[at] = add_grams(masses[at], more, name)
  proof sum_differs_at(
    range_list(0, supplies.size),
    at,
    i => masses[i].units * supplies[i].product.purity.units,
    i => (old masses)[i].units * supplies[i].product.purity.units,
  )
}

// Returns the least mass of this purity that holds `pure`.
fn mass_holding(pure: i128, purity: Purity, name: Str) -> Grams {
  require pure > 0

  grams(pure.div_round(purity.units, :ceiling) else never, name)
}

// Returns the position of the supply whose new bottles hold `pure` for the least money. A tie goes
// to the one that's earlier in `supplies`, which are ranked by their price for a pure gram.
fn cheapest_to_order(supplies: [Supply], portion: Portion, pure: i128) -> Int {
  require pure > 0
  claim if succeeds {
    0 <= result < supplies.size and supplies[result].product.purity >= portion.min_purity
  }

  claim if fails Refusal.not_pure_enough(_, _) {
    every supply in supplies { supply.product.purity < portion.min_purity }
  }

  var best: (Int, i128)? = none
  for at, supply in supplies {
    if supply.product.purity < portion.min_purity { continue }
    mass = mass_holding(pure, supply.product.purity, portion.name)
    cents = i128(mass.units.ceil_div(supply.bottle.units)) * supply.product.price.units
    if best is some((_, lowest)) and lowest <= cents { continue }
    best = (at, cents)
  }

  (at, _) = best else fail Refusal.not_pure_enough(portion.name, portion.min_purity)
  at
}
