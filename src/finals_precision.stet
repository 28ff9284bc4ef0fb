// Exact fractions can get as long as those of all a recipe's stocks together, which soon takes
// minutes. So they're cut short, and this counts how many of their binary places are still right.
// If that's too few for a top-up, the finals are worked out again with twice as many.
part of finals

// The binary places that fractions are cut to at the first try.
const first_cut = 256

// The binary places of a top-up's fraction that have to be right. A mass has up to 63 bits, and the
// rest allow for the small errors of many cuts to add up.
const places_needed = 160

// Finals that figures of this many places don't settle are taken to have no one answer. If that's
// so, no number of places would settle them, short of the exact fractions.
const places_of_a_tie = 3500

type Precision {
  bits: Size,                            // the binary places that a long fraction is cut to
  right_places: Map<Text, Int> = Map(),  // for each recipe whose composition isn't exact
}

// A recipe starts with as many right places as the least exact of its ingredients.
fn Precision.inherit(edit self, recipe: Recipe) {
  fewest = recipe.ingredient_names().filter_map(name => @right_places.get(name)).min() else return
  @right_places[recipe.name] = fewest
}

// Takes off the right places that a recipe loses by solving for its goals. Returns false if it has
// too few to settle them.
fn Precision.spend_on(edit self, goals: [Goal], recipe: Recipe) -> Bool {
  claim if fails refusal { blamed_by(refusal) is none }

  edit right_places = @right_places.get(recipe.name) else return true
  if places_lost(goals) is some(lost) and right_places - lost >= places_needed {
    // A neat top-up takes away its material's error, and the others only grow by as much in all. So
    // the composition only loses those places if a top-up is poured as a mixture.
    if not goals.all(goal => goal.strength == Fraction(1)) { right_places -= lost }
    return true
  }

  if right_places >= places_of_a_tie { fail unreachable(recipe) }
  false
}

// Returns how many fewer right places the top-ups have than the figures that they're solved from.
// It's none if they have no right places at all.
fn places_lost(goals: [Goal]) -> Int? {
  slope = slope_of(goals)
  if slope.sign() == 0 { return none }

  // Solving divides an error by a strength and by the slope, and adds up under eight such terms.
  weakest = goals.map(goal => goal.strength.leading_places()).max() else 0
  weakest + slope.leading_places() + 3
}

// Cuts the long fractions of this recipe's composition short.
fn Precision.cut(edit self, recipe: Str, edit composition: Composition) {
  // Rounding away from 0 keeps even a trace of a material, which a `from` is refused for.
  for _, edit fraction in composition {
    if fraction.cut_to(@bits, :up) and not @right_places.has(recipe) {
      @right_places[recipe] = @bits
    }
  }
}
