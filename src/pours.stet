// Weighs each use of a stock solution up for the impurities that were weighed into that stock.
import ./catalog { Weighing }
import ./mass { grams }
import ./mixes { Cookbook, Mix }
import ./recipes { Portion }
import ./refusal { Refusal }
import ./units { Grams }

// The mass of a stock solution to put on the balance for one of a mix's portions.
pub data Pour { mix: Text, portion: Portion, mass: Grams }

// Returns a pour for each portion that's a stock solution. Each stock has to be ahead of its uses.
pub fn pours_for(mixes: [Mix], weighings: [Weighing], cookbook: Cookbook) -> List<Pour> {
  var totals = Map<Text, i128>()  // what's on each sheet, in micrograms
  for weighing in weighings {
    totals.get_or_insert(weighing.mix, 0) += weighing.draws.sum(draw => i128(draw.mass.units))
  }

  positions = Map.of_pairs(List.filled_by(mixes.size, at => (mixes[at].name, at)))
  var pours = List<Pour>()
  for mix in mixes {
    for portion in mix.portions {
      if not cookbook.is_recipe(portion.name) { continue }
      stock = mixes[positions[portion.name]]
      mass = weighed_up(portion, totals[stock.name], stock.demand.mass)
      pours.push(Pour { mix: mix.name, portion, mass })
      totals.get_or_insert(mix.name, 0) += mass.units
    }
  }

  pours
}

// This rounds down, so that all the uses of a stock never come to more than there is of it.
fn weighed_up(portion: Portion, total: i128, pure: Grams) -> Grams {
  require total >= 0 and pure > 0

  micrograms =
    total.mul_div(portion.mass.units, pure.units, :floor) else fail Refusal.too_large(portion.name)
  grams(micrograms, portion.name)
}
