import random
import ./samples { ec, product }
import ./supplies { rank }
import ./units { SignedGrams, SignedMoney }

// Pure products, each with a size in grams and a price in cents. So far, the first has to supply
// all of these grams.
fn supplies_of(offers: [(Int, Int)], grams: Int) -> List<Supply> {
  var supplies = List.filled_by(offers.size, at => {
    (size, cents) = offers[at]
    Supply(product("P{at}", 100, "{size} g", SignedMoney.units(cents)), ec, at)
  })

  supplies[0].used = SignedGrams(grams)
  rank(edit supplies)
  supplies
}

// Returns the bottles of each offer in a cheaper order, if the search finds one.
fn search(offers: [(Int, Int)], grams: Int, effort: Int) -> List<Int>? {
  supplies = supplies_of(offers, grams)
  portion = Portion { name: "EC", mass: SignedGrams(grams), min_purity: 99 }
  order = try cheaper_order(supplies, [portion], effort)
  supplies.sorted_indexes((a, b) => a.position < b.position).map(at => order[at])
}

// Builds up the best order for each mass, as its price, its bottles and the negative of each count.
fn best_by_table(offers: [(Int, Int)], grams: Int) -> (Int, Int, List<Int>) {
  var best: List<(Int, Int, List<Int>)> = [(0, 0, List.filled(offers.size, 0))]
  for mass in 1..=grams {
    candidates = List.filled_by(offers.size, at => {
      (size, price) = offers[at]
      (cents, bottles, counts) = best[max(mass - size, 0)]
      var more = copy counts
      more[at] -= 1
      (cents + price, bottles + 1, more)
    })

    best.push(candidates.min() else panic("there's an offer"))
  }

  best[grams]
}

test "six products and a hundred bottles get the cheapest order, however little effort is left" {
  var rng = random.new(u64(each(0..60)))
  spread = [1, 5, 50][rng.below(3)]
  offers = List.filled_by(6, _ => {
    size = 20 + rng.below(20)
    (size, 100 * size + rng.below(spread))
  })

  grams = 1 + rng.below(100 * (offers.map(offer => offer.0).min() else 0))
  (cents, _, counts) = best_by_table(offers, grams)
  is_cheaper = cents < grams.ceil_div(offers[0].0) * offers[0].1
  expect search(offers, grams, each(0, 1000, usual_effort))
    == if is_cheaper { counts.map(count => -count) } else { none }
}

test "the limit is six products and a hundred bottles, and only applies once the effort is spent" {
  six = [(7, 800), (10, 1000), (3, 900), (4, 900), (5, 900), (6, 900)]
  expect search(six, 997, 0) == [1, 99, 0, 0, 0, 0]
  expect search(six, 1007, 0) is none
  expect search(six, 1007, usual_effort) == [1, 100, 0, 0, 0, 0]
  expect search(six + [(2, 900)], 997, 0) is none
  expect search(six + [(2, 900)], 997, usual_effort) == [1, 99, 0, 0, 0, 0, 0]
}

test "billions of bottles get the cheapest order if their prices differ" {
  expect search([(7, 800), (10, 1000)], 50_000_000_007, usual_effort) == [1, 5_000_000_000]
}
