// Searches for a material's cheapest order, from any mix of its products.
//
// It's a branch-and-bound search that decides how many bottles to take of one product at a time,
// with those that suit the strictest portions first. As elsewhere, a pure mass is counted in
// micrograms times a Purity's units.
import ./recipes { Portion }
import ./sharing { are_strictest_first, supplies_all }
import ./supplies { Supply }
import ./units { hundred_percent }

// README.md gives these limits. Until its effort is spent, the search considers every order. After
// that it only goes on if there are few products, and only with orders of few bottles.
const usual_effort = 100_000
const few_products = 6
const few_bottles = 100

// Returns the bottles of each supply in the cheapest order, or none if that's no cheaper than the
// order which `supplies` need so far. They have to be ranked.
pub fn cheaper_order(
  supplies: [Supply],
  portions: [Portion],
  effort: Int = usual_effort,
) -> List<Int>? {
  proved require are_strictest_first(portions)

  // An order whose price doesn't fit in an Int is refused, so none dearer is worth finding.
  var cents: i128 = 0
  for supply in supplies {
    cents = min(
      cents + i128(supply.bottles_to_order()) * supply.product.price.units,
      i128(Int.max_value()) + 1,
    )
  }

  if cents == 0 { return none }
  var search = Search {
    choices: choices_for(supplies, portions),
    in_catalog: supplies.sorted_indexes((a, b) => a.position < b.position),
    order: List.filled(supplies.size, 0),
    to_beat: Tally { cents },
    effort_left: effort,
  }

  search.decide(0, Tally {}, supplies, portions)
  search.best
}

// A product to decide on. Once that's done, the first `served` portions can get nothing more. The
// pure masses are what has to be ordered of this product and the earlier ones together.
data Choice {
  supply: Int,  // A lower one is cheaper for a pure gram, or as cheap.
  price: Int,
  pure: i128,  // in one bottle
  most: Int,   // the most bottles to try, whose mass has to fit in Grams
  served: Int,
  least: i128 = 0,      // Less doesn't supply those portions,
  enough: i128 = 0,     // and this does, however their weighings round.
  plenty: i128 = 0,     // This is enough for the later choices' portions too.
  price_step: Int = 0,  // Whatever is spent on this and the later products is a multiple of this.
}

fn choices_for(supplies: [Supply], portions: [Portion]) -> List<Choice> {
  var choices = choices_in_turn(supplies, portions)
  add_shortfalls(edit choices, supplies, portions)
  look_ahead(edit choices)
  choices
}

// Returns a choice for each supply, in the order that they're decided in.
fn choices_in_turn(supplies: [Supply], portions: [Portion]) -> List<Choice> {
  // How many of the portions each supply is too impure for.
  too_strict = supplies.map(
    supply => portions.partition_point(portion => portion.min_purity > supply.product.purity)
  )

  // Among supplies that suit the same portions, taking large bottles first leaves the least to try.
  in_turn = List
    .filled_by(supplies.size, at => at)
    .sorted_by(at => (too_strict[at], -supplies[at].bottle.units))

  List.filled_by(in_turn.size, turn => {
    at = in_turn[turn]
    Supply { product, bottle, .. } = supplies[at]
    Choice {
      supply: at,
      price: product.price.units,
      pure: i128(bottle.units) * product.purity.units,
      most: most_bottles(supplies, at),
      served: if in_turn.get(turn + 1) is some(next) { too_strict[next] } else { portions.size },
    }
  })
}

// Sets `least` and `enough` in each choice that's the last for some portions. The first choice has
// to suit every portion, as it does once they've all been weighed.
fn add_shortfalls(edit choices: List<Choice>, supplies: [Supply], portions: [Portion]) {
  var least: i128 = 0, enough: i128 = 0
  var purest = 0, purity_step = 0, served = 0
  for edit choice in choices {
    Supply { product, on_hand, .. } = supplies[choice.supply]
    purity = product.purity.units
    purest = max(purest, purity)
    purity_step = purity_step.gcd(purity)
    least -= i128(on_hand.units) * purity
    enough -= i128(on_hand.units) * purity
    if choice.served == served { continue }

    // A weighing takes whole micrograms, and stops at the first that completes its portion.
    for portion in portions[served..choice.served] {
      wanted = i128(portion.mass.units) * hundred_percent
      least += round_up(wanted, purity_step)
      enough += (wanted + purest - 1) / purity_step * purity_step
    }

    choice.least = least
    choice.enough = enough
    served = choice.served
  }
}

// Sets each choice's `plenty` and `price_step`, which depend on the later ones.
fn look_ahead(edit choices: List<Choice>) {
  var plenty: i128 = 0, price_step = 0
  for at in reverse 0..choices.size {
    plenty = max(plenty, choices[at].enough)
    price_step = price_step.gcd(choices[at].price)
    choices[at].plenty = plenty
    choices[at].price_step = price_step
  }
}

fn most_bottles(supplies: [Supply], at: Int) -> Int {
  Supply { bottle, on_hand, .. } = supplies[at]
  if has_twin(supplies, at) { 0 } else { (Int.max_value() - on_hand.units) / bottle.units }
}

// Tests that the supply which is ranked just before this one has the same bottle and purity. A
// bottle of that is weighed just alike, and costs less or wins the tie, so this one isn't ordered.
fn has_twin(supplies: [Supply], at: Int) -> Bool {
  supplies.get(at - 1) is some(twin)
    and twin.bottle == supplies[at].bottle
    and twin.product.purity == supplies[at].product.purity
}

// Returns how many of `each` it takes to reach `wanted`.
fn count_to_hold(wanted: i128, each: i128) -> i128 {
  require each > 0

  if wanted <= 0 { 0 } else { (wanted - 1) / each + 1 }
}

// A step of 0 is the greatest common divisor of prices that are all 0.
fn round_up(amount: i128, step: Int) -> i128 {
  if step == 0 { amount } else { count_to_hold(amount, step) * step }
}

// What some bottles come to.
data Tally { cents: i128 = 0, bottles: i128 = 0, pure: i128 = 0 }

fn Tally.plus(self, choice: Choice, count: i128) -> Tally {
  Tally {
    cents: @cents + count * choice.price,
    bottles: @bottles + count,
    pure: @pure + count * choice.pure,
  }
}

fn Tally.is_worse_than(self, other: Tally) -> Bool {
  (@cents, @bottles) > (other.cents, other.bottles)
}

// The ordered bottles of products that come one after another in the ranking, and have one purity.
data Run { purity: Int, micrograms: i128 }

// All that decides whether an order supplies the first `served` portions.
data Trial { served: Int, runs: List<Run> }

type Search {
  choices: List<Choice>,
  in_catalog: List<Int>,  // the supplies' positions, in the catalog's order
  order: List<Int>,       // the bottles of each supply that are being tried
  to_beat: Tally,         // At first this has no bottles, so that only a cheaper order beats it.
  best: List<Int>? = none,
  weighed: Map<Trial, Bool> = Map(),  // what `fits_rounding` has found
  effort_left: Int,
}

// Tries each count of this choice's bottles that could lead to a better order.
fn Search.decide(edit self, turn: Int, so_far: Tally, supplies: [Supply], portions: [Portion]) {
  proved require are_strictest_first(portions)

  choice = @choices[turn]
  fewest = count_to_hold(choice.least - so_far.pure, choice.pure)
  most = min(count_to_hold(choice.plenty - so_far.pure, choice.pure), choice.most)
  if fewest > most { return }

  // If the later bottles could be split, it would be cheapest to take this product for all the
  // portions that no cheaper one suits. That price only rises as the count moves away from there.
  var own = choice.least
  for later in @choices[turn + 1..] {
    if supplies[later.supply].is_cheaper_than(supplies[choice.supply]) { break }
    own = max(own, later.least)
  }

  start = min(count_to_hold(own - so_far.pure, choice.pure), most)
  var count = start
  while count <= most and @allows(so_far.bottles + count) {
    if not @try_count(turn, count, so_far, supplies, portions) { break }
    count += 1
  }

  count = start - 1
  loop {
    if not @allows(so_far.bottles + count) { count = min(count, few_bottles - so_far.bottles) }
    if count < fewest or not @allows(so_far.bottles + count) { break }
    if not @try_count(turn, count, so_far, supplies, portions) { break }
    count -= 1
  }

  @order[choice.supply] = 0
}

// Tests that an order of this many bottles is still considered.
fn Search.allows(self, bottles: i128) -> Bool {
  @effort_left > 0 or @choices.size <= few_products and bottles <= few_bottles
}

// Returns false if this count would be too dear even if the later bottles could be split.
fn Search.try_count(
  edit self,
  turn: Int,
  count: i128,
  before: Tally,
  supplies: [Supply],
  portions: [Portion],
) -> Bool {
  proved require are_strictest_first(portions)

  choice = @choices[turn]
  @effort_left -= @choices.size - turn
  so_far = before.plus(choice, count)
  bound = lower_bound(so_far, @choices[turn + 1..], @to_beat.cents) else return false
  if bound.is_worse_than(@to_beat) or not @allows(bound.bottles) { return true }

  @order[choice.supply] = Int(count)
  is_last = turn + 1 == @choices.size
  if is_last and not @to_beat.is_worse_than(so_far) and not @wins_tie() { return true }
  if so_far.pure < choice.enough and not @fits_rounding(supplies, portions[..choice.served]) {
    return true
  }

  if is_last {
    @to_beat = so_far
    @best = @order
  } else {
    @decide(turn + 1, so_far, supplies, portions)
  }

  true
}

// Weighs the portions from an order that only just holds them. There may be many such orders, but
// the weighings only depend on how much of each purity comes next in the ranking.
fn Search.fits_rounding(edit self, supplies: [Supply], portions: [Portion]) -> Bool {
  proved require are_strictest_first(portions)

  @effort_left -= supplies.size
  trial = Trial { served: portions.size, runs: runs_in(@order, supplies) }
  if @weighed.get(trial) is some(known) { return known }
  @effort_left -= portions.size
  fits = supplies_all(supplies, @order, portions)
  @weighed[trial] = fits
  fits
}

fn runs_in(order: [Int], supplies: [Supply]) -> List<Run> {
  var runs = List<Run>()
  for at, supply in supplies {
    if order[at] == 0 { continue }
    purity = supply.product.purity.units
    micrograms = i128(order[at]) * supply.bottle.units
    if edit runs.last() is some(last) and last.purity == purity {
      last.micrograms += micrograms
    } else {
      runs.push(Run { purity, micrograms })
    }
  }

  runs
}

// Tests that the order has more than the best one of the first product where they differ.
fn Search.wins_tie(self) -> Bool {
  best = @best else return false
  @in_catalog.first_where(at => @order[at] != best[at]) is some(at) and @order[at] > best[at]
}

// Returns a price and a count of bottles that no order can get under, if it adds only these
// choices. It's none if even split bottles would cost more than `max_cents`.
fn lower_bound(so_far: Tally, choices: [Choice], max_cents: i128) -> Tally? {
  left = max_cents - so_far.cents
  if left < 0 { return none }
  first = choices.first() else return so_far

  // Each shortfall is at best met at the lowest price for a pure gram, or by the largest bottles at
  // the lowest price for one.
  var cheapest = 0, largest = first.pure, lowest_price = first.price
  var pure = so_far.pure, split_cents: i128 = 0, whole_cents: i128 = 0, bottles: i128 = 0
  for at, choice in choices {
    if choice.supply < choices[cheapest].supply { cheapest = at }
    largest = max(largest, choice.pure)
    lowest_price = min(lowest_price, choice.price)
    if choice.least <= pure { continue }

    // A sum of whole cents can be rounded up once.
    rounding: Round = if pure == so_far.pure { :ceiling } else { :floor }
    more =
      try (choice.least - pure).mul_div(choices[cheapest].price, choices[cheapest].pure, rounding)
    if more > left - split_cents { return none }
    split_cents += more
    pure = choice.least

    needed = count_to_hold(pure - so_far.pure, largest)
    bottles = max(bottles, needed)
    whole_cents = max(whole_cents, needed * lowest_price)
  }

  cents = round_up(max(split_cents, whole_cents), first.price_step)
  Tally { cents: so_far.cents + cents, bottles: so_far.bottles + bottles }
}
