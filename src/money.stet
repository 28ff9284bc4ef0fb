// Sums of money, which are refused if they don't fit.
import ./refusal { Refusal }
import ./units { Money, SignedMoney }

// Narrows the result of wide arithmetic. `name` is what to blame if it doesn't fit.
pub fn money(cents: i128, name: Str) -> Money {
  require cents >= 0
  claim succeeds == (cents <= Int.max_value())
  claim if succeeds { result.units == cents }

  SignedMoney.units(Int.of(cents) else fail Refusal.too_large(name))
}

// Returns `price` times `quantity` over `per`, to the nearest cent, with half a cent rounded up.
pub fn pro_rata(price: Money, quantity: Int, per: Int, name: Str) -> Money {
  require quantity >= 0 and per > 0
  claim if succeeds {
    -per < 2 * (result.units * per - price.units * quantity) <= per
  }

  money((i128(price.units) * quantity).div_round(per, :half_up) else never, name)
}

pub fn total(amounts: [Money], name: Str) -> Money {
  claim if succeeds { result.units == amounts.sum(amount => amount.units) }
  claim if fails { fails Refusal.too_large(_) }

  var sum: Money = 0
  for amount in amounts { sum = money(i128(sum.units) + amount.units, name) }
  sum
}
