// Exact fractions of any size, for the figures that a stock solution passes on to its uses.
import big { Integer }

// It's in its lowest terms, with a denominator above 0, so `==` compares values.
pub type Fraction { numerator: Integer, denominator: Integer }

pub fn Fraction.new(numerator: i128, denominator: i128 = 1) -> Fraction {
  require denominator > 0

  reduced(Integer.from_i128(numerator), Integer.from_i128(denominator))
}

// Returns `count` in the last of this many binary places.
pub fn Fraction.binary(count: Int, bits: Size) -> Fraction {
  reduced(Integer.from_int(count), Integer.from_int(1).shl(bits))
}

fn reduced(numerator: Integer, denominator: Integer) -> Fraction {
  common = gcd(numerator, denominator)
  Fraction { numerator: quotient(numerator, common), denominator: quotient(denominator, common) }
}

pub fn Fraction.sign(self) -> Int { @numerator.sign() }

pub fn Fraction.is_below(self, other: Fraction) -> Bool {
  @numerator.mul(other.denominator).compare(other.numerator.mul(@denominator)) < 0
}

// `plus` and `times` cancel before they multiply. That's much faster than reducing their results if
// one side is long and the other is short, as with a deep stock solution and its share of a mix.
pub fn Fraction.plus(self, other: Fraction) -> Fraction {
  shared = gcd(@denominator, other.denominator)
  own = quotient(@denominator, shared)
  sum = @numerator.mul(quotient(other.denominator, shared)).add(other.numerator.mul(own))
  common = gcd(sum, shared)
  Fraction {
    numerator: quotient(sum, common),
    denominator: own.mul(quotient(other.denominator, common)),
  }
}

pub fn Fraction.minus(self, other: Fraction) -> Fraction {
  @plus(Fraction { numerator: other.numerator.neg(), denominator: other.denominator })
}

pub fn Fraction.times(self, other: Fraction) -> Fraction {
  first = gcd(@numerator, other.denominator)
  second = gcd(other.numerator, @denominator)
  Fraction {
    numerator: quotient(@numerator, first).mul(quotient(other.numerator, second)),
    denominator: quotient(@denominator, second).mul(quotient(other.denominator, first)),
  }
}

pub fn Fraction.over(self, other: Fraction) -> Fraction {
  require other.sign() != 0

  @times(Fraction {
    numerator: other.denominator.mul_int(other.sign()),
    denominator: other.numerator.abs(),
  })
}

// Rounds it, times `scale` over `per`, to a whole number. That's none if it doesn't fit in an Int.
pub fn Fraction.rounded(self, rounding: Round, scale: i128 = 1, per: Int = 1) -> Int? {
  require per > 0

  quotient(@numerator.mul(Integer.from_i128(scale)), @denominator.mul_int(per), rounding).to_int()
}

// Rounds to this many binary places, unless it's as short already. Returns true if it did.
pub fn Fraction.cut_to(edit self, bits: Size, rounding: Round = :floor) -> Bool {
  if @denominator.magnitude.bit_length() <= bits + 1 { return false }
  self =
    reduced(quotient(@numerator.shl(bits), @denominator, rounding), Integer.from_int(1).shl(bits))
  true
}

// Returns enough binary places to reach its first digit. Dividing by it loses no more than those.
pub fn Fraction.leading_places(self) -> Int {
  require @sign() != 0

  max(@denominator.magnitude.bit_length() - @numerator.magnitude.bit_length() + 1, 0)
}

pub fn sum(fractions: [Fraction]) -> Fraction {
  var total = Fraction(0)
  for fraction in fractions { total = total.plus(fraction) }
  total
}

fn gcd(a: Integer, b: Integer) -> Integer { a.magnitude.gcd(b.magnitude).to_integer() }

fn quotient(a: Integer, b: Integer, rounding: Round = :floor) -> Integer {
  a.div_rounded(b, rounding) else panic("no divisor here is 0")
}
