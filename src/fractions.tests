type Denominator = Int where 1 <= it <= 1_000_000_000_000

test "arithmetic agrees with cross-multiplying" (a: i32, x: Denominator, b: i32, y: Denominator) {
  (first, second) = (Fraction(a, x), Fraction(b, y))
  expect first.plus(second) == Fraction(i128(a) * y + i128(b) * x, i128(x) * y)
  expect first.minus(second) == Fraction(i128(a) * y - i128(b) * x, i128(x) * y)
  expect first.times(second) == Fraction(i128(a) * b, i128(x) * y)
  expect first.is_below(second) == (i128(a) * y < i128(b) * x)
  expect b == 0 or first.over(second).times(second) == first
}

test "equal values are equal fractions" {
  expect Fraction(-6, 4) == Fraction(-3, 2) and Fraction(0, 7) == Fraction(0)
  expect Fraction(1, 3) != Fraction(1, 4)
  expect sum([Fraction(1, 2), Fraction(1, 3), Fraction(1, 6)]) == Fraction(1)
}

test "nothing is lost beyond 128 bits" {
  var power = Fraction(1)
  for _ in 0..100 { power = power.times(Fraction(97, 3)) }
  expect power.rounded(:floor) is none
  expect power.plus(Fraction(5, 2)).minus(power).rounded(:half_even) == 2
}

test "a cut loses less than its last place, and never adds" (a: i32, x: Denominator) {
  exact = Fraction(a, x)
  var short = copy exact
  expect short.cut_to(8) == (short != exact)
  expect not exact.is_below(short) and exact.is_below(short.plus(Fraction.binary(1, 8)))
  expect not short.cut_to(8)
}

test "a cut away from 0 keeps the sign" (a: i32, x: Denominator) {
  var short = Fraction(a, x)
  _ = short.cut_to(8, :up)
  expect short.sign() == Int(a).sign()
}

test "a fraction's leading places reach its first digit" (a: Denominator, x: Denominator) {
  places = Fraction(each(a, -a), x).leading_places()
  expect not Fraction(a, x).is_below(Fraction.binary(1, places))
  expect places <= 1 or Fraction(a, x).is_below(Fraction.binary(4, places))
}
