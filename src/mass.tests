import ./samples { amount, ec, lipf6, vc }

test "every unit converts to mass" {
  expect mass_of(amount("250 mg"), ec) == 0.25
  expect mass_of(amount("25 g"), ec) == 25
  expect mass_of(amount("1.5 kg"), ec) == 1500
  expect mass_of(amount("500 uL"), ec) == 0.66
  expect mass_of(amount("100 mL"), ec) == 132
  expect mass_of(amount("2.5 L"), ec) == 3300
  expect mass_of(amount("10 mmol"), lipf6) == 1.51905
  expect mass_of(amount("2 mol"), lipf6) == 303.81
}

test "part of a microgram is dropped" { expect mass_of(amount("0.001 uL"), vc) == 0.000001 }

test "a conversion that lacks a property names the substance" {
  expect mass_of(amount("1 mL"), lipf6) fails :no_density("LiPF6")
  expect mass_of(amount("1 mol"), vc) fails :no_molar_mass("VC")
}

test "a mass needs no property" { expect mass_of(amount("1 g"), Substance { name: "X" }) == 1 }

test "a mass that doesn't fit is refused" {
  expect mass_of(amount("9000000000000 kg"), ec) fails :too_large("EC")
}
