test "an amount reads back from its text" (amount: Amount) {
  expect Amount.read("{amount}") == amount
}

test "a concentration reads back from its text" (concentration: Concentration) {
  expect Concentration.read("{concentration}") == concentration
}

expect Amount.read("0.5 L") == Amount { value: 0.5, unit: :liter }
expect Concentration.read("2 wt%") == Concentration { value: 2, scale: :mass_percent }

test "a unit can be written as it is at the bench" {
  expect Amount.read(each("50uL", "50 ul", "50 µL", "50μl"))
    == Amount { value: 50, unit: :microliter }
  expect Amount.read("5ml") == Amount { value: 5, unit: :milliliter }
  expect Concentration.read("1.2M") == Concentration { value: 1.2, scale: :molar }
}

test "an amount that's unclear, negative or too precise isn't read" {
  expect Amount.read(each("", "25", "g", "25 G", "25 ML", "-1 g", "1,5 g", "0.0000001 g")) is none
}

test "a concentration that's unclear or zero isn't read" {
  expect Concentration.read(each("1", "1 m", "2 %", "0 M", "-1 M")) is none
}
