expect TransferLoss {}.mass_to_draw(60, "A") == 60
expect TransferLoss { residue_grams: 0.5 }.mass_to_draw(60, "A") == 60.5

test "the percentage is of what's drawn, and not of what arrives" {
  expect TransferLoss { percent: 20 }.mass_to_draw(80, "A") == 100
  expect TransferLoss { percent: 20, residue_grams: 1 }.mass_to_draw(79, "A") == 100
}

test "part of a microgram is rounded up" {
  expect TransferLoss { percent: 10 }.mass_to_draw(1, "A") == 1.111112
}

expect TransferLoss { percent: 99.999999 }.mass_to_draw(1_000_000, "A") fails :too_large("A")
