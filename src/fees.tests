test "the dry box is charged for its setup and each mix, and rounded once" {
  expect charge_dry_box(DryBox { hourly_rate: 40, setup_minutes: 20 }, [20, 20, 10])
    == DryBoxCharge { minutes: 70, cost: 46.67 }
}

test "a rate is only needed if the dry box is used" {
  expect charge_dry_box(none, [0, 0]) == DryBoxCharge { minutes: 0, cost: 0 }
  expect charge_dry_box(none, [0, 5]) fails :no_dry_box_rate
}

test "a setup that isn't needed is neither charged nor refused as too large" {
  dry_box = DryBox { hourly_rate: 40, setup_minutes: each(30, Int.max_value()) }
  expect charge_dry_box(dry_box, []) == DryBoxCharge { minutes: 0, cost: 0 }
  expect charge_dry_box(dry_box, [0, 0]) == DryBoxCharge { minutes: 0, cost: 0 }
}

test "time that doesn't fit is refused" {
  expect charge_dry_box(DryBox { hourly_rate: 1, setup_minutes: 1 }, [
    Int.max_value(),
  ]) fails :too_large("the dry box")
}

test "a test is charged for each sample, and needs a fee" {
  var fees = Map<Text, Money>()
  fees["water"] = 12.50
  expect charge_test(fees, "LP57", "water", 3).cost == 37.50
  expect charge_test(fees, "LP57", "NMR", 3) fails :unknown_test("NMR")
}
