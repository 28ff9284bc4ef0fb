import ./samples { ec, lipf6, product }

// Bottles of 25 g at 40.00, with 10 g on the shelf.
fn after_using(used: Grams) -> Supply {
  Supply { ..Supply(product("A", 99, "25 g", 40, on_hand: "10 g"), ec), used }
}

test "a bottle is ordered for each 25 g, or part of it, beyond the shelf" {
  expect after_using(each(0, 10)).bottles_to_order() == 0
  expect after_using(each(10.000001, 35)).bottles_to_order() == 1
  expect after_using(35.000001).bottles_to_order() == 2
}

test "the project pays for what it uses, and the order is whole bottles" {
  expect after_using(5).usage() is Usage { consumed_cost: 8, order_cost: 0, .. }
  expect after_using(36).usage() is Usage { consumed_cost: 57.60, order_cost: 80, .. }
}

test "half a cent is rounded up" {
  expect after_using(0.003124).usage().consumed_cost == 0
  expect after_using(0.003125).usage().consumed_cost == 0.01
}

test "what's left over includes the rest of an ordered bottle" {
  expect after_using(4).left_over() == 6
  expect after_using(11).left_over() == 24
  expect after_using(35).left_over() == 0
}

test "a product that's sold or stocked by volume needs a density" {
  supply = Supply(product("A", 99, "100 mL", 40, on_hand: "10 mL"), ec)
  expect supply.bottle == 132 and supply.on_hand == 13.2
  expect Supply(product("A", 99, "100 mL", 40), lipf6) fails :no_density("LiPF6")
  expect Supply(product("A", 99, "1 g", 40, on_hand: "1 mL"), lipf6) fails :no_density("LiPF6")
}

expect Supply(product("A", 99, "0 g", 40), ec) fails :too_small("A")
