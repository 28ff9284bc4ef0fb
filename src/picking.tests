import ./samples { ec, marked, product }
import ./supplies { Product }

fn pick_from(
  products: [Product],
  mass: Grams,
  min_purity: Purity = 50,
  later: Grams = 0,
) -> List<Grams> {
  pick(products.map(each => Supply(each, ec)), Portion { name: "EC", mass, min_purity }, later)
}

test "an ingredient is weighed up to allow for its purity" {
  expect pick_from([product("A", 80, "1 kg", 1)], 10) == [12.5]
  expect pick_from([product("A", 99.9, "1 kg", 1)], 10) == [10.010011]
}

test "a product below the required purity isn't used, even if it's free and on the shelf" {
  products = [product("A", 79.999999, "1 kg", 0, on_hand: "1 kg"), product("B", 80, "1 g", 900)]
  expect pick_from(products, 8, min_purity: 80) == [0, 10]
  expect pick_from(products, 8, min_purity: 81) fails :not_pure_enough("EC", 81)
  expect pick_from([], 8) fails :not_pure_enough("EC", 50)
}

test "every grade on the shelf is used up before a bottle is ordered" {
  products = [
    product("A", 50, "100 g", 10, on_hand: "4 g"),
    product("B", 100, "100 g", 90, on_hand: "3 g"),
  ]

  expect pick_from(products, 1) == [2, 0]
  expect pick_from(products, 5) == [4, 3]
  expect pick_from(products, 6) == [6, 3]
}

test "marked stock goes first, and the same product's new bottle goes last" {
  products = [
    product("A", 50, "100 g", 90, on_hand: "4 g"),
    marked(product("B", 100, "10 g", 20, on_hand: "3 g")),
  ]

  expect pick_from(products, 3) == [0, 3]
  expect pick_from(products, 3.000001) == [0.000002, 3]
  expect pick_from(products, 6) == [4, 4]
}

test "marked stock isn't used if it's too impure" {
  products = [marked(product("A", 79.999999, "1 kg", 0, "1 kg")), product("B", 80, "1 g", 900)]
  expect pick_from(products, 8, min_purity: 80) == [0, 10]
  expect pick_from(products, 8, min_purity: 81) fails :not_pure_enough("EC", 81)
}

test "the bottles that are ordered are the cheapest for all that's still to be weighed" {
  products = [product("drum", 100, "1 kg", 100), product("vial", 100, "25 g", 30)]
  expect pick_from(products, 10) == [0, 10]
  expect pick_from(products, 10, later: 65) == [0, 10]
  expect pick_from(products, 10, later: 66) == [10, 0]
}

test "a less pure product needs more bottles" {
  products = [product("A", 99, "25 g", 30), product("B", 100, "25 g", 40)]
  expect pick_from(products, 25) == [0, 25]
}

test "of two equal offers, the one that's ranked first is ordered" {
  expect pick_from([product("A", 100, "5 g", 1), product("B", 100, "9 g", 1)], 1) == [1, 0]
}
