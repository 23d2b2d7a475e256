fn asks(wish: Wish, low: Doneness, high: Doneness, price: Size = 1000) -> Customer {
  Customer { name: "Asha", wish, low, high, price }
}

fn offers(cook: Int, food: Food, first: Doneness, second: Doneness) -> Offer {
  Offer { cook, skewer: Skewer { number: 1, food }, sides: Sides { first, second } }
}

test "both sides have to be in range, and its ends count" {
  first = each(4..=8)
  second = each(4..=8)
  sales = serve([asks(:exactly(:prawns), 5, 7)], [offers(0, :prawns, first, second)])
  expect (sales.bought[0] is not none) == ([5, 6, 7].has(first) and [5, 6, 7].has(second))
}

test "a customer takes only her food, or any of her kind" {
  crowd = [
    asks(:exactly(:lobster), 5, 7),
    asks(:any_of(:meat), 5, 7),
    asks(:any_of(:seafood), 5, 7),
  ]
  expect serve(crowd, [offers(0, :prawns, 6, 6)]).bought == [none, none, 0]
}

test "she takes the skewer nearest the middle of her range, and the earlier one in a tie" {
  crowd = List.filled(4, asks(:any_of(:bread), 4, 8))
  sales = serve(crowd, [offers(0, :naan, 4, 8), offers(1, :naan, 6, 7), offers(2, :naan, 5, 6)])
  expect sales.bought == [1, 2, 0, none]
}

test "each cook takes what their own customers paid" {
  crowd = [
    asks(:exactly(:naan), 4, 6, 3000),
    asks(:exactly(:naan), 4, 6, 2000),
    asks(:exactly(:chicken), 9, 11, 5000),
    asks(:exactly(:prawns), 4, 6, 7000),
  ]
  sales =
    serve(crowd, [offers(0, :naan, 5, 5), offers(1, :prawns, 4, 4), offers(0, :chicken, 9, 9)])
  expect [0, 1, 2].map(cook => sales.takings(cook)) == [8000, 7000, 0]
}

test "both sides count toward which skewer is nearer the middle" {
  (near, far) = (offers(1, :naan, 5, 5), each(offers(0, :naan, 6, 9), offers(0, :naan, 9, 6)))
  expect serve([asks(:any_of(:bread), 3, 9)], [far, near]).bought == [1]
}
