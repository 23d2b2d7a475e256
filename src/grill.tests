import ./food { Food }

fn grill_of(coals: Coals, foods: [Food]) -> Grill {
  Grill.new(coals, List.filled_by(foods.size, at => Skewer { number: at + 1, food: foods[at] }))
}

fn Grill.numbers(self) -> List<Int> { @spots.map(laid => laid?.skewer.number else 0) }

test "each side gains the heat of its coals for as long as it's down" {
  var grill = grill_of([1, 3, 2, 1, 2, 3], [:naan, :octopus])
  grill.set_flip(2, 1)
  expect grill.cook().map(cooked => cooked.sides)
    == [Sides { first: 4, second: 4 }, Sides { first: 3, second: 21 }]
}

test "melted fat heats the spots beside it, but not its own or those at its corners" {
  grill = grill_of([1, 3, 1, 1, 1, 1], [:naan, :mishkaki, :naan, :naan, :naan, :naan])
  flared = [1, 1, 3, 3, 3, 3, 3, 3]
  expect grill.cook().map(cooked => cooked.heats)
    == [flared, [3; 8], flared, [1; 8], flared, [1; 8]]
}

test "a flare-up melts the next skewer's fat sooner" {
  cooked = grill_of([3, 1, 1, 1, 1, 1], [:mishkaki, :chicken, :naan]).cook()
  expect cooked[2].heats == [1, 1, 1, 1, 2, 2, 2, 2]
}

test "skewers change places, and keep their flips" {
  var grill = grill_of([1; 6], [:naan, :prawns])
  grill.set_flip(1, 6)
  grill.put(1, 5)
  expect grill.numbers() == [0, 2, 0, 0, 0, 1]
  grill.put(2, 5)
  expect grill.numbers() == [0, 1, 0, 0, 0, 2]
  expect grill.cook().map(cooked => cooked.flip) == [6, 4]
  expect grill.put(3, 0) fails :not_your_skewer
  expect grill.set_flip(0, 1) fails :not_your_skewer
}

// This follows the rules as a player reads them, by rows and columns, and shares no code with cook.
test "cooking agrees with a plain model" (coals: Coals, spots: [Laid?; 6]) {
  var first = [0; 6], second = [0; 6]
  for beat in 1..=8 {
    totals = List.filled_by(6, spot => first[spot] + second[spot])
    for spot in 0..6 {
      laid = spots[spot] else continue
      var heat: Int = coals[spot]
      for other in 0..6 {
        distance = (spot / 3 - other / 3).abs() + (spot % 3 - other % 3).abs()
        if spots[other] is some(near) and distance == 1 and totals[other] >= 6 {
          heat += near.skewer.food.fat
        }
      }

      if beat <= laid.flip { first[spot] += heat } else { second[spot] += heat }
    }
  }

  cooked = Grill { coals, spots }.cook()
  expect cooked.map(one => one.skewer) == spots.filter_map(laid => laid?.skewer)
  for one in cooked {
    expect one.sides == Sides { first: first[one.spot], second: second[one.spot] }
  }
}
