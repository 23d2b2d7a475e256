import ./crowd { Customer }
import ./food { Food, Skewer }

pub fn redeal(edit game: Game, dealt: Deal) { game.deal = dealt }

// Three cooks with even coals, a tray of naan, naan and prawns, and two customers.
fn small_game() -> Game {
  foods: [Food; 3] = [:naan, :naan, :prawns]
  tray = List.filled_by(3, at => Skewer { number: at + 1, food: foods[at] })
  crowd: List<Customer> = [
    Customer { name: "Asha", wish: :exactly(:prawns), low: 7, high: 9, price: 6000 },
    Customer { name: "Tatu", wish: :any_of(:bread), low: 3, high: 5, price: 2000 },
  ]
  Game { ..Game.new(3, 0), deal: Deal { tray, crowd, coals: List.filled(3, [1, 1, 1, 2, 2, 2]) } }
}

test "a round is divided, picked, grilled and served" {
  var game = small_game()
  expect game.play(1, :divide([[1], [2]])) fails :not_your_tray
  expect game.play(1, :pick(0)) fails :not_your_pick
  expect game.play(0, :divide([[1], [2]])) == :divided
  expect game.play(0, :divide([[1], [2]])) fails :not_your_tray
  expect game.play(0, :pick(2)) fails :not_your_pick
  expect game.play(1, :ready) fails :not_grilling
  expect game.play(1, :pick(2)) == :picked
  expect game.play(2, :pick(0)) == :drafted

  expect game.play(0, :put(3, 3)) fails :not_your_skewer
  expect game.play(1, :put(3, 3)) == :rearranged
  expect game.play(1, :ready) == :readied
  expect game.play(1, :flip(3, 1)) fails :already_ready
  expect game.play(2, :ready) == :readied
  expect game.play(0, :ready) == :served

  // Both naans were as Tatu likes them, and the tie went to the divider.
  expect game.all_cooks().map(cook => game.takings(cook)) == [2000, 6000, 0]
  expect game.leaders() == [1]
  expect game.awaited() == [1]
}

test "a tie goes to the cook who is behind, even if they picked first" {
  var game = small_game()
  for divider in 0..2 {
    game.deal = small_game().deal
    _ = game.play(divider, :divide([[1], [2]]))

    // Cooks 0 and 2 each get a naan, and cook 2 picks before cook 0.
    for cook in [divider + 1, (divider + 2) % 3] { _ = game.play(cook, :pick([0, 2, 1][cook])) }
    for cook in 0..3 { _ = game.play(cook, :ready) }
  }

  expect game.history.map(sales => sales.purchase(1)?.cook) == [0, 2]
}

test "every cook divides equally often, and each skewer is cooked by whoever picked it" (
  seed: Int,
  cooks: CookCount,
) {
  var game = Game.new(cooks, seed), rng = random.new(seed), times_divided = List.filled(cooks, 0)
  while game.stage is not :over {
    tray = game.deal.tray
    expect game.history.all(sales => sales.crowd != game.deal.crowd)
    divider = game.divider()
    times_divided[divider] += 1

    var shuffled = copy tray, portions = List.filled(cooks, List<Int>())
    rng.shuffle(edit shuffled)
    for at, skewer in shuffled { portions[at % cooks].push(skewer.number) }
    _ = game.play(divider, :divide(portions))

    // Whoever picks in each turn takes the portion with that number.
    for turn in 0..cooks - 1 { _ = game.play((divider + 1 + turn) % cooks, :pick(turn)) }
    for turn in 0..cooks {
      cook = (divider + 1 + turn) % cooks
      expect game.stall(cook)?.grill.coals == game.deal.coals[cook]
      for number in portions[turn] { _ = game.play(cook, :put(number, rng.below(6))) }
      _ = game.play(cook, :ready)
    }

    offers = game.history[game.history.size - 1].offers
    expect offers.map(offer => offer.skewer).sorted_by(skewer => skewer.number) == tray
    for offer in offers {
      expect portions[(offer.cook - divider - 1).floor_mod(cooks)].has(offer.skewer.number)
    }
  }

  expect times_divided == List.filled(cooks, if cooks <= 3 { 2 } else { 1 })
  expect game.all_cooks().all(cook => not game.awaits(cook))
}
