import random

// Plays a whole night with the house in every seat, except that `idler` leaves their grill as it
// is.
fn play_night(cooks: CookCount, seed: Int, idler: Int? = none) -> Game {
  var night = Game.new(cooks, seed)
  while night.awaited().first() is some(cook) {
    is_idle = cook == idler and night.stage is :grilling(_, _)
    turn: List<Move> = if is_idle { [:ready] } else { moves(night, cook) }
    for move in turn { _ = night.play(cook, move) }
  }

  night
}

test "the house's moves are always allowed, and finish the night" {
  expect play_night(each(2..=5), each(0..10)).stage is :over
}

test "the house's division is allowed on any deal" (seed: Int, cooks: CookCount) {
  var night = Game.new(cooks, seed)
  expect night.play(0, moves(night, 0)[0]) == :divided
}

test "its moves lay the grill as it planned" (seed: Int) {
  var rng = random.new(seed)
  dealt = deal.deal(edit rng, 2)
  var grill = Grill.new(dealt.coals[0], dealt.tray[..5])
  plan = improved(grill, dealt.crowd)
  for move in moves_to_lay(plan) {
    if move is :put(skewer, spot) { grill.put(skewer, spot) }
    if move is :flip(skewer, beat) { grill.set_flip(skewer, beat) }
  }

  expect grill == plan
}

test "the house lays a grill unless a put or a flip was accepted, even one that changed nothing" {
  var night = Game.new(2, 0)
  _ = night.play(0, :divide([[1, 2, 3, 4]]))
  _ = night.play(1, :pick(1))
  expect night.play(0, each(Move.put(5, 0), Move.flip(5, 4))) fails :not_your_skewer
  expect moves(night, 0).size == 9

  _ = night.play(0, each(Move.put(1, 0), Move.flip(1, 4)))
  expect moves(night, 0) == [:ready]
  expect moves(night, 1).size == 9
}

test "a cook who lays the grill with care takes far more than one who doesn't" {
  nights = List.filled_by(20, seed => play_night(2, seed, idler: 0))
  expect nights.sum(night => night.takings(1)) > 2 * nights.sum(night => night.takings(0))
}

test "the house picks the portion that suits its own coals" {
  tray = [Skewer { number: 1, food: :naan }, Skewer { number: 2, food: :octopus }]
  crowd = [
    Customer { name: "Asha", wish: :exactly(:naan), low: 3, high: 5, price: 3000 },
    Customer { name: "Tatu", wish: :exactly(:octopus), low: 11, high: 13, price: 3000 },
  ]
  dealt = Deal { tray: copy tray, crowd: copy crowd, coals: [[1; 6], [3; 6]] }
  expect best_portion(dealt, draft.divide(tray, 2, 1, [[1]]), 0) == 0
  expect best_portion(dealt, draft.divide(tray, 2, 0, [[1]]), 1) == 1
}
