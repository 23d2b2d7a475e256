// Rounds and whole nights, played through the real main.
import random
import tasks
import server/scenarios
import ./deal
import ./main { with_server }
import ./scene { play_alone, reach_the_grills, receive, seat, send }
import ./waterfront { World, ann }

test "the divider is left the last portion" with scenarios {
  with_server(() => {
    seat(["ann", "bob", "cy"])
    expect send("ann", "start").contains("> Divide the tray into 3 portions")
    expect send("bob", "divide 1 2 3 / 4 5 6").ends_with("! It isn't your turn to divide.\n")
    expect send("ann", "divide 1 2 3 / 3 4 5 6") == "! Skewer 3 is listed more than once.\n"
    expect send("ann", "divide 1 2 3 / 4 5 6").ends_with("Waiting for bob.\n")
    expect send("ann", "pick a") == "! It isn't your turn to pick.\n"
    expect send("bob", "pick c").ends_with("bob picks C. Waiting for cy.\n")
    expect send("ann", "pick a").ends_with("! It isn't your turn to pick.\n")
    expect receive("cy")
      .ends_with("> Pick a portion: pick A, pick B\nThis turn ends in 60 seconds.\n")
    expect send("cy", "pick a").contains("  B (ann)  4 ")
  })
}

test "when cooks say ready at once, the crowd is served once" with scenarios {
  with_server(() => {
    reach_the_grills()
    cooks = ["ann", "bob"]
    replies = simulate(only: [], () => tasks.map(cooks, cook => send(cook, "ready\nready")))
    for at, cook in cooks {
      told = replies[at] + receive(cook)
      expect told.count("The skewers come off the coals") == 1
      expect told.count("== Round 2 of 4: bob divides ==") == 1
    }
  })
}

test "a player can play whole nights against the house" with scenarios {
  with_server(() => {
    seat(["ann"])
    for (cooks, rounds) in [(2, 4), (3, 6), (4, 4), (5, 5)] {
      told = play_alone("ann", "start {cooks}")
      expect told.count("The skewers come off the coals") == rounds
      expect told.ends_with(" the night! ==\nType start to play another night, or leave.\n")
      expect send("ann", "look").starts_with("Cooks at pier: ann.\n")
    }
  })
}

test "the house takes over from a cook who leaves" with scenarios {
  with_server(() => {
    reach_the_grills()
    _ = send("ann", "ready")
    _ = send("bob", "quit")
    expect play_alone("ann", "").count("The skewers come off the coals") == 4
  })
}

test "the lines of README.md's example play a round on any deal" (seed: Int) {
  var rng = random.new(seed), world = World.new()
  for line in ["join pier ann", "start 3"] { world.enter(ann, line) }
  world.redeal(deal.deal(edit rng, 3))
  for line in ["try 1 5 8", "put 8 b1", "flip 1 5", "divide 1 5 8 / 2 4 7 10", "ready"] {
    world.enter(ann, line)
  }

  expect world.told(ann).contains("== Round 2 of 6")
}
