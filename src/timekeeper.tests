// A turn ends by the clock, whatever is typed and however busy the clock is.
import server/scenarios { wait }
import ./main { with_server }
import ./scene { reach_the_grills, receive, seat, send }
import ./talk { run_after }
import ./transcript { is_served_as }

test "a night ends by the clock even if nobody moves" with scenarios {
  with_server(() => {
    seat(["ann", "bob"])
    _ = send("ann", "start")
    wait(58s)
    expect receive("ann") == ""
    wait(2s)
    expect receive("ann").starts_with("ann is out of time.\nann has divided the tray.")

    for _ in 0..11 { wait(61s) }
    expect receive("bob").ends_with("Type start to play another night, or leave.\n")
    wait(2m)
    expect receive("bob") == ""
  })
}

test "moving skewers buys no time, and a late grill is cooked as it lies" with scenarios {
  with_server(() => {
    reach_the_grills()
    _ = send("ann", "ready")
    wait(50s)
    forecast = send("bob", "flip 1 1")
    wait(10s)
    told = receive("bob")
    expect told.starts_with("bob is out of time.")
    expect is_served_as(forecast, told, "bob")
  })
}

test "a pick that races the clock is made once" with scenarios {
  with_server(() => {
    seat(["ann", "bob"])
    _ = send("ann", "start\ndivide 1 2 3 4")
    wait(59s + 100ms * each(0..20))
    told = send("bob", "pick a") + receive("bob")
    expect told.count("bob picks ") == 1
    expect told.contains("bob is out of time.") == told.contains("! It isn't your turn to pick.")
  })
}

test "a move that just beats the clock doesn't cost the next cook their turn" {
  var world = World.new()
  _ = world.start_night()
  _ = tasks.sleep(1m)

  // The clock finds the market overdue, and ann moves before it acts on that.
  found_at = Clock.monotonic()
  expect world.state.sites.at("pier").market.is_overdue(found_at)
  world.enter(ann, "divide 1 2 3 4")
  world.call_time("pier", found_at)
  expect world.enter(bob, "pick a") succeeds
}

test "the clock takes a quiet address's nights first, even shared ones, and then the most overdue" {
  var world = World.new()
  (stranger, neighbor) = (Addr.v4(1), Addr.v4(2))
  nights: List<(Text, List<Addr>)> = [
    ("m3", [stranger]),
    ("m1", [stranger]),
    ("m2", [stranger]),
    ("pier", [stranger, home]),
    ("fort", [home, home]),
    ("dock", [neighbor]),
  ]
  for (name, addresses) in nights {
    _ = world.open_night(name, addresses)
    _ = tasks.sleep(1s)
  }

  expect world.state.overdue_markets(Clock.monotonic()).is_empty()
  expect world.state.overdue_markets(Clock.monotonic() + 1m)
    == ["dock", "pier", "fort", "m3", "m1", "m2"]

  // Paused nights that close together don't get ahead either.
  for name in ["m1", "m2", "m3"] {
    world.disconnect(world.state.sites.at(name).market.guests()[0])
  }

  expect world.state.overdue_markets(Clock.monotonic() + 10m)[..3] == ["dock", "pier", "fort"]
}

// Starts a night of ann and bob, and makes its first moves. Returns ann's resume line.
fn make_moves(edit world: World, moves: Int) -> Text {
  (anns, _) = world.start_night()
  for (guest, line) in [(ann, "divide 1 2 3 4"), (bob, "pick b"), (bob, "ready")][..moves] {
    world.enter(guest, line)
  }

  anns
}

test "whatever is typed over a second after a turn has run out comes after the house's move" {
  var world = World.new()
  anns = make_moves(edit world, each(0..=3))
  lines = ["divide 1 2 3", "pick a", "try 1", "put 1 b3", "flip 1 1", "ready", "unready", "leave"]
  if each(true, false) {
    run_after(edit world, 61_001ms, each(ann, bob), lines[each(0..lines.size)])
  } else {
    returning = world.arrive()
    run_after(edit world, 61_001ms, returning, anns)
  }

  expect world.told(bob).cut('\n').0.ends_with(" is out of time.")
}
