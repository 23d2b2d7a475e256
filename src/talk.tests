// Nothing keeps time in these tests, as if the clock were busy with other markets.
import ./waterfront { World, ann, bob }

// Starts a night of ann and bob, and makes its first moves. Returns ann's resume line.
fn make_moves(edit world: World, moves: Int) -> Text {
  (anns, _) = world.start_night()
  for (guest, line) in [(ann, "divide 1 2 3 4"), (bob, "pick b"), (bob, "ready")][..moves] {
    world.enter(guest, line)
  }

  anns
}

// Has the server's own `run_line` take a line once `delay` has passed. Outboxes start out empty.
pub fn run_after(edit world: World, delay: Duration, guest: GuestId, line: Str) {
  for cook in [guest, bob] { _ = world.told(cook) }
  _ = tasks.sleep(delay)
  with Shared = shared_state.new(world.state) {
    run_line(guest, line)
    world.state = shared_state.read(Shared, state => state)
  }
}

test "whatever is typed over a second after a turn has run out comes after the house's move" {
  var world = World.new()
  anns = make_moves(edit world, each(0..=3))
  lines = ["divide 1 2 3", "pick a", "try 1", "put 1 b3", "flip 1 1", "ready", "unready", "leave"]
  if each(true, false) {
    run_after(edit world, 61_001ms, each(ann, bob), lines[each(0..lines.size)])
  } else {
    returning = world.arrive()
    run_after(edit world, 61_001ms, returning, anns)
  }

  expect world.told(bob).cut('\n').0.ends_with(" is out of time.")
}
