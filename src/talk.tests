// One connection's limits.
import ./waterfront { World, bob }

// Has the server's own `run_line` take a line once `delay` has passed. Outboxes start out empty.
pub fn run_after(edit world: World, delay: Duration, guest: GuestId, line: Str) {
  for cook in [guest, bob] { _ = world.told(cook) }
  _ = tasks.sleep(delay)
  with Shared = shared_state.new(world.state) {
    run_line(guest, line)
    world.state = shared_state.read(Shared, state => state)
  }
}
