// One connection's limits.
import server/scenarios { checkpoint, wait, write_bytes }
import ./main { with_server }
import ./scene { look, receive, seat }
import ./waterfront { World, bob }

// Has the server's own `run_line` take a line once `delay` has passed. Outboxes start out empty.
pub fn run_after(edit world: World, delay: Duration, guest: GuestId, line: Str) {
  for cook in [guest, bob] { _ = world.told(cook) }
  _ = tasks.sleep(delay)
  with Shared = shared_state.new(world.state) {
    run_line(guest, line)
    world.state = shared_state.read(Shared, state => state)
  }
}

test "a line may have 256 bytes, not counting its end" with scenarios {
  with_server(() => {
    end = each("\n", "\r\n")
    _ = receive("ann")
    expect write_bytes("ann", "{"look".pad_end(256)}{end}", 1s).bytes()
      == "! You aren't in a market. Type join MARKET NAME.\n"
    reply = write_bytes("ann", "{"look".pad_end(257)}{end}", 1s)
    expect reply.bytes() == "That line is too long. Kwaheri!\n" and reply.is_closed()
  })
}

test "a line that's left unfinished for three minutes ends the connection" with scenarios {
  with_server(() => {
    seat(["ann", "bob"])
    _ = write_bytes("bob", "loo", 1s)
    wait(170s)
    expect receive("ann") == ""
    wait(15s)
    expect receive("ann") == "bob leaves pier.\n"
  })
}

test "a flood of lines is slowed, and none is lost" with scenarios {
  with_server(() => {
    seat(["ann", "bob"])
    _ = write_bytes("bob", "leave\njoin pier bob\n".repeat(100), 0s)
    since = checkpoint()
    var told = ""
    while told.count("bob sets up") < 100 and checkpoint().at - since.at < 60_000 {
      told.add(receive("ann"))
    }

    expect told.count("bob sets up") == 100
    expect checkpoint().at - since.at >= 14_000
  })
}

test "a quiet guest is disconnected, unless they have a stall" with scenarios {
  with_server(() => {
    seat(["ann"])
    _ = receive("bob")
    wait(2h)
    expect receive("bob") == "You've been quiet for too long. Kwaheri!\n"
    expect look("ann").starts_with("Cooks at pier: ann.")
  })
}
