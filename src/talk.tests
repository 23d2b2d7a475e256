// Nothing keeps time in these tests, as if the clock were busy with other markets.
import addr { Addr }
import ./transcript { resume_line }

fn arrive() -> GuestId {
  shared_state.change(Shared, (state, _) => state.arrive(Addr.v4(0)))
}

fn told(guest: GuestId) -> Text {
  shared_state.change(Shared, (state, _) => state.take_outbox(guest, :flowing)).text
}

// Starts a night of ann and bob, and makes its first moves. Returns them, and ann's resume line.
fn begin_night(moves: Int) -> (GuestId, GuestId, Text) {
  (ann, bob) = (arrive(), arrive())
  opening = [(ann, "join pier ann"), (bob, "join pier bob"), (ann, "start")]
  for (guest, line) in opening
      + [(ann, "divide 1 2 3 4"), (bob, "pick b"), (bob, "ready")][..moves] {
    run_line(guest, line)
  }

  _ = told(bob)
  (ann, bob, resume_line(told(ann)))
}

test "whatever is typed over a second after a turn has run out comes after the house's move"
    with Shared = waterfront.new(1m) {
  (ann, bob, ticket) = begin_night(each(0..=3))
  _ = tasks.sleep(61_001ms)
  lines = ["divide 1 2 3", "pick a", "try 1", "put 1 b3", "flip 1 1", "ready", "unready", "leave"]
  if each(true, false) {
    run_line(each(ann, bob), lines[each(0..lines.size)])
  } else {
    run_line(arrive(), ticket)
  }

  expect told(bob).cut('\n').0.ends_with(" is out of time.")
}

test "a resume that's over a second late comes after the house has minded the stall"
    with Shared = waterfront.new(1m) {
  (ann, bob, ticket) = begin_night(0)
  disconnect(ann)
  _ = told(bob)
  _ = tasks.sleep(31_001ms)
  run_line(arrive(), ticket)
  expect told(bob).starts_with("A house cook minds ann's stall.\nann has divided the tray.")
}

test "a mistyped try that's over a second late finds that the house has ended the draft"
    with Shared = waterfront.new(1m) {
  (ann, _, _) = begin_night(1)
  _ = tasks.sleep(61_001ms)
  run_line(ann, "try it")
  expect told(ann).ends_with("! The draft is over, so lay your own grill.\n")
}
