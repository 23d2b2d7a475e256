import random

fn Waterfront.enter(edit self, guest: GuestId, line: Str) fails Refusal {
  var tx = Tx.for_test()
  @run(edit tx, guest, command.parse(line))
}

test "a full waterfront closes the market that has been deserted longest, and never a busy one" {
  var state = Waterfront { turn_time: 1m, max_markets: 3 }, tx = Tx.for_test()
  guests = List.filled_by(4, _ => state.arrive())
  for at, name in ["pier", "fort", "dock"] {
    state.enter(guests[at], "join {name} ann")
    state.enter(guests[at], "start 2")
  }

  expect state.enter(guests[3], "join quay di") fails :too_many_markets
  state.disconnect(edit tx, guests[1])
  _ = tasks.sleep(1s)
  state.disconnect(edit tx, guests[0])
  state.enter(guests[3], "join quay di")
  expect state.markets.keys().sorted() == ["dock", "pier", "quay"]
}

test "a guest who falls too far behind is dropped" {
  var state = Waterfront { turn_time: 1m }
  guest = state.arrive()
  for _ in 0..1000 { state.enter(guest, "help") }
  outbox = state.take_outbox(guest)
  expect outbox.is_last and outbox.text.ends_with("You fell too far behind.\n")
  expect outbox.text.size < max_outbox_size + 100
}

const busy_lines: List<Text> = [
  "join pier ann",
  "join pier bo",
  "join pier cy",
  "join fort ann",
  "start",
  "start 3",
  "leave",
  "divide 1 2 3 4",
  "divide 1 2 3 / 4 5 6 7",
  "pick a",
  "pick b",
  "pick c",
  "put 1 b3",
  "put 5 a1",
  "flip 2 1",
  "flip 6 7",
  "ready",
  "ready",
  "ready",
  "look",
]

test "whatever guests do, nothing panics and nothing is left behind" (seed: Int) {
  var state = Waterfront { turn_time: 1m }, tx = Tx.for_test(), rng = random.new(seed)
  var guests = List.filled_by(3, _ => state.arrive()), tickets: List<Text> = ["resume pier 0"]
  for _ in 0..150 {
    at = rng.below(3)
    match rng.below(16) {
      0 => {
        state.disconnect(edit tx, guests[at])
        guests[at] = state.arrive()
      }
      1..=4 => state.call_time(edit tx, "pier", Clock.monotonic() + 2m)
      kind => {
        lines = if kind == 5 { tickets } else { busy_lines }

        // The server also runs each line on a draft, which it drops if the line is refused.
        var draft = copy state
        draft.enter(guests[at], lines[rng.below(lines.size)]) catch _ { continue }
        state = draft
      }
    }

    for guest in guests {
      told = state.take_outbox(guest).text
      if told.cut_text("and type: ").1 is some(rest) { tickets = [rest.cut('\n').0] }
    }
  }

  for guest in guests { state.disconnect(edit tx, guest) }
  for name in ["pier", "fort"] { state.call_time(edit tx, name, Clock.monotonic() + 10m) }
  expect state.guests.is_empty() and state.markets.is_empty()
}

test "any line is either a command or refused" (words: List<Text>, number: Int) {
  verb = each("", "join", "resume", "start", "divide", "pick", "put", "flip")
  var state = Waterfront { turn_time: 1m }
  guest = state.arrive()
  for line in ["join pier ann", "start 2"] { state.enter(guest, line) }
  for line in ["{verb} {words.join(" ")}", "{verb} {number}", "{verb} {number} {number}"] {
    state.enter(guest, line) catch refusal { expect not refusal.message().contains("\n") }
  }
}
