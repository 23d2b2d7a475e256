// A night's result is kept for those who weren't there to be told.
import random
import tasks
import server/scenarios { checkpoint, close, wait }
import ./draft { CookCount }
import ./help
import ./main { with_server }
import ./scene { expect_wrong_ticket, look, receive, send, start_night, time_since }
import ./transcript { resume_line, serving }
import ./waterfront { Players, World, ann, home }

fn night(number: Int, ended: MonotonicTime) -> Result {
  Result { market: "pier", tickets: ["a{number}", "b{number}"], text: "night {number}", ended }
}

test "the latest 100,000 results are kept" {
  var results = Results.new()
  now = Clock.monotonic()
  for number in 0..=100_000 { results.keep(night(number, now)) }
  for ticket in ["a0", "b0"] { expect results.find("pier", ticket, now) is none }
  for ticket in ["a1", "b1"] { expect results.find("pier", ticket, now) == "night 1" }
  expect results.find("pier", "a100000", now) == "night 100000"
}

test "an expired result leaves nothing behind, and takes no other with it" {
  var results = Results.new()
  now = Clock.monotonic()
  for number in 0..3 { results.keep(night(number, now + 1s * number)) }
  expect results.find("pier", "a1", now + 601s) is none
  results.forget_expired(now + 601s)
  expect results.by_ticket.keys().sorted() == ["a2", "b2"]
  expect results.find("pier", "a2", now + 601s) == "night 2"
}

// Plays ann and bob to the grills of their last round. Returns the line that gets each one back.
fn reach_the_last_grills() -> (Text, Text) {
  tickets = start_night()
  for round in 0..4 {
    (divider, picker) = [("ann", "bob"), ("bob", "ann")][round % 2]
    _ = send(divider, "divide 1 2 3 4")
    _ = send(picker, "pick a")
    if round == 3 { continue }
    for cook in ["ann", "bob"] { _ = send(cook, "ready") }
  }

  tickets
}

// Ann says ready and is cut off, and bob ends the night. Returns what her ticket should then get.
fn end_without_ann() -> Text {
  _ = send("ann", "ready")
  close("ann")
  _ = receive("bob")
  result = send("bob", "ready").cut_text("Type start to play").0
  expect result.starts_with("\nThe skewers come off") and result.ends_with(" the night! ==\n")
  "That night is over.\n{result}"
}

test "a cook who is cut off as the night ends can still learn the result" with scenarios {
  with_server(() => {
    (anns, _) = reach_the_last_grills()
    result = end_without_ann()
    _ = send("bob", "quit")
    _ = receive("ann")
    for _ in 0..2 { expect send("ann", anns) == result }
    expect send("ann", "look") == "! You aren't in a market. Type join MARKET NAME.\n"
    expect send("ann", "join pier ann").starts_with("ann sets up a stall at pier. Cooks: ann.\n")
  })
}

test "an old ticket gets the old night's result, and leaves the next night alone" with scenarios {
  with_server(() => {
    (anns, bobs) = reach_the_last_grills()
    result = end_without_ann()
    _ = send("bob", "start 3")
    expect send("ann", anns) == "{help.welcome}\n{result}"
    expect send("bob2", bobs) == "{help.welcome}\n{result}"
    expect receive("bob") == ""
    expect send("bob", bobs) == result
    expect look("bob").contains("> Divide the tray into 3 portions")
  })
}

test "a result is kept for ten minutes, and only for its own tickets" with scenarios {
  with_server(() => {
    (anns, _) = reach_the_last_grills()
    result = end_without_ann()
    end = checkpoint()
    _ = send("bob", "quit")
    wrong_digit = "{anns[..anns.size - 1]}{if anns.ends_with("0") { 1 } else { 0 }}"
    expect_wrong_ticket("eve", each(wrong_digit, anns.replace("pier", "fort")))
    wait(598s - time_since(end))
    expect send("ann", anns).ends_with(result)
    wait(602s - time_since(end))
    expect_wrong_ticket("ann", anns)
  })
}

test "a cook who left before the end isn't given the result" with scenarios {
  with_server(() => {
    (anns, _) = reach_the_last_grills()
    _ = send("ann", "leave")
    expect send("bob", "ready").contains(" the night! ==")
    expect_wrong_ticket("ann", anns)
  })
}

// A night can be ended by a move, a departure, a resume, the turn clock or the end of a hold.
test "however a night ends, everyone who didn't leave can learn the result that the others saw" (
  seed: Int,
  cooks: CookCount,
) {
  var world = World.new(), rng = random.new(seed)
  players = rng.between(1, cooks)
  Players { guests, tickets } = world.open_night("pier", List.filled(players, home), cooks)

  var has_left = List.filled(players, false), last_news = ""
  while not last_news.contains(" the night! ==") {
    at = rng.below(players)
    match rng.below(40) {
      0 => if at > 0 and world.state.is_seated(guests[at]) {
        world.undergo(:types(guests[at], "leave"))
        has_left[at] = true
      }
      1..=4 => world.undergo(:cut_off(guests[at]))
      5..=14 => if not has_left[at] { world.undergo(:types(guests[at], tickets[at])) }
      15..=24 => world.undergo(:types(guests[at], "ready"))
      else => if guests.any(guest => world.state.is_seated(guest)) {
        _ = tasks.sleep(31s)
        world.call_time("pier", Clock.monotonic())
      }
    }

    last_news = guests.map(guest => world.told(guest)).max_by(text => text.size) else ""
  }

  last_round = last_news.split_text(serving).last() else panic("the crowd was served")
  result = "That night is over.\n\n{serving}{last_round.cut_text("Type start").0}"
  for guest in guests { world.undergo(:cut_off(guest)) }
  for at, ticket in tickets {
    guest = world.arrive()
    expect world.send(guest, ticket)
      == if has_left[at] { "! No stall has that ticket.\n" } else { result }
    expect not world.state.is_seated(guest) and world.market_count() == 0
  }
}

test "a kept result takes no room on the waterfront" {
  var world = World.with_room_for(1)
  world.enter(ann, "join pier ann")
  ticket = resume_line(world.send(ann, "start 2"))
  while not world.told(ann).contains(" the night! ==") { world.undergo(:time_is_up) }

  world.enter(ann, "leave")
  world.enter(ann, "join fort ann")
  world.enter(ann, ticket)
  expect world.told(ann).contains("That night is over.")
}
