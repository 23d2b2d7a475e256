// Follows `unready` from the line that's typed to the text that each cook is sent.
import random
import tasks
import server/scenarios { checkpoint, close, wait, write_bytes }
import ./draft { CookCount }
import ./game { Move }
import ./mail { GuestId, Mail }
import ./main { with_server }
import ./market { Pier, random_move }
import ./scene {
  anns_house_cook, reach_the_grills, read_lag, receive, receive_until, seat, send, start_night,
  time_since,
}
import ./transcript { is_served_as, layout, takes, total }
import ./waterfront { World, ann, bob }

const reopened = "ann isn't ready after all. Waiting for ann, bob.\n"
const prompt = "> Lay your grill with put SKEWER SPOT and flip SKEWER BEAT, then type ready.\n"

// Ann has the prawns, the mishkaki and the naan.
fn at_the_grills() -> World {
  var night = World.with_deal()
  _ = night.send(ann, "divide 1 5 8")
  _ = night.send(bob, "pick B")
  night
}

test "a cook can take back ready, and the crowd waits for her new layout" {
  var night = at_the_grills()
  first_prompt = night.told(ann).cut_text("Waiting for ann, bob.\n").1 else panic("no news")
  _ = night.send(ann, "ready")
  expect night.send(ann, each("put 8 b1", "flip 8 1", "ready"))
    == "! You've said ready, so your grill is set. Type unready to change it.\n"
  expect night.told(bob) == "ann is ready. Waiting for bob.\n"

  told = night.send(ann, "unready")
  expect told == "{reopened}{first_prompt}"
  expect told.ends_with("{prompt}This turn ends in 60 seconds.\n")
  expect layout(told) == "prawns a1 8/12, mishkaki a2 12/12, naan a3 12/16"
  expect total(told) == "6,000, from Tatu."
  expect night.told(bob) == reopened

  expect night.send(bob, "ready") == "bob is ready. Waiting for ann.\n"
  expect night.told(ann) == "bob is ready. Waiting for ann.\n"
  sales = night.send(ann, "put 8 b1\nready")
  expect takes(sales, "ann", "9,000") and takes(sales, "bob", "4,000")
}

test "only a cook who is ready can take it back, and only until the crowd is served" {
  var night = at_the_grills()
  _ = night.send(ann, "ready")
  expect night.send(bob, "unready") == "! You haven't said ready.\n"
  expect night.told(ann) == ""
  expect takes(night.send(bob, "ready"), "ann", "6,000")
  expect night.send(ann, "unready") == "! It isn't time to grill.\n"
}

test "a cook can change her mind again, and is announced each time" {
  var night = at_the_grills()
  laid = night.send(ann, "put 8 b1\nflip 1 5")
  _ = night.told(bob)
  for _ in 0..3 {
    expect night.send(ann, "ready\nunready").starts_with("{reopened}{laid}{prompt}")
    expect night.send(ann, "unready") == "! You haven't said ready.\n"
    expect night.told(bob) == "ann is ready. Waiting for bob.\n{reopened}"
  }
}

test "unready doesn't change whether a cook has begun to lay" {
  var night = at_the_grills()
  _ = night.send(ann, "put 8 b2\nready\nunready\nleave")
  sales = night.send(bob, "ready")
  for served in ["prawns 8/12", "mishkaki 12/12", "naan 12/16"] {
    expect sales.contains("ann's {served}")
  }

  // The house lays a grill that she hasn't touched, just as if she had only left.
  untouched = ["leave", "ready\nunready\nleave"].map(lines => {
    var other = at_the_grills()
    _ = other.send(ann, lines)
    other.send(bob, "ready").cut_text("== Round 2").0.lines().join("\n")
  })

  expect untouched[1] == untouched[0] and not untouched[1].contains("ann's naan 12/16")
}

test "during the draft it isn't time for unready, even with a practice grill" {
  var night = World.with_deal()
  _ = night.send(ann, each("look", "try 1 5 8", "divide 1 5 8", "divide 1 5 8\ntry A"))
  expect night.send(each(ann, bob), "unready") == "! It isn't time to grill.\n"
}

test "a reopened grill is cooked as it lies when the turn ends" {
  var night = at_the_grills()
  _ = night.send(ann, "ready\nunready\nput 8 b1")
  _ = night.send(bob, "ready")
  night.undergo(:time_is_up)
  told = night.told(bob)
  expect told.starts_with("ann is out of time.\n") and takes(told, "ann", "9,000")
}

test "unready needs a market, a night and no more words" with scenarios {
  with_server(() => {
    expect send("ann", "unready").ends_with("! You aren't in a market. Type join MARKET NAME.\n")
    seat(["ann", "bob"])
    expect send("ann", "unready") == "! The night hasn't begun. Type start.\n"
    expect send("ann", "unready bob") == "! That isn't a command. Type help to list them.\n"
    expect send("ann", "help").contains("\nunready ")
  })
}

test "taking back ready doesn't stretch a turn" with scenarios {
  with_server(turn: "10s", () => {
    _ = start_night()
    _ = send("ann", "divide 1 5 8 2")
    start = checkpoint()
    _ = send("bob", "pick B")
    _ = send("ann", "ready")
    wait(6500ms - time_since(start))
    expect send("ann", "unready").ends_with("This turn ends in 4 seconds.\n")
    forecast = send("ann", "put 8 b2")
    _ = send("bob", "ready")
    told = receive_until("bob", "== Round 2")
    expect told.starts_with("ann is out of time.\n") and is_served_as(forecast, told, "ann")
    expect 10s <= time_since(start) - read_lag <= 11s
  })
}

test "a cook who comes back can reopen the grill that the house laid" with scenarios {
  with_server(turn: "3m", () => {
    (anns, _) = start_night()
    _ = send("ann", "divide 1 5 8")
    _ = send("bob", "pick B")
    close("ann")
    wait(35s)
    expect receive("bob").ends_with("{anns_house_cook}ann is ready. Waiting for bob.\n")

    recap = send("ann", anns).cut_text("This turn ends").0.lines().join("\n")
    as_laid = recap.cut_text("Your grill:").1 else panic("no grill")
    expect send("ann", "unready")
      .starts_with("ann isn't ready after all. Waiting for ann, bob.\nYour grill:{as_laid}\n> Lay")
    expect send("ann", "put 8 b3").starts_with("Your grill:")
    expect send("bob", "ready").ends_with("bob is ready. Waiting for ann.\n")

    // The house no longer minds her stall, however long she takes.
    wait(1m)
    expect receive("bob") == ""
    expect send("ann", "ready").contains("The skewers come off the coals")
  })
}

test "an unready that races the last ready either holds the crowd or comes too late"
    with scenarios {
  with_server(() => {
    reach_the_grills()
    _ = send("ann", "ready")
    lines = [("ann", "unready"), ("bob", "ready")]
    replies = simulate(only: [], () => tasks.map(lines, ((cook, line)) => send(cook, line)))
    is_late = replies[0].contains("! It isn't time to grill.")
    for at, (cook, _) in lines {
      told = replies[at] + receive(cook)
      expect told.count("The skewers come off the coals") == Int(is_late)
      expect told.count("ann isn't ready after all.") == Int(not is_late)
    }
  })
}

test "whoever comes and goes, the crowd waits for a cook who is there and has reopened her grill" (
  seed: Int,
  cooks: CookCount,
) {
  var pier = Pier.new(cooks), rng = random.new(seed), mail = Mail.new()
  pier.start(cooks)
  while pier.game().stall(0) is none {
    cook = pier.game().awaited()[0]
    pier.play(cook, random_move(edit rng, pier.game(), cook))
  }

  turn_ends = Clock.monotonic() + 1m
  for move in [Move.ready, :unready] { pier.play(0, move) }
  as_reopened = copy pier.game().stall(0)?.grill
  while Clock.monotonic() < turn_ends {
    expect pier.game().history.is_empty()
    expect pier.game().stall(0)?.grill == as_reopened
    rival = rng.between(1, cooks - 1)
    is_here = pier.is_here(rival)
    match rng.below(20) {
      0 => if is_here { pier.market.leave(edit mail, GuestId(rival), :left) }
      1 | 2 => if is_here { pier.market.leave(edit mail, GuestId(rival), :cut_off) }
      3 => if pier.can_resume(rival) {
        _ = pier.market.resume(edit mail, GuestId(rival), pier.ticket(rival))
      }
      4..=8 => {
        _ = tasks.sleep(5s)
        pier.tick(edit mail)
      }
      else => if is_here { pier.play(rival, random_move(edit rng, pier.game(), rival)) }
    }
  }

  expect pier.game().history.size == 1
}

test "a stall can be reopened 40 times at once and then 5 a second, whatever a rival does" {
  var pier = Pier.new(2)
  pier.start(2)
  pier.play(0, :divide([[1, 2, 3, 4]]))
  pier.play(1, :pick(0))
  for allowed in [40, 5] {
    for cook in 0..2 {
      for _ in 0..allowed {
        expect pier.play(cook, :unready) fails :not_ready
        pier.play(cook, :ready)
        pier.play(cook, :unready)
      }

      expect pier.play(cook, :unready) fails :not_ready
    }

    if allowed == 40 { _ = tasks.sleep(1s) }
  }

  pier.play(0, :ready)
  expect pier.play(0, :unready) fails :too_many_reopenings
  expect pier.game().awaited() == [1]
}

test "one connection can change its mind as often and as fast as it likes" with scenarios {
  with_server(turn: "3m", () => {
    reach_the_grills()
    wait(10s)
    _ = write_bytes("bob", "ready\nunready\n".repeat(200), 0s)
    var told = ""
    for _ in 0..8 {
      wait(5s)
      expect not receive("bob").contains("! ")
      told.add(receive("ann"))
    }

    expect told
      == "bob is ready. Waiting for ann.\nbob isn't ready after all. Waiting for ann, bob.\n".repeat(
        200
      )
  })
}
