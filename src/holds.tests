// A cook who is cut off has their stall held, and then the house minds it.
import random
import tasks
import server/scenarios { checkpoint, close, wait, write_bytes }
import ./crowd
import ./draft { CookCount }
import ./game { Game, Move }
import ./house
import ./mail { GuestId, Mail }
import ./main { with_server }
import ./market { Pier, has_a_move, random_move }
import ./scene {
  anns_drop, anns_house_cook, read_lag, receive, receive_until, seat, send, start_night, time_since,
}
import ./talk { run_after }
import ./transcript { forecast_rows, is_served_as, resume_line }
import ./waterfront { World, ann, bob }

test "the house minds a stall until its cook comes back with the ticket" with scenarios {
  with_server(() => {
    seat(["ann", "bob"])
    line = resume_line(send("ann", "start"))
    expect not receive("bob").contains(line)
    close("ann")
    wait(31s)
    expect receive("bob").starts_with("{anns_drop}{anns_house_cook}ann has divided")

    guess = write_bytes("eve", "resume pier {"0".repeat(32)}\n{line}\n", 1s)
    expect guess.bytes().ends_with("! No stall has that ticket.\n") and guess.is_closed()

    expect send("ann", line).contains("Waiting for bob.")
    expect send("bob", "pick a").starts_with("ann is back.")
    expect receive("ann").contains("> Lay your grill")
  })
}

test "a divider who is cut off briefly finds the tray still whole" with scenarios {
  with_server(turn: "3m", () => {
    (anns, _) = start_night()
    close("ann")
    expect receive("bob") == anns_drop
    wait(5s)
    expect send("ann", anns).contains("> Divide the tray")
    expect send("ann", "divide 1 2 3 4").starts_with("ann has divided the tray.")

    // Her 30 seconds stopped when she came back.
    wait(1m)
    expect not receive("bob").contains("house cook")
  })
}

test "after 30 seconds the house minds a stall, and doesn't wait again" with scenarios {
  with_server(turn: "3m", () => {
    _ = start_night()
    wait(250ms * each(0..4))
    close("ann")
    drop = checkpoint()
    wait(29s)
    expect receive("bob") == anns_drop
    expect receive_until("bob", "> Pick").starts_with("{anns_house_cook}ann has divided the tray.")
    expect 30s <= time_since(drop) - read_lag <= 31s
    expect send("bob", "pick A").contains("ann is ready. Waiting for bob.")
  })
}

test "dropping and resuming doesn't stretch a turn" with scenarios {
  with_server(turn: "10s", () => {
    seat(["ann", "bob"])
    start = checkpoint()
    anns = resume_line(send("ann", "start"))
    for drop in [3s, 6s, 9s] {
      wait(drop - time_since(start))
      close("ann")
      wait(1s)
      _ = write_bytes("ann", "{anns}\n", 0s)
    }

    expect receive_until("bob", "> Pick").contains("ann is out of time.\nann has divided the tray.")
    expect 10s <= time_since(start) - read_lag <= 11s
  })
}

test "when a paused night is resumed, a cook who is still cut off has 30 seconds" with scenarios {
  with_server(turn: "3m", () => {
    (anns, bobs) = start_night()
    for cook in each(["ann", "bob"], ["bob", "ann"]) { close(cook) }
    wait(2m)
    told = send("bob", bobs)
    expect told.contains("bob is back.\n{anns_drop}") and not told.contains("Portions:")
    wait(20s)
    expect send("ann", anns).contains("> Divide the tray")
  })
}

test "a resume that races the house finds the tray whole or divided, and divided once"
    with scenarios {
  with_server(() => {
    (anns, _) = start_night()
    close("ann")
    wait(29500ms + 100ms * each(0..20))
    is_whole = send("ann", anns).contains("> Divide the tray")
    wait(2s)
    told = receive("bob")
    expect told.count(anns_house_cook) == Int(not is_whole)
    expect told.count("ann has divided") == Int(not is_whole)
  })
}

test "a resume that's over a second late comes after the house has minded the stall" {
  var world = World.new()
  (anns, _) = world.start_night()
  world.disconnect(ann)
  returning = world.arrive()
  run_after(edit world, 31_001ms, returning, anns)
  expect world.told(bob).starts_with("A house cook minds ann's stall.\nann has divided the tray.")
}

// Plays on from the start of a night until bob is ready and ann has begun to lay skewers 1 to 4.
// Returns her last forecast.
fn begin_to_lay() -> Text {
  _ = send("ann", "divide 1 2 3 4")
  _ = send("bob", "pick B\nready")
  _ = send("ann", "put 1 b3")
  send("ann", "flip 1 3")
}

test "a cook who is cut off briefly finds her grill as she left it" with scenarios {
  with_server(turn: "3m", () => {
    (anns, _) = start_night()
    forecast = begin_to_lay()
    expect forecast_rows(forecast)
      .any(row => row.number == "1" and row.spot == "b3" and row.flip == 3)
    close("ann")
    wait(5s)
    expect send("ann", anns).contains("{forecast}> Lay your grill")
    expect send("ann", "flip 1 5").starts_with("Your grill:")
    expect not receive("bob").contains("The skewers come off the coals")
  })
}

test "the grill of a cook who stays away is cooked as it lies after 30 seconds" with scenarios {
  with_server(turn: "3m", () => {
    _ = start_night()
    forecast = begin_to_lay()
    close("ann")
    drop = checkpoint()
    expect is_served_as(forecast, receive_until("bob", "== Round 2"), "ann")
    expect 30s <= time_since(drop) - read_lag <= 31s
  })
}

test "a grill that a cook has begun to lay is cooked as it lies when she leaves" with scenarios {
  with_server(turn: "3m", () => {
    _ = start_night()
    forecast = begin_to_lay()
    _ = send("ann", each("leave", "quit"))
    expect is_served_as(forecast, receive("bob"), "ann")
  })
}

test "whoever comes and goes, a grill that its cook has touched is served as she last laid it" (
  seed: Int,
  cooks: CookCount,
) {
  var pier = Pier.new(cooks), rng = random.new(seed), mail = Mail.new()
  pier.start(cooks)
  var laid = Map<Int, List<crowd.Offer>>()
  for _ in 0..100 {
    round = pier.game().history.size
    cook = rng.below(cooks)
    is_here = pier.is_here(cook)
    match rng.below(20) {
      0 => if is_here { pier.market.leave(edit mail, GuestId(cook), :left) }
      1 | 2 => if is_here { pier.market.leave(edit mail, GuestId(cook), :cut_off) }
      3..=5 => if pier.can_resume(cook) {
        _ = pier.market.resume(edit mail, GuestId(cook), pier.ticket(cook))
      }
      6..=8 => {
        _ = tasks.sleep(20s)
        pier.tick(edit mail)
      }
      else => if is_here and has_a_move(pier.game(), cook) {
        move = random_move(edit rng, pier.game(), cook)
        pier.play(cook, move)
        if move is :put(_, _) | :flip(_, _) {
          stall = pier.game().stall(cook) else panic("she's still at her grill")
          laid[cook] = game.offers_from(cook, stall.grill)
        }
      }
    }

    if pier.is_over() { return }
    sales = pier.game().history.get(round) else continue
    for owner, offers in laid {
      expect sales.offers.filter(offer => offer.cook == owner) == offers
    }

    laid = Map()
  }
}

// Changes with each turn: the round, the number of picks so far, and whether the tray is divided.
fn turn_of(night: Game) -> (Int, Int?) { (night.history.size, night.draft()?.picks.size) }

type Presence = here | cut_off(until: MonotonicTime) | minded | gone

// Who moves when, as the rules put it. It shares the game and the house's choice of moves with a
// market, but none of its timing.
type Model { night: Game, cooks: List<Presence>, turn_ends: MonotonicTime }

fn Model.is_paused(self) -> Bool { not @cooks.has(:here) }

fn Model.play(edit self, cook: Int, moves: [Move]) {
  turn = turn_of(@night)
  for move in moves { _ = @night.play(cook, move) }
  if turn_of(@night) != turn { @turn_ends = Clock.monotonic() + 1m }
}

fn Model.let_house_play(edit self) {
  if @is_paused() { return }
  while @night.awaited().first_where(each => @cooks[each] is :minded | :gone) is some(cook) {
    @play(cook, house.moves(@night, cook))
  }
}

fn Model.resume(edit self, cook: Int) {
  if @is_paused() {
    @turn_ends = Clock.monotonic() + 1m
    for edit other in @cooks {
      if other != :gone { other = :cut_off(Clock.monotonic() + 30s) }
    }
  }

  @cooks[cook] = :here
}

// Lets one second pass, so that whatever falls due first happens first.
fn Model.reach(edit self, time: MonotonicTime) {
  if @is_paused() { return }
  for edit cook in @cooks {
    if cook == :cut_off(time) { cook = :minded }
  }

  @let_house_play()
  if @turn_ends != time { return }
  for cook in @night.awaited() {
    @play(cook, if @night.stage is :grilling(_, _) { [:ready] } else { house.moves(@night, cook) })
  }

  @let_house_play()
}

test "however cooks come and go, a stall is played just when a plain model says" (
  seed: Int,
  cooks: CookCount,
) {
  var pier = Pier.new(cooks), rng = random.new(seed)
  pier.start(cooks)
  var model = Model {
    night: pier.game(),
    cooks: List.filled(cooks, Presence.here),
    turn_ends: Clock.monotonic() + 1m,
  }

  for _ in 0..100 {
    var mail = Mail.new()
    (cook, before, now) = (rng.below(cooks), model.cooks, Clock.monotonic())
    match rng.below(30) {
      0 => if before[cook] == :here {
        pier.market.leave(edit mail, GuestId(cook), :left)
        model.cooks[cook] = :gone
      }
      1..=7 => if before[cook] == :here {
        pier.market.leave(edit mail, GuestId(cook), :cut_off)
        model.cooks[cook] = :cut_off(now + 30s)
      }
      8..=14 => if before[cook] != :gone {
        _ = pier.market.resume(edit mail, GuestId(cook), pier.ticket(cook))
        model.resume(cook)
      }
      15..=22 => {
        // The market's clock ticks only at the end of this, when several things may be due.
        seconds = [1, 9, 10, 20, 29, 30][rng.below(6)]
        _ = tasks.sleep(1s * seconds)
        pier.tick(edit mail)
        for second in 1..=seconds { model.reach(now + 1s * second) }
      }
      else => if before[cook] == :here and has_a_move(model.night, cook) {
        move = random_move(edit rng, model.night, cook)
        pier.play(cook, move)
        model.play(cook, [move])
      }
    }

    model.let_house_play()
    expect pier.is_over() == (model.night.stage is :over)
    if pier.is_over() { return }
    night = pier.game()
    expect night.stage == model.night.stage and night.history == model.night.history

    // Everyone who is here is told once when the house takes over.
    for each, presence in model.cooks {
      told = mail.letters.count(letter => letter.text == "A house cook minds cook{each}'s stall.")
      is_news = presence == :minded and before[each] != :minded
      expect told == if is_news { model.cooks.count(other => other == :here) } else { 0 }
    }
  }
}
