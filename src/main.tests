// These tests run the real main on a simulated network and clock, so a wait takes no time and a
// race can be repeated.
import server/scenarios { checkpoint, close, send_sigterm, wait, write_bytes }
import ./help
import ./narrator
import ./scene {
  anns_house_cook, look, play_alone, reach_the_grills, read_lag, receive, receive_until, seat, send,
  start_night, time_since,
}
import ./transcript { forecast_rows, is_served_as, resume_line }

pub fn with_server(turn: Str = "1m", scenario: fn()) {
  scenarios.run(main, settings: ["--listen", "127.0.0.1:8090", "--turn-time", turn], scenario)
}

test "cooks hear who joins and leaves their own market" with scenarios {
  with_server(() => {
    expect receive("ann") == "{help.welcome}\n"
    expect send("ann", "join pier ann")
      == "ann sets up a stall at pier. Cooks: ann.\n{narrator.how_to_start}\n"
    _ = send("cy", "join fort cy")
    _ = send("bob", "join pier bob")
    expect receive("ann") == "bob sets up a stall at pier. Cooks: ann, bob.\n"
    close("bob")
    expect receive("ann") == "bob leaves pier.\n"
    expect receive("cy") == ""

    reply = write_bytes("ann", "quit\nhelp\n", 1s)
    expect reply.bytes() == "ann leaves pier.\nKwaheri!\n"
    expect reply.is_closed()
  })
}

test "the help and the rules can be read before joining" with scenarios {
  with_server(() => {
    expect send("ann", "help\nrules") == "{help.welcome}\n{help.commands}\n{help.rules}\n"
  })
}

test "a mistake is explained, and only an overlong line ends the connection" with scenarios {
  with_server(() => {
    seat(["ann"])
    expect send("ann", "") == ""
    expect send("ann", "dance") == "! That isn't a command. Type help to list them.\n"
    expect send("ann", "join fort ann") == "! You're in a market already. Type leave first.\n"
    expect send("bob", "join pier ann").ends_with("! A cook in that market has that name.\n")
    expect send("bob", "leave") == "! You aren't in a market. Type join MARKET NAME.\n"
    expect send("bob", "x".repeat(300)) == "That line is too long. Kwaheri!\n"
  })
}

// `simulate` runs this many times. With `only: []`, just the order of the server's tasks changes.
test "when seven cooks join at once, five get a stall" with scenarios {
  with_server(() => {
    replies = simulate(only: [], () => tasks.map_index(7, i => send("c{i}", "join pier c{i}")))
    expect replies.count(reply => reply.contains("sets up a stall")) == 5
    expect replies.count(reply => reply.contains("! That market has five cooks already.")) == 2
  })
}

test "a night needs two cooks, and takes no more once it has begun" with scenarios {
  with_server(() => {
    seat(["ann"])
    expect send("ann", "ready") == "! The night hasn't begun. Type start.\n"
    expect send("ann", "start").starts_with("! You're the only cook here.")
    seat(["bob", "cy"])
    expect send("bob", "start 2") == "! There are 3 cooks here already.\n"
    expect send("bob", "start").contains("== Round 1 of 6: ann divides ==")
    expect send("bob", "start") == "! That market's night is under way.\n"
    expect send("di", "join pier di").ends_with("! That market's night is under way.\n")
  })
}

test "the divider is left the last portion" with scenarios {
  with_server(() => {
    seat(["ann", "bob", "cy"])
    expect send("ann", "start").contains("> Divide the tray into 3 portions")
    expect send("bob", "divide 1 2 3 / 4 5 6").ends_with("! It isn't your turn to divide.\n")
    expect send("ann", "divide 1 2 3 / 3 4 5 6") == "! Skewer 3 is listed more than once.\n"
    expect send("ann", "divide 1 2 3 / 4 5 6").ends_with("Waiting for bob.\n")
    expect send("ann", "pick a") == "! It isn't your turn to pick.\n"
    expect send("bob", "pick c").ends_with("bob picks C. Waiting for cy.\n")
    expect send("ann", "pick a").ends_with("! It isn't your turn to pick.\n")
    expect receive("cy")
      .ends_with("> Pick a portion: pick A, pick B\nThis turn ends in 60 seconds.\n")
    expect send("cy", "pick a").contains("  B (ann)  4 ")
  })
}

test "a try needs a night, and can have a portion that's taken on a house cook's coals"
    with scenarios {
  with_server(() => {
    expect send("ann", "try 1").ends_with("! You aren't in a market. Type join MARKET NAME.\n")
    seat(["ann", "bob", "cy"])
    expect send("ann", each("try", "try 1")) == "! The night hasn't begun. Type start.\n"
    _ = send("ann", "start 4\ndivide 1 2 3 / 4 5 6 / 7 8 9")
    _ = send("bob", "pick b")
    told = send("bob", "try b on mama-zuhura")
    expect told.starts_with("Practice on mama-zuhura's coals:\n")
    expect send("cy", "try 4 5 6 on mama-zuhura").ends_with(told)
  })
}

test "nobody sees or moves another cook's skewers" with scenarios {
  with_server(() => {
    reach_the_grills()
    before = look("ann")
    expect send("bob", "put 1 b3\nflip 1 2").contains("[1 ")
    expect look("ann") == before
    expect not before.contains("[1 ")
    expect send("ann", "put 1 a1") == "! That skewer isn't on your grill.\n"
    expect send("bob", "ready") == "bob is ready. Waiting for ann.\n"
    expect send("bob", "put 1 a1")
      == "! You've said ready, so your grill is set. Type unready to change it.\n"
  })
}

test "when cooks say ready at once, the crowd is served once" with scenarios {
  with_server(() => {
    reach_the_grills()
    cooks = ["ann", "bob"]
    replies = simulate(only: [], () => tasks.map(cooks, cook => send(cook, "ready\nready")))
    for at, cook in cooks {
      told = replies[at] + receive(cook)
      expect told.count("The skewers come off the coals") == 1
      expect told.count("== Round 2 of 4: bob divides ==") == 1
    }
  })
}

test "a player can play whole nights against the house" with scenarios {
  with_server(() => {
    seat(["ann"])
    for (cooks, rounds) in [(2, 4), (3, 6), (4, 4), (5, 5)] {
      told = play_alone("ann", "start {cooks}")
      expect told.count("The skewers come off the coals") == rounds
      expect told.ends_with(" the night! ==\nType start to play another night, or leave.\n")
      expect send("ann", "look").starts_with("Cooks at pier: ann.\n")
    }
  })
}

test "the house takes over from a cook who leaves" with scenarios {
  with_server(() => {
    reach_the_grills()
    _ = send("ann", "ready")
    _ = send("bob", "quit")
    expect play_alone("ann", "").count("The skewers come off the coals") == 4
  })
}

test "a night ends by the clock even if nobody moves" with scenarios {
  with_server(() => {
    seat(["ann", "bob"])
    _ = send("ann", "start")
    wait(58s)
    expect receive("ann") == ""
    wait(2s)
    expect receive("ann").starts_with("ann is out of time.\nann has divided the tray.")

    for _ in 0..11 { wait(61s) }
    expect receive("bob").ends_with("Type start to play another night, or leave.\n")
    wait(2m)
    expect receive("bob") == ""
  })
}

test "moving skewers buys no time, and a late grill is cooked as it lies" with scenarios {
  with_server(() => {
    reach_the_grills()
    _ = send("ann", "ready")
    wait(50s)
    forecast = send("bob", "flip 1 1")
    wait(10s)
    told = receive("bob")
    expect told.starts_with("bob is out of time.")
    expect is_served_as(forecast, told, "bob")
  })
}

test "a pick that races the clock is made once" with scenarios {
  with_server(() => {
    seat(["ann", "bob"])
    _ = send("ann", "start\ndivide 1 2 3 4")
    wait(59s + 100ms * each(0..20))
    told = send("bob", "pick a") + receive("bob")
    expect told.count("bob picks ") == 1
    expect told.contains("bob is out of time.") == told.contains("! It isn't your turn to pick.")
  })
}

test "a night that everyone was cut off from waits for ten minutes" with scenarios {
  with_server(() => {
    seat(["ann"])
    line = resume_line(send("ann", "start 2"))
    before = look("ann")
    close("ann")
    wait(9m)
    expect send("ann", line).ends_with("{before}This turn ends in 60 seconds.\n")
    close("ann")
    wait(10m)
    wait(2s)
    expect send("ann", line).ends_with("! No stall has that ticket.\n")
    expect send("bob", "join pier bob").contains("Cooks: bob.")
  })
}

test "a line that's left unfinished for three minutes ends the connection" with scenarios {
  with_server(() => {
    seat(["ann", "bob"])
    _ = write_bytes("bob", "loo", 1s)
    wait(170s)
    expect receive("ann") == ""
    wait(15s)
    expect receive("ann") == "bob leaves pier.\n"
  })
}

test "a flood of lines is slowed, and none is lost" with scenarios {
  with_server(() => {
    seat(["ann", "bob"])
    _ = write_bytes("bob", "leave\njoin pier bob\n".repeat(100), 0s)
    since = checkpoint()
    var told = ""
    while told.count("bob sets up") < 100 and checkpoint().at - since.at < 60_000 {
      told.add(receive("ann"))
    }

    expect told.count("bob sets up") == 100
    expect checkpoint().at - since.at >= 14_000
  })
}

test "a player who never reads doesn't hold up the others" with scenarios {
  with_server(() => {
    seat(["ann", "bob"])
    _ = send("ann", "start\ndivide 1 2 3 4")
    _ = write_bytes("bob", "look\n".repeat(500), 0s)
    for _ in 0..12 { wait(61s) }
    expect receive("ann").ends_with("Type start to play another night, or leave.\n")
  })
}

test "a quiet guest is disconnected, unless they have a stall" with scenarios {
  with_server(() => {
    seat(["ann"])
    _ = receive("bob")
    wait(2h)
    expect receive("bob") == "You've been quiet for too long. Kwaheri!\n"
    expect look("ann").starts_with("Cooks at pier: ann.")
  })
}

test "a shutdown doesn't wait for an idle player" with scenarios {
  with_server(() => {
    seat(["ann"])
    since = checkpoint()
    send_sigterm()
    expect since.exit_codes() == [0]
    expect checkpoint().at - since.at < 1000
    expect receive("ann") == "The waterfront is closing. Kwaheri!\n"
  })
}

test "a practice grill outlasts a drop, and a pause" with scenarios {
  with_server(() => {
    (anns, _) = start_night()
    _ = send("ann", "try 1 5 8")
    forecast = send("ann", "put 8 b1")
    expect forecast.starts_with("Practice on ann's coals:")
    close("ann")
    if each(false, true) { close("bob") }
    wait(5s)
    expect send("ann", anns).contains("{forecast}> Divide the tray")
  })
}

test "practice makes no news and buys no time" with scenarios {
  with_server(turn: "10s", () => {
    seat(["ann", "bob"])
    start = checkpoint()
    _ = send("ann", "start")
    _ = receive("bob")
    for second in 1..=9 {
      wait(1s * second - time_since(start))
      expect send("ann", "try {1 + second % 8}").starts_with("Practice on ann's coals:")
    }

    expect receive_until("bob", "> Pick").starts_with("ann is out of time.\nann has divided")
    expect 10s <= time_since(start) - read_lag <= 11s
  })
}

test "a put that races the last pick ends up on the real grill either way" with scenarios {
  with_server(() => {
    _ = start_night()
    _ = send("ann", "divide 1 2 3 4\ntry a")
    lines = [("ann", "put 1 b3"), ("bob", "try a on ann\nput 1 b2\npick b")]
    _ = simulate(only: [], () => tasks.map(lines, ((cook, line)) => send(cook, line)))
    told = look("ann")
    expect told.contains("Your grill:") and not told.contains("Practice on")
    expect forecast_rows(told).any(row => row.number == "1" and row.spot == "b3")
  })
}

test "unready needs a market, a night and no more words" with scenarios {
  with_server(() => {
    expect send("ann", "unready").ends_with("! You aren't in a market. Type join MARKET NAME.\n")
    seat(["ann", "bob"])
    expect send("ann", "unready") == "! The night hasn't begun. Type start.\n"
    expect send("ann", "unready bob") == "! That isn't a command. Type help to list them.\n"
    expect send("ann", "help").contains("\nunready ")
  })
}

test "taking back ready doesn't stretch a turn" with scenarios {
  with_server(turn: "10s", () => {
    _ = start_night()
    _ = send("ann", "divide 1 5 8 2")
    start = checkpoint()
    _ = send("bob", "pick B")
    _ = send("ann", "ready")
    wait(6500ms - time_since(start))
    expect send("ann", "unready").ends_with("This turn ends in 4 seconds.\n")
    forecast = send("ann", "put 8 b2")
    _ = send("bob", "ready")
    told = receive_until("bob", "== Round 2")
    expect told.starts_with("ann is out of time.\n") and is_served_as(forecast, told, "ann")
    expect 10s <= time_since(start) - read_lag <= 11s
  })
}

test "a cook who comes back can reopen the grill that the house laid" with scenarios {
  with_server(turn: "3m", () => {
    (anns, _) = start_night()
    _ = send("ann", "divide 1 5 8")
    _ = send("bob", "pick B")
    close("ann")
    wait(35s)
    expect receive("bob").ends_with("{anns_house_cook}ann is ready. Waiting for bob.\n")

    recap = send("ann", anns).cut_text("This turn ends").0.lines().join("\n")
    as_laid = recap.cut_text("Your grill:").1 else panic("no grill")
    expect send("ann", "unready")
      .starts_with("ann isn't ready after all. Waiting for ann, bob.\nYour grill:{as_laid}\n> Lay")
    expect send("ann", "put 8 b3").starts_with("Your grill:")
    expect send("bob", "ready").ends_with("bob is ready. Waiting for ann.\n")

    // The house no longer minds her stall, however long she takes.
    wait(1m)
    expect receive("bob") == ""
    expect send("ann", "ready").contains("The skewers come off the coals")
  })
}

test "an unready that races the last ready either holds the crowd or comes too late"
    with scenarios {
  with_server(() => {
    reach_the_grills()
    _ = send("ann", "ready")
    lines = [("ann", "unready"), ("bob", "ready")]
    replies = simulate(only: [], () => tasks.map(lines, ((cook, line)) => send(cook, line)))
    is_late = replies[0].contains("! It isn't time to grill.")
    for at, (cook, _) in lines {
      told = replies[at] + receive(cook)
      expect told.count("The skewers come off the coals") == Int(is_late)
      expect told.count("ann isn't ready after all.") == Int(not is_late)
    }
  })
}

test "one connection can change its mind as often and as fast as it likes" with scenarios {
  with_server(turn: "3m", () => {
    reach_the_grills()
    wait(10s)
    _ = write_bytes("bob", "ready\nunready\n".repeat(200), 0s)
    var told = ""
    for _ in 0..8 {
      wait(5s)
      expect not receive("bob").contains("! ")
      told.add(receive("ann"))
    }

    expect told
      == "bob is ready. Waiting for ann.\nbob isn't ready after all. Waiting for ann, bob.\n".repeat(
        200
      )
  })
}

test "a mistyped try is told how to type it, except at the grills" with scenarios {
  with_server(() => {
    how = "! Type try and some skewers or a portion, as in try 1 5 8 or try B on NAME.\n"
    _ = receive("ann")
    expect send("ann", "try it") == how
    expect send("ann", "try") == "! You aren't in a market. Type join MARKET NAME.\n"
    seat(["ann", "bob"])
    expect send("ann", "try it") == how
    _ = send("ann", "start\ndivide 1 2 3 4")
    _ = send("bob", "pick a\nready")
    _ = receive("ann")
    expect send("ann", "try it") == "! The draft is over, so lay your own grill.\n"
    expect send("ann", "ready").contains("== Round 2")
    expect send("ann", "try it") == how
  })
}

test "a line may have 256 bytes, not counting its end" with scenarios {
  with_server(() => {
    end = each("\n", "\r\n")
    _ = receive("ann")
    expect write_bytes("ann", "{"look".pad_end(256)}{end}", 1s).bytes()
      == "! You aren't in a market. Type join MARKET NAME.\n"
    reply = write_bytes("ann", "{"look".pad_end(257)}{end}", 1s)
    expect reply.bytes() == "That line is too long. Kwaheri!\n" and reply.is_closed()
  })
}

test "a turn can last from a second to a day" with scenarios {
  (turn, in_words) = each(("1s", "1 second"), ("24h", "86,400 seconds"))
  with_server(turn, () => {
    seat(["ann", "bob"])
    expect send("ann", "start").ends_with("\nThis turn ends in {in_words}.\n")
  })
}

test "the exit code is 2 for a bad option, and 1 for a port that's in use" with scenarios {
  with_server(() => {
    (arguments, exit_code) = each(
      ("--listen 127.0.0.1:8091 --turn-time 999ms", 2),
      ("--listen 127.0.0.1:8091 --turn-time 25h", 2),
      ("--turn-time 1m", 2),
      ("--listen 127.0.0.1:8090", 1),
    )
    expect scenarios.run_command(arguments).exit_code == exit_code
  })
}
