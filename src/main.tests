// These tests run the real main on a simulated network and clock, so a wait takes no time and a
// race can be repeated.
import server/scenarios { checkpoint, close, send_sigterm, wait, write_bytes }
import ./help
import ./narrator
import ./scene { look, play_alone, reach_the_grills, receive, seat, send }

pub fn with_server(turn: Str = "1m", scenario: fn()) {
  scenarios.run(main, settings: ["--listen", "127.0.0.1:8090", "--turn-time", turn], scenario)
}

test "cooks hear who joins and leaves their own market" with scenarios {
  with_server(() => {
    expect receive("ann") == "{help.welcome}\n"
    expect send("ann", "join pier ann")
      == "ann sets up a stall at pier. Cooks: ann.\n{narrator.how_to_start}\n"
    _ = send("cy", "join fort cy")
    _ = send("bob", "join pier bob")
    expect receive("ann") == "bob sets up a stall at pier. Cooks: ann, bob.\n"
    close("bob")
    expect receive("ann") == "bob leaves pier.\n"
    expect receive("cy") == ""

    reply = write_bytes("ann", "quit\nhelp\n", 1s)
    expect reply.bytes() == "ann leaves pier.\nKwaheri!\n"
    expect reply.is_closed()
  })
}

test "the help and the rules can be read before joining" with scenarios {
  with_server(() => {
    expect send("ann", "help\nrules") == "{help.welcome}\n{help.commands}\n{help.rules}\n"
  })
}

test "a mistake is explained, and only an overlong line ends the connection" with scenarios {
  with_server(() => {
    seat(["ann"])
    expect send("ann", "") == ""
    expect send("ann", "dance") == "! That isn't a command. Type help to list them.\n"
    expect send("ann", "join fort ann") == "! You're in a market already. Type leave first.\n"
    expect send("bob", "join pier ann").ends_with("! A cook in that market has that name.\n")
    expect send("bob", "leave") == "! You aren't in a market. Type join MARKET NAME.\n"
    expect send("bob", "x".repeat(300)) == "That line is too long. Kwaheri!\n"
  })
}

// `simulate` runs this many times. With `only: []`, just the order of the server's tasks changes.
test "when seven cooks join at once, five get a stall" with scenarios {
  with_server(() => {
    replies = simulate(only: [], () => tasks.map_index(7, i => send("c{i}", "join pier c{i}")))
    expect replies.count(reply => reply.contains("sets up a stall")) == 5
    expect replies.count(reply => reply.contains("! That market has five cooks already.")) == 2
  })
}

test "a night needs two cooks, and takes no more once it has begun" with scenarios {
  with_server(() => {
    seat(["ann"])
    expect send("ann", "ready") == "! The night hasn't begun. Type start.\n"
    expect send("ann", "start").starts_with("! You're the only cook here.")
    seat(["bob", "cy"])
    expect send("bob", "start 2") == "! There are 3 cooks here already.\n"
    expect send("bob", "start").contains("== Round 1 of 6: ann divides ==")
    expect send("bob", "start") == "! That market's night is under way.\n"
    expect send("di", "join pier di").ends_with("! That market's night is under way.\n")
  })
}

test "the divider is left the last portion" with scenarios {
  with_server(() => {
    seat(["ann", "bob", "cy"])
    expect send("ann", "start").contains("> Divide the tray into 3 portions")
    expect send("bob", "divide 1 2 3 / 4 5 6").ends_with("! It isn't your turn to divide.\n")
    expect send("ann", "divide 1 2 3 / 3 4 5 6") == "! Skewer 3 is listed more than once.\n"
    expect send("ann", "divide 1 2 3 / 4 5 6").ends_with("Waiting for bob.\n")
    expect send("ann", "pick a") == "! It isn't your turn to pick.\n"
    expect send("bob", "pick c").ends_with("bob picks C. Waiting for cy.\n")
    expect send("ann", "pick a").ends_with("! It isn't your turn to pick.\n")
    expect receive("cy")
      .ends_with("> Pick a portion: pick A, pick B\nThis turn ends in 60 seconds.\n")
    expect send("cy", "pick a").contains("  B (ann)  4 ")
  })
}

test "when cooks say ready at once, the crowd is served once" with scenarios {
  with_server(() => {
    reach_the_grills()
    cooks = ["ann", "bob"]
    replies = simulate(only: [], () => tasks.map(cooks, cook => send(cook, "ready\nready")))
    for at, cook in cooks {
      told = replies[at] + receive(cook)
      expect told.count("The skewers come off the coals") == 1
      expect told.count("== Round 2 of 4: bob divides ==") == 1
    }
  })
}

test "a player can play whole nights against the house" with scenarios {
  with_server(() => {
    seat(["ann"])
    for (cooks, rounds) in [(2, 4), (3, 6), (4, 4), (5, 5)] {
      told = play_alone("ann", "start {cooks}")
      expect told.count("The skewers come off the coals") == rounds
      expect told.ends_with(" the night! ==\nType start to play another night, or leave.\n")
      expect send("ann", "look").starts_with("Cooks at pier: ann.\n")
    }
  })
}

test "the house takes over from a cook who leaves" with scenarios {
  with_server(() => {
    reach_the_grills()
    _ = send("ann", "ready")
    _ = send("bob", "quit")
    expect play_alone("ann", "").count("The skewers come off the coals") == 4
  })
}

test "a line that's left unfinished for three minutes ends the connection" with scenarios {
  with_server(() => {
    seat(["ann", "bob"])
    _ = write_bytes("bob", "loo", 1s)
    wait(170s)
    expect receive("ann") == ""
    wait(15s)
    expect receive("ann") == "bob leaves pier.\n"
  })
}

test "a flood of lines is slowed, and none is lost" with scenarios {
  with_server(() => {
    seat(["ann", "bob"])
    _ = write_bytes("bob", "leave\njoin pier bob\n".repeat(100), 0s)
    since = checkpoint()
    var told = ""
    while told.count("bob sets up") < 100 and checkpoint().at - since.at < 60_000 {
      told.add(receive("ann"))
    }

    expect told.count("bob sets up") == 100
    expect checkpoint().at - since.at >= 14_000
  })
}

test "a quiet guest is disconnected, unless they have a stall" with scenarios {
  with_server(() => {
    seat(["ann"])
    _ = receive("bob")
    wait(2h)
    expect receive("bob") == "You've been quiet for too long. Kwaheri!\n"
    expect look("ann").starts_with("Cooks at pier: ann.")
  })
}

test "a shutdown doesn't wait for an idle player" with scenarios {
  with_server(() => {
    seat(["ann"])
    since = checkpoint()
    send_sigterm()
    expect since.exit_codes() == [0]
    expect checkpoint().at - since.at < 1000
    expect receive("ann") == "The waterfront is closing. Kwaheri!\n"
  })
}

test "a line may have 256 bytes, not counting its end" with scenarios {
  with_server(() => {
    end = each("\n", "\r\n")
    _ = receive("ann")
    expect write_bytes("ann", "{"look".pad_end(256)}{end}", 1s).bytes()
      == "! You aren't in a market. Type join MARKET NAME.\n"
    reply = write_bytes("ann", "{"look".pad_end(257)}{end}", 1s)
    expect reply.bytes() == "That line is too long. Kwaheri!\n" and reply.is_closed()
  })
}

test "a turn can last from a second to a day" with scenarios {
  (turn, in_words) = each(("1s", "1 second"), ("24h", "86,400 seconds"))
  with_server(turn, () => {
    seat(["ann", "bob"])
    expect send("ann", "start").ends_with("\nThis turn ends in {in_words}.\n")
  })
}

test "the exit code is 2 for a bad option, and 1 for a port that's in use" with scenarios {
  with_server(() => {
    (arguments, exit_code) = each(
      ("--listen 127.0.0.1:8091 --turn-time 999ms", 2),
      ("--listen 127.0.0.1:8091 --turn-time 25h", 2),
      ("--turn-time 1m", 2),
      ("--listen 127.0.0.1:8090", 1),
    )
    expect scenarios.run_command(arguments).exit_code == exit_code
  })
}
