// Commands that are mistyped or need no night, and taking a seat.
import server/scenarios { close, write_bytes }
import ./main { with_server }
import ./narrator
import ./scene { receive, seat, send }

test "the help and the rules can be read before joining" with scenarios {
  with_server(() => {
    expect send("ann", "help\nrules") == "{help.welcome}\n{help.commands}\n{help.rules}\n"
  })
}

test "a mistake is explained, and only an overlong line ends the connection" with scenarios {
  with_server(() => {
    seat(["ann"])
    expect send("ann", "") == ""
    expect send("ann", "dance") == "! That isn't a command. Type help to list them.\n"
    expect send("ann", "join fort ann") == "! You're in a market already. Type leave first.\n"
    expect send("bob", "join pier ann").ends_with("! A cook in that market has that name.\n")
    expect send("bob", "leave") == "! You aren't in a market. Type join MARKET NAME.\n"
    expect send("bob", "x".repeat(300)) == "That line is too long. Kwaheri!\n"
  })
}

test "cooks hear who joins and leaves their own market" with scenarios {
  with_server(() => {
    expect receive("ann") == "{help.welcome}\n"
    expect send("ann", "join pier ann")
      == "ann sets up a stall at pier. Cooks: ann.\n{narrator.how_to_start}\n"
    _ = send("cy", "join fort cy")
    _ = send("bob", "join pier bob")
    expect receive("ann") == "bob sets up a stall at pier. Cooks: ann, bob.\n"
    close("bob")
    expect receive("ann") == "bob leaves pier.\n"
    expect receive("cy") == ""

    reply = write_bytes("ann", "quit\nhelp\n", 1s)
    expect reply.bytes() == "ann leaves pier.\nKwaheri!\n"
    expect reply.is_closed()
  })
}

// `simulate` runs this many times. With `only: []`, just the order of the server's tasks changes.
test "when seven cooks join at once, five get a stall" with scenarios {
  with_server(() => {
    replies = simulate(only: [], () => tasks.map_index(7, i => send("c{i}", "join pier c{i}")))
    expect replies.count(reply => reply.contains("sets up a stall")) == 5
    expect replies.count(reply => reply.contains("! That market has five cooks already.")) == 2
  })
}

test "a night needs two cooks, and takes no more once it has begun" with scenarios {
  with_server(() => {
    seat(["ann"])
    expect send("ann", "ready") == "! The night hasn't begun. Type start.\n"
    expect send("ann", "start").starts_with("! You're the only cook here.")
    seat(["bob", "cy"])
    expect send("bob", "start 2") == "! There are 3 cooks here already.\n"
    expect send("bob", "start").contains("== Round 1 of 6: ann divides ==")
    expect send("bob", "start") == "! That market's night is under way.\n"
    expect send("di", "join pier di").ends_with("! That market's night is under way.\n")
  })
}

test "any line is either a command or refused" (words: List<Text>, number: Int) {
  verb = each("", "join", "resume", "start", "divide", "pick", "put", "flip", "try", "try 1 on")
  var world = World.new()
  guest = world.arrive()
  for line in ["join pier ann", "start 2"] { world.enter(guest, line) }
  for line in ["{verb} {words.join(" ")}", "{verb} {number}", "{verb} {number} {number}"] {
    world.enter(guest, line) catch refusal { expect not refusal.message().contains("\n") }
  }
}
