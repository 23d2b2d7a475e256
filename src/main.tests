// These tests run the real main on a simulated network and clock, so a wait takes no time and a
// race can be repeated.
import tasks
import server/scenarios { checkpoint, close, send_sigterm, write_bytes }
import ./help

fn with_server(scenario: fn()) {
  scenarios.run(main, settings: ["--listen", "127.0.0.1:8090"], scenario)
}

// Returns what arrives on the named connection within a second. The first use of a name connects.
fn receive(client: Str) -> Text { write_bytes(client, "", 1s).bytes().utf8_lossy() }

fn send(client: Str, line: Str) -> Text {
  write_bytes(client, "{line}\r\n", 1s).bytes().utf8_lossy()
}

// Connects each cook under their own name, seats them at "pier", and discards what they're told.
fn seat(cooks: [Str]) {
  for cook in cooks { _ = send(cook, "join pier {cook}") }
  for cook in cooks { _ = receive(cook) }
}

test "cooks hear who joins and leaves their own market" with scenarios {
  with_server(() => {
    expect receive("ann") == "{help.welcome}\n"
    expect send("ann", "join pier ann") == "ann sets up a stall at pier. Cooks: ann.\n"
    _ = send("cy", "join fort cy")
    _ = send("bo", "join pier bo")
    expect receive("ann") == "bo sets up a stall at pier. Cooks: ann, bo.\n"
    close("bo")
    expect receive("ann") == "bo leaves pier.\n"
    expect receive("cy") == ""

    reply = write_bytes("ann", "quit\nhelp\n", 1s)
    expect reply.bytes() == "ann leaves pier.\nKwaheri!\n"
    expect reply.is_closed()
  })
}

test "a mistake is explained, and only an overlong line ends the connection" with scenarios {
  with_server(() => {
    seat(["ann"])
    expect send("ann", "") == ""
    expect send("ann", "dance") == "! That isn't a command. Type help to list them.\n"
    expect send("ann", "join fort ann") == "! You're in a market already. Type leave first.\n"
    expect send("bo", "join pier ann").ends_with("! A cook in that market has that name.\n")
    expect send("bo", "leave") == "! You aren't in a market. Type join MARKET NAME.\n"
    expect send("bo", "x".repeat(300)) == "That line is too long. Kwaheri!\n"
  })
}

// `simulate` runs this many times. With `only: []`, just the order of the server's tasks changes.
test "when seven cooks join at once, five get a stall" with scenarios {
  with_server(() => {
    replies = simulate(only: [], () => tasks.map_index(7, i => send("c{i}", "join pier c{i}")))
    expect replies.count(reply => reply.contains("sets up a stall")) == 5
    expect replies.count(reply => reply.contains("! That market has five cooks already.")) == 2
  })
}

test "a shutdown doesn't wait for an idle player" with scenarios {
  with_server(() => {
    seat(["ann"])
    since = checkpoint()
    send_sigterm()
    expect since.exit_codes() == [0]
    expect checkpoint().at - since.at < 1000
    expect receive("ann") == "The waterfront is closing. Kwaheri!\n"
  })
}
