// A ticket is the code in a `resume` line, which gets a cook their stall back.
import codec
import tasks
import server/scenarios { wait }
import ./help
import ./mail { GuestId, Mail }
import ./main { with_server }
import ./market { Pier }
import ./scene { look, play_alone, receive, seat, send, start_night }
import ./transcript { resume_line }

test "each player alone is told a ticket of their own, which gets just their stall" {
  var pier = Pier.new(4)
  pier.start(5)
  tickets = List.filled_by(4, cook => pier.ticket(cook))
  expect Set.of(tickets).size == 4
  for cook, ticket in tickets {
    expect codec.from_hex(ticket)?.size == 16
    expect Random.bytes.calls.any(call => call.result == codec.from_hex(ticket))
    expect pier.told.count(lines => lines.any(line => line.contains(ticket))) == 1

    var mail = Mail.new()
    expect pier.market.resume(edit mail, GuestId(10 + cook), ticket) == GuestId(cook)
    expect pier.market.guests()[cook] == GuestId(10 + cook)
    expect not mail.letters.any(letter => tickets.any(secret => letter.text.contains(secret)))
  }
}

test "a ticket that's nearly right is refused" {
  var pier = Pier.new(1), mail = Mail.new()
  pier.start(2)
  ticket = pier.ticket(0)
  for at in 0..32 {
    changed = "{ticket[..at]}{if ticket[at] == '0' { 1 } else { 0 }}{ticket[at + 1..]}"
    for guess in [changed, "{ticket[..at]}", "{ticket}0"] {
      expect pier.market.resume(edit mail, GuestId(9), guess) fails :wrong_ticket
    }
  }
}

test "a ticket unseats the connection that has its stall" with scenarios {
  with_server(() => {
    (anns, _) = start_night()
    expect send("ann2", anns).starts_with("{help.welcome}\nann is back.\n")
    expect receive("bob") == "ann is back.\n"
    expect receive("ann") == "Your stall has been resumed from another connection.\n"
    expect send("ann", "look") == "! You aren't in a market. Type join MARKET NAME.\n"
  })
}

test "when several connections show one ticket, only one of them has the stall" with scenarios {
  with_server(() => {
    (line, _) = start_night()
    _ = simulate(only: [], () => tasks.map(["x", "y"], client => send(client, line)))
    replies = ["ann", "x", "y"].map(client => send(client, "look"))
    expect replies.count(reply => reply.contains("> Divide the tray")) == 1
    expect replies.count(reply => reply.contains("! You aren't in a market.")) == 2
  })
}

test "a cook who has a stall can't resume one, and isn't hung up on for trying" with scenarios {
  with_server(() => {
    (_, bobs) = start_night()
    expect send("ann", "resume pier")
      == "! Type resume MARKET TICKET, as you were told when the night began.\n"
    for line in [bobs, "resume pier 0"] {
      expect send("ann", line) == "! You're in a market already. Type leave first.\n"
    }

    expect look("ann").contains("> Divide the tray")
    expect receive("bob") == ""
  })
}

test "a ticket that's used too often has to wait, and no other ticket does" with scenarios {
  with_server(() => {
    seat(["ann", "eve"])
    anns = resume_line(send("ann", "start"))
    eves = resume_line(receive("eve"))
    replies = tasks.map_index(40, i => send("eve{i}", eves))
    expect replies.count(reply => reply.contains("eve is back.")) == 30
    expect replies.count(reply => reply.ends_with("Try again in a second.\n")) == 10
    expect send("ann2", anns).contains("> Divide the tray")

    // Being told to wait doesn't end the connection, as a wrong ticket does.
    refused = replies.find_where(reply => reply.contains("Try again")) else panic("none was")
    wait(1s)
    expect send("eve{refused}", eves).starts_with("eve is back.")
  })
}

test "a ticket is void once its cook has left, and gets no stall once its night is over"
    with scenarios {
  with_server(() => {
    seat(["ann", "bob"])
    anns = resume_line(send("ann", "start"))
    bobs = resume_line(send("bob", "leave"))
    expect send("bob", bobs) == "! No stall has that ticket.\n"
    _ = play_alone("ann", "look")
    expect send("eve", anns).contains("That night is over.\n")
    expect send("eve", "look") == "! You aren't in a market. Type join MARKET NAME.\n"
  })
}

test "a ticket is void once its cook has quit" with scenarios {
  with_server(() => {
    seat(["ann", "bob"])
    line = resume_line(send("ann", "start\nquit"))
    expect send("eve", line).ends_with("! No stall has that ticket.\n")
  })
}
