// Starting and stopping the program.
import server/scenarios { checkpoint, send_sigterm }
import ./scene { receive, seat, send }

// Runs the real main on a simulated network and clock, so a wait takes no time and a race can be
// repeated. scene.tests has what a scenario can do.
pub fn with_server(turn: Str = "1m", scenario: fn()) {
  scenarios.run(main, settings: ["--listen", "127.0.0.1:8090", "--turn-time", turn], scenario)
}

test "a shutdown doesn't wait for an idle player" with scenarios {
  with_server(() => {
    seat(["ann"])
    since = checkpoint()
    send_sigterm()
    expect since.exit_codes() == [0]
    expect checkpoint().at - since.at < 1000
    expect receive("ann") == "The waterfront is closing. Kwaheri!\n"
  })
}

test "a turn can last from a second to a day" with scenarios {
  (turn, in_words) = each(("1s", "1 second"), ("24h", "86,400 seconds"))
  with_server(turn, () => {
    seat(["ann", "bob"])
    expect send("ann", "start").ends_with("\nThis turn ends in {in_words}.\n")
  })
}

test "the exit code is 2 for a bad option, and 1 for a port that's in use" with scenarios {
  with_server(() => {
    (arguments, exit_code) = each(
      ("--listen 127.0.0.1:8091 --turn-time 999ms", 2),
      ("--listen 127.0.0.1:8091 --turn-time 25h", 2),
      ("--turn-time 1m", 2),
      ("--listen 127.0.0.1:8090", 1),
    )
    expect scenarios.run_command(arguments).exit_code == exit_code
  })
}
