// What a test does inside main.tests' `with_server`. Each client is a connection with a name.
import server/scenarios { Checkpoint, checkpoint, write_bytes }
import ./transcript { answer, resume_line }

// Returns what arrives on the named connection within a second. The first use of a name connects.
pub fn receive(client: Str) -> Text { write_bytes(client, "", 1s).bytes().utf8_lossy() }

pub fn send(client: Str, line: Str) -> Text {
  write_bytes(client, "{line}\r\n", 1s).bytes().utf8_lossy()
}

// Listens until `text` arrives, or for a minute. Returns all that arrived.
pub fn receive_until(client: Str, text: Str) -> Text {
  scenarios
    .write_bytes_until(client, "", 1m, reply => reply.bytes().contains(text))
    .bytes()
    .utf8_lossy()
}

pub fn time_since(then: Checkpoint) -> Duration { Duration.from_ms(checkpoint().at - then.at) }

// A scene's read returns this long after the last of the reply arrived.
pub const read_lag = 100ms

// All that `look` shows, apart from the clock.
pub fn look(client: Str) -> Text { send(client, "look").cut_text("This turn ends").0 }

// Connects each cook under their own name, seats them at "pier", and discards what they're told.
pub fn seat(cooks: [Str]) {
  for cook in cooks { _ = send(cook, "join pier {cook}") }
  for cook in cooks { _ = receive(cook) }
}

// Seats ann and bob, starts their night, and returns the line that gets each of them back.
pub fn start_night() -> (Text, Text) {
  seat(["ann", "bob"])
  anns = resume_line(send("ann", "start"))
  (anns, resume_line(receive("bob")))
}

// Starts that night, and plays until both are at their grills. Bob has skewers 1 to 4.
pub fn reach_the_grills() {
  _ = start_night()
  _ = send("ann", "divide 1 2 3 4")
  _ = send("bob", "pick a")
  _ = receive("ann")
}

// Starts a night, answers each prompt, and returns all that the player was told.
pub fn play_alone(client: Str, start: Str) -> Text {
  var latest = send(client, start), told = copy latest
  while answer(latest) is some(line) {
    latest = send(client, line)
    told.add(latest)
  }

  told
}

pub fn expect_wrong_ticket(client: Str, line: Str) {
  reply = write_bytes(client, "{line}\n", 1s)
  expect reply.bytes().ends_with("! No stall has that ticket.\n") and reply.is_closed()
}

pub const anns_drop = "ann is cut off, and has 30 seconds to come back.\n"
pub const anns_house_cook = "A house cook minds ann's stall.\n"
