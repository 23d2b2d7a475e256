fn night(number: Int, ended: MonotonicTime) -> Result {
  Result { market: "pier", tickets: ["a{number}", "b{number}"], text: "night {number}", ended }
}

test "the latest 100,000 results are kept" {
  var results = Results.new()
  now = Clock.monotonic()
  for number in 0..=100_000 { results.keep(night(number, now)) }
  for ticket in ["a0", "b0"] { expect results.find("pier", ticket, now) is none }
  for ticket in ["a1", "b1"] { expect results.find("pier", ticket, now) == "night 1" }
  expect results.find("pier", "a100000", now) == "night 100000"
}

test "an expired result leaves nothing behind, and takes no other with it" {
  var results = Results.new()
  now = Clock.monotonic()
  for number in 0..3 { results.keep(night(number, now + 1s * number)) }
  expect results.find("pier", "a1", now + 601s) is none
  results.forget_expired(now + 601s)
  expect results.by_ticket.keys().sorted() == ["a2", "b2"]
  expect results.find("pier", "a2", now + 601s) == "night 2"
}
