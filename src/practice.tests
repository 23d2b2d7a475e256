// Follows practice from the line that's typed to the text that each cook is sent.
import random
import tasks
import server/scenarios { checkpoint, close, wait }
import ./deal { Deal }
import ./main { with_server }
import ./scene { look, read_lag, receive, receive_until, seat, send, start_night, time_since }
import ./talk { run_after }
import ./transcript { forecast_rows, is_served_as, layout, takes, total }
import ./waterfront { World, ann, bob, dealt }

test "a cook can try skewers on anyone's coals, and nobody else hears of it" {
  var night = World.with_deal()
  own = night.send(ann, "try 1 5 8")
  expect own.starts_with("Practice on ann's coals:\n")
  expect layout(own) == "prawns a1 8/12, mishkaki a2 12/12, naan a3 12/16"
  expect total(own) == "6,000, from Tatu."

  moved = night.send(ann, "put 8 b1")
  expect moved.starts_with("Practice on ann's coals:\n")
  expect layout(moved) == "prawns a1 8/12, mishkaki a2 12/12, naan b1 4/4"
  expect total(moved) == "9,000, from Tatu, Imani."

  rivals = night.send(ann, "TRY 1 5 8 on Bob")
  expect rivals.starts_with("Practice on bob's coals:\n")
  expect layout(rivals) == "prawns a1 8/12, mishkaki a2 4/4, naan a3 12/16"
  expect total(rivals) == "nothing."
  expect night.told(bob) == ""
  expect night.send(bob, "try 1 5 8") == rivals
  expect night.send(ann, "try 8 5 1") == moved
  expect night.send(ann, "look").contains("{moved}> Divide the tray")
  expect night.send(bob, "look").contains("{rivals}This turn ends")
}

test "a portion is tried in the order that it was listed" {
  var night = World.with_deal()
  expect layout(night.send(ann, "divide 2 1\ntry A")) == "prawns a2 12/12, lobster a1 4/4"
  expect night.send(ann, "try C") == "! There's no such portion.\n"
}

test "practice that's refused changes nothing" {
  var night = World.with_deal()
  before = night.send(ann, "try 1 5 8\nlook")
  (line, message) = each(
    ("try 9", "The tray has no skewer 9."),
    ("try 1 1 0", "The tray has no skewer 0."),
    ("try 1 1", "Skewer 1 is listed more than once."),
    ("try 1 2 3 4 5 6 7", "A portion has to fit a grill, so it holds one to six skewers."),
    ("try A", "There's no such portion."),
    ("try 1 on cat", "No cook here has that name."),
    ("put 2 a1", "That skewer isn't on your grill."),
    ("flip 2 1", "That skewer isn't on your grill."),
    ("ready", "It isn't time to grill."),
    ("try on bob", "Type try and some skewers or a portion, as in try 1 5 8 or try B on NAME."),
  )
  expect night.send(ann, line) == "! {message}\n"
  expect night.send(ann, "look") == before
  expect total(night.send(ann, "put 8 b1")) == "9,000, from Tatu, Imani."
  expect night.told(bob) == ""
}

test "a try or a division with several faults is refused for the first" {
  var night = World.with_deal()
  (line, message) = each(
    ("try 2 2 1 1", "Skewer 1 is listed more than once."),
    ("try 1 2 3 4 5 6 6", "Skewer 6 is listed more than once."),
    ("try 10 9 on cat", "The tray has no skewer 10."),
    ("try A on cat", "There's no such portion."),
    ("divide 2 2 3 / 4 5 6 7 8", "Skewer 1 isn't in any portion."),
    ("divide 1 1 3 / 4 5 6 7 8", "Skewer 1 is listed more than once."),
    ("divide 1 1 / 9", "The tray has no skewer 9."),
    ("divide 9 / 1 / 2", "Make 2 portions, with a / between them."),
  )
  expect night.send(ann, line) == "! {message}\n"
}

test "a try needs a night, and can have a portion that's taken on a house cook's coals"
    with scenarios {
  with_server(() => {
    expect send("ann", "try 1").ends_with("! You aren't in a market. Type join MARKET NAME.\n")
    seat(["ann", "bob", "cy"])
    expect send("ann", each("try", "try 1")) == "! The night hasn't begun. Type start.\n"
    _ = send("ann", "start 4\ndivide 1 2 3 / 4 5 6 / 7 8 9")
    _ = send("bob", "pick b")
    told = send("bob", "try b on mama-zuhura")
    expect told.starts_with("Practice on mama-zuhura's coals:\n")
    expect send("cy", "try 4 5 6 on mama-zuhura").ends_with(told)
  })
}

test "a mistyped try is told how to type it, except at the grills" with scenarios {
  with_server(() => {
    how = "! Type try and some skewers or a portion, as in try 1 5 8 or try B on NAME.\n"
    _ = receive("ann")
    expect send("ann", "try it") == how
    expect send("ann", "try") == "! You aren't in a market. Type join MARKET NAME.\n"
    seat(["ann", "bob"])
    expect send("ann", "try it") == how
    _ = send("ann", "start\ndivide 1 2 3 4")
    _ = send("bob", "pick a\nready")
    _ = receive("ann")
    expect send("ann", "try it") == "! The draft is over, so lay your own grill.\n"
    expect send("ann", "ready").contains("== Round 2")
    expect send("ann", "try it") == how
  })
}

test "a mistyped try that's over a second late finds that the house has ended the draft" {
  var world = World.new()
  _ = world.start_night()
  world.enter(ann, "divide 1 2 3 4")
  run_after(edit world, 61_001ms, ann, "try it")
  expect world.told(ann).ends_with("! The draft is over, so lay your own grill.\n")
}

test "at the grills, any try is told that the draft is over" {
  var night = World.with_deal()
  _ = night.send(ann, "try 1\ndivide 8 1 5")
  _ = night.send(bob, "pick B")
  expect night.send(
    ann,
    each("try", "try 1", "try A", "try 9", "try 1 on cat", "try it", "ready\ntry 1"),
  ) == "! The draft is over, so lay your own grill.\n"
  expect not night.send(ann, "look").contains("Practice on")
}

test "a cook can lay a practice grill out of turn, once they have one" {
  var night = World.with_deal()
  _ = night.send(ann, "try 1 3")
  expect night.send(bob, each("put 3 b2", "flip 3 1")) == "! It isn't time to grill.\n"
  told = night.send(bob, "try 1 3\nput 3 b2")
  expect told.count(" 8/8    Leila\n") == 2 and total(told) == "5,000, from Leila."
  expect layout(night.send(bob, "flip 3 1")) == "prawns a1 8/8, kingfish b2 2/14"
  expect night.told(ann) == ""
}

test "a 21st practice grill replaces the one that was last tried longest ago" {
  var night = World.with_deal()
  _ = night.send(ann, "try 1\nput 1 b3\ntry 2\nput 2 b3")
  for n in 0..18 {
    _ = night.send(ann, "try {["1", "2", "1 2"][n / 6]} {3 + n % 6}")
  }

  expect layout(night.send(ann, "try 1")) == "prawns b3 12/12"
  expect night.send(ann, "try 7 8\ntry").count(" on ann's coals ") == 20
  expect layout(night.send(ann, "try 2")) == "lobster a1 4/4"
  expect layout(night.send(ann, "try 1")) == "prawns b3 12/12"
}

test "try alone lists a cook's own practice grills, the latest tried first" {
  var night = World.with_deal()
  expect night.send(ann, "try 1 5 8\nput 8 b1\ntry 1 5 8 on bob\ntry 8 5 1\ntry") == """
    Your practice grills, latest first:
      1 prawns, 5 mishkaki**, 8 naan  on ann's coals  9,000
      1 prawns, 5 mishkaki**, 8 naan  on bob's coals      0

    """
  expect night.told(bob) == ""
  expect night.send(bob, "try") == "You haven't tried anything this round.\n"
}

test "a real grill starts as its cook laid it in practice" {
  var night = World.with_deal()
  practiced = night.send(bob, "try 1 2\nput 2 b2")
  expect total(practiced) == "13,000, from Mei, Leila."
  anns = night.send(ann, "try 1 2 on bob")
  expect layout(anns) == "prawns a1 8/8, lobster a2 4/4" and total(anns) == "5,000, from Leila."
  _ = night.send(ann, "divide 2 1")
  expect night.send(bob, "try A") == practiced

  real = night.send(bob, "pick A")
  expect real.contains(practiced.replace("Practice on bob's coals:", "Your grill:"))
  expect layout(real) == "prawns a1 8/8, lobster b2 8/8"
  expect forecast_rows(night.told(ann)).map(row => row.spot) == ["a1", "a2", "a3", "b1", "b2", "b3"]
}

test "it keeps its flips, though it wasn't tried last and the clock made the pick" {
  var night = World.with_deal()
  _ = night.send(ann, "divide 1 2 3 4")
  practiced = [night.send(bob, "try A\nflip 1 2"), night.send(bob, "try B\nflip 5 7")].map(layout)
  _ = night.send(bob, "try 1")
  night.undergo(:time_is_up)
  expect practiced.has(layout(night.told(bob)))
}

test "the house cooks a grill as it lies if it was touched in practice" {
  var night = World.with_deal()
  _ = night.send(ann, "try 1 5 8\nput 8 b1\ndivide 8 1 5\nleave")
  told = night.send(bob, "pick B\nready")
  for served in ["prawns 8/12", "mishkaki 12/12", "naan 4/4"] {
    expect told.contains("ann's {served}")
  }

  expect takes(told, "ann", "9,000")
}

test "only a put or a flip that was accepted on that very grill keeps the house off it" {
  var night = World.with_deal()
  (lines, is_touched) = each(
    ("put 1 a1", true),
    ("flip 1 4\ntry 2\ntry 8 5 1", true),
    ("put 2 a1\nflip 2 1", false),
    ("try 1 5 8 on bob\nput 1 a1", false),
  )
  _ = night.send(ann, "try 1 5 8\n{lines}\ndivide 8 1 5\nleave")
  expect night.send(bob, "pick B\nready").contains("ann's naan 12/16") == is_touched
}

test "practice with other skewers or another cook's coals is forgotten when the draft ends" {
  var night = World.with_deal(each(dealt, Deal { ..dealt, coals: List.filled(2, dealt.coals[0]) }))
  _ = night.send(ann, "try 1 5 8 on bob\nput 8 b3\ntry 1 5\nput 5 b3\ntry 1 5 8 2\ndivide 8 1 5")
  _ = night.send(bob, "try A on ann\nput 1 b3\npick B")
  expect layout(night.told(ann)) == "prawns a2 14/20, mishkaki a3 8/8, naan a1 4/4"
  _ = night.send(ann, "ready")
  expect night.send(bob, "ready").contains("== Round 2")
  expect night.send(ann, "try") == "You haven't tried anything this round.\n"
  expect night.send(ann, "put 1 a2") == "! It isn't time to grill.\n"
}

test "a practice grill outlasts a drop, and a pause" with scenarios {
  with_server(() => {
    (anns, _) = start_night()
    _ = send("ann", "try 1 5 8")
    forecast = send("ann", "put 8 b1")
    expect forecast.starts_with("Practice on ann's coals:")
    close("ann")
    if each(false, true) { close("bob") }
    wait(5s)
    expect send("ann", anns).contains("{forecast}> Divide the tray")
  })
}

test "practice makes no news and buys no time" with scenarios {
  with_server(turn: "10s", () => {
    seat(["ann", "bob"])
    start = checkpoint()
    _ = send("ann", "start")
    _ = receive("bob")
    for second in 1..=9 {
      wait(1s * second - time_since(start))
      expect send("ann", "try {1 + second % 8}").starts_with("Practice on ann's coals:")
    }

    expect receive_until("bob", "> Pick").starts_with("ann is out of time.\nann has divided")
    expect 10s <= time_since(start) - read_lag <= 11s
  })
}

test "a put that races the last pick ends up on the real grill either way" with scenarios {
  with_server(() => {
    _ = start_night()
    _ = send("ann", "divide 1 2 3 4\ntry a")
    lines = [("ann", "put 1 b3"), ("bob", "try a on ann\nput 1 b2\npick b")]
    _ = simulate(only: [], () => tasks.map(lines, ((cook, line)) => send(cook, line)))
    told = look("ann")
    expect told.contains("Your grill:") and not told.contains("Practice on")
    expect forecast_rows(told).any(row => row.number == "1" and row.spot == "b3")
  })
}

// A plain model of a practice grill, from the ticket's words. An empty spot has skewer 0.
data Sketch { numbers: List<Int>, flips: Map<Int, Int> = Map(), tried_at: Int = 0 }

// Each skewer's number, spot and flip, as in "5 b1 4".
fn Sketch.rows(self) -> List<Text> {
  var rows = List<Text>()
  for spot, number in @numbers {
    if number != 0 {
      rows.push("{number} {grill.spot_names[spot]} {@flips.get(number) else 4}")
    }
  }

  rows.sorted()
}

fn rows_shown(told: Str) -> List<Text> {
  forecast_rows(told).map(row => "{row.number} {row.spot} {row.flip}")
}

test "practice agrees with a plain model, and what it last showed comes off the coals" (seed: Int) {
  var night = World.with_deal(), rng = random.new(seed), sketches = Map<(List<Int>, Text), Sketch>()
  var shown = Map<List<Int>, Text>()
  for step in 0..40 {
    numbers = rng.sample([1, 3, 5, 6, 8], rng.between(2, 5))
    cook: Text = ["ann", "bob"][step % 2]
    key = (numbers.sorted(), cook)
    if sketches.size == 20 and not sketches.has(key) {
      oldest = sketches.values().map(each => each.tried_at).min()
      sketches.retain((_, each) => each.tried_at != oldest)
    }

    fresh = Sketch { numbers: numbers + List.filled(6 - numbers.size, 0) }
    edit sketch = sketches.get_or_insert(key, fresh)
    sketch.tried_at = step
    var told = night.send(ann, "try {numbers.map(each => "{each}").join(" ")} on {cook}")
    expect rows_shown(told) == sketch.rows()

    (number, spot, beat) = (rng.sample(numbers, 1)[0], rng.below(6), rng.between(1, 7))
    if rng.below(2) == 0 {
      sketch.numbers.swap(sketch.numbers.find(number) else panic("it was tried"), spot)
      told = night.send(ann, "put {number} {grill.spot_names[spot]}")
    } else {
      sketch.flips[number] = beat
      told = night.send(ann, "flip {number} {beat}")
    }

    expect rows_shown(told) == sketch.rows()
    if cook == "ann" { shown[key.0] = told }
  }

  portion = rng.sample(sketches.keys().filter(key => key.1 == "ann"), 1)[0].0
  practiced = shown.get(portion) else panic("it was tried")
  _ = night.send(ann, "divide {portion.map(each => "{each}").join(" ")}")
  _ = night.send(bob, "pick B")
  expect night.told(ann).contains(practiced.replace("Practice on ann's coals:", "Your grill:"))

  // Nobody buys a skewer that's turned after one beat, so bob is no rival.
  for number in 1..=8 { _ = night.send(bob, "flip {number} 1") }
  _ = night.send(ann, ["ready", "leave"][rng.below(2)])
  sales = night.send(bob, "ready")
  expect is_served_as(practiced, sales, "ann")
  takings = (total(practiced) else panic("no total")).cut_text(", from").0.replace("nothing.", "0")
  expect takes(sales, "ann", takings)
}
