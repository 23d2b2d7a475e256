import random
import ./deal { Deal }
import ./transcript { find_resume_line, resume_line, served, serving }

const home = Addr.v4(0)

fn Waterfront.enter(edit self, guest: GuestId, line: Str) fails Refusal {
  var tx = Tx.for_test()
  @run(edit tx, guest, command.parse(line))
}

test "a full waterfront closes the market that has been deserted longest, and never a busy one" {
  var state = Waterfront { turn_time: 1m, max_markets: 3 }, tx = Tx.for_test()
  guests = List.filled_by(4, _ => state.arrive(home))
  for at, name in ["pier", "fort", "dock"] {
    state.enter(guests[at], "join {name} ann")
    state.enter(guests[at], "start 2")
  }

  expect state.enter(guests[3], "join quay di") fails :too_many_markets
  state.disconnect(edit tx, guests[1])
  _ = tasks.sleep(1s)
  state.disconnect(edit tx, guests[0])
  state.enter(guests[3], "join quay di")
  expect state.sites.keys().sorted() == ["dock", "pier", "quay"]
}

// Starts a night with a player at each address. Returns their connections and their resume lines.
fn Waterfront.open_night(edit self, name: Str, addresses: [Addr]) -> List<(GuestId, Text)>
    fails Refusal {
  guests = addresses.map(address => @arrive(address))
  for at, guest in guests { @enter(guest, "join {name} cook{at}") }
  @enter(guests[0], "start 2")
  guests.map(guest => (guest, resume_line(@take_outbox(guest, :flowing).text)))
}

test "a full waterfront refuses a new market if no address has two paused nights" {
  var state = Waterfront { turn_time: 1m }, tx = Tx.for_test()
  for n in 0..9998 { state.enter(state.arrive(home), "join m{n} eve") }
  lines = [1, 2].map(n => {
    (guest, line) = state.open_night("pier{n}", [:v4(u32(n))])[0]
    state.disconnect(edit tx, guest)
    line
  })

  expect state.enter(state.arrive(:v4(each(1, 3))), "join quay di") fails :too_many_markets
  for line in lines { expect state.enter(state.arrive(home), line) succeeds }
}

// A player's address is that of their latest connection.
data Player { market: Text, resume: Text, guest: GuestId?, address: Addr }

// Each pair is a paused night and the address that it counts against, longest deserted first.
fn first_to_go(paused: [(Text, Addr)]) -> Text? {
  for most in reverse 2..=paused.size {
    for (name, address) in paused {
      if paused.count(other => other.1 == address) == most { return name }
    }
  }

  none
}

test "whoever comes and goes, and from where, a new market closes just the night that it should" (
  seed: Int,
) {
  var rng = random.new(seed), tx = Tx.for_test()
  room = rng.between(2, 7)
  var state = Waterfront { turn_time: 1m, max_markets: room }
  var players = List<Player>(), paused = List<(Text, Addr)>()
  for step in 0..100 {
    _ = tasks.sleep(1s)
    addresses = List.filled_by(rng.between(1, 2), _ => Addr.v4(u32(rng.below(4))))
    if players.is_empty() or rng.below(4) == 0 {
      is_full = state.sites.size() == room
      closed = if is_full { first_to_go(paused) } else { none }
      opened = state.open_night("m{step}", addresses) catch :too_many_markets { [] }

      // Nobody loses the only night that is paused from their address.
      for (name, address) in paused {
        if paused.count(other => other.1 == address) == 1 { expect state.sites.has(name) }
      }

      expect opened.is_empty() == (is_full and closed is none)
      players.retain(player => player.market != closed)
      paused.retain(night => night.0 != closed)
      for at, (guest, resume) in opened {
        players.push(Player { market: "m{step}", resume, guest, address: addresses[at] })
      }
    } else {
      at = rng.below(players.size)
      Player { market, resume, guest, address } = copy players[at]
      paused.retain(night => night.0 != market)
      if guest is some(connected) {
        if rng.below(5) == 0 {
          state.enter(connected, "leave")
          _ = players.remove(at)
        } else {
          players[at].guest = none
        }

        state.disconnect(edit tx, connected)
        rest = players.filter(player => player.market == market)
        if not rest.is_empty() and rest.all(player => player.guest is none) {
          paused.push((market, address))
        }
      } else {
        returning = state.arrive(addresses[0])
        state.enter(returning, resume)
        players[at] = Player { market, resume, guest: returning, address: addresses[0] }
      }
    }

    expect Set.of(state.sites.keys().map(name => "{name}"))
      == Set.of(players.map(player => player.market))
  }
}

test "a guest who falls too far behind is dropped" {
  var state = Waterfront { turn_time: 1m }
  guest = state.arrive(home)
  for _ in 0..1000 { state.enter(guest, "help") }
  outbox = state.take_outbox(guest, :flowing)
  expect outbox.is_last and outbox.text.ends_with("You fell too far behind.\n")
  expect outbox.text.size < max_outbox_size + 100
}

test "a rival who resumes on thousands of connections at once doesn't get a cook dropped" {
  var state = Waterfront { turn_time: 1m }
  (ann, eve) = (state.arrive(home), state.arrive(home))
  state.enter(ann, "join pier ann")
  state.enter(eve, "join pier {"e".repeat(16)}")
  state.enter(ann, "start")
  line = resume_line(state.take_outbox(eve, :flowing).text)
  _ = state.take_outbox(ann, :flowing)

  // Each of those connections can have a turn before ann's does, however fast she reads.
  for _ in 0..3000 {
    state.enter(state.arrive(home), line) catch _ {}
  }

  expect not state.take_outbox(ann, :flowing).is_last
}

test "four rivals who keep changing their minds, on ever new connections, don't get a cook dropped" {
  var state = Waterfront { turn_time: 1m }
  guests = List.filled_by(5, _ => state.arrive(home))
  for at, guest in guests { state.enter(guest, "join pier {"e".repeat(15)}{at}") }
  state.enter(guests[0], "start")
  tickets = guests.map(guest => resume_line(state.take_outbox(guest, :flowing).text))
  for _ in 0..5 { state.undergo(:time_is_up) }

  // Each connection sends its burst of 50 lines before the first cook's has a turn.
  for ticket in tickets[1..] {
    for _ in 0..30 {
      rival = state.arrive(home)
      state.enter(rival, ticket)
      for line in 0..49 { state.undergo(:types(rival, ["unready", "ready"][line % 2])) }
      state.undergo(:cut_off(rival))
    }
  }

  outbox = state.take_outbox(guests[0], :flowing)
  expect outbox.text.contains("isn't ready after all") and not outbox.is_last
}

test "a move that just beats the clock doesn't cost the next cook their turn" {
  var state = Waterfront { turn_time: 1m }, tx = Tx.for_test()
  (ann, bo) = (state.arrive(home), state.arrive(home))
  state.enter(ann, "join pier ann")
  state.enter(bo, "join pier bo")
  state.enter(ann, "start")
  _ = tasks.sleep(1m)

  // The clock finds the market overdue, and ann moves before it acts on that.
  found_at = Clock.monotonic()
  expect state.sites.at("pier").market.is_overdue(found_at)
  state.enter(ann, "divide 1 2 3 4")
  state.call_time(edit tx, "pier", found_at)
  expect state.enter(bo, "pick a") succeeds
}

const busy_lines: List<Text> = [
  "join pier ann",
  "join pier bo",
  "join pier cy",
  "join fort ann",
  "start",
  "start 3",
  "leave",
  "divide 1 2 3 4",
  "divide 1 2 3 / 4 5 6 7",
  "pick a",
  "pick b",
  "pick c",
  "try",
  "try 4 3 2 1",
  "try b on bo",
  "put 1 b3",
  "put 5 a1",
  "flip 2 1",
  "flip 6 7",
  "ready",
  "ready",
  "ready",
  "unready",
  "look",
]

test "whatever guests do, nothing panics and nothing is left behind" (seed: Int) {
  var state = Waterfront { turn_time: 1m }, tx = Tx.for_test(), rng = random.new(seed)
  var guests = List.filled_by(3, _ => state.arrive(home)), tickets: List<Text> = ["resume pier 0"]
  for _ in 0..150 {
    at = rng.below(3)
    match rng.below(16) {
      0 => {
        state.disconnect(edit tx, guests[at])
        guests[at] = state.arrive(home)
      }
      1..=4 => state.call_time(edit tx, "pier", Clock.monotonic() + 2m)
      kind => {
        lines = if kind == 5 { tickets } else { busy_lines }

        // The server also runs each line on a draft, which it drops if the line is refused.
        var draft = copy state
        draft.enter(guests[at], lines[rng.below(lines.size)]) catch _ { continue }
        state = draft
      }
    }

    for guest in guests {
      // src/secrecy.stet relies on this: a guest has just one seat, in the market that they're in.
      seats = state.sites.keys().flat_map(
        name => state.sites.at(name).market.guests().filter(each => each == guest).map(_ => name)
      )
      expect seats.size <= 1 and seats.first() == state.guests.at(guest).market

      told = state.take_outbox(guest, :flowing).text
      if find_resume_line(told) is some(line) { tickets = [line] }
    }
  }

  for guest in guests { state.disconnect(edit tx, guest) }
  for name in ["pier", "fort"] { state.call_time(edit tx, name, Clock.monotonic() + 10m) }
  expect state.guests.is_empty() and state.sites.is_empty()
}

// What somebody who wants to flood a market can do with one of their connections.
type Prank = connect_again | show_ticket | join | start | leave | make_a_move | change_mind

// Eve has two connections, and may replace either as often as she likes. No time passes, and ann's
// connection gets no turn to send.
type Prankster { state: Waterfront, connections: List<GuestId>, ticket: Text = "resume pier 0" }

fn Prankster.pull(edit self, at: Int, prank: Prank) {
  guest = @connections[at]
  lines: List<Text> = match prank {
    :connect_again => {
      var tx = Tx.for_test()
      @state.disconnect(edit tx, guest)
      @connections[at] = @state.arrive(home)
      return
    }
    :show_ticket => [@ticket]
    :join => ["join pier {"e".repeat(15)}{at}"]
    :start => ["start 5"]
    :leave => ["leave"]
    :make_a_move => ["try 1 2", "put 1 b3", "flip 2 1", "ready", "pick a", "divide 1 2 3 4", "look"]
    :change_mind => ["ready", "unready"]
  }

  for line in lines {
    @state.enter(guest, line) catch _ {}
  }

  if find_resume_line(@state.take_outbox(guest, :flowing).text) is some(line) { @ticket = line }
}

test "whatever a rival repeats, on however many connections, a cook soon hears no more of it" (
  seed: Int,
  is_under_way: Bool,
) {
  var state = Waterfront { turn_time: 1m }, rng = random.new(seed)
  ann = state.arrive(home)
  state.enter(ann, "join pier ann")
  connections = List.filled_by(2, _ => state.arrive(home))
  var eve = Prankster { state, connections }
  if is_under_way {
    for prank in [Prank.join, :start] { eve.pull(0, prank) }

    // The clock moves the night on to eve's pick, and then to the grills.
    for _ in 0..rng.below(3) { eve.state.undergo(:time_is_up) }
  }

  _ = eve.state.take_outbox(ann, :flowing)
  routine = List.filled_by(rng.between(1, 6), _ => (rng.below(2), rng.sample(Prank.all, 1)[0]))
  var heard = List<Outbox>()
  for times in [100, 10] {
    for _ in 0..times {
      for (at, prank) in routine { eve.pull(at, prank) }
    }

    heard.push(eve.state.take_outbox(ann, :flowing))
  }

  // There's room for four such rivals before ann would be dropped.
  expect heard[0].text.size < max_outbox_size / 4
  expect heard[1].text == ""
}

test "any line is either a command or refused" (words: List<Text>, number: Int) {
  verb = each("", "join", "resume", "start", "divide", "pick", "put", "flip", "try", "try 1 on")
  var state = Waterfront { turn_time: 1m }
  guest = state.arrive(home)
  for line in ["join pier ann", "start 2"] { state.enter(guest, line) }
  for line in ["{verb} {words.join(" ")}", "{verb} {number}", "{verb} {number} {number}"] {
    state.enter(guest, line) catch refusal { expect not refusal.message().contains("\n") }
  }
}

// What can happen while the cooks are at the grills.
type Event = types(guest: GuestId, line: Text) | cut_off(guest: GuestId) | time_is_up

// Runs a line as the server does: on a draft, which is dropped if the line is refused.
fn Waterfront.undergo(edit self, event: Event) {
  var tx = Tx.for_test()
  match event {
    :types(guest, line) => {
      var draft = copy self
      draft.enter(guest, line) catch refusal { return @refuse(edit tx, guest, refusal) }
      self = draft
    }
    :cut_off(guest) => {
      var mail = Mail.new()
      @leave(edit mail, guest, :cut_off)
      @deliver(edit tx, mail)
    }
    :time_is_up => @call_time(edit tx, "pier", Clock.monotonic() + 2m)
  }
}

pub fn type_line(edit state: Waterfront, guest: GuestId, line: Str) {
  state.undergo(:types(guest, line))
}

pub fn run_out_the_clock(edit state: Waterfront) { state.undergo(:time_is_up) }

// Starts a night whose first round has this deal. Ann and bob are guests 1 and 2.
pub fn ann_and_bob_with(dealt: Deal) -> Waterfront {
  var state = Waterfront { turn_time: 1m }
  (ann, bob) = (state.arrive(home), state.arrive(home))
  state.enter(ann, "join pier ann")
  state.enter(bob, "join pier bob")
  state.enter(ann, "start")
  market.redeal(edit state.sites.at_to_edit("pier").market, dealt)
  for guest in [ann, bob] { _ = state.take_outbox(guest, :flowing) }
  state
}

// A put or a flip of any skewer on the tray, so it's often somebody else's.
fn laying_line(edit rng: random.Rng, cooks: Int) -> Text {
  skewer = rng.between(1, 3 * cooks + 2)
  if rng.below(2) == 0 { return "flip {skewer} {rng.between(1, 7)}" }
  "put {skewer} {["a", "b"][rng.below(2)]}{rng.between(1, 3)}"
}

// Expects all but the owner to have been sent the same in both worlds, up to the crowd being
// served. Returns whether it has been.
fn compare_outboxes(edit worlds: [Waterfront], guests: [GuestId], owner: Int) -> Bool {
  var is_served = false
  for cook, guest in guests {
    (first, second) =
      (worlds[0].take_outbox(guest, :flowing).text, worlds[1].take_outbox(guest, :flowing).text)
    if cook != owner {
      expect first.cut_text(serving).0 == second.cut_text(serving).0
    }

    if not first.contains(serving) { continue }

    // Only the owner's skewers come out differently, though the house may have laid the rest.
    is_served = true
    rivals = [first, second].map(told => served(told).filter(each => each.cook != "cook{owner}"))
    expect rivals[0] == rivals[1]
  }

  is_served
}

// Two copies of a waterfront go through the same events, except that one cook lays their grill in
// different ways. The last guest has no stall.
test "nobody else is sent a line, and no house cook makes a move, that depends on a grill" (
  seed: Int,
  cooks: CookCount,
) {
  var state = Waterfront { turn_time: 1m }, rng = random.new(seed)
  players = rng.between(2, cooks)
  guests = List.filled_by(players + 1, _ => state.arrive(home))
  for cook in 0..players { state.enter(guests[cook], "join pier cook{cook}") }
  state.enter(guests[0], "start {cooks}")

  // The clock divides, and then picks for each player but the divider.
  for _ in 0..players { state.undergo(:time_is_up) }
  told = guests.map(guest => state.take_outbox(guest, :flowing).text)
  expect told[..players].all(text => text.contains("> Lay your grill"))
  resume_lines = told.map(text => find_resume_line(text) else "resume pier 0")

  owner = rng.below(players)
  var worlds = [state, state]
  for _ in 0..60 {
    for edit world in worlds {
      for _ in 0..rng.below(4) {
        world.undergo(:types(guests[owner], laying_line(edit rng, cooks)))
      }
    }

    at = rng.below(players + 1)
    event: Event = match rng.below(40) {
      0 => :time_is_up
      1 => :types(guests[at], "leave")
      2 | 3 => :cut_off(guests[at])
      4..=6 => :types(guests[at], "ready")
      7..=10 => :types(guests[at], resume_lines[at])
      11..=14 => :types(guests[at], ["join pier eve", "start", "pick a", "divide 1"][rng.below(4)])
      15..=24 => :types(guests[at], "look")
      25..=28 => :types(guests[at], "unready")
      else => :types(guests[at], laying_line(edit rng, cooks))
    }

    for edit world in worlds { world.undergo(event) }
    if compare_outboxes(edit worlds, guests, owner) { return }
  }
}

// Some of these are refused.
fn practice_line(edit rng: random.Rng, cooks: Int) -> Text {
  coals = if rng.below(3) == 0 { " on cook{rng.below(cooks)}" } else { "" }
  match rng.below(10) {
    0 => "try"
    1 => "try {rng.between(1, 3)} {rng.between(3, 5)}{coals}"
    2..=4 => "try {["a", "b", "c", "d", "e"][rng.below(cooks)]}{coals}"
    else => laying_line(edit rng, cooks)
  }
}

// The same from the start of a round, where one cook practices in different ways.
test "nobody else is sent a line, and no house cook makes a move, that depends on practice" (
  seed: Int,
  cooks: CookCount,
) {
  var state = Waterfront { turn_time: 1m }, rng = random.new(seed)
  players = rng.between(2, cooks)
  guests = List.filled_by(players, _ => state.arrive(home))
  for cook, guest in guests { state.enter(guest, "join pier cook{cook}") }
  state.enter(guests[0], "start {cooks}")
  tickets = guests.map(guest => resume_line(state.take_outbox(guest, :flowing).text))

  owner = rng.below(players)
  var worlds = [state, state]
  for _ in 0..50 {
    for edit world in worlds {
      for _ in 0..rng.below(4) {
        world.undergo(:types(guests[owner], practice_line(edit rng, cooks)))
      }
    }

    at = rng.below(players)
    event: Event = match rng.below(40) {
      0..=4 => :time_is_up
      5 => :types(guests[at], "leave")
      6 | 7 => :cut_off(guests[at])
      8..=12 => :types(guests[at], tickets[at])
      13..=20 => :types(guests[at], ["divide 1 2 3 4", "pick a", "pick b", "ready"][rng.below(4)])
      21..=25 => :types(guests[at], "look")
      26..=28 => :types(guests[at], "unready")
      else => :types(guests[at], practice_line(edit rng, cooks))
    }

    for edit world in worlds { world.undergo(event) }
    if compare_outboxes(edit worlds, guests, owner) { return }
  }
}

// A night can be ended by a move, a departure, a resume, the turn clock or the end of a hold.
test "however a night ends, everyone who didn't leave can learn the result that the others saw" (
  seed: Int,
  cooks: CookCount,
) {
  var state = Waterfront { turn_time: 1m }, tx = Tx.for_test(), rng = random.new(seed)
  players = rng.between(1, cooks)
  guests = List.filled_by(players, _ => state.arrive(home))
  for cook, guest in guests { state.enter(guest, "join pier cook{cook}") }
  state.enter(guests[0], "start {cooks}")
  tickets = guests.map(guest => resume_line(state.take_outbox(guest, :flowing).text))

  var has_left = List.filled(players, false), last_news = ""
  while not last_news.contains(" the night! ==") {
    at = rng.below(players)
    match rng.below(40) {
      0 => if at > 0 and state.is_seated(guests[at]) {
        state.undergo(:types(guests[at], "leave"))
        has_left[at] = true
      }
      1..=4 => state.undergo(:cut_off(guests[at]))
      5..=14 => if not has_left[at] { state.undergo(:types(guests[at], tickets[at])) }
      15..=24 => state.undergo(:types(guests[at], "ready"))
      else => if not state.sites.at("pier").market.is_deserted() {
        _ = tasks.sleep(31s)
        state.call_time(edit tx, "pier", Clock.monotonic())
      }
    }

    last_news =
      guests.map(guest => state.take_outbox(guest, :flowing).text).max_by(text => text.size) else ""
  }

  last_round = last_news.split_text(serving).last() else panic("the crowd was served")
  result = "That night is over.\n\n{serving}{last_round.cut_text("Type start").0}"
  for guest in guests { state.undergo(:cut_off(guest)) }
  for at, ticket in tickets {
    guest = state.arrive(home)
    _ = state.take_outbox(guest, :flowing)
    state.undergo(:types(guest, ticket))
    expect state.take_outbox(guest, :flowing).text
      == if has_left[at] { "! No stall has that ticket.\n" } else { result }
    expect not state.is_seated(guest) and state.sites.is_empty()
  }
}

test "a kept result takes no room on the waterfront" {
  var state = Waterfront { turn_time: 1m, max_markets: 1 }
  (ann, ticket) = state.open_night("pier", [home])[0]
  while not state.take_outbox(ann, :flowing).text.contains(" the night! ==") {
    state.undergo(:time_is_up)
  }

  state.enter(ann, "leave")
  state.enter(ann, "join fort ann")
  state.enter(ann, ticket)
  expect state.take_outbox(ann, :flowing).text.contains("That night is over.")
}

test "the clock takes a quiet address's nights first, even shared ones, and then the most overdue" {
  var state = Waterfront { turn_time: 1m }, tx = Tx.for_test()
  (stranger, neighbor) = (Addr.v4(1), Addr.v4(2))
  nights: List<(Text, List<Addr>)> = [
    ("m3", [stranger]),
    ("m1", [stranger]),
    ("m2", [stranger]),
    ("pier", [stranger, home]),
    ("fort", [home, home]),
    ("dock", [neighbor]),
  ]
  for (name, addresses) in nights {
    _ = state.open_night(name, addresses)
    _ = tasks.sleep(1s)
  }

  expect state.overdue_markets(Clock.monotonic()).is_empty()
  expect state.overdue_markets(Clock.monotonic() + 1m) == ["dock", "pier", "fort", "m3", "m1", "m2"]

  // Paused nights that close together don't get ahead either.
  for name in ["m1", "m2", "m3"] {
    state.disconnect(edit tx, state.sites.at(name).market.guests()[0])
  }

  expect state.overdue_markets(Clock.monotonic() + 10m)[..3] == ["dock", "pier", "fort"]
}

const missed = "You were behind, so you missed some news of who came, went or is ready.\n"

test "a cook who lags gets her replies and no gossip, and is then shown how things stand" {
  var state = Waterfront { turn_time: 1m }
  [ann, bob, cy, di] = List.filled_by(4, _ => state.arrive(home)) else panic("four arrived")
  state.enter(ann, "join pier ann")
  _ = state.take_outbox(ann, :jammed)
  for (guest, name) in [(bob, "bob"), (cy, "cy"), (di, "di")] {
    state.enter(guest, "join pier {name}")
  }

  expect state.take_outbox(ann, :jammed).text == ""
  expect state.take_outbox(ann, :flowing).text == "{missed}Cooks at pier: ann, bob, cy, di.\n"
  expect state.take_outbox(ann, :flowing).text == ""

  state.enter(ann, "start")
  for _ in 0..4 { state.undergo(:time_is_up) }
  _ = state.take_outbox(ann, :jammed)
  for event in [Event.types(bob, "ready"), :cut_off(cy), :types(di, "leave")] {
    state.undergo(event)
  }

  state.enter(ann, "ready")
  expect state.take_outbox(ann, :jammed).text == "ann is ready. Waiting for cy.\n"
  expect state.take_outbox(ann, :flowing).text
    == "{missed}Cooks at pier: ann, bob, cy (cut off), di (house). Waiting for cy.\n"
}

fn is_gossip(line: Str) -> Bool {
  [" sets up ", " leaves ", " is cut off", " is back", " minds ", " is ready", " isn't ready"].any(
    words => line.contains(words)
  )
}

// Two copies of a night go through the same events, and in the second ann lags throughout.
test "a cook who lags is spared all that others make of who came, went or is ready, and no more" (
  seed: Int,
) {
  var state = Waterfront { turn_time: 1m }, rng = random.new(seed)
  cooks = state.open_night("pier", [home, home])
  ((ann, _), (bob, ticket)) = (cooks[0], cooks[1])
  var worlds = [state, state], has_missed = false
  _ = worlds[1].take_outbox(ann, :jammed)
  for _ in 0..60 {
    event: Event = match rng.below(10) {
      0 => :time_is_up
      1 => :cut_off(bob)
      2 | 3 => :types(bob, ticket)
      kind => :types(if kind < 6 { ann } else { bob }, busy_lines[rng.between(7, 23)])
    }

    for edit world in worlds { world.undergo(event) }
    told = worlds[0].take_outbox(ann, :flowing).text
    is_reply = event is :types(guest, _) and guest == ann
    needed = told.split('\n').filter(line => is_reply or not is_gossip(line)).join("\n")
    expect worlds[1].take_outbox(ann, :jammed).text == needed
    has_missed = has_missed or needed != told
  }

  expect worlds[1].take_outbox(ann, :flowing).text.starts_with(missed) == has_missed
}

test "a night's text can be read in 30 seconds, and the next waits that long for a cook who lags" (
  cooks: CookCount,
  link: Link,
) {
  var state = Waterfront { turn_time: 1s }
  guests = List.filled_by(cooks, _ => state.arrive(home))
  for at, guest in guests { state.enter(guest, "join pier {"e".repeat(15)}{at}") }
  state.enter(guests[0], "start")

  // Everyone runs out of time at every turn, which makes the most text.
  var told = ""
  while not told.contains(" the night! ==") {
    state.undergo(:time_is_up)
    for guest in guests[1..] { _ = state.take_outbox(guest, :flowing) }
    told.add(state.take_outbox(guests[0], link).text)
  }

  expect told.size < 30_000
  if link is :jammed {
    _ = tasks.sleep(29s)
    expect state.enter(guests[1], "start") fails :too_many_nights
    _ = tasks.sleep(1s)
  }

  expect state.enter(guests[1], "start") succeeds
}

test "a cook who is behind can start the next night herself, and so can others once she's caught up" {
  var state = Waterfront { turn_time: 1m }
  cooks = state.open_night("pier", [home, home])
  (ann, bob) = (cooks[0].0, cooks[1].0)

  // She's behind either because her network is, or because her outbox holds the whole night.
  is_jammed = each(true, false)
  while not state.take_outbox(bob, :flowing).text.contains(" the night! ==") {
    state.undergo(:time_is_up)
    if is_jammed { _ = state.take_outbox(ann, :jammed) }
  }

  state.undergo(:types(bob, "start"))
  expect state.take_outbox(bob, :flowing).text
    == "! A cook is still catching up on the last night. Try again in a moment.\n"
  starter = each(ann, bob)
  if starter == bob { _ = state.take_outbox(ann, :flowing) }
  expect state.enter(starter, "start") succeeds
}
