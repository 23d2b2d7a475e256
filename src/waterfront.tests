// A World follows lines from the guest who types them to the outboxes. It has no network, and its
// clock only calls time when a test says so. The tests of each subject share it.
import random
import ./crowd { Customer }
import ./deal { Deal }
import ./food { Food, Skewer }
import ./transcript { find_resume_line, resume_line, served, serving }

pub const home = Addr.v4(0)

// These two are connected to every new world, and aren't in a market.
pub const ann = GuestId(1)
pub const bob = GuestId(2)

pub type World { pub state: Waterfront }

pub fn World.new(turn_time: Duration = 1m) -> World {
  var world = World { state: Waterfront { turn_time } }
  for guest in [ann, bob] { expect world.arrive() == guest }
  world
}

pub fn World.with_room_for(max_markets: Size) -> World {
  World { state: Waterfront { ..World.new().state, max_markets } }
}

pub fn World.market_count(self) -> Size { @state.sites.size() }

pub fn World.arrive(edit self, address: Addr = home) -> GuestId { @state.arrive(address) }

pub fn World.disconnect(edit self, guest: GuestId) {
  var tx = Tx.for_test()
  @state.disconnect(edit tx, guest)
}

pub fn World.call_time(edit self, market: Name, now: MonotonicTime) {
  var tx = Tx.for_test()
  @state.call_time(edit tx, market, now)
}

// Types a line. As on the server, it runs on a draft. If it's refused, the draft is dropped and the
// guest is told why, and then this fails.
pub fn World.enter(edit self, guest: GuestId, line: Str) fails Refusal {
  var draft = copy @state, tx = Tx.for_test()
  draft.run(edit tx, guest, command.parse(line)) catch refusal {
    @state.refuse(edit tx, guest, refusal)
    fail refusal
  }

  @state = draft
}

// What a guest has been sent since this was last asked.
pub fn World.told(edit self, guest: GuestId, link: Link = :flowing) -> Text {
  @state.take_outbox(guest, link).text
}

// Enters each of the lines, and returns the answer to the last, which may be a refusal.
pub fn World.send(edit self, guest: GuestId, lines: Str) -> Text {
  for line in lines.lines() {
    _ = @told(guest)
    @enter(guest, line) catch _ {}
  }

  @told(guest)
}

// Something that may happen to the market "pier", as a value that a test can draw at random, or put
// two worlds through. A guest who is cut off keeps their id, as if they had connected again.
pub type Event = types(guest: GuestId, line: Text) | cut_off(guest: GuestId) | time_is_up

pub fn World.undergo(edit self, event: Event) {
  match event {
    :types(guest, line) => @enter(guest, line) catch _ {}
    :cut_off(guest) => {
      var mail = Mail.new(), tx = Tx.for_test()
      @state.leave(edit mail, guest, :cut_off)
      @state.deliver(edit tx, mail)
    }
    :time_is_up => @call_time("pier", Clock.monotonic() + 2m)
  }
}

// Starts a night of ann and bob at "pier", where ann divides. Returns their resume lines.
pub fn World.start_night(edit self) -> (Text, Text) fails Refusal {
  @enter(ann, "join pier ann")
  @enter(bob, "join pier bob")
  @enter(ann, "start")
  (resume_line(@told(ann)), resume_line(@told(bob)))
}

// The players of a night, in the order of their seats, and the line that resumes each one's stall.
pub data Players { guests: List<GuestId>, tickets: List<Text> }

// Starts a night with a new player at each address, called cook0, cook1 and so on.
pub fn World.open_night(
  edit self,
  market: Str,
  addresses: [Addr],
  cooks: CookCount = 2,
  called: Str = "cook",
) -> Players fails Refusal {
  guests = addresses.map(address => @arrive(address))
  for at, guest in guests { @enter(guest, "join {market} {called}{at}") }
  @enter(guests[0], "start {cooks}")
  Players { guests, tickets: guests.map(guest => resume_line(@told(guest))) }
}

pub const dealt = Deal {
  // These are prawns, lobster, kingfish, octopus, mishkaki, chicken, chapati and naan.
  tray: List.filled_by(8, at => Skewer { number: at + 1, food: Food.all[at] }),
  crowd: [
    Customer { name: "Asha", wish: :exactly(:prawns), low: 5, high: 7, price: 9000 },
    Customer { name: "Mei", wish: :exactly(:lobster), low: 6, high: 10, price: 8000 },
    Customer { name: "Tatu", wish: :exactly(:mishkaki), low: 11, high: 13, price: 6000 },
    Customer { name: "Leila", wish: :any_of(:seafood), low: 6, high: 10, price: 5000 },
    Customer { name: "Neema", wish: :exactly(:chicken), low: 10, high: 14, price: 4000 },
    Customer { name: "Imani", wish: :any_of(:bread), low: 3, high: 5, price: 3000 },
  ],
  coals: [[1, 3, 2, 1, 2, 3], [2, 1, 3, 3, 2, 1]],
}

// A night of ann and bob, whose first round has this deal.
pub fn World.with_deal(first: Deal = dealt) -> World {
  var world = World.new()
  _ = world.start_night()
  market.redeal(edit world.state.sites.at_to_edit("pier").market, first)
  world
}

test "a full waterfront closes the market that has been deserted longest, and never a busy one" {
  var world = World.with_room_for(3)
  guests = List.filled_by(4, _ => world.arrive())
  for at, name in ["pier", "fort", "dock"] {
    world.enter(guests[at], "join {name} ann")
    world.enter(guests[at], "start 2")
  }

  expect world.enter(guests[3], "join quay di") fails :too_many_markets
  world.disconnect(guests[1])
  _ = tasks.sleep(1s)
  world.disconnect(guests[0])
  world.enter(guests[3], "join quay di")
  expect world.state.sites.keys().sorted() == ["dock", "pier", "quay"]
}

test "a full waterfront refuses a new market if no address has two paused nights" {
  // These skip `enter`, which would copy the whole waterfront for each.
  var world = World.new(), mail = Mail.new()
  for n in 0..9998 { world.state.join(edit mail, world.arrive(), "m{n}", "eve") }
  lines = [1, 2].map(n => {
    players = world.open_night("pier{n}", [:v4(u32(n))])
    world.disconnect(players.guests[0])
    players.tickets[0]
  })

  expect world.enter(world.arrive(:v4(each(1, 3))), "join quay di") fails :too_many_markets
  for line in lines { expect world.enter(world.arrive(), line) succeeds }
}

// A player's address is that of their latest connection.
data Player { market: Text, resume: Text, guest: GuestId?, address: Addr }

// Each pair is a paused night and the address that it counts against, longest deserted first.
fn first_to_go(paused: [(Text, Addr)]) -> Text? {
  for most in reverse 2..=paused.size {
    for (name, address) in paused {
      if paused.count(other => other.1 == address) == most { return name }
    }
  }

  none
}

test "whoever comes and goes, and from where, a new market closes just the night that it should" (
  seed: Int,
) {
  var rng = random.new(seed)
  room = rng.between(2, 7)
  var world = World.with_room_for(room)
  var players = List<Player>(), paused = List<(Text, Addr)>()
  for step in 0..100 {
    _ = tasks.sleep(1s)
    addresses = List.filled_by(rng.between(1, 2), _ => Addr.v4(u32(rng.below(4))))
    if players.is_empty() or rng.below(4) == 0 {
      is_full = world.market_count() == room
      closed = if is_full { first_to_go(paused) } else { none }
      opened = world.open_night("m{step}", addresses) catch :too_many_markets {
        Players { guests: [], tickets: [] }
      }

      // Nobody loses the only night that is paused from their address.
      for (name, address) in paused {
        if paused.count(other => other.1 == address) == 1 { expect world.state.sites.has(name) }
      }

      expect opened.guests.is_empty() == (is_full and closed is none)
      players.retain(player => player.market != closed)
      paused.retain(night => night.0 != closed)
      for at, guest in opened.guests {
        players.push(Player {
          market: "m{step}",
          resume: opened.tickets[at],
          guest,
          address: addresses[at],
        })
      }
    } else {
      at = rng.below(players.size)
      Player { market, resume, guest, address } = copy players[at]
      paused.retain(night => night.0 != market)
      if guest is some(connected) {
        if rng.below(5) == 0 {
          world.enter(connected, "leave")
          _ = players.remove(at)
        } else {
          players[at].guest = none
        }

        world.disconnect(connected)
        rest = players.filter(player => player.market == market)
        if not rest.is_empty() and rest.all(player => player.guest is none) {
          paused.push((market, address))
        }
      } else {
        returning = world.arrive(addresses[0])
        world.enter(returning, resume)
        players[at] = Player { market, resume, guest: returning, address: addresses[0] }
      }
    }

    expect Set.of(world.state.sites.keys().map(name => "{name}"))
      == Set.of(players.map(player => player.market))
  }
}

test "a move that just beats the clock doesn't cost the next cook their turn" {
  var world = World.new()
  _ = world.start_night()
  _ = tasks.sleep(1m)

  // The clock finds the market overdue, and ann moves before it acts on that.
  found_at = Clock.monotonic()
  expect world.state.sites.at("pier").market.is_overdue(found_at)
  world.enter(ann, "divide 1 2 3 4")
  world.call_time("pier", found_at)
  expect world.enter(bob, "pick a") succeeds
}

// Lines that take a seat, start a night or give a seat up.
const seating_lines: List<Text> = [
  "join pier ann",
  "join pier bob",
  "join pier cy",
  "join fort ann",
  "start",
  "start 3",
  "leave",
]

// Lines for a night that's under way, none of which changes who is in it.
const playing_lines: List<Text> = [
  "divide 1 2 3 4",
  "divide 1 2 3 / 4 5 6 7",
  "pick a",
  "pick b",
  "pick c",
  "try",
  "try 4 3 2 1",
  "try b on bob",
  "put 1 b3",
  "put 5 a1",
  "flip 2 1",
  "flip 6 7",
  "ready",
  "ready",
  "ready",
  "unready",
  "look",
]

test "whatever guests do, nothing panics and nothing is left behind" (seed: Int) {
  var world = World.new(), rng = random.new(seed)
  var guests = [ann, bob, world.arrive()], tickets: List<Text> = ["resume pier 0"]
  for _ in 0..150 {
    at = rng.below(3)
    match rng.below(16) {
      0 => {
        world.disconnect(guests[at])
        guests[at] = world.arrive()
      }
      1..=4 => world.call_time("pier", Clock.monotonic() + 2m)
      kind => {
        lines = if kind == 5 { tickets } else { seating_lines + playing_lines }
        world.undergo(:types(guests[at], lines[rng.below(lines.size)]))
      }
    }

    for guest in guests {
      // src/secrecy.stet relies on this: a guest has just one seat, in the market that they're in.
      seats = world.state.sites.keys().flat_map(
        name => world.state.sites.at(name).market
          .guests()
          .filter(each => each == guest)
          .map(_ => name)
      )
      expect seats.size <= 1 and seats.first() == world.state.guests.at(guest).market

      told = world.told(guest)
      if find_resume_line(told) is some(line) { tickets = [line] }
    }
  }

  for guest in guests { world.disconnect(guest) }
  for name in ["pier", "fort"] { world.call_time(name, Clock.monotonic() + 10m) }
  expect world.state.guests.is_empty() and world.state.sites.is_empty()
}

test "any line is either a command or refused" (words: List<Text>, number: Int) {
  verb = each("", "join", "resume", "start", "divide", "pick", "put", "flip", "try", "try 1 on")
  var world = World.new()
  guest = world.arrive()
  for line in ["join pier ann", "start 2"] { world.enter(guest, line) }
  for line in ["{verb} {words.join(" ")}", "{verb} {number}", "{verb} {number} {number}"] {
    world.enter(guest, line) catch refusal { expect not refusal.message().contains("\n") }
  }
}

// A put or a flip of any skewer on the tray, so it's often somebody else's.
fn laying_line(edit rng: random.Rng, cooks: Int) -> Text {
  skewer = rng.between(1, 3 * cooks + 2)
  if rng.below(2) == 0 { return "flip {skewer} {rng.between(1, 7)}" }
  "put {skewer} {["a", "b"][rng.below(2)]}{rng.between(1, 3)}"
}

// Expects all but the owner to have been sent the same in both worlds, up to the crowd being
// served. Returns whether it has been.
fn compare_outboxes(edit worlds: [World], guests: [GuestId], owner: Int) -> Bool {
  var is_served = false
  for cook, guest in guests {
    (first, second) = (worlds[0].told(guest), worlds[1].told(guest))
    if cook != owner {
      expect first.cut_text(serving).0 == second.cut_text(serving).0
    }

    if not first.contains(serving) { continue }

    // Only the owner's skewers come out differently, though the house may have laid the rest.
    is_served = true
    rivals = [first, second].map(told => served(told).filter(each => each.cook != "cook{owner}"))
    expect rivals[0] == rivals[1]
  }

  is_served
}

// Two copies of a waterfront go through the same events, except that one cook lays their grill in
// different ways. The last guest has no stall.
test "nobody else is sent a line, and no house cook makes a move, that depends on a grill" (
  seed: Int,
  cooks: CookCount,
) {
  var world = World.new(), rng = random.new(seed)
  players = rng.between(2, cooks)
  seated = world.open_night("pier", List.filled(players, home), cooks)
  guests = seated.guests + [world.arrive()]
  tickets = seated.tickets + ["resume pier 0"]

  // The clock divides, and then picks for each player but the divider.
  for _ in 0..players { world.undergo(:time_is_up) }
  told = guests.map(guest => world.told(guest))
  expect told[..players].all(text => text.contains("> Lay your grill"))

  owner = rng.below(players)
  var worlds = [world, world]
  for _ in 0..60 {
    for edit each in worlds {
      for _ in 0..rng.below(4) {
        each.undergo(:types(guests[owner], laying_line(edit rng, cooks)))
      }
    }

    at = rng.below(players + 1)
    event: Event = match rng.below(40) {
      0 => :time_is_up
      1 => :types(guests[at], "leave")
      2 | 3 => :cut_off(guests[at])
      4..=6 => :types(guests[at], "ready")
      7..=10 => :types(guests[at], tickets[at])
      11..=14 => :types(guests[at], ["join pier eve", "start", "pick a", "divide 1"][rng.below(4)])
      15..=24 => :types(guests[at], "look")
      25..=28 => :types(guests[at], "unready")
      else => :types(guests[at], laying_line(edit rng, cooks))
    }

    for edit each in worlds { each.undergo(event) }
    if compare_outboxes(edit worlds, guests, owner) { return }
  }
}

// Some of these are refused.
fn practice_line(edit rng: random.Rng, cooks: Int) -> Text {
  coals = if rng.below(3) == 0 { " on cook{rng.below(cooks)}" } else { "" }
  match rng.below(10) {
    0 => "try"
    1 => "try {rng.between(1, 3)} {rng.between(3, 5)}{coals}"
    2..=4 => "try {["a", "b", "c", "d", "e"][rng.below(cooks)]}{coals}"
    else => laying_line(edit rng, cooks)
  }
}

// The same from the start of a round, where one cook practices in different ways.
test "nobody else is sent a line, and no house cook makes a move, that depends on practice" (
  seed: Int,
  cooks: CookCount,
) {
  var world = World.new(), rng = random.new(seed)
  players = rng.between(2, cooks)
  Players { guests, tickets } = world.open_night("pier", List.filled(players, home), cooks)

  owner = rng.below(players)
  var worlds = [world, world]
  for _ in 0..50 {
    for edit each in worlds {
      for _ in 0..rng.below(4) {
        each.undergo(:types(guests[owner], practice_line(edit rng, cooks)))
      }
    }

    at = rng.below(players)
    event: Event = match rng.below(40) {
      0..=4 => :time_is_up
      5 => :types(guests[at], "leave")
      6 | 7 => :cut_off(guests[at])
      8..=12 => :types(guests[at], tickets[at])
      13..=20 => :types(guests[at], ["divide 1 2 3 4", "pick a", "pick b", "ready"][rng.below(4)])
      21..=25 => :types(guests[at], "look")
      26..=28 => :types(guests[at], "unready")
      else => :types(guests[at], practice_line(edit rng, cooks))
    }

    for edit each in worlds { each.undergo(event) }
    if compare_outboxes(edit worlds, guests, owner) { return }
  }
}

test "the clock takes a quiet address's nights first, even shared ones, and then the most overdue" {
  var world = World.new()
  (stranger, neighbor) = (Addr.v4(1), Addr.v4(2))
  nights: List<(Text, List<Addr>)> = [
    ("m3", [stranger]),
    ("m1", [stranger]),
    ("m2", [stranger]),
    ("pier", [stranger, home]),
    ("fort", [home, home]),
    ("dock", [neighbor]),
  ]
  for (name, addresses) in nights {
    _ = world.open_night(name, addresses)
    _ = tasks.sleep(1s)
  }

  expect world.state.overdue_markets(Clock.monotonic()).is_empty()
  expect world.state.overdue_markets(Clock.monotonic() + 1m)
    == ["dock", "pier", "fort", "m3", "m1", "m2"]

  // Paused nights that close together don't get ahead either.
  for name in ["m1", "m2", "m3"] {
    world.disconnect(world.state.sites.at(name).market.guests()[0])
  }

  expect world.state.overdue_markets(Clock.monotonic() + 10m)[..3] == ["dock", "pier", "fort"]
}
