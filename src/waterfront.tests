// A World follows lines from the guest who types them to the outboxes. It has no network, and its
// clock only calls time when a test says so. The tests of each subject share it.
import random
import ./crowd { Customer }
import ./deal { Deal }
import ./food { Food, Skewer }
import ./transcript { find_resume_line, resume_line }

pub const home = Addr.v4(0)

// These two are connected to every new world, and aren't in a market.
pub const ann = GuestId(1)
pub const bob = GuestId(2)

pub type World { pub state: Waterfront }

pub fn World.new(turn_time: Duration = 1m) -> World {
  var world = World { state: Waterfront { turn_time } }
  for guest in [ann, bob] { expect world.arrive() == guest }
  world
}

pub fn World.with_room_for(max_markets: Size) -> World {
  World { state: Waterfront { ..World.new().state, max_markets } }
}

pub fn World.market_count(self) -> Size { @state.sites.size() }

pub fn World.arrive(edit self, address: Addr = home) -> GuestId { @state.arrive(address) }

pub fn World.disconnect(edit self, guest: GuestId) {
  var tx = Tx.for_test()
  @state.disconnect(edit tx, guest)
}

pub fn World.call_time(edit self, market: Name, now: MonotonicTime) {
  var tx = Tx.for_test()
  @state.call_time(edit tx, market, now)
}

// Types a line. As on the server, it runs on a draft. If it's refused, the draft is dropped and the
// guest is told why, and then this fails.
pub fn World.enter(edit self, guest: GuestId, line: Str) fails Refusal {
  var draft = copy @state, tx = Tx.for_test()
  draft.run(edit tx, guest, command.parse(line)) catch refusal {
    @state.refuse(edit tx, guest, refusal)
    fail refusal
  }

  @state = draft
}

// What a guest has been sent since this was last asked.
pub fn World.told(edit self, guest: GuestId, link: Link = :flowing) -> Text {
  @state.take_outbox(guest, link).text
}

// Enters each of the lines, and returns the answer to the last, which may be a refusal.
pub fn World.send(edit self, guest: GuestId, lines: Str) -> Text {
  for line in lines.lines() {
    _ = @told(guest)
    @enter(guest, line) catch _ {}
  }

  @told(guest)
}

// Something that may happen to the market "pier", as a value that a test can draw at random, or put
// two worlds through. A guest who is cut off keeps their id, as if they had connected again.
pub type Event = types(guest: GuestId, line: Text) | cut_off(guest: GuestId) | time_is_up

pub fn World.undergo(edit self, event: Event) {
  match event {
    :types(guest, line) => @enter(guest, line) catch _ {}
    :cut_off(guest) => {
      var mail = Mail.new(), tx = Tx.for_test()
      @state.leave(edit mail, guest, :cut_off)
      @state.deliver(edit tx, mail)
    }
    :time_is_up => @call_time("pier", Clock.monotonic() + 2m)
  }
}

// Starts a night of ann and bob at "pier", where ann divides. Returns their resume lines.
pub fn World.start_night(edit self) -> (Text, Text) fails Refusal {
  @enter(ann, "join pier ann")
  @enter(bob, "join pier bob")
  @enter(ann, "start")
  (resume_line(@told(ann)), resume_line(@told(bob)))
}

// The players of a night, in the order of their seats, and the line that resumes each one's stall.
pub data Players { guests: List<GuestId>, tickets: List<Text> }

// Starts a night with a new player at each address, called cook0, cook1 and so on.
pub fn World.open_night(
  edit self,
  market: Str,
  addresses: [Addr],
  cooks: CookCount = 2,
  called: Str = "cook",
) -> Players fails Refusal {
  guests = addresses.map(address => @arrive(address))
  for at, guest in guests { @enter(guest, "join {market} {called}{at}") }
  @enter(guests[0], "start {cooks}")
  Players { guests, tickets: guests.map(guest => resume_line(@told(guest))) }
}

pub const dealt = Deal {
  // These are prawns, lobster, kingfish, octopus, mishkaki, chicken, chapati and naan.
  tray: List.filled_by(8, at => Skewer { number: at + 1, food: Food.all[at] }),
  crowd: [
    Customer { name: "Asha", wish: :exactly(:prawns), low: 5, high: 7, price: 9000 },
    Customer { name: "Mei", wish: :exactly(:lobster), low: 6, high: 10, price: 8000 },
    Customer { name: "Tatu", wish: :exactly(:mishkaki), low: 11, high: 13, price: 6000 },
    Customer { name: "Leila", wish: :any_of(:seafood), low: 6, high: 10, price: 5000 },
    Customer { name: "Neema", wish: :exactly(:chicken), low: 10, high: 14, price: 4000 },
    Customer { name: "Imani", wish: :any_of(:bread), low: 3, high: 5, price: 3000 },
  ],
  coals: [[1, 3, 2, 1, 2, 3], [2, 1, 3, 3, 2, 1]],
}

// A night of ann and bob, whose first round has this deal.
pub fn World.with_deal(first: Deal = dealt) -> World {
  var world = World.new()
  _ = world.start_night()
  world.redeal(first)
  world
}

// Replaces the deal of the round that has just begun at "pier".
pub fn World.redeal(edit self, other: Deal) {
  market.redeal(edit @state.sites.at_to_edit("pier").market, other)
}

// Lines that take a seat, start a night or give a seat up.
const seating_lines: List<Text> = [
  "join pier ann",
  "join pier bob",
  "join pier cy",
  "join fort ann",
  "start",
  "start 3",
  "leave",
]

// Lines for a night that's under way, none of which changes who is in it.
const playing_lines: List<Text> = [
  "divide 1 2 3 4",
  "divide 1 2 3 / 4 5 6 7",
  "pick a",
  "pick b",
  "pick c",
  "try",
  "try 4 3 2 1",
  "try b on bob",
  "put 1 b3",
  "put 5 a1",
  "flip 2 1",
  "flip 6 7",
  "ready",
  "ready",
  "ready",
  "unready",
  "look",
]

test "whatever guests do, nothing panics and nothing is left behind" (seed: Int) {
  var world = World.new(), rng = random.new(seed)
  var guests = [ann, bob, world.arrive()], tickets: List<Text> = ["resume pier 0"]
  for _ in 0..150 {
    at = rng.below(3)
    match rng.below(16) {
      0 => {
        world.disconnect(guests[at])
        guests[at] = world.arrive()
      }
      1..=4 => world.call_time("pier", Clock.monotonic() + 2m)
      kind => {
        lines = if kind == 5 { tickets } else { seating_lines + playing_lines }
        world.undergo(:types(guests[at], lines[rng.below(lines.size)]))
      }
    }

    for guest in guests {
      // src/secrecy.stet relies on this: a guest has just one seat, in the market that they're in.
      seats = world.state.sites.keys().flat_map(
        name => world.state.sites.at(name).market
          .guests()
          .filter(each => each == guest)
          .map(_ => name)
      )
      expect seats.size <= 1 and seats.first() == world.state.guests.at(guest).market

      told = world.told(guest)
      if find_resume_line(told) is some(line) { tickets = [line] }
    }
  }

  for guest in guests { world.disconnect(guest) }
  for name in ["pier", "fort"] { world.call_time(name, Clock.monotonic() + 10m) }
  expect world.state.guests.is_empty() and world.state.sites.is_empty()
}
