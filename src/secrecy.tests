// The proofs cover one move at a time. These follow a grill or a practice through whole rounds.
import random
import server/scenarios
import ./main { with_server }
import ./scene { look, reach_the_grills, send }
import ./transcript { served, serving }
import ./waterfront { Event, Players, World, home }

test "nobody sees or moves another cook's skewers" with scenarios {
  with_server(() => {
    reach_the_grills()
    before = look("ann")
    expect send("bob", "put 1 b3\nflip 1 2").contains("[1 ")
    expect look("ann") == before
    expect not before.contains("[1 ")
    expect send("ann", "put 1 a1") == "! That skewer isn't on your grill.\n"
    expect send("bob", "ready") == "bob is ready. Waiting for ann.\n"
    expect send("bob", "put 1 a1")
      == "! You've said ready, so your grill is set. Type unready to change it.\n"
  })
}

// A put or a flip of any skewer on the tray, so it's often somebody else's.
fn laying_line(edit rng: random.Rng, cooks: Int) -> Text {
  skewer = rng.between(1, 3 * cooks + 2)
  if rng.below(2) == 0 { return "flip {skewer} {rng.between(1, 7)}" }
  "put {skewer} {["a", "b"][rng.below(2)]}{rng.between(1, 3)}"
}

// Expects all but the owner to have been sent the same in both worlds, up to the crowd being
// served. Returns whether it has been.
fn compare_outboxes(edit worlds: [World], guests: [GuestId], owner: Int) -> Bool {
  var is_served = false
  for cook, guest in guests {
    (first, second) = (worlds[0].told(guest), worlds[1].told(guest))
    if cook != owner {
      expect first.cut_text(serving).0 == second.cut_text(serving).0
    }

    if not first.contains(serving) { continue }

    // Only the owner's skewers come out differently, though the house may have laid the rest.
    is_served = true
    rivals = [first, second].map(told => served(told).filter(each => each.cook != "cook{owner}"))
    expect rivals[0] == rivals[1]
  }

  is_served
}

// Two copies of a waterfront go through the same events, except that one cook lays their grill in
// different ways. The last guest has no stall.
test "nobody else is sent a line, and no house cook makes a move, that depends on a grill" (
  seed: Int,
  cooks: CookCount,
) {
  var world = World.new(), rng = random.new(seed)
  players = rng.between(2, cooks)
  seated = world.open_night("pier", List.filled(players, home), cooks)
  guests = seated.guests + [world.arrive()]
  tickets = seated.tickets + ["resume pier 0"]

  // The clock divides, and then picks for each player but the divider.
  for _ in 0..players { world.undergo(:time_is_up) }
  told = guests.map(guest => world.told(guest))
  expect told[..players].all(text => text.contains("> Lay your grill"))

  owner = rng.below(players)
  var worlds = [world, world]
  for _ in 0..60 {
    for edit each in worlds {
      for _ in 0..rng.below(4) {
        each.undergo(:types(guests[owner], laying_line(edit rng, cooks)))
      }
    }

    at = rng.below(players + 1)
    event: Event = match rng.below(40) {
      0 => :time_is_up
      1 => :types(guests[at], "leave")
      2 | 3 => :cut_off(guests[at])
      4..=6 => :types(guests[at], "ready")
      7..=10 => :types(guests[at], tickets[at])
      11..=14 => :types(guests[at], ["join pier eve", "start", "pick a", "divide 1"][rng.below(4)])
      15..=24 => :types(guests[at], "look")
      25..=28 => :types(guests[at], "unready")
      else => :types(guests[at], laying_line(edit rng, cooks))
    }

    for edit each in worlds { each.undergo(event) }
    if compare_outboxes(edit worlds, guests, owner) { return }
  }
}

// Some of these are refused.
fn practice_line(edit rng: random.Rng, cooks: Int) -> Text {
  coals = if rng.below(3) == 0 { " on cook{rng.below(cooks)}" } else { "" }
  match rng.below(10) {
    0 => "try"
    1 => "try {rng.between(1, 3)} {rng.between(3, 5)}{coals}"
    2..=4 => "try {["a", "b", "c", "d", "e"][rng.below(cooks)]}{coals}"
    else => laying_line(edit rng, cooks)
  }
}

// The same from the start of a round, where one cook practices in different ways.
test "nobody else is sent a line, and no house cook makes a move, that depends on practice" (
  seed: Int,
  cooks: CookCount,
) {
  var world = World.new(), rng = random.new(seed)
  players = rng.between(2, cooks)
  Players { guests, tickets } = world.open_night("pier", List.filled(players, home), cooks)

  owner = rng.below(players)
  var worlds = [world, world]
  for _ in 0..50 {
    for edit each in worlds {
      for _ in 0..rng.below(4) {
        each.undergo(:types(guests[owner], practice_line(edit rng, cooks)))
      }
    }

    at = rng.below(players)
    event: Event = match rng.below(40) {
      0..=4 => :time_is_up
      5 => :types(guests[at], "leave")
      6 | 7 => :cut_off(guests[at])
      8..=12 => :types(guests[at], tickets[at])
      13..=20 => :types(guests[at], ["divide 1 2 3 4", "pick a", "pick b", "ready"][rng.below(4)])
      21..=25 => :types(guests[at], "look")
      26..=28 => :types(guests[at], "unready")
      else => :types(guests[at], practice_line(edit rng, cooks))
    }

    for edit each in worlds { each.undergo(event) }
    if compare_outboxes(edit worlds, guests, owner) { return }
  }
}
