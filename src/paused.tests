// A night with nobody connected waits for ten minutes, unless a new market needs its place.
import random
import server/scenarios { close, wait }
import ./main { with_server }
import ./scene { look, seat, send }
import ./transcript { resume_line }

test "a night that everyone was cut off from waits for ten minutes" with scenarios {
  with_server(() => {
    seat(["ann"])
    line = resume_line(send("ann", "start 2"))
    before = look("ann")
    close("ann")
    wait(9m)
    expect send("ann", line).ends_with("{before}This turn ends in 60 seconds.\n")
    close("ann")
    wait(10m)
    wait(2s)
    expect send("ann", line).ends_with("! No stall has that ticket.\n")
    expect send("bob", "join pier bob").contains("Cooks: bob.")
  })
}

test "a full waterfront closes the market that has been deserted longest, and never a busy one" {
  var world = World.with_room_for(3)
  guests = List.filled_by(4, _ => world.arrive())
  for at, name in ["pier", "fort", "dock"] {
    world.enter(guests[at], "join {name} ann")
    world.enter(guests[at], "start 2")
  }

  expect world.enter(guests[3], "join quay di") fails :too_many_markets
  world.disconnect(guests[1])
  _ = tasks.sleep(1s)
  world.disconnect(guests[0])
  world.enter(guests[3], "join quay di")
  expect world.state.sites.keys().sorted() == ["dock", "pier", "quay"]
}

test "a full waterfront refuses a new market if no address has two paused nights" {
  // These skip `enter`, which would copy the whole waterfront for each.
  var world = World.new(), mail = Mail.new()
  for n in 0..9998 { world.state.join(edit mail, world.arrive(), "m{n}", "eve") }
  lines = [1, 2].map(n => {
    players = world.open_night("pier{n}", [:v4(u32(n))])
    world.disconnect(players.guests[0])
    players.tickets[0]
  })

  expect world.enter(world.arrive(:v4(each(1, 3))), "join quay di") fails :too_many_markets
  for line in lines { expect world.enter(world.arrive(), line) succeeds }
}

// A player's address is that of their latest connection.
data Player { market: Text, resume: Text, guest: GuestId?, address: Addr }

// Each pair is a paused night and the address that it counts against, longest deserted first.
fn first_to_go(paused: [(Text, Addr)]) -> Text? {
  for most in reverse 2..=paused.size {
    for (name, address) in paused {
      if paused.count(other => other.1 == address) == most { return name }
    }
  }

  none
}

test "whoever comes and goes, and from where, a new market closes just the night that it should" (
  seed: Int,
) {
  var rng = random.new(seed)
  room = rng.between(2, 7)
  var world = World.with_room_for(room)
  var players = List<Player>(), paused = List<(Text, Addr)>()
  for step in 0..100 {
    _ = tasks.sleep(1s)
    addresses = List.filled_by(rng.between(1, 2), _ => Addr.v4(u32(rng.below(4))))
    if players.is_empty() or rng.below(4) == 0 {
      is_full = world.market_count() == room
      closed = if is_full { first_to_go(paused) } else { none }
      opened = world.open_night("m{step}", addresses) catch :too_many_markets {
        Players { guests: [], tickets: [] }
      }

      // Nobody loses the only night that is paused from their address.
      for (name, address) in paused {
        if paused.count(other => other.1 == address) == 1 { expect world.state.sites.has(name) }
      }

      expect opened.guests.is_empty() == (is_full and closed is none)
      players.retain(player => player.market != closed)
      paused.retain(night => night.0 != closed)
      for at, guest in opened.guests {
        players.push(Player {
          market: "m{step}",
          resume: opened.tickets[at],
          guest,
          address: addresses[at],
        })
      }
    } else {
      at = rng.below(players.size)
      Player { market, resume, guest, address } = copy players[at]
      paused.retain(night => night.0 != market)
      if guest is some(connected) {
        if rng.below(5) == 0 {
          world.enter(connected, "leave")
          _ = players.remove(at)
        } else {
          players[at].guest = none
        }

        world.disconnect(connected)
        rest = players.filter(player => player.market == market)
        if not rest.is_empty() and rest.all(player => player.guest is none) {
          paused.push((market, address))
        }
      } else {
        returning = world.arrive(addresses[0])
        world.enter(returning, resume)
        players[at] = Player { market, resume, guest: returning, address: addresses[0] }
      }
    }

    expect Set.of(world.state.sites.keys().map(name => "{name}"))
      == Set.of(players.map(player => player.market))
  }
}
