// The state that all connections share: the guests, the markets and the latest results. A change
// runs on a draft, so if it's refused or panics, the state stays as it was and nobody is told
// anything. Each job that's done on this state has a part of its own.
part dispatch, outbox, paused, slow_reader, timekeeper

import addr { Addr }
import net
import shared_state { SharedState, Table, Tx, Visitor }
import tasks
import ./command { Command, Name }
import ./draft { CookCount }
import ./help
import ./mail { GuestId, Mail }
import ./market { Departure, Market }
import ./refusal { Refusal }
import ./results { Results }

pub shared port Shared = SharedState<Waterfront>

data Guest {
  address: Addr?,
  outbox: Outbox = Outbox {},
  market: Name? = none,
  link: Link = :flowing,
  has_missed_gossip: Bool = false,
}

// A market's place on the waterfront. While its night is paused, that counts against `last_to_go`.
data Site { market: Market, last_to_go: Addr? = none }

pub type Waterfront {
  turn_time: Duration,
  max_markets: Size = 10_000,
  guests: Table<GuestId, Guest> = Table(),
  sites: Table<Name, Site> = Table(),
  results: Results = Results.new(),
  arrivals: Int = 0,
}

fn Waterfront.visit_tables(edit self, edit visitor: Visitor) {
  @guests.visit(edit visitor)
  @sites.visit(edit visitor)
  @results.visit_tables(edit visitor)
}

pub fn new(turn_time: Duration) -> SharedState<Waterfront> {
  shared_state.new(Waterfront { turn_time }, Waterfront.visit_tables)
}

pub fn Waterfront.arrive(edit self, address: Addr?) -> GuestId {
  @arrivals += 1
  guest = GuestId(@arrivals)
  @guests.put(guest, Guest { address, outbox: Outbox { text: "{help.welcome}\n" } })
  guest
}

pub fn Waterfront.disconnect(edit self, edit tx: Tx, guest: GuestId) {
  var mail = Mail.new()
  @leave(edit mail, guest, :cut_off)
  @deliver(edit tx, mail)
  @guests.remove(guest)
}

pub fn Waterfront.is_seated(self, guest: GuestId) -> Bool { @guests.at(guest).market is not none }
