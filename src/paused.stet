// Closes a paused night when the waterfront is full, to make room for a new market.
part of waterfront

// Otherwise one player could fill the waterfront, by starting nights and hanging up.
fn Waterfront.close_a_paused_night(edit self) fails Refusal {
  var nights = List<PausedNight>()
  @sites.each((name, site) => if site.market.is_deserted() {
    nights.push(PausedNight {
      market: name,
      address: site.last_to_go,
      closing_time: site.market.closing_time(),
    })
  })

  at = first_to_close(nights) else fail Refusal.too_many_markets
  @sites.remove(nights[at].market)
}

// `address` is that of the last player to go. Every night waits equally long, so the one that
// closes soonest has been deserted longest.
data PausedNight { market: Name, address: Addr?, closing_time: MonotonicTime }

spec fn count_at(nights: [PausedNight], address: Addr?) -> Int {
  nights.count(night => night.address == address)
}

// Returns a position in `nights`.
fn first_to_close(nights: [PausedNight]) -> Int? {
  // Nobody loses the only night that is paused from their address.
  claim if result is some(at) { count_at(nights, nights[at].address) > 1 }

  // Otherwise there's always one to close, so that a single address can't lock everyone else out.
  claim if result is none {
    every night in nights { count_at(nights, night.address) <= 1 }
  }

  // Its address has the most, and no night of an address with as many has been deserted longer.
  claim if result is some(at) {
    every other in nights {
      count_at(nights, other.address) < count_at(nights, nights[at].address)
        or (count_at(nights, other.address) == count_at(nights, nights[at].address)
          and nights[at].closing_time <= other.closing_time)
    }
  }

  var counts = Map<Addr?, Int>()
  for done, night in nights {
    invariant every address: Addr? {
      (counts.get(address) else 0) == count_at(nights[..done], address)
    }

    counts.increment(night.address)
  }

  at = try nights.find_min_by(night => (-counts[night.address], night.closing_time))
  if counts[nights[at].address] > 1 { at } else { none }
}
