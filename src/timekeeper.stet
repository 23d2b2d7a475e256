// Calls time in each market whose turn, hold or pause has run out.
part of waterfront

// Whatever falls due has to happen within a second, and that includes the time that a tick takes.
const tick = 250ms
const max_lateness = 1s

// Ends each turn and each hold that has run out of time, closes each market that nobody came back
// to, and forgets old results.
pub fn keep_time() {
  var next_tick = Clock.monotonic() + tick
  while tasks.sleep(max(next_tick - Clock.monotonic(), 0s)) is :woke {
    now = Clock.monotonic()
    next_tick = now + tick
    shared_state.change(Shared, (state, _) => state.results.forget_expired(now))
    for name in shared_state.read(Shared, state => state.overdue_markets(now)) {
      tasks.isolated(
        () => shared_state.change(Shared, (state, tx) => state.call_time(edit tx, name, now))
      ) catch why {
        Log.line("couldn't end a turn in {name}: {why}")
      }

      // The rest can wait, since a market that should go before them may have fallen due.
      if Clock.monotonic() >= next_tick { break }
    }
  }
}

// The house takes time to move, so the markets of an address that has few overdue go first. One
// that's shared goes by its least busy address, or a stranger could slow it by taking a seat.
fn Waterfront.overdue_markets(self, now: MonotonicTime) -> List<Name> {
  var overdue = List<(Name, MonotonicTime, List<Addr?>)>(), counts = Map<Addr?, Int>()
  @sites.each((name, site) => if site.market.due_time() is some(due) and due <= now {
    addresses = @addresses_at(site)
    for address in addresses { counts.increment(address) }
    overdue.push((name, due, addresses))
  })

  ranked = overdue.map(((name, due, addresses)) => {
    fewest = addresses.map(address => counts[address]).min() else panic("a market has an address")
    (fewest, due, name)
  })

  ranked.sorted().map(((_, _, name)) => name)
}

// The addresses that a market counts against, each once.
fn Waterfront.addresses_at(self, site: Site) -> List<Addr?> {
  if site.market.is_deserted() { return [site.last_to_go] }
  Set.of(site.market.guests().map(guest => @guests.at(guest).address)).keys()
}

// Calls time in the market that a command is for, if the clock has been too busy to.
pub fn Waterfront.call_time_if_late(edit self, edit tx: Tx, guest: GuestId, command: Command) {
  name = match command {
    :join(market, _) | :resume(market, _) => market
    else => copy @guests.at(guest).market else return
  }

  now = Clock.monotonic()
  if @sites.get(name)?.market.is_overdue(now - max_lateness) == true {
    @call_time(edit tx, name, now)
  }
}

// The market may have moved on, or closed, since it was found to be overdue.
fn Waterfront.call_time(edit self, edit tx: Tx, name: Name, now: MonotonicTime) {
  if @sites.get(name)?.market.is_overdue(now) != true { return }
  if @sites.at(name).market.is_deserted() { return @sites.remove(name) }
  var mail = Mail.new()
  @sites.at_to_edit(name).market.call_time(edit mail, now)
  @deliver(edit tx, mail)
}
