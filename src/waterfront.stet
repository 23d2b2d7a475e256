// The state that all connections share: the markets, and each guest's outbox. A change runs on a
// draft, so if it's refused or panics, the state stays as it was and nobody is told anything.
import addr { Addr }
import shared_state { SharedState, Table, Tx, Visitor }
import tasks
import ./command { Command, Name }
import ./draft { CookCount }
import ./help
import ./mail { GuestId, Mail }
import ./market { Departure, Market }
import ./paused { PausedNight }
import ./refusal { Refusal }
import ./results { Results }

// A guest who falls further behind than this is disconnected.
pub const max_outbox_size = 64 << 10

// A guest who is further behind than this is spared gossip. It's more than any one change sends.
const gossip_limit = 8 << 10

// Whatever falls due has to happen within a second, and that includes the time that a tick takes.
const tick = 250ms
const max_lateness = 1s

const output_added = tasks.Notify.new()

pub shared port Shared = SharedState<Waterfront>

// What a guest has yet to be sent. If `is_last` is set, their connection ends after that.
pub data Outbox { text: Text = "", is_last: Bool = false }

data Guest {
  address: Addr?,
  outbox: Outbox = Outbox {},
  market: Name? = none,
  is_lagging: Bool = false,  // whether what has left the outbox is backed up on the network
  has_missed_gossip: Bool = false,
}

fn Guest.is_behind(self) -> Bool { @is_lagging or @outbox.text.size > gossip_limit }

pub type Waterfront {
  turn_time: Duration,
  max_markets: Size = 10_000,
  guests: Table<GuestId, Guest> = Table(),
  markets: Table<Name, Market> = Table(),
  results: Results = Results.new(),
  arrivals: Int = 0,
}

fn Waterfront.visit_tables(edit self, edit visitor: Visitor) {
  @guests.visit(edit visitor)
  @markets.visit(edit visitor)
  @results.visit_tables(edit visitor)
}

pub fn new(turn_time: Duration) -> SharedState<Waterfront> {
  shared_state.new(Waterfront { turn_time }, Waterfront.visit_tables)
}

// Ends each turn and each hold that has run out of time, closes each market that nobody came back
// to, and forgets old results.
pub fn keep_time() {
  var next_tick = Clock.monotonic() + tick
  while tasks.sleep(max(next_tick - Clock.monotonic(), 0s)) is :woke {
    now = Clock.monotonic()
    next_tick = now + tick
    shared_state.change(Shared, (state, _) => state.results.forget_expired(now))
    for name in shared_state.read(Shared, state => state.overdue_markets(now)) {
      tasks.isolated(
        () => shared_state.change(Shared, (state, tx) => state.call_time(edit tx, name, now))
      ) catch why {
        Log.line("couldn't end a turn in {name}: {why}")
      }

      // The rest can wait, since a market that should go before them may have fallen due.
      if Clock.monotonic() >= next_tick { break }
    }
  }
}

// The house takes time to move, so the markets of an address that has few overdue go first. One
// that's shared goes by its least busy address, or a stranger could slow it by taking a seat.
fn Waterfront.overdue_markets(self, now: MonotonicTime) -> List<Name> {
  var overdue = List<(Name, MonotonicTime, List<Addr?>)>(), counts = Map<Addr?, Int>()
  @markets.each((name, market) => if market.due_time() is some(due) and due <= now {
    addresses = @addresses_at(market)
    for address in addresses { counts.increment(address) }
    overdue.push((name, due, addresses))
  })

  ranked = overdue.map(((name, due, addresses)) => {
    fewest = addresses.map(address => counts[address]).min() else panic("a market has an address")
    (fewest, due, name)
  })

  ranked.sorted().map(((_, _, name)) => name)
}

// The addresses that a market counts against, each once.
fn Waterfront.addresses_at(self, market: Market) -> List<Addr?> {
  if market.is_deserted() { return [market.last_to_go] }
  Set.of(market.guests().map(guest => @guests.at(guest).address)).keys()
}

// Is woken whenever something is added to this guest's outbox.
pub fn doorbell(guest: GuestId) -> tasks.Notify { output_added.derive(Int(guest)) }

pub fn Waterfront.arrive(edit self, address: Addr?) -> GuestId {
  @arrivals += 1
  guest = GuestId(@arrivals)
  @guests.put(guest, Guest { address, outbox: Outbox { text: "{help.welcome}\n" } })
  guest
}

pub fn Waterfront.disconnect(edit self, edit tx: Tx, guest: GuestId) {
  var mail = Mail.new()
  @leave(edit mail, guest, :cut_off)
  @deliver(edit tx, mail)
  @guests.remove(guest)
}

pub fn Waterfront.is_seated(self, guest: GuestId) -> Bool { @guests.at(guest).market is not none }

pub fn Waterfront.has_output(self, guest: GuestId) -> Bool { @guests.at(guest).outbox.text != "" }

// A guest who has missed gossip is brought up to date as soon as they aren't lagging.
pub fn Waterfront.take_outbox(edit self, guest: GuestId, is_lagging: Bool = false) -> Outbox {
  edit taker = @guests.at_to_edit(guest)
  taker.is_lagging = is_lagging
  var outbox = replace(edit taker.outbox, Outbox {})
  if taker.has_missed_gossip and not is_lagging and not outbox.is_last {
    taker.has_missed_gossip = false
    outbox.text.add("You were behind, so you missed some news of who came, went or is ready.\n")
    if taker.market is some(name) { outbox.text.add("{@markets.at(name).standing()}\n") }
  }

  outbox
}

// Calls time in the market that a command is for, if the clock has been too busy to.
pub fn Waterfront.catch_up(edit self, edit tx: Tx, guest: GuestId, command: Command) {
  name = match command {
    :join(market, _) | :resume(market, _) => market
    else => copy @guests.at(guest).market else return
  }

  now = Clock.monotonic()
  if @markets.get(name)?.is_overdue(now - max_lateness) == true { @call_time(edit tx, name, now) }
}

pub fn Waterfront.run(edit self, edit tx: Tx, guest: GuestId, command: Command) fails Refusal {
  var mail = Mail.new()
  match command {
    :help => mail.send(guest, help.commands)
    :rules => mail.send(guest, help.rules)
    :join(market, cook) => @join(edit mail, guest, market, cook)
    :resume(market, ticket) => @resume(edit mail, guest, market, ticket)
    :start(cooks) => @start(edit mail, guest, cooks)
    :play(move) => @markets.at_to_edit(@market_of(guest)).play(edit mail, guest, move)
    :try_out(choice, coals_of) =>
      @markets.at_to_edit(@market_of(guest)).try_out(edit mail, guest, choice, coals_of)
    :list_trials => mail.send(guest, @markets.at(@market_of(guest)).list_trials(guest))
    :mistyped_try => {
      is_late = @guests.at(guest).market is some(name) and @markets.at(name).is_draft_over()
      fail if is_late { Refusal.draft_over } else { Refusal.bad_try }
    }
    :look => mail.send(guest, @markets.at(@market_of(guest)).look(guest, Clock.monotonic()))
    :leave => {
      if not @is_seated(guest) { fail Refusal.not_seated }
      @leave(edit mail, guest, :left)
    }
    :quit => {
      @leave(edit mail, guest, :left)
      mail.send(guest, "Kwaheri!")
    }
  }

  @deliver(edit tx, mail, asked_by: guest)
  if command is :quit { @hang_up(guest) }
}

pub fn Waterfront.refuse(edit self, edit tx: Tx, guest: GuestId, refusal: Refusal) {
  @tell(edit tx, guest, "! {refusal.message()}")
  if refusal is :wrong_ticket { @hang_up(guest) }
}

// Ends the guest's connection, once what they've been told has been sent.
fn Waterfront.hang_up(edit self, guest: GuestId) { @guests.at_to_edit(guest).outbox.is_last = true }

// Adds a line to the guest's outbox.
fn Waterfront.tell(edit self, edit tx: Tx, guest: GuestId, text: Str) {
  edit outbox = @guests.at_to_edit(guest).outbox
  if outbox.is_last { return }
  outbox.is_last = outbox.text.size + text.size > max_outbox_size
  outbox.text.add(if outbox.is_last { "You fell too far behind." } else { text })
  outbox.text.add("\n")
  tx.wake_all(doorbell(guest))
}

// The market may have moved on, or closed, since it was found to be overdue.
fn Waterfront.call_time(edit self, edit tx: Tx, name: Name, now: MonotonicTime) {
  if @markets.get(name)?.is_overdue(now) != true { return }
  if @markets.at(name).is_deserted() { return @markets.remove(name) }
  var mail = Mail.new()
  @markets.at_to_edit(name).call_time(edit mail, now)
  @deliver(edit tx, mail)
}

// Whatever a guest's own command sends them is their reply, so they're spared none of it.
fn Waterfront.deliver(edit self, edit tx: Tx, mail: Mail, asked_by: GuestId? = none) {
  for letter in mail.letters {
    if letter.weight is :gossip and letter.to != asked_by and @guests.at(letter.to).is_behind() {
      @guests.at_to_edit(letter.to).has_missed_gossip = true
    } else {
      @tell(edit tx, letter.to, letter.text)
    }
  }

  if mail.result is some(result) { @results.keep(result) }
}

fn Waterfront.market_of(self, guest: GuestId) -> Name fails Refusal {
  @guests.at(guest).market else fail Refusal.not_seated
}

fn Waterfront.join(edit self, edit mail: Mail, guest: GuestId, name: Name, cook: Name) {
  if @is_seated(guest) { fail Refusal.already_seated }
  if not @markets.has(name) and @markets.size() >= @max_markets { @close_a_deserted_market() }
  @markets.get_or_insert(name, Market.new(name, @turn_time)).join(edit mail, guest, cook)
  @guests.at_to_edit(guest).market = name
}

// Otherwise one player could fill the waterfront, by starting nights and hanging up.
fn Waterfront.close_a_deserted_market(edit self) fails Refusal {
  var nights = List<PausedNight>()
  @markets.each((name, market) => if market.is_deserted() {
    nights.push(PausedNight {
      market: name,
      address: market.last_to_go,
      closing_time: market.closing_time(),
    })
  })

  at = paused.first_to_close(nights) else fail Refusal.too_many_markets
  @markets.remove(nights[at].market)
}

fn Waterfront.resume(edit self, edit mail: Mail, guest: GuestId, name: Name, ticket: Str) {
  if @results.find(name, ticket, Clock.monotonic()) is some(result) {
    return mail.send(guest, "That night is over.\n{result}")
  }

  if @is_seated(guest) { fail Refusal.already_seated }
  edit market = @markets.get_to_edit(name) else fail Refusal.wrong_ticket
  if market.resume(edit mail, guest, ticket) is some(displaced) {
    @guests.at_to_edit(displaced).market = none
    mail.send(displaced, "Your stall has been resumed from another connection.")
  }

  @guests.at_to_edit(guest).market = name
}

fn Waterfront.start(edit self, edit mail: Mail, guest: GuestId, cooks: CookCount?) {
  edit market = @markets.at_to_edit(@market_of(guest))
  is_rival_behind = market.guests().any(other => other != guest and @guests.at(other).is_behind())
  market.start(edit mail, cooks, is_rival_behind)
}

// Does nothing if the guest isn't in a market.
fn Waterfront.leave(edit self, edit mail: Mail, guest: GuestId, departure: Departure) {
  name = @guests.at_to_edit(guest).market.take() else return
  edit market = @markets.at_to_edit(name)
  market.leave(edit mail, guest, departure)
  market.last_to_go = @guests.at(guest).address
  if market.is_abandoned() { @markets.remove(name) }
}
