// One market: its seats, the night that's being played there, and what its players are told.
part practice_secrecy, secrecy

import codec
import rate_limit { Bucket, BucketLimit }
import sha256
import ./command { Name }
import ./draft { CookCount, max_cooks }
import ./game { Choice, Game, Move, Outcome }
import ./house
import ./mail { GuestId, Letter, Mail, Weight }
import ./narrator
import ./refusal { Refusal }
import ./results { Result }

// A player's name can't have a hyphen, so it's never one of these.
const house_names: List<Text> = ["mama-zuhura", "mzee-juma", "bibi-mosi", "babu-ali"]

// How long a night is kept once all of its players have been cut off.
const pause_time = 10m

// How long a stall is held for a cook who is cut off, before the house plays it.
const hold_time = 30s

// Everyone hears who comes and goes, and one player can open any number of connections. So joins
// are counted for the market, and resumes for the seat, where a rival can't use them up.
const join_rate = BucketLimit { n: 10, per: 1s, burst: 50 }
const resume_rate = BucketLimit { n: 1, per: 1s, burst: 30 }

// Each `unready` is news too, and allows another `ready`, so they're also counted for the seat. One
// connection's lines are slowed before it can reach this.
const reopen_rate = BucketLimit { n: 5, per: 1s, burst: 40 }

// Between nights, every seat has a guest. During a night, a player's seat has a ticket, and whoever
// shows that gets the seat.
data Seat {
  name: Text,
  guest: GuestId?,
  ticket: Text? = none,
  held_until: MonotonicTime? = none,  // set while the night waits for a cook who is cut off
  resumes: Bucket,
  reopenings: Bucket,
}

fn Seat.new(name: Str, guest: GuestId?) -> Seat {
  now = Clock.monotonic()
  Seat {
    name,
    guest,
    resumes: Bucket.full(resume_rate, now),
    reopenings: Bucket.full(reopen_rate, now),
  }
}

fn Seat.is_the_houses(self) -> Bool { @guest is none and @held_until is none }

fn Seat.label(self) -> Text {
  if @guest is not none { return @name }
  "{@name} ({if @is_the_houses() { "house" } else { "cut off" }})"
}

// The claims use this, so that a slip in `is_the_houses` can't change them too.
spec fn house_may_play(seat: Seat) -> Bool { seat.guest is none and seat.held_until is none }

fn Seat.hold_ends_by(self, time: MonotonicTime) -> Bool { @held_until is some(end) and end <= time }

// A player who is cut off may come back, and one who has left may not.
pub type Departure = left | cut_off

// During a night, a seat's position is its cook's number in the game.
pub type Market {
  name: Name,
  turn_time: Duration,
  joins: Bucket,
  seats: List<Seat> = [],
  night: Game? = none,
  deadline: MonotonicTime? = none,  // when the turn ends, or when a deserted market closes
  last_start: MonotonicTime? = none,
}

pub fn Market.new(name: Name, turn_time: Duration) -> Market {
  Market { name, turn_time, joins: Bucket.full(join_rate, Clock.monotonic()) }
}

pub fn Market.is_deserted(self) -> Bool { @seats.all(seat => seat.guest is none) }

pub fn Market.guests(self) -> List<GuestId> { @seats.filter_map(seat => seat.guest) }

pub fn Market.closing_time(self) -> MonotonicTime {
  require @is_deserted()

  @deadline else panic("a deserted market is only kept for its night")
}

// Whether nobody is here, and nobody can come back.
pub fn Market.is_abandoned(self) -> Bool {
  @is_deserted() and @seats.all(seat => seat.ticket is none)
}

pub fn Market.join(edit self, edit mail: Mail, guest: GuestId, name: Name) fails Refusal {
  if @night is not none { fail Refusal.under_way }
  if @seats.any(seat => seat.name == name) { fail Refusal.name_taken }
  if @seats.size == max_cooks { fail Refusal.market_full }
  @joins = spend(@joins, join_rate, Clock.monotonic()) else fail Refusal.too_many_arrivals
  @seats.push(Seat.new(name, guest))
  @announce(edit mail, "{name} sets up a stall at {@name}. Cooks: {@names().join(", ")}.", :gossip)
  mail.send(guest, narrator.how_to_start)
}

pub fn Market.leave(edit self, edit mail: Mail, guest: GuestId, departure: Departure) {
  // Going never has the house move for a player who stays, or for one who has just been cut off.
  claim before Game.play(_, mover, _) {
    (old @seats).get(mover) is some(seat)
      and (house_may_play(seat) or (seat.guest == guest and departure == :left))
  }

  // A cook who is cut off during a night has their stall held for 30 seconds.
  claim if departure == :cut_off and @night is not none {
    any Clock.monotonic() returned time {
      @seats[(old self).seat_of(guest)].held_until == time + 30s
    }
  }

  cook = @seat_of(guest)
  name = @seats[cook].name
  if @night is none {
    @announce(edit mail, "{name} leaves {@name}.", :gossip)
    _ = @seats.remove(cook)
    return
  }

  match departure {
    :left => {
      @announce(edit mail, "{name} leaves {@name}, and a house cook takes the stall.", :gossip)
      @seats[cook].ticket = none
    }
    :cut_off => @hold(edit mail, cook, Clock.monotonic())
  }

  @seats[cook].guest = none
  if @is_deserted() {
    @deadline = Clock.monotonic() + pause_time
  } else {
    @let_house_play(edit mail)
  }
}

fn Market.hold(edit self, edit mail: Mail, cook: Int, now: MonotonicTime) {
  @seats[cook].held_until = now + hold_time
  @announce(
    edit mail,
    "{@seats[cook].name} is cut off, and has {hold_time.seconds()} seconds to come back.",
    :gossip,
  )
}

// Returns the guest who had the seat, if any, since a dead connection can go unnoticed for a while.
pub fn Market.resume(edit self, edit mail: Mail, guest: GuestId, ticket: Str) -> GuestId?
    fails Refusal {
  // A stall is given only to someone who shows the whole of its ticket.
  claim if succeeds { (old @seats).any(seat => seat.ticket == ticket) }

  // Such a person is refused only if that same ticket has been used too often.
  claim if fails and (old @seats).any(seat => seat.ticket == ticket) {
    any Clock.monotonic() returned time {
      (old @seats).any(
        seat => seat.ticket == ticket and seat.resumes.remaining(resume_rate, time) == 0
      )
    }
  }

  claim if fails { identical(self, old self) and mail == old mail }

  // Coming back never has the house move for a player who was here or whose stall was held, nor for
  // anyone who can come back to a paused night.
  claim before Game.play(_, mover, _) {
    (old @seats).get(mover) is some(seat)
      and house_may_play(seat)
      and (seat.ticket is none or not (old self).is_deserted())
  }

  cook = @seats.find_where(seat => seat.has_ticket(ticket)) else fail Refusal.wrong_ticket
  now = Clock.monotonic()
  @seats[cook].resumes =
    spend(@seats[cook].resumes, resume_rate, now) else fail Refusal.too_many_arrivals
  was_paused = @is_deserted()
  displaced = replace(edit @seats[cook].guest, guest)
  @seats[cook].held_until = none
  @announce(edit mail, "{@seats[cook].name} is back.", :gossip)
  if was_paused { @unpause(edit mail, now) }
  mail.send(guest, @look(guest, now))
  @let_house_play(edit mail)
  displaced
}

// Friends often share a network, so those who are still cut off may be about to come back too.
fn Market.unpause(edit self, edit mail: Mail, now: MonotonicTime) {
  @deadline = now + @turn_time
  for cook in 0..@seats.size {
    if @seats[cook].guest is none and @seats[cook].ticket is not none {
      @hold(edit mail, cook, now)
    }
  }
}

// What's left of an allowance after one more use, or none if it has run out.
fn spend(take allowance: Bucket, rate: BucketLimit, now: MonotonicTime) -> Bucket? {
  if allowance.try_take(rate, now) is :allowed { allowance } else { none }
}

fn Seat.has_ticket(self, shown: Str) -> Bool {
  @ticket is some(ticket) and sha256.constant_time_eq(ticket, shown)
}

// With `wanted`, house cooks make up that number. The night is refused if the last one began less
// than `gap` ago.
pub fn Market.start(edit self, edit mail: Mail, wanted: CookCount?, gap: Duration) fails Refusal {
  // Each player's ticket spells out 16 random bytes, so that nobody can guess it.
  claim if succeeds {
    every seat in @seats {
      if seat.guest is not none {
        any Random.bytes(size) returned drawn { size == 16 and seat.ticket == codec.hex(drawn) }
      }
    }
  }

  if @night is not none { fail Refusal.under_way }
  cooks = wanted else CookCount.of(@seats.size) else fail Refusal.alone
  if cooks < @seats.size { fail Refusal.too_few_stalls(@seats.size) }
  now = Clock.monotonic()
  if @last_start is some(last) and now < last + gap { fail Refusal.too_many_nights }

  @last_start = now
  for name in house_names[..cooks - @seats.size] { @seats.push(Seat.new(name, none)) }

  for edit seat in @seats {
    guest = seat.guest else continue
    ticket = codec.hex(Random.bytes(16))
    mail.send(guest, "If you're cut off, connect again and type: resume {@name} {ticket}")
    seat.ticket = ticket
  }

  @night = Game.new(cooks, Random.bytes(8).load_le64(0))
  @announce(edit mail, narrator.opening(@game(), @names()), :essential)
  @begin_turn(edit mail)
}

pub fn Market.play(edit self, edit mail: Mail, guest: GuestId, move: Move) fails Refusal {
  // A player's line moves their own stall and the house's, and never another player's.
  claim before Game.play(_, cook, _) {
    (old @seats).get(cook) is some(seat) and (house_may_play(seat) or seat.guest == guest)
  }

  // Their own stall makes just the move that they asked for.
  claim before Game.play(_, cook, made) { (old @seats).get(cook)?.guest != guest or made == move }
  claim if succeeds {
    any Game.play(_, cook, _) returned _ { (old @seats).get(cook)?.guest == guest }
  }

  // A cook who is ready is refused `unready` only if their own stall has been reopened too often.
  claim if fails and move is :unready {
    spec own = (old self).seat_of(guest)
    if (old @night)?.stall(own)?.is_ready == true {
      any Clock.monotonic() returned time {
        (old @seats)[own].reopenings.remaining(reopen_rate, time) == 0
      }
    }
  }

  mover = @seat_of(guest)
  if move is :unready and @night?.stall(mover)?.is_ready == true {
    @seats[mover].reopenings = spend(@seats[mover].reopenings, reopen_rate, Clock.monotonic())
      else fail Refusal.too_many_reopenings
  }

  @apply(edit mail, mover, move)
  @let_house_play(edit mail)
}

// At the grills, every `try` is refused for that reason before any other.
pub fn Market.allow_practice(self) fails Refusal {
  if @night?.is_drafting() == false { fail Refusal.draft_over }
}

// Without `coals_of`, a cook tries their own coals.
pub fn Market.try_out(edit self, edit mail: Mail, guest: GuestId, choice: Choice, coals_of: Text?)
    fails Refusal {
  // Only the cook who tried is sent anything, and the seats and the clock are left alone.
  claim every letter in mail.letters { letter.to == guest or (old mail.letters).has(letter) }
  claim identical(self, Market { ..old self, night: @night })
  claim Game.play never called
  claim before Game.try_out(_, mover, _, _) { (old @seats).get(mover)?.guest == guest }

  cook = @seat_of(guest)
  owner = if coals_of is some(name) { @seats.find_where(seat => seat.name == name) } else { cook }
  edit night = @night else fail Refusal.not_started
  night.try_out(cook, choice, owner)
  mail.send(guest, narrator.practice_grill(@game(), @names(), cook))
}

pub fn Market.list_trials(self, guest: GuestId) -> Text fails Refusal {
  @allow_practice()
  night = @night else fail Refusal.not_started
  narrator.practice_list(night, @names(), @seat_of(guest))
}

// When the clock next has something to do here. No hold ends while a night is paused.
pub fn Market.due_time(self) -> MonotonicTime? {
  var due = try @deadline
  if @is_deserted() { return due }
  for seat in @seats { due = min(due, seat.held_until else due) }
  due
}

pub fn Market.is_overdue(self, now: MonotonicTime) -> Bool {
  @due_time() is some(due) and due <= now
}

// Finishes the turn of each cook who is late, whose grill is cooked as it lies. Then it gives the
// house each stall that has been held for long enough.
pub fn Market.call_time(edit self, edit mail: Mail, now: MonotonicTime) {
  // The clock moves for a player only if their turn or their hold has run out.
  claim before Game.play(_, cook, _) {
    ((old self).awaited().has(cook) and old @deadline is some(deadline) and deadline <= now)
      or ((old @seats).get(cook) is some(seat)
        and seat.guest is none
        and (seat.held_until is none or (seat.held_until is some(end) and end <= now)))
  }

  // It leaves a hold alone until its time is up.
  claim every cook, seat in old @seats {
    if @night is not none and seat.held_until is some(end) and now < end {
      @seats.get(cook)?.held_until == end
    }
  }

  for cook in @late_cooks(now) {
    invariant @night is none or @seats == old @seats

    @announce(edit mail, "{@seats[cook].name} is out of time.", :essential)
    is_grilling = @game().stall(cook) is not none
    @play_for(edit mail, cook, if is_grilling { [:ready] } else { house.moves(@game(), cook) })
  }

  for cook in 0..@seats.size {
    if not @seats[cook].hold_ends_by(now) { continue }
    @seats[cook].held_until = none
    @announce(edit mail, "A house cook minds {@seats[cook].name}'s stall.", :gossip)
  }

  @let_house_play(edit mail)
}

// A hold and a turn can both end between two ticks. If the hold did first, its cook isn't late.
fn Market.late_cooks(self, now: MonotonicTime) -> List<Int> {
  deadline = @deadline else panic("every turn has a deadline")
  if now < deadline { return [] }
  @awaited().filter(cook => not @seats[cook].hold_ends_by(deadline))
}

pub fn Market.look(self, guest: GuestId, now: MonotonicTime) -> Text {
  night = @night else return "{@standing()}\n{narrator.how_to_start}"
  "{narrator.recap(night, @names(), @seat_of(guest))}\n{@time_left(now)}"
}

// What all the gossip so far comes to: who is here, and whom the night is waiting for.
pub fn Market.standing(self) -> Text {
  cooks = "Cooks at {@name}: {@seats.map(seat => seat.label()).join(", ")}."
  if @night is some(night) { "{cooks} {narrator.waiting_for(night, @names())}" } else { cooks }
}

// Every move comes through here, whoever makes it.
fn Market.apply(edit self, edit mail: Mail, cook: Int, move: Move) fails Refusal {
  claim @night is none or @seats == old @seats

  // A put or a flip, in practice or not, is told only to its cook, and leaves the clock alone.
  claim if move is :put(_, _) | :flip(_, _) {
    @deadline == old @deadline and every letter in mail.letters {
      letter.to == @seats.get(cook)?.guest or (old mail.letters).has(letter)
    }
  }

  // Taking back `ready` buys no time.
  claim if move is :unready { @deadline == old @deadline }

  edit night = @night else fail Refusal.not_started
  outcome = night.play(cook, move)
  if narrator.news(@game(), @names(), cook, outcome) is some(news) {
    @announce(edit mail, news, if outcome is :readied | :reopened { :gossip } else { :essential })
  }

  match outcome {
    :practiced => @tell(edit mail, cook, narrator.practice_grill(@game(), @names(), cook))
    :rearranged => @tell(edit mail, cook, narrator.own_grill(@game(), cook))
    :readied => {}
    :reopened => @prompt(edit mail, cook, Clock.monotonic())
    :served if @game().stage is :over => @end_night(edit mail)
    :divided | :picked | :drafted | :served => @begin_turn(edit mail)
  }
}

fn Market.begin_turn(edit self, edit mail: Mail) {
  now = Clock.monotonic()
  @deadline = now + @turn_time
  for cook in @awaited() { @prompt(edit mail, cook, now) }
}

fn Market.prompt(self, edit mail: Mail, cook: Int, now: MonotonicTime) {
  claim mail.letters
    == old mail.letters + letters_to(@seats[cook..cook + 1], @prompt_text(cook, now), :essential)

  @tell(edit mail, cook, @prompt_text(cook, now))
}

fn Market.prompt_text(self, cook: Int, now: MonotonicTime) -> Text {
  "{narrator.prompt(@game(), cook)}\n{@time_left(now)}"
}

fn Market.time_left(self, now: MonotonicTime) -> Text {
  deadline = @deadline else panic("every turn has a deadline")

  // The deadline may have passed since the clock last ticked.
  seconds = max((deadline - now).ms().ceil_div(1000), 0)
  "This turn ends in {seconds.with_noun("second", "seconds")}."
}

fn Market.end_night(edit self, edit mail: Mail) {
  mail.result = Result {
    market: @name,
    tickets: @seats.filter_map(seat => seat.ticket),
    text: narrator.serving(@game(), @names()),
    ended: Clock.monotonic(),
  }

  @night = none
  @deadline = none
  @seats.retain(seat => seat.guest is not none)
  for edit seat in @seats { seat.ticket = none }
  @announce(edit mail, "Type start to play another night, or leave.", :essential)
}

// Plays on until the game is waiting only for players.
fn Market.let_house_play(edit self, edit mail: Mail) {
  claim before Game.play(_, cook, _) {
    old @night is not none and (old @seats).get(cook) is some(seat) and house_may_play(seat)
  }

  while @awaited().first_where(each => @seats[each].is_the_houses()) is some(cook) {
    invariant @night is none or (old @night is not none and @seats == old @seats)

    @play_for(edit mail, cook, house.moves(@game(), cook))
  }
}

fn Market.play_for(edit self, edit mail: Mail, cook: Int, moves: [Move]) {
  claim @night is none or @seats == old @seats

  for move in moves {
    @apply(edit mail, cook, move) catch _ { panic("the house only makes moves that are allowed") }
  }
}

fn Market.awaited(self) -> List<Int> {
  if @night is some(night) { night.awaited() } else { [] }
}

fn Market.game(self) -> read Game { @night else panic("a night is under way") }

fn Market.names(self) -> List<Text> { @seats.map(seat => seat.name) }

fn Market.seat_of(self, guest: GuestId) -> Int {
  @seats.find_where(seat => seat.guest == guest) else panic("a guest's market has their seat")
}

fn Market.tell(self, edit mail: Mail, cook: Int, text: Str, weight: Weight = :essential) {
  if @seats[cook].guest is some(guest) { mail.send(guest, text, weight) }
}

fn Market.announce(self, edit mail: Mail, text: Str, weight: Weight) {
  claim mail.letters == old mail.letters + letters_to(@seats, text, weight)

  for cook in 0..@seats.size { @tell(edit mail, cook, text, weight) }
}

spec fn letters_to(seats: [Seat], text: Str, weight: Weight) -> List<Letter> {
  seats.filter_map(seat => seat.guest).map(guest => Letter { to: guest, text, weight })
}
