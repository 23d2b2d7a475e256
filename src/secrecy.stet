// Proves that a cook learns nothing of how a rival's grill is laid until the crowd is served. Each
// proof compares two games that may differ in every grill but the viewer's. Nothing calls this
// code.
part of market

// Whether two games are at the grills, and the same in all that `viewer` may know.
pub spec fn look_alike(a: Game, b: Game, viewer: Int) -> Bool {
  a.cooks == b.cooks
    and a.deal == b.deal
    and a.history == b.history
    and a.stage is :grilling(draft, stalls)
    and b.stage is :grilling(other_draft, other_stalls)
    and draft == other_draft
    and stalls.size == other_stalls.size
    and (every cook, stall in stalls { other_stalls.get(cook)?.is_ready == stall.is_ready })
    and stalls.get(viewer) == other_stalls.get(viewer)
}

pub proof fn the_narrator_tells_nothing(a: Game, b: Game, viewer: Int, names: [Text]) {
  require look_alike(a, b, viewer)

  claim narrator.own_grill(a, viewer) == narrator.own_grill(b, viewer)
  claim narrator.prompt(a, viewer) == narrator.prompt(b, viewer)
  claim narrator.recap(a, names, viewer) == narrator.recap(b, names, viewer)

  await_alike(a, b, viewer)
}

pub proof fn the_news_tells_nothing(
  a: Game,
  b: Game,
  viewer: Int,
  names: [Text],
  mover: Int,
  outcome: Outcome,
) {
  require look_alike(a, b, viewer)

  claim narrator.news(a, names, mover, outcome) == narrator.news(b, names, mover, outcome)

  await_alike(a, b, viewer)
}

// A house cook lays its grill in the same way whatever its rivals have done with theirs.
pub proof fn the_house_never_peeks(a: Game, b: Game, cook: Int) {
  require look_alike(a, b, cook), a.awaits(cook)

  claim house.moves(a, cook) == house.moves(b, cook)
}

// The same for two markets, where `guest` has the viewer's seat and no other.
pub spec fn markets_look_alike(a: Market, b: Market, viewer: Int, guest: GuestId) -> Bool {
  a.night is some(night)
    and b.night is some(other_night)
    and look_alike(night, other_night, viewer)
    and a.name == b.name
    and a.turn_time == b.turn_time
    and a.seats == b.seats
    and a.deadline == b.deadline
    and 0 <= viewer < a.seats.size
    and every cook, seat in a.seats { (seat.guest == guest) == (cook == viewer) }
}

pub proof fn looking_tells_nothing(
  a: Market,
  b: Market,
  viewer: Int,
  guest: GuestId,
  now: MonotonicTime,
) {
  require markets_look_alike(a, b, viewer, guest)

  claim a.look(guest, now) == b.look(guest, now)

  if a.night is some(night) and b.night is some(other_night) {
    the_narrator_tells_nothing(night, other_night, viewer, a.names())
  }
}

// When a rival moves or flips a skewer, or tries to, the viewer is sent nothing and nothing that
// they may know changes.
pub fn laying_tells_nothing(
  before: Market,
  viewer: Int,
  guest: GuestId,
  rival: Int,
  move: Move,
) -> ProofOnly<Bool> fails nothing {
  proved require markets_look_alike(before, before, viewer, guest)
  proved require rival != viewer and move is :put(_, _) | :flip(_, _)
  claim result

  var after = copy before, mail = Mail.new()
  after.apply(edit mail, rival, move) catch _ {}
  proof_only(
    markets_look_alike(before, after, viewer, guest)
      and mail.letters.all(letter => letter.to != guest)
  )
}

// Any other move is refused in both markets for the same reason, or sends the same lines in both.
// That leaves out only `unready`, which is next, and the last `ready`, which has the crowd served.
pub fn a_move_tells_nothing(
  edit a: Market,
  edit b: Market,
  viewer: Int,
  guest: GuestId,
  cook: Int,
  move: Move,
) -> ProofOnly<Bool> fails nothing {
  proved require markets_look_alike(a, b, viewer, guest)
  proved require a.night is some(night) and is_open_to(night, viewer, cook, move)
  proved require move is not :unready
  claim result

  (first, second) = (attempt(a.game(), cook, move), attempt(b.game(), cook, move))
  proof {
    // The move ends alike in both, and so do the viewer's own grill and the news.
    play_alike(a.game(), b.game(), viewer, cook, move)
    the_narrator_tells_nothing(first.night, second.night, viewer, a.names())
    the_news_tells_nothing(first.night, second.night, viewer, a.names(), cook, :readied)
  }

  var mail = Mail.new(), other_mail = Mail.new()
  refusal = a.refusal_of(edit mail, cook, move)
  other_refusal = b.refusal_of(edit other_mail, cook, move)
  proof_only(
    refusal == other_refusal and mail == other_mail and markets_look_alike(a, b, viewer, guest)
  )
}

// An `unready` shows its cook their own grill and the time left. So it's only the viewer who has to
// be sent the same lines in both markets, and only if the clock reads the same.
pub fn reopening_tells_nothing(
  edit a: Market,
  edit b: Market,
  viewer: Int,
  guest: GuestId,
  cook: Int,
  now: MonotonicTime,
) -> ProofOnly<Bool> fails nothing {
  proved require markets_look_alike(a, b, viewer, guest)
  claim result or any Clock.monotonic() returned time { time != now }

  (first, second) = (attempt(a.game(), cook, :unready), attempt(b.game(), cook, :unready))
  proof {
    play_alike(a.game(), b.game(), viewer, cook, :unready)
    the_narrator_tells_nothing(first.night, second.night, viewer, a.names())
    the_news_tells_nothing(first.night, second.night, viewer, a.names(), cook, :reopened)
  }

  var mail = Mail.new(), other_mail = Mail.new()
  refusal = a.refusal_to_reopen(edit mail, cook, now)
  other_refusal = b.refusal_to_reopen(edit other_mail, cook, now)
  prove refusal == other_refusal
  proof {
    if refusal is none { prompts_alike(a, b, viewer, guest, cook, now) }
  }

  proof_only(
    refusal == other_refusal
      and mail.letters.filter(letter => letter.to == guest)
        == other_mail.letters.filter(letter => letter.to == guest)
      and markets_look_alike(a, b, viewer, guest)
  )
}

// Whether the viewer may know of this move, and the grills stay hidden after it.
pub spec fn is_open_to(night: Game, viewer: Int, cook: Int, move: Move) -> Bool {
  match move {
    :put(_, _) | :flip(_, _) => cook == viewer
    :ready => any other in 0..night.cooks { other != cook and night.awaits(other) }
    :divide(_) | :pick(_) | :unready => true
  }
}

// The rest of this file only supports the proofs above.

proof fn await_alike(a: Game, b: Game, viewer: Int) {
  require look_alike(a, b, viewer)

  claim every cook: Int { a.awaits(cook) == b.awaits(cook) }
  claim a.awaited() == b.awaited()

  filter_same(a.all_cooks(), cook => a.awaits(cook), cook => b.awaits(cook))
}

proof fn prompts_alike(
  a: Market,
  b: Market,
  viewer: Int,
  guest: GuestId,
  cook: Int,
  now: MonotonicTime,
) {
  require markets_look_alike(a, b, viewer, guest), 0 <= cook < a.seats.size

  claim letters_to(a.seats[cook..cook + 1], a.prompt_text(cook, now), :essential)
      .filter(letter => letter.to == guest)
    == letters_to(b.seats[cook..cook + 1], b.prompt_text(cook, now), :essential)
      .filter(letter => letter.to == guest)

  the_narrator_tells_nothing(a.game(), b.game(), viewer, a.names())
}

// A claim can't make a call that edits, so this makes a move on a copy.
data Attempt { night: Game, outcome: Outcome? = none, refusal: Refusal? = none }

fn attempt(before: Game, cook: Int, move: Move) -> Attempt {
  var night = copy before
  outcome = night.play(cook, move) catch refusal { return Attempt { night, refusal } }
  Attempt { night, outcome }
}

proof fn play_alike(a: Game, b: Game, viewer: Int, cook: Int, move: Move) {
  require look_alike(a, b, viewer), is_open_to(a, viewer, cook, move)

  claim if attempt(a, cook, move) returns first and attempt(b, cook, move) returns second {
    first.refusal == second.refusal
      and first.outcome == second.outcome
      and (first.outcome is none
        or first.outcome == :readied
        or first.outcome == :reopened
        or (first.outcome == :rearranged and cook == viewer))
      and look_alike(first.night, second.night, viewer)
  }

  if attempt(a, cook, move) returns first and attempt(b, cook, move) returns second {
    prove first.refusal == second.refusal and first.outcome == second.outcome
    prove first.outcome != :served
    prove every other: Int {
      if other != cook {
        first.night.stall(other) == a.stall(other) and second.night.stall(other) == b.stall(other)
      }
    }

    prove first.night.stall(cook)?.is_ready == second.night.stall(cook)?.is_ready
    prove first.night.stall(viewer) == second.night.stall(viewer) by { cases move }
  }
}

// The claim says what a move does in one market, so that the proof needn't follow two at once.
fn Market.refusal_of(edit self, edit mail: Mail, cook: Int, move: Move) -> Refusal? {
  claim if old @night is some(night)
      and attempt(night, cook, move) returns made
      and (made.outcome is none or made.outcome == :readied or made.outcome == :rearranged) {
    result == made.refusal
      and identical(self, Market { ..old self, night: made.night })
      and mail.result == old mail.result
      and (if made.outcome is none { mail == old mail })
      and (if made.outcome == :rearranged {
        mail.letters
          == old mail.letters
            + letters_to(@seats[cook..cook + 1], narrator.own_grill(made.night, cook), :essential)
      })
      and (if made.outcome == :readied {
        narrator.news(made.night, @names(), cook, :readied) is some(news)
          and mail.letters == old mail.letters + letters_to(@seats, news, :gossip)
      })
  }

  @apply(edit mail, cook, move) catch refusal { return refusal }
  none
}

// The same for `unready`, on a clock that reads `now`.
fn Market.refusal_to_reopen(edit self, edit mail: Mail, cook: Int, now: MonotonicTime) -> Refusal? {
  claim if old @night is some(night) and attempt(night, cook, :unready) returns made {
    result == made.refusal
      and identical(self, Market { ..old self, night: made.night })
      and (if made.outcome is none { mail == old mail })
  }

  claim if result is none and every Clock.monotonic() returned time { time == now } {
    narrator.news(@game(), @names(), cook, :reopened) is some(news)
      and mail.letters
        == old mail.letters
          + letters_to(@seats, news, :gossip)
          + letters_to(@seats[cook..cook + 1], @prompt_text(cook, now), :essential)
  }

  @apply(edit mail, cook, :unready) catch refusal { return refusal }
  none
}
