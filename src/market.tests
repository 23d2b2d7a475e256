import random { Rng }
import tasks
import ./deal { Deal }
import ./transcript { forecast_rows, is_served_as, resume_line }

pub fn redeal(edit market: Market, dealt: Deal) {
  if edit market.night is some(night) { game.redeal(edit night, dealt) }
}

// A market whose players are cook0, cook1 and so on. `told` has the lines that each was sent.
pub type Pier { pub market: Market, pub told: List<List<Text>> }

pub fn Pier.new(players: Int) -> Pier {
  var market = Market.new("pier", 1m), mail = Mail.new()
  for cook in 0..players { market.join(edit mail, GuestId(cook), "cook{cook}") }
  Pier { market, told: List.filled(players, List<Text>()) }
}

fn Pier.deliver(edit self, mail: Mail) {
  for letter in mail.letters {
    @told[Int(letter.to)].append(letter.text.lines().map(line => line.words().list().join(" ")))
  }
}

pub fn Pier.start(edit self, cooks: CookCount) {
  var mail = Mail.new()
  @market.start(edit mail, cooks, gap: 0s)
  @deliver(mail)
}

pub fn Pier.play(edit self, cook: Int, move: Move) {
  var mail = Mail.new()
  @market.play(edit mail, GuestId(cook), move)
  @deliver(mail)
}

// What the waterfront's clock does to a market that it isn't going to close.
pub fn Pier.tick(edit self, edit mail: Mail) {
  now = Clock.monotonic()
  if not @market.is_deserted() and @market.is_overdue(now) { @market.call_time(edit mail, now) }
}

pub fn Pier.game(self) -> read Game { @market.game() }

pub fn Pier.is_over(self) -> Bool { @market.night is none }

pub fn Pier.is_here(self, cook: Int) -> Bool { @market.seats[cook].guest is not none }

pub fn Pier.can_resume(self, cook: Int) -> Bool { @market.seats[cook].ticket is not none }

pub fn Pier.ticket(self, cook: Int) -> Text {
  resume_line(@told[cook].join("\n")).strip_prefix("resume pier ") else panic("wrong market")
}

pub fn has_a_move(night: Game, cook: Int) -> Bool {
  night.awaits(cook) or night.stall(cook) is not none
}

// Any move that's allowed. At an open grill, one in six is `ready`.
pub fn random_move(edit rng: Rng, night: Game, cook: Int) -> Move {
  match night.stage {
    :dividing => {
      var tray = copy night.deal.tray, portions = List.filled(night.cooks, List<Int>())
      rng.shuffle(edit tray)
      for at, skewer in tray { portions[at % night.cooks].push(skewer.number) }
      :divide(portions.first_items(night.cooks - rng.below(2)))
    }
    :picking(draft) => :pick(rng.sample(draft.free_portions(), 1)[0])
    :grilling(_, stalls) if stalls[cook].is_ready => :unready
    :grilling(_, stalls) => {
      skewer = rng.sample(stalls[cook].grill.spots.filter_map(laid => laid?.skewer.number), 1)[0]
      match rng.below(6) {
        0 => :ready
        1..=3 => :put(skewer, rng.below(6))
        else => :flip(skewer, rng.between(1, 7))
      }
    }
    :over => panic("a game that's over awaits nobody")
  }
}

fn Pier.play_night(edit self, cooks: CookCount, seed: Int) {
  var rng = random.new(seed)
  @start(cooks)
  while rng.choice(@market.awaited()) is some(cook) {
    @play(cook, random_move(edit rng, @market.game(), cook))
  }
}

// The lines that a player was sent in each round, after its heading.
fn Pier.rounds(self, cook: Int) -> List<List<Text>> {
  @told[cook].split_where(line => line.starts_with("== Round "))[1..].map(lines => copy lines)
}

// The lines below the last one that is `heading`.
fn below(lines: [Text], heading: Str) -> [Text] {
  lines[(lines.find_last_where(line => line == heading) else panic("no {heading}")) + 1..]
}

// Follows one cook's share through the text of one round.
fn audit_round(lines: [Text], name: Str) {
  // The picture's two rows are like "a1 ^ [1 prawns ] a2 ^^^ [ ] a3 ^^ [3 naan ]".
  grill = below(lines, "Your grill:")
  heats = grill[..2].map(
    row => row.words().filter(word => word.starts_with("^")).map(word => "{word.size}").join(" ")
  )
  expect below(lines, "Coals:").has("{name} a: {heats[0]} b: {heats[1]}")

  last_forecast = grill.join("\n")
  portion = below(lines, "Portions:").filter_map(line => line.cut_text("({name}) ").1)[0]
  expect portion.split_text(", ").map(label => "{label}").sorted()
    == forecast_rows(last_forecast).map(row => row.label).sorted()
  expect is_served_as(last_forecast, lines.join("\n"), name)
}

test "a cook is shown their own coals and portion, and sells what their last forecast showed" (
  seed: Int,
  cooks: CookCount,
  has_house_cook: Bool,
) {
  players = cooks - Int(has_house_cook)
  var pier = Pier.new(players)
  pier.play_night(cooks, seed)
  for cook in 0..players {
    expect pier.rounds(cook).size == [4, 6, 4, 5][cooks - 2]
    for page in pier.rounds(cook) { audit_round(page, "cook{cook}") }
  }
}

test "a market lets in 50 cooks at once, and then 10 a second" {
  var pier = Pier.new(1), mail = Mail.new()
  for allowed in [49, 10] {
    for _ in 0..allowed {
      expect pier.market.join(edit mail, GuestId(9), "cook0") fails :name_taken
      pier.market.join(edit mail, GuestId(9), "eve")
      pier.market.leave(edit mail, GuestId(9), :left)
    }

    expect pier.market.join(edit mail, GuestId(9), "eve") fails :too_many_arrivals
    _ = tasks.sleep(1s)
  }
}

test "each night has a deal of its own" {
  var piers = [Pier.new(2), Pier.new(2)]
  for edit pier in piers { pier.start(2) }
  expect piers[0].market.game().deal != piers[1].market.game().deal
}

test "the news names the portion that was picked, and everyone who is awaited" (
  seed: Int,
  cooks: CookCount,
) {
  var pier = Pier.new(cooks), rng = random.new(seed)
  pier.start(cooks)
  while pier.game().history.is_empty() {
    cook = rng.sample(pier.game().awaited(), 1)[0]
    move = random_move(edit rng, pier.game(), cook)
    pier.told = List.filled(cooks, List<Text>())
    pier.play(cook, move)
    if move is :put(_, _) | :flip(_, _) or not pier.game().history.is_empty() { continue }

    waiting = "Waiting for {pier.game().awaited().map(each => "cook{each}").join(", ")}."
    for lines in pier.told {
      expect lines.any(line => line.ends_with(waiting))
      if move is :pick(portion) {
        expect lines[0].starts_with("cook{cook} picks {"ABCDE"[portion..portion + 1]}.")
      }
    }
  }
}

// What the sales in one round's text paid this cook. A sale ends like "6,000 buys bo's naan 8/8".
fn paid_in(lines: [Text], name: Str) -> Int {
  lines.sum(line => {
    [price, "buys", seller, _, _] = line.words().list().last_items(5) else return 0
    if seller == "{name}'s" { price.replace(",", "").to_int() else panic("no price") } else { 0 }
  })
}

test "the scoreboard adds up the sales, and whoever is at its top wins" (
  seed: Int,
  cooks: CookCount,
) {
  var pier = Pier.new(cooks), totals = List.filled(cooks, 0)
  pier.play_night(cooks, seed)
  seats = List.filled_by(cooks, cook => cook)
  for round, page in pier.rounds(0) {
    expect pier.told[0].any(
      line => line.starts_with("== Round {round + 1} ")
        and line.ends_with(": cook{round % cooks} divides ==")
    )
    paid = seats.map(cook => paid_in(page, "cook{cook}"))
    for cook in seats { totals[cook] += paid[cook] }
    expect below(page, "Takings, in shillings:")[..cooks]
      == seats
        .sorted_by(cook => -totals[cook])
        .map(cook => "cook{cook} {totals[cook].with_commas()} +{paid[cook].with_commas()}")
  }

  winners = seats.filter(cook => totals[cook] == totals.max()).map(cook => "cook{cook}")
  verb = if winners.size == 1 { "wins" } else { "share" }
  expect pier.told[0].has("== The coals die down, and {winners.join(" and ")} {verb} the night! ==")
}
