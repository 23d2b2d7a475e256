// Turns a player's line into a command.
import ./draft { CookCount }
import ./game { Move }
import ./grill { Flip, Spot }
import ./refusal { Refusal }

// The name of a market or a cook. Other players see it, so it can't hold anything that a terminal
// would act on.
pub type Name = Text where is_name(it)

fn is_name(word: Str) -> Bool {
  1 <= word.size <= 16 and word.bytes.all(byte => byte is 'a'..='z' | '0'..='9')
}

pub type Command =
  | help
  | rules
  | join(market: Name, cook: Name)
  | resume(market: Name, ticket: Text)
  | start(cooks: CookCount?)
  | play(move: Move)
  | look
  | leave
  | quit

pub fn parse(line: Str) -> Command fails Refusal {
  lowered = line.lower_ascii()
  match lowered.words().list() {
    ["help"] => :help
    ["rules"] => :rules
    ["join", market, cook] =>
      :join(Name.of(market) else fail Refusal.bad_join, Name.of(cook) else fail Refusal.bad_join)
    ["join", ..] => fail Refusal.bad_join
    ["resume", market, ticket] => :resume(Name.of(market) else fail Refusal.bad_resume, ticket)
    ["resume", ..] => fail Refusal.bad_resume
    ["start"] => :start(none)
    ["start", cooks] => :start(parse_cook_count(cooks) else fail Refusal.bad_start)
    ["start", ..] => fail Refusal.bad_start
    ["divide", ..] =>
      :play(parse_divide(lowered.trim().trim_prefix("divide")) else fail Refusal.bad_divide)
    ["pick", letter] => :play(parse_pick(letter) else fail Refusal.bad_pick)
    ["pick", ..] => fail Refusal.bad_pick
    ["put", skewer, spot] => :play(parse_put(skewer, spot) else fail Refusal.bad_put)
    ["put", ..] => fail Refusal.bad_put
    ["flip", skewer, beat] => :play(parse_flip(skewer, beat) else fail Refusal.bad_flip)
    ["flip", ..] => fail Refusal.bad_flip
    ["ready"] => :play(:ready)
    ["look"] => :look
    ["leave"] => :leave
    ["quit"] => :quit
    else => fail Refusal.not_a_command
  }
}

fn parse_cook_count(word: Str) -> CookCount? { CookCount.of(try word.to_int()) }

fn parse_divide(text: Str) -> Move? {
  if text.is_blank() { return none }
  var portions = List<List<Int>>()
  for part in text.split('/') {
    var numbers = List<Int>()
    for word in part.words() { numbers.push(try word.to_int()) }
    portions.push(numbers)
  }

  :divide(portions)
}

fn parse_pick(letter: Str) -> Move? {
  if letter.size == 1 and letter[0] is 'a'..='z' { :pick(letter[0] - 'a') } else { none }
}

fn parse_put(skewer: Str, spot: Str) -> Move? {
  :put(try skewer.to_int(), try Spot.of(try grill.spot_names.find(spot)))
}

fn parse_flip(skewer: Str, beat: Str) -> Move? {
  :flip(try skewer.to_int(), try Flip.of(try beat.to_int()))
}

expect parse("  JOIN Pier Ann ") == :join("pier", "ann")
expect parse("join pier") fails :bad_join
expect parse("join pier a\u{1b}c") fails :bad_join
expect parse("join pier abcdefghijklmnopq") fails :bad_join
expect parse("join pier mzee-juma") fails :bad_join
expect parse("dance") fails :not_a_command
expect parse("start 5") == :start(5)
expect parse("start 6") fails :bad_start
expect parse(" divide 1 12/3 / 4") == :play(:divide([[1, 12], [3], [4]]))
expect parse("divide 1 prawns") fails :bad_divide
expect parse("divide") fails :bad_divide
expect parse("pick C") == :play(:pick(2))
expect parse("pick 1") fails :bad_pick
expect parse("put 4 B1") == :play(:put(4, 3))
expect parse("put 4 a4") fails :bad_put
expect parse("flip 4 7") == :play(:flip(4, 7))
expect parse("flip 4 8") fails :bad_flip
expect parse("flip 4 0") fails :bad_flip
