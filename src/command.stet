// Turns a player's line into a command.
import ./draft { CookCount }
import ./game { Choice, Move }
import ./grill { Flip, Spot }
import ./refusal { Refusal }

// The name of a market or a cook. Other players see it, so it can't hold anything that a terminal
// would act on.
pub type Name = Text where is_name(it)

fn is_name(word: Str) -> Bool {
  1 <= word.size <= 16 and word.bytes.all(byte => byte is 'a'..='z' | '0'..='9')
}

pub type Command =
  | help
  | rules
  | join(market: Name, cook: Name)
  | resume(market: Name, ticket: Text)
  | start(cooks: CookCount?)
  | play(move: Move)
  | try_out(choice: Choice?, coals_of: Text?)
  | list_trials
  | look
  | leave
  | quit

pub fn parse(line: Str) -> Command fails Refusal {
  lowered = line.lower_ascii()
  words = lowered.words().list()
  match words {
    ["help"] => :help
    ["rules"] => :rules
    ["join", market, cook] =>
      :join(Name.of(market) else fail Refusal.bad_join, Name.of(cook) else fail Refusal.bad_join)
    ["join", ..] => fail Refusal.bad_join
    ["resume", market, ticket] => :resume(Name.of(market) else fail Refusal.bad_resume, ticket)
    ["resume", ..] => fail Refusal.bad_resume
    ["start"] => :start(none)
    ["start", cooks] => :start(parse_cook_count(cooks) else fail Refusal.bad_start)
    ["start", ..] => fail Refusal.bad_start
    ["divide", ..] =>
      :play(parse_divide(lowered.trim().trim_prefix("divide")) else fail Refusal.bad_divide)
    ["pick", letter] => :play(:pick(parse_portion(letter) else fail Refusal.bad_pick))
    ["pick", ..] => fail Refusal.bad_pick
    ["put", skewer, spot] => :play(parse_put(skewer, spot) else fail Refusal.bad_put)
    ["put", ..] => fail Refusal.bad_put
    ["flip", skewer, beat] => :play(parse_flip(skewer, beat) else fail Refusal.bad_flip)
    ["flip", ..] => fail Refusal.bad_flip
    ["ready"] => :play(:ready)
    ["unready"] => :play(:unready)
    ["try"] => :list_trials
    ["try", ..] => parse_try(words[1..])
    ["look"] => :look
    ["leave"] => :leave
    ["quit"] => :quit
    else => fail Refusal.not_a_command
  }
}

fn parse_cook_count(word: Str) -> CookCount? { CookCount.of(try word.to_int()) }

fn parse_divide(text: Str) -> Move? {
  if text.is_blank() { return none }
  var portions = List<List<Int>>()
  for part in text.split('/') { portions.push(try parse_numbers(part.words().list())) }
  :divide(portions)
}

fn parse_numbers(words: [Str]) -> List<Int>? {
  var numbers = List<Int>()
  for word in words { numbers.push(try word.to_int()) }
  numbers
}

fn parse_portion(letter: Str) -> Int? {
  if letter.size == 1 and letter[0] is 'a'..='z' { letter[0] - 'a' } else { none }
}

fn parse_put(skewer: Str, spot: Str) -> Move? {
  :put(try skewer.to_int(), try Spot.of(try grill.spot_names.find(spot)))
}

fn parse_flip(skewer: Str, beat: Str) -> Move? {
  :flip(try skewer.to_int(), try Flip.of(try beat.to_int()))
}

// A choice that can't be read is none, since how that's refused depends on whether the draft is
// over. The cook isn't read as a Name, since a house cook's has a hyphen.
fn parse_try(words: [Str]) -> Command {
  ["on", cook] = words.last_items(2) else return :try_out(parse_choice(words), none)
  :try_out(parse_choice(words[..words.size - 2]), cook)
}

fn parse_choice(words: [Str]) -> Choice? {
  if words.is_empty() { return none }
  if words is [letter] and parse_portion(letter) is some(portion) { return :portion(portion) }
  :skewers(try parse_numbers(words))
}

expect parse("  JOIN Pier Ann ") == :join("pier", "ann")
expect parse("join pier") fails :bad_join
expect parse("join pier a\u{1b}c") fails :bad_join
expect parse("join pier abcdefghijklmnopq") fails :bad_join
expect parse("join pier mzee-juma") fails :bad_join
expect parse("dance") fails :not_a_command
expect parse("start 5") == :start(5)
expect parse("start 6") fails :bad_start
expect parse(" divide 1 12/3 / 4") == :play(:divide([[1, 12], [3], [4]]))
expect parse("divide 1 prawns") fails :bad_divide
expect parse("divide") fails :bad_divide
expect parse("pick C") == :play(:pick(2))
expect parse("pick 1") fails :bad_pick
expect parse("put 4 B1") == :play(:put(4, 3))
expect parse("put 4 a4") fails :bad_put
expect parse("flip 4 7") == :play(:flip(4, 7))
expect parse("flip 4 8") fails :bad_flip
expect parse("flip 4 0") fails :bad_flip
expect parse("try 1 5 8") == :try_out(:skewers([1, 5, 8]), none)
expect parse("try B on Mzee-Juma") == :try_out(:portion(1), "mzee-juma")
expect parse("try 1 on 2") == :try_out(:skewers([1]), "2")
expect parse("try 1 on on") == :try_out(:skewers([1]), "on")
expect parse("try 1 on") == :try_out(none, none)
expect parse("try A 1") == :try_out(none, none)
expect parse("try 1 on ann bob") == :try_out(none, none)
