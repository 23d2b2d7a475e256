// Turns a player's line into a command.
import ./refusal { Refusal }

// The name of a market or a cook. Other players see it, so it can't hold anything that a terminal
// would act on.
pub type Name = Text where is_name(it)

fn is_name(word: Str) -> Bool {
  1 <= word.size <= 16 and word.bytes.all(byte => byte is 'a'..='z' | '0'..='9')
}

pub type Command = help | join(market: Name, cook: Name) | leave | quit

pub fn parse(line: Str) -> Command fails Refusal {
  lowered = line.lower_ascii()
  match lowered.words().list() {
    ["help"] => :help
    ["join", market, cook] =>
      :join(Name.of(market) else fail Refusal.bad_join, Name.of(cook) else fail Refusal.bad_join)
    ["join", ..] => fail Refusal.bad_join
    ["leave"] => :leave
    ["quit"] => :quit
    else => fail Refusal.not_a_command
  }
}

expect parse("  JOIN Pier Ann ") == :join("pier", "ann")
expect parse("join pier") fails :bad_join
expect parse("join pier a\u{1b}c") fails :bad_join
expect parse("join pier abcdefghijklmnopq") fails :bad_join
expect parse("dance") fails :not_a_command
