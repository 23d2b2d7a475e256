// Each reason that a command can be refused, and what the player is told.
pub table Refusal | message: Str {
  not_a_command   | "That isn't a command. Type help to list them."
  bad_join        | "Type join MARKET NAME. Each is a word of up to 16 letters and digits."
  not_seated      | "You aren't in a market. Type join MARKET NAME."
  already_seated  | "You're in a market already. Type leave first."
  name_taken      | "A cook in that market has that name."
  market_full     | "That market has five cooks already."
  not_your_skewer | "That skewer isn't on your grill."
}
