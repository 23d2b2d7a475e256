// Each reason that a command can be refused, and what the player is told.
pub type Refusal =
  // A line that's mistyped
  | not_a_command
  | bad_join
  | bad_resume
  | bad_start
  | bad_divide
  | bad_pick
  | bad_try
  | bad_put
  | bad_flip

  // Taking a seat, or getting it back
  | not_seated
  | already_seated
  | too_many_markets
  | under_way
  | name_taken
  | market_full
  | wrong_ticket
  | too_many_arrivals

  // Starting a night
  | not_started
  | alone
  | too_few_stalls(players: Int)
  | too_many_nights

  // Dividing
  | not_your_tray
  | wrong_portion_count(cooks: Int)
  | not_on_tray(number: Int)
  | left_out(number: Int)
  | used_twice(number: Int)
  | wrong_portion_size

  // Picking
  | not_your_pick
  | no_such_portion
  | portion_taken

  // Practicing
  | draft_over
  | no_such_cook

  // Laying a grill
  | not_grilling
  | not_your_skewer
  | already_ready
  | not_ready
  | too_many_reopenings

pub fn Refusal.message(self) -> Text {
  match self {
    :not_a_command => "That isn't a command. Type help to list them."
    :bad_join => "Type join MARKET NAME. Each is a word of up to 16 letters and digits."
    :bad_resume => "Type resume MARKET TICKET, as you were told when the night began."
    :bad_start => "Type start, or start and a number of cooks from 2 to 5."
    :bad_divide => "Type divide and each portion's skewers by number, as in divide 1 2 5 / 3 4 6."
    :bad_pick => "Type pick and a portion's letter, as in pick A."
    :bad_try => "Type try and some skewers or a portion, as in try 1 5 8 or try B on NAME."
    :bad_put => "Type put, a skewer's number and a spot from a1 to b3, as in put 4 b2."
    :bad_flip => "Type flip, a skewer's number and a beat from 1 to 7, as in flip 4 5."

    :not_seated => "You aren't in a market. Type join MARKET NAME."
    :already_seated => "You're in a market already. Type leave first."
    :too_many_markets => "There's no room for another market. Join one that's open."
    :under_way => "That market's night is under way."
    :name_taken => "A cook in that market has that name."
    :market_full => "That market has five cooks already."
    :wrong_ticket => "No stall has that ticket."
    :too_many_arrivals => "There's been too much coming and going. Try again in a second."

    :not_started => "The night hasn't begun. Type start."
    :alone => "You're the only cook here. Wait for another, or type start 2 to play the house."
    :too_few_stalls(players) => "There are {players} cooks here already."
    :too_many_nights => "A cook is still catching up on the last night. Try again in a moment."

    :not_your_tray => "It isn't your turn to divide."
    :wrong_portion_count(cooks) => "Make {cooks} portions, with a / between them."
    :not_on_tray(number) => "The tray has no skewer {number}."
    :left_out(number) => "Skewer {number} isn't in any portion."
    :used_twice(number) => "Skewer {number} is listed more than once."
    :wrong_portion_size => "A portion has to fit a grill, so it holds one to six skewers."

    :not_your_pick => "It isn't your turn to pick."
    :no_such_portion => "There's no such portion."
    :portion_taken => "That portion is taken."

    :draft_over => "The draft is over, so lay your own grill."
    :no_such_cook => "No cook here has that name."

    :not_grilling => "It isn't time to grill."
    :not_your_skewer => "That skewer isn't on your grill."
    :already_ready => "You've said ready, so your grill is set. Type unready to change it."
    :not_ready => "You haven't said ready."
    :too_many_reopenings => "You've changed your mind too often. Try again in a second."
  }
}
