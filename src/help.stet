// The pages that explain the game to a player.

pub const welcome = """
  Karibu! This is Night Market Grills, on the Zanzibar waterfront.
  Type join MARKET NAME to set up a stall, or help to list the commands.
  """

pub const commands = """
  join MARKET NAME   set up a stall, and open that market if it's new
  start              begin the night with the cooks who are here
  start 4            begin with 4 cooks, and have house cooks run the empty stalls
  divide 1 2 / 3 5   split the tray by skewer number; a last portion that's left off gets the rest
  pick A             take a portion
  put 4 b2           move skewer 4 to spot b2, changing places with whatever is there
  flip 4 5           turn skewer 4 over after beat 5
  ready              set your grill
  look               show the round again
  resume ...         get your stall back after you were cut off, with the line that you were given
  leave              give up your stall
  quit               give up your stall and disconnect
  """
