// The pages that explain the game to a player.

pub const welcome = """
  Karibu! This is Night Market Grills, on the Zanzibar waterfront.
  Type join MARKET NAME to set up a stall, or help to list the commands.
  """

pub const commands = """
  join MARKET NAME   set up a stall, and open that market if it's new
  leave              give up your stall
  quit               give up your stall and disconnect
  """
