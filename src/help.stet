// The pages that explain the game to a player.

pub const welcome = """
  Karibu! This is Night Market Grills, on the Zanzibar waterfront.
  Type join MARKET NAME to set up a stall, rules to learn the game, or help.
  """

pub const commands = """
  join MARKET NAME   set up a stall, and open that market if it's new
  start              begin the night with the cooks who are here
  start 4            begin with 4 cooks, and have house cooks run the empty stalls
  divide 1 2 / 3 5   split the tray by skewer number; a last portion that's left off gets the rest
  pick A             take a portion
  try 1 5 8          lay those skewers on a practice grill, for put and flip until the last pick
  try B on ann       try a portion; either kind of try can end with on NAME to use that cook's coals
  try                list your practice grills, with what each would take
  put 4 b2           move skewer 4 to spot b2, changing places with whatever is there
  flip 4 5           turn skewer 4 over after beat 5
  ready              set your grill
  unready            reopen your grill as it lies, if the crowd hasn't been served yet
  look               show the round again
  resume ...         get your stall back after you were cut off, with the line that you were given
  rules              explain the game
  leave              give up your stall
  quit               give up your stall and disconnect
  """

pub const rules = """
  Two to five cooks compete for one crowd, and whoever takes the most shillings wins the night.
  Everyone divides equally often, so a night has four to six rounds. In each round:

  DIVIDE  One cook splits the whole tray into a portion for each cook, of one to six skewers.
  PICK    The others each pick a portion, going around from the next seat. The divider picks last.
  TRY     Until the last pick, anyone may try one to six skewers, or a portion, on anyone's coals.
          Practice is secret, and the clock runs on. Put and flip work on the grill you tried last.
          Your latest 20 are kept, and the same skewers on the same coals bring one back. If one has
          just your portion on your own coals, your real grill starts out as that one lies.
  GRILL   Everyone lays their skewers in secret. Each spot's coals have a heat from 1 (^) to 3 (^^^).
          The grills cook for 8 beats. On each beat, the side that's down gains its spot's heat.
          A skewer is turned over once, after beat 4 unless you choose another.
          Each * on a skewer is a point of fat. Once its sides add up to 6 it drips, and on every
          later beat each * adds 1 heat to the spots left, right, above and below it.
  SERVE   Customers buy one skewer each, from the front of the line. One who asks for 7-9 takes
          only a skewer with both sides at 7, 8 or 9. If she has a choice, she takes the one
          nearest the middle of her range. A tie goes to the cook who began the round with lower
          takings, and then to the one who picked later. The cats get whatever isn't sold.

  Coals alone give even sides of 4, 8 or 12. An order that needs a flare-up pays 3,000 more.
  """
