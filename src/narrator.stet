// Puts a night into words: the news that everyone hears, and what one cook is shown.
import ./game { Game, Outcome }
import ./view

pub const how_to_start =
  "Type start when everyone's here, or start 3 to make up 3 with house cooks."

pub fn opening(game: Game, names: [Text]) -> Text {
  "The lamps are lit for {names.join(", ")}.\n\n{view.round(game, names)}"
}

// What everyone hears of a cook's move, given the game as the move left it.
pub fn news(game: Game, names: [Text], cook: Int, outcome: Outcome) -> Text? {
  match outcome {
    :practiced | :rearranged => none
    :divided => "{names[cook]} has divided the tray.\n{drafting(game, names)}"
    :picked => "{names[cook]} picks {picked_letter(game, cook)}. {waiting_for(game, names)}"
    :drafted => "{names[cook]} picks {picked_letter(game, cook)}.\n{drafting(game, names)}"
    :readied => "{names[cook]} is ready. {waiting_for(game, names)}"
    :reopened => "{names[cook]} isn't ready after all. {waiting_for(game, names)}"
    :served => serving(game, names)
  }
}

// The latest sales and the takings, and then the next round or the winner.
pub fn serving(game: Game, names: [Text]) -> Text {
  sales = game.history.last() else panic("the crowd was just served")
  next = if game.stage is :over { view.result(game, names) } else { view.round(game, names) }
  "\n{view.sales(sales, names)}\n{view.takings(game, names)}\n\n{next}"
}

// What a cook is asked for when the game is waiting for them.
pub fn prompt(game: Game, cook: Int) -> Text {
  match game.stage {
    :dividing => "> Divide the tray into {game.cooks} portions, as in: {sample_division(game)}"
    :picking(draft) => {
      choices = draft.free_portions().map(portion => "pick {view.letter(portion)}")
      "> Pick a portion: {choices.join(", ")}"
    }
    :grilling(_, _) => "{own_grill(game, cook)}\n> Lay your grill with put SKEWER SPOT and flip SKEWER BEAT, then type ready."
    :over => panic("a game that's over awaits nobody")
  }
}

pub fn own_grill(game: Game, cook: Int) -> Text {
  stall = game.stall(cook) else panic("the game is at the grills")
  view.forecast("Your grill", stall.grill, game.deal.crowd)
}

pub fn practice_grill(game: Game, names: [Text], cook: Int) -> Text {
  trial = game.trial(cook) else panic("the cook has tried something")
  view.forecast("Practice on {names[trial.coals_of]}'s coals", trial.grill, game.deal.crowd)
}

pub fn practice_list(game: Game, names: [Text], cook: Int) -> Text {
  view.trials(game.practices[cook].trials, game.deal.crowd, names)
}

// Everything that a cook may know of the round so far.
pub fn recap(game: Game, names: [Text], cook: Int) -> Text {
  var parts: List<Text> = [
    view.takings(game, names),
    view.round(game, names),
    drafting(game, names),
  ]
  if game.trial(cook) is not none { parts.push(practice_grill(game, names, cook)) }
  if game.awaits(cook) {
    parts.push(prompt(game, cook))
  } else if game.stall(cook) is not none {
    parts.push(own_grill(game, cook))
  }

  parts.join("\n")
}

fn drafting(game: Game, names: [Text]) -> Text {
  draft = game.draft() else return waiting_for(game, names)
  "{view.portions(draft, names)}\n{waiting_for(game, names)}"
}

fn picked_letter(game: Game, cook: Int) -> Text {
  view.letter(game.draft()?.portion_of(cook) else panic("the cook has just picked"))
}

pub fn waiting_for(game: Game, names: [Text]) -> Text {
  "Waiting for {game.awaited().map(cook => names[cook]).join(", ")}."
}

// Deals the tray around like cards, which is always allowed.
fn sample_division(game: Game) -> Text {
  var portions = List.filled(game.cooks, List<Text>())
  for at, skewer in game.deal.tray { portions[at % game.cooks].push("{skewer.number}") }
  "divide {portions.map(portion => portion.join(" ")).join(" / ")}"
}
