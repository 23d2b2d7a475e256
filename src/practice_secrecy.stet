// Proves that a cook learns nothing of a rival's practice. Each proof compares two drafts that may
// differ in all practice but the viewer's, and secrecy.stet takes over at the grills. Nothing calls
// this code.
part of market

// Whether two games are in their draft, and the same in all that `viewer` may know.
pub spec fn drafts_look_alike(a: Game, b: Game, viewer: Int) -> Bool {
  a.cooks == b.cooks
    and a.deal == b.deal
    and a.history == b.history
    and a.stage is :dividing | :picking(_)
    and a.stage == b.stage
    and a.practices.get(viewer) == b.practices.get(viewer)
}

pub proof fn the_narrator_tells_no_practice(a: Game, b: Game, viewer: Int, names: [Text]) {
  require drafts_look_alike(a, b, viewer)

  claim narrator.practice_grill(a, names, viewer) == narrator.practice_grill(b, names, viewer)
  claim narrator.practice_list(a, names, viewer) == narrator.practice_list(b, names, viewer)
  claim narrator.prompt(a, viewer) == narrator.prompt(b, viewer)
  claim narrator.recap(a, names, viewer) == narrator.recap(b, names, viewer)

  filter_same(a.all_cooks(), cook => a.awaits(cook), cook => b.awaits(cook))
}

pub proof fn the_news_tells_no_practice(
  a: Game,
  b: Game,
  viewer: Int,
  names: [Text],
  mover: Int,
  outcome: Outcome,
) {
  require drafts_look_alike(a, b, viewer)

  claim narrator.news(a, names, mover, outcome) == narrator.news(b, names, mover, outcome)
}

// The viewer needn't be the cook that the house plays for, whose practice it ignores too.
pub proof fn the_house_drafts_without_practice(a: Game, b: Game, viewer: Int, cook: Int) {
  require drafts_look_alike(a, b, viewer), a.awaits(cook)

  claim house.moves(a, cook) == house.moves(b, cook)
}

// Any move but a rival's practice ends the same way in both games, and leaves them looking alike,
// even if it's the last pick.
pub proof fn a_move_tells_no_practice(a: Game, b: Game, viewer: Int, cook: Int, move: Move) {
  require drafts_look_alike(a, b, viewer), cook == viewer or move is not :put(_, _) | :flip(_, _)

  claim if attempt(a, cook, move) returns first and attempt(b, cook, move) returns second {
    first.refusal == second.refusal
      and first.outcome == second.outcome
      and if first.outcome == :drafted {
        look_alike(first.night, second.night, viewer)
      } else {
        drafts_look_alike(first.night, second.night, viewer)
      }
  } by {
    cases move
  }
}

// So does the viewer's own try, whoever's coals and skewers it has.
pub proof fn a_try_tells_no_practice(
  a: Game,
  b: Game,
  viewer: Int,
  choice: Choice,
  coals_of: Int?,
) {
  require drafts_look_alike(a, b, viewer)

  claim if attempt_to_try(a, viewer, choice, coals_of) returns first
      and attempt_to_try(b, viewer, choice, coals_of) returns second {
    first.refusal == second.refusal and drafts_look_alike(first.night, second.night, viewer)
  }
}

fn attempt_to_try(before: Game, cook: Int, choice: Choice, coals_of: Int?) -> Attempt {
  var night = copy before
  night.try_out(cook, choice, coals_of) catch refusal { return Attempt { night, refusal } }
  Attempt { night }
}
