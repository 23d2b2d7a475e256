// The house cook, who plays a seat that no player is at. It never looks at a rival's grill.
import ./crowd { Customer }
import ./deal { Deal }
import ./draft { CookCount, Draft }
import ./food { Skewer }
import ./game { Game, Move, takings_without_rivals }
import ./grill { Grill, evenly_flipped, spot_count }

// The moves that finish this cook's turn.
pub fn moves(game: Game, cook: Int) -> List<Move> {
  require game.awaits(cook)

  // It never rearranges a grill that its cook has begun to lay.
  claim if game.stall(cook)?.grill.is_touched == true { result == [:ready] }

  match game.stage {
    :dividing => [:divide(even_portions(game.deal, game.cooks))]
    :picking(draft) => [:pick(best_portion(game.deal, draft, cook))]
    :grilling(_, stalls) if stalls[cook].grill.is_touched => [:ready]
    :grilling(_, stalls) => moves_to_lay(improved(stalls[cook].grill, game.deal.crowd))
    :over => panic("a game that's over awaits nobody")
  }
}

// The divider gets what nobody else wanted, so it makes the portions as equal in worth as it can.
fn even_portions(deal: Deal, cooks: CookCount) -> List<List<Int>> {
  var portions = List.filled(cooks, List<Skewer>())
  for skewer in deal.tray.sorted_by(each => -worth(each, deal.crowd)) {
    poorest = portions.find_min_by(
      portion => (portion.size == spot_count, portion.sum(each => worth(each, deal.crowd)))
    ) else panic("a game has cooks")
    portions[poorest].push(skewer)
  }

  portions.map(portion => portion.map(skewer => skewer.number).sorted())
}

// The most that anyone in the crowd would pay for it.
fn worth(skewer: Skewer, crowd: [Customer]) -> Int {
  crowd.filter(customer => customer.wants(skewer.food)).map(customer => customer.price).max() else 0
}

fn best_portion(deal: Deal, draft: Draft, cook: Int) -> Int {
  draft.free_portions().max_by(portion => {
    grill = Grill.new(deal.coals[cook], draft.skewers_in(portion))
    takings_without_rivals(improved(grill, deal.crowd), deal.crowd)
  }) else panic("a portion is free until everyone has picked")
}

// Tries each skewer once on each spot, and keeps whatever helps. That often misses the best layout,
// which leaves a careful player room to win.
fn improved(start: Grill, crowd: [Customer]) -> Grill {
  var best = evenly_flipped(start), most = takings_without_rivals(best, crowd)
  for laid in start.spots.filter_map(laid => laid) {
    for spot in 0..spot_count {
      var trial = copy best
      trial.put(laid.skewer.number, spot) catch _ { panic("moving a skewer keeps it on the grill") }
      trial = evenly_flipped(trial)
      takings = takings_without_rivals(trial, crowd)
      if takings > most {
        best = trial
        most = takings
      }
    }
  }

  best
}

// No two skewers have the same spot, so a later move never displaces one that's already been put.
fn moves_to_lay(grill: Grill) -> List<Move> {
  var moves = List<Move>()
  for spot in 0..spot_count {
    laid = grill.spots[spot] else continue
    moves.push(:put(laid.skewer.number, spot))
    moves.push(:flip(laid.skewer.number, laid.flip))
  }

  moves.push(:ready)
  moves
}
