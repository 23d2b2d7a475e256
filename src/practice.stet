// One cook's practice grills, which last until the round's draft ends.
import ./food { Skewer }
import ./grill { Coals, Grill }
import ./refusal { Refusal }

const max_trials = 20

// A practice grill. `coals_of` is the cook whose coals it has.
pub data Trial { coals_of: Int, grill: Grill }

pub spec fn Trial.is_of(self, cook: Int, share: [Skewer]) -> Bool {
  @coals_of == cook and is_permutation(@grill.skewers(), share)
}

// The one that was tried last comes first.
pub type Practice { pub readonly trials: List<Trial> = [] }
  claim @trials.size <= 20

  // No two have the same skewers on the same cook's coals.
  claim every at, trial in @trials {
    every earlier in @trials[..at] { not earlier.is_of(trial.coals_of, trial.grill.skewers()) }
  }

pub fn Practice.new() -> Practice { Practice {} }

// Brings back the grill that has these skewers on this cook's coals, or else lays a new one.
pub fn Practice.try_out(edit self, coals_of: Int, coals: Coals, share: [Skewer]) {
  claim every kept in old @trials {
    if kept.is_of(coals_of, share) { @trials.first() == kept }
  }

  trial = if @find(coals_of, share) is some(at) {
    @trials.remove(at)
  } else {
    Trial { coals_of, grill: Grill.new(coals, share) }
  }

  @trials.insert(0, trial)
  @trials.truncate(max_trials)
}

pub fn Practice.latest_grill(edit self) -> edit Grill fails Refusal {
  if @trials.is_empty() { fail Refusal.not_grilling }
  @trials[0].grill
}

// The position of the grill that has just these skewers on this cook's coals.
pub fn Practice.find(self, coals_of: Int, share: [Skewer]) -> Int? {
  @trials.find_where(trial => trial.coals_of == coals_of and trial.grill.has_just(share))
}
