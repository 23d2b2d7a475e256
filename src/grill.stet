// A cook's grill: where the skewers lie, and how they cook.
import ./food { Fat, Sides, Skewer }
import ./refusal { Refusal }

pub const columns = 3
pub const spot_count = 6
pub const beat_count = 8

// A fatty skewer drips once its two sides add up to this.
pub const melting_point = 6

pub type Spot = Int where 0 <= it < spot_count
pub const spot_names: [Str; spot_count] = ["a1", "a2", "a3", "b1", "b2", "b3"]

pub type Heat = Int where 1 <= it <= 3
pub type Coals = [Heat; spot_count]

// The number of beats that a skewer spends on its first side.
pub type Flip = Int where 1 <= it < beat_count

pub data Laid { skewer: Skewer, flip: Flip = beat_count / 2 }

pub type Grill { pub readonly coals: Coals, pub readonly spots: [Laid?; spot_count] }

// Lays a share on the first spots, so that there's something to cook even if its cook does nothing.
pub fn Grill.new(coals: Coals, share: [Skewer]) -> Grill {
  require share.size <= spot_count

  var spots: [Laid?; spot_count] = [none; spot_count]
  for spot, skewer in share { spots[spot] = Laid { skewer } }
  Grill { coals, spots }
}

// Moves a skewer. If the spot is taken, the two skewers change places.
pub fn Grill.put(edit self, number: Int, spot: Spot) fails Refusal {
  // Rearranging never loses, copies or changes a skewer.
  claim is_permutation(@spots, old @spots) and @coals == old @coals

  @spots.swap(@spot_of(number), spot)
}

pub fn Grill.set_flip(edit self, number: Int, flip: Flip) fails Refusal {
  spot = @spot_of(number)
  if edit @spots[spot] is some(laid) { laid.flip = flip }
}

fn Grill.spot_of(self, number: Int) -> Spot fails Refusal {
  @spots.find_where(laid => laid?.skewer.number == number) else fail Refusal.not_your_skewer
}

// What came of a skewer. `heats` has the heat that was under it on each beat.
pub data Cooked { skewer: Skewer, spot: Spot, flip: Flip, heats: [Int; beat_count], sides: Sides }

// Cooks the grill from raw to the last beat, and returns its skewers in the order of their spots.
pub fn Grill.cook(self) -> List<Cooked> {
  // Each side comes off at least as done as the coals alone would make it.
  claim every one in result {
    one.sides.first >= one.flip * @coals[one.spot]
      and one.sides.second >= (beat_count - one.flip) * @coals[one.spot]
  }

  var cooking = Cooking { grill: self }, heats = [[0; beat_count]; spot_count]
  for beat in 0..beat_count {
    invariant every spot in 0..spot_count {
      if @spots[spot] is some(laid) {
        cooking.sides[spot].first >= min(beat, laid.flip) * @coals[spot]
          and cooking.sides[spot].second >= max(beat - laid.flip, 0) * @coals[spot]
      }
    }

    for spot, heat in cooking.advance(beat) { heats[spot][beat] = heat }
  }

  var cooked = List<Cooked>()
  for spot in 0..spot_count {
    Laid { skewer, flip } = @spots[spot] else continue
    cooked.push(Cooked { skewer, spot, flip, heats: heats[spot], sides: cooking.sides[spot] })
  }

  cooked
}

// A grill that's partway through its beats.
type Cooking { grill: Grill, sides: [Sides; spot_count] = [Sides {}; spot_count] }
  // Cooking never goes backward.
  claim every method {
    every spot in 0..spot_count {
      @sides[spot].first >= old @sides[spot].first
        and @sides[spot].second >= old @sides[spot].second
    }
  }

// Cooks for one beat, and returns the heat of each spot.
fn Cooking.advance(edit self, beat: Int) -> [Int; spot_count] {
  // Fat never cools a spot, the side that's down gains the spot's heat, and the other is left
  // alone.
  claim every spot in 0..spot_count { result[spot] >= @grill.coals[spot] }
  claim every spot in 0..spot_count {
    if @grill.spots[spot] is some(laid) {
      @sides[spot].first == old @sides[spot].first + if beat < laid.flip { result[spot] } else { 0 }
        and @sides[spot].second
          == old @sides[spot].second + if beat < laid.flip { 0 } else { result[spot] }
    }
  }

  // Every heat is worked out before anything cooks, so the order of the spots doesn't matter.
  var heats = [0; spot_count]
  for spot in 0..spot_count { heats[spot] = @grill.coals[spot] + @flare_up(spot) }

  for spot in 0..spot_count {
    laid = @grill.spots[spot] else continue
    if beat < laid.flip {
      @sides[spot].first += heats[spot]
    } else {
      @sides[spot].second += heats[spot]
    }
  }

  heats
}

// The extra heat that a spot gets from the skewers to its left and right, and in the other row.
fn Cooking.flare_up(self, spot: Spot) -> Int {
  column = spot % columns
  left = if column > 0 { @drip(spot - 1) } else { 0 }
  right = if column < columns - 1 { @drip(spot + 1) } else { 0 }
  left + right + @drip((spot + columns) % spot_count)
}

fn Cooking.drip(self, spot: Spot) -> Fat {
  laid = @grill.spots[spot] else return 0
  has_melted = @sides[spot].first + @sides[spot].second >= melting_point
  if has_melted { laid.skewer.food.fat } else { 0 }
}
