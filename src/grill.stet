// A cook's grill: where the skewers lie, and how they cook.
import ./food { Fat, Sides, Skewer }
import ./refusal { Refusal }

pub const columns = 3
pub const spot_count = 6
pub const beat_count = 8

// A fatty skewer drips once its two sides add up to this.
pub const melting_point = 6

pub type Spot = Int where 0 <= it < spot_count
pub const spot_names: [Str; spot_count] = ["a1", "a2", "a3", "b1", "b2", "b3"]

// The pairs of spots that are side by side, or one above the other.
pub const neighbors: [(Spot, Spot); 7] = [(0, 1), (1, 2), (3, 4), (4, 5), (0, 3), (1, 4), (2, 5)]

pub type Heat = Int where 1 <= it <= 3
pub type Coals = [Heat; spot_count]

// The number of beats that a skewer spends on its first side.
pub type Flip = Int where 1 <= it < beat_count

pub data Laid { skewer: Skewer, flip: Flip = beat_count / 2 }

// A grill is touched once it has had a put or a flip, even one that left the skewers as they were.
pub type Grill {
  pub readonly coals: Coals,
  pub readonly spots: [Laid?; spot_count],
  pub readonly is_touched: Bool = false,
}

// What lies on the grill, in the order of the spots.
pub spec fn Grill.skewers(self) -> List<Skewer> { @spots.filter_map(laid => laid?.skewer) }

// Lays a share on the first spots, so that there's something to cook even if its cook does nothing.
pub fn Grill.new(coals: Coals, share: [Skewer]) -> Grill {
  require share.size <= spot_count
  claim result.coals == coals and result.skewers() == share

  var spots: [Laid?; spot_count] = [none; spot_count]
  for spot, skewer in share { spots[spot] = Laid { skewer } }
  Grill { coals, spots }
}

// Whether the grill has these skewers and no others, in any order.
pub fn Grill.has_just(self, share: [Skewer]) -> Bool {
  claim result == is_permutation(@skewers(), share)

  lying = @spots.filter_map(laid => laid?.skewer)
  (lying + share).all(
    skewer => lying.count(each => each == skewer) == share.count(each => each == skewer)
  )
}

// Moves a skewer. If the spot is taken, the two skewers change places.
pub fn Grill.put(edit self, number: Int, spot: Spot) fails Refusal {
  // Rearranging never loses, copies or changes a skewer.
  claim is_permutation(@spots, old @spots) and @coals == old @coals
  claim is_permutation(@skewers(), (old self).skewers()) by { same_skewers(@spots, old @spots) }

  // Any skewer that's on the grill can be put on any spot.
  claim succeeds == (old @spots).any(laid => laid?.skewer.number == number)
  claim if succeeds { @spots[spot]?.skewer.number == number } else { self == old self }

  @spots.swap(@spot_of(number), spot)
  @is_touched = true
}

proof fn same_skewers(a: [Laid?], b: [Laid?]) {
  require is_permutation(a, b)
  claim is_permutation(a.filter_map(laid => laid?.skewer), b.filter_map(laid => laid?.skewer))

  prove every skewer in a.filter_map(laid => laid?.skewer) + b.filter_map(laid => laid?.skewer) {
    a.filter_map(laid => laid?.skewer).count_of(skewer)
      == b.filter_map(laid => laid?.skewer).count_of(skewer)
  } by {
    // A skewer's count is a sum over the spots, and a sum doesn't depend on their order.
    times_laid(a, skewer)
    times_laid(b, skewer)
    permutation_sum(a, b, laid => Int(laid?.skewer == skewer))
  }
}

proof fn times_laid(spots: [Laid?], skewer: Skewer) {
  claim spots.filter_map(laid => laid?.skewer).count_of(skewer)
    == spots.sum(laid => Int(laid?.skewer == skewer))
}

pub fn Grill.set_flip(edit self, number: Int, flip: Flip) fails Refusal {
  claim @skewers() == (old self).skewers() and @coals == old @coals
  claim succeeds == (old @spots).any(laid => laid?.skewer.number == number)
  claim if succeeds {
    @spots.any(laid => laid?.skewer.number == number and laid?.flip == flip)
  } else {
    self == old self
  }

  // The other skewers keep their flips.
  claim every spot, laid in old @spots { laid?.skewer.number == number or @spots[spot] == laid }

  spot = @spot_of(number)
  if edit @spots[spot] is some(laid) { laid.flip = flip }
  @is_touched = true
}

fn Grill.spot_of(self, number: Int) -> Spot fails Refusal {
  @spots.find_where(laid => laid?.skewer.number == number) else fail Refusal.not_your_skewer
}

// What came of a skewer. `heats` has the heat that was under it on each beat.
pub data Cooked { skewer: Skewer, spot: Spot, flip: Flip, heats: [Int; beat_count], sides: Sides }

// Cooks the grill from raw to the last beat, and returns its skewers in the order of their spots.
pub fn Grill.cook(self) -> List<Cooked> {
  // Every skewer comes off once, from where it was laid.
  claim result.map(one => one.skewer) == @skewers()
  claim every one in result {
    @spots[one.spot] == Laid { skewer: one.skewer, flip: one.flip }
  }

  // Each side is the total of the heats of its beats, and no beat is cooler than the coals.
  claim every one in result {
    one.sides.first == one.heats[..one.flip].sum()
      and one.sides.second == one.heats[one.flip..].sum()
  }

  claim every one in result {
    every heat in one.heats { heat >= @coals[one.spot] }
  }

  var cooking = Cooking { grill: self }, heats = [[0; beat_count]; spot_count]
  for beat in 0..beat_count {
    invariant every spot in 0..spot_count {
      if @spots[spot] is some(laid) {
        cooking.sides[spot].first == heats[spot][..laid.flip].sum()
          and cooking.sides[spot].second == heats[spot][laid.flip..].sum()
      }
    }

    invariant every spot in 0..spot_count {
      every earlier in 0..beat { heats[spot][earlier] >= @coals[spot] }
    }

    invariant every spot in 0..spot_count {
      every later in beat..beat_count { heats[spot][later] == 0 }
    }

    for spot, heat in cooking.advance(beat) { heats[spot][beat] = heat }
  }

  var cooked = List<Cooked>()
  for spot in 0..spot_count {
    invariant cooked.map(one => one.skewer) == @spots[..spot].filter_map(laid => laid?.skewer)

    Laid { skewer, flip } = @spots[spot] else continue
    cooked.push(Cooked { skewer, spot, flip, heats: heats[spot], sides: cooking.sides[spot] })
  }

  cooked
}

// A grill that's partway through its beats.
type Cooking { grill: Grill, sides: [Sides; spot_count] = [Sides {}; spot_count] }
  // Cooking never goes backward.
  claim every method {
    every spot in 0..spot_count {
      @sides[spot].first >= old @sides[spot].first
        and @sides[spot].second >= old @sides[spot].second
    }
  }

// Cooks for one beat, and returns the heat of each spot.
fn Cooking.advance(edit self, beat: Int) -> [Int; spot_count] {
  // Fat never cools a spot, the side that's down gains the spot's heat, and the other is left
  // alone.
  claim every spot in 0..spot_count { result[spot] >= @grill.coals[spot] }
  claim every spot in 0..spot_count {
    if @grill.spots[spot] is some(laid) {
      @sides[spot].first == old @sides[spot].first + if beat < laid.flip { result[spot] } else { 0 }
        and @sides[spot].second
          == old @sides[spot].second + if beat < laid.flip { 0 } else { result[spot] }
    }
  }

  // Every heat is worked out before anything cooks, so the order of the spots doesn't matter.
  var heats = [0; spot_count], drips: [Fat; spot_count] = [0; spot_count]
  for spot in 0..spot_count {
    heats[spot] = @grill.coals[spot]
    drips[spot] = @drip(spot)
  }

  for (one, other) in neighbors {
    heats[one] += drips[other]
    heats[other] += drips[one]
  }

  for spot in 0..spot_count {
    laid = @grill.spots[spot] else continue
    if beat < laid.flip {
      @sides[spot].first += heats[spot]
    } else {
      @sides[spot].second += heats[spot]
    }
  }

  heats
}

// The extra heat that the skewer on this spot gives to each of its neighbors.
fn Cooking.drip(self, spot: Spot) -> Fat {
  laid = @grill.spots[spot] else return 0
  has_melted = @sides[spot].first + @sides[spot].second >= melting_point
  if has_melted { laid.skewer.food.fat } else { 0 }
}

// A flip doesn't change when fat melts, so each skewer's can be chosen by itself.
pub fn evenly_flipped(start: Grill) -> Grill {
  var grill = copy start
  for cooked in start.cook() {
    grill.set_flip(cooked.skewer.number, even_flip(cooked)) catch _ {
      panic("a cooked skewer is on the grill")
    }
  }

  grill
}

fn even_flip(cooked: Cooked) -> Flip {
  var best: Flip = 1
  for flip in 2..beat_count {
    if unevenness(cooked.heats, flip) < unevenness(cooked.heats, best) { best = flip }
  }

  best
}

fn unevenness(heats: [Int], flip: Flip) -> Int { (heats[..flip].sum() - heats[flip..].sum()).abs() }
