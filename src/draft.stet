// The division of a tray into portions, and the picks that follow. Cooks are numbered from 0 in the
// order of their seats.
import ./food { Skewer }
import ./grill { spot_count }
import ./refusal { Refusal }

pub const min_cooks = 2
pub const max_cooks = 5

pub type CookCount = Int where min_cooks <= it <= max_cooks

pub data Pick { cook: Int, portion: Int }

// A portion is a list of skewers' numbers. `picks` is in the order that they were made.
pub type Draft {
  pub readonly tray: List<Skewer>,
  pub readonly cooks: CookCount,
  pub readonly divider: Int,
  pub readonly portions: List<List<Int>>,
  pub readonly picks: List<Pick> = [],
}
  claim 0 <= @divider < @cooks and @portions.size == @cooks and @picks.size <= @cooks

  // Every skewer on the tray is in exactly one portion, and nothing else is in any.
  claim every number in 1..=@tray.size { appearances(@portions, number) == 1 }
  claim every portion in @portions {
    every number in portion { 1 <= number <= @tray.size }
  }

  // Everyone gets something, and it fits their grill.
  claim every portion in @portions { 1 <= portion.size <= 6 }

  // The divider picks last, and only last.
  claim every turn, pick in @picks { (pick.cook == @divider) == (turn == @cooks - 1) }

  // No cook picks twice, and no portion is picked twice.
  claim every pick in @picks { 0 <= pick.cook < @cooks and 0 <= pick.portion < @cooks }
  claim every turn, pick in @picks {
    every earlier in @picks[..turn] {
      earlier.cook != pick.cook and earlier.portion != pick.portion
    }
  }
  claim every turn, pick in @picks { pick.cook == picker_at(@cooks, @divider, turn) }

// The picks go around the seats, beginning after the divider's.
fn picker_at(cooks: CookCount, divider: Int, turn: Int) -> Int { (divider + 1 + turn) % cooks }

// If `listed` is one portion short, the skewers that it leaves out make up the last one.
pub fn divide(tray: [Skewer], cooks: CookCount, divider: Int, listed: [List<Int>]) -> Draft
    fails Refusal {
  require 0 <= divider < cooks
  claim if succeeds {
    result.tray == tray
      and result.cooks == cooks
      and result.divider == divider
      and listed.is_prefix_of(result.portions)
      and result.picks.is_empty()
  }

  // A whole division that keeps the rules is never refused.
  claim if listed.size == cooks and is_division(listed, tray.size) { succeeds }

  // Nor is the short form, if it names no skewer twice and leaves a rest that fits a grill.
  claim if listed.size == cooks - 1 and is_short_division(listed, tray.size) { succeeds }

  var portions = copy listed
  if listed.size == cooks - 1 { portions.push(unlisted(listed, tray.size)) }

  if portions.size != cooks { fail Refusal.wrong_portion_count(cooks) }
  check_portions(portions, tray.size, must_cover_tray: true)
  Draft { tray: copy tray, cooks, divider, portions }
}

// The skewers with these numbers, if they could be one portion of a division.
pub fn lone_portion(tray: [Skewer], numbers: List<Int>) -> List<Skewer> fails Refusal {
  check_portions([numbers], tray.size, must_cover_tray: false)
  numbers.map(number => tray[number - 1])
}

fn check_portions(portions: [List<Int>], tray_size: Size, must_cover_tray: Bool) fails Refusal {
  for portion in portions {
    for number in portion {
      if not 1 <= number <= tray_size { fail Refusal.not_on_tray(number) }
    }
  }

  for number in 1..tray_size + 1 {
    times = times_listed(portions, number)
    if times == 0 and must_cover_tray { fail Refusal.left_out(number) }
    if times > 1 { fail Refusal.used_twice(number) }
  }

  if not portions.all(portion => 1 <= portion.size <= spot_count) {
    fail Refusal.wrong_portion_size
  }
}

// The numbers on the tray that are in none of the portions.
fn unlisted(listed: [List<Int>], tray_size: Size) -> List<Int> {
  claim result.size == unlisted_count(listed, tray_size)
  claim every number in result { 1 <= number <= tray_size }
  claim every number in 1..=tray_size {
    result.count(each => each == number) == Int(appearances(listed, number) == 0)
  }

  var rest = List<Int>()
  for number in 1..tray_size + 1 {
    invariant every other in 1..=tray_size {
      rest.count(each => each == other) == Int(other < number and appearances(listed, other) == 0)
    }

    if times_listed(listed, number) == 0 { rest.push(number) }
  }

  rest
}

pub spec fn is_division(portions: [List<Int>], tray_size: Int) -> Bool {
  (every portion in portions { 1 <= portion.size <= 6 })
    and (every portion in portions {
      every number in portion { 1 <= number <= tray_size }
    })
    and every number in 1..=tray_size { appearances(portions, number) == 1 }
}

pub spec fn is_short_division(listed: [List<Int>], tray_size: Int) -> Bool {
  (every portion in listed { 1 <= portion.size <= 6 })
    and (every portion in listed {
      every number in portion { 1 <= number <= tray_size }
    })
    and (every number in 1..=tray_size { appearances(listed, number) <= 1 })
    and 1 <= unlisted_count(listed, tray_size) <= 6
}

spec fn unlisted_count(listed: [List<Int>], tray_size: Int) -> Int {
  range_list(1, tray_size + 1).count(number => appearances(listed, number) == 0)
}

// It's kept apart from `times_listed`, which it checks.
spec fn appearances(portions: [List<Int>], number: Int) -> Int {
  portions.sum(portion => portion.count(each => each == number))
}

fn times_listed(portions: [List<Int>], number: Int) -> Int {
  claim result == appearances(portions, number)

  portions.sum(portion => portion.count(each => each == number))
}

// Whose pick it is, or none if everyone has picked.
pub fn Draft.picker(self) -> Int? {
  if @picks.size < @cooks { picker_at(@cooks, @divider, @picks.size) } else { none }
}

// The cook who picked this portion, if anyone has.
pub fn Draft.owner(self, portion: Int) -> Int? {
  @picks.first_where(pick => pick.portion == portion)?.cook
}

pub fn Draft.portion_of(self, cook: Int) -> Int? {
  @picks.first_where(pick => pick.cook == cook)?.portion
}

pub fn Draft.free_portions(self) -> List<Int> {
  List.filled_by(@cooks, portion => portion).filter(portion => @owner(portion) is none)
}

pub fn Draft.pick(edit self, cook: Int, portion: Int) fails Refusal {
  // On your turn you can have any portion that's free, and nobody can pick out of turn.
  claim succeeds
    == (old @picker() == cook
      and 0 <= portion < @cooks
      and not (old @picks).any(earlier => earlier.portion == portion))
  claim @picks == if succeeds { old @picks + [Pick { cook, portion }] } else { old @picks }
  claim identical(self, Draft { ..old self, picks: @picks })

  if @picker() != cook { fail Refusal.not_your_pick }
  if not 0 <= portion < @cooks { fail Refusal.no_such_portion }
  if @owner(portion) is not none { fail Refusal.portion_taken }
  @picks.push(Pick { cook, portion })
}

pub spec fn Draft.skewers_numbered(self, numbers: [Int]) -> List<Skewer> {
  numbers.filter_map(number => @tray.get(number - 1))
}

pub fn Draft.skewers_in(self, portion: Int) -> List<Skewer> {
  claim result == @skewers_numbered(@portions[portion])

  @portions[portion].map(number => @tray[number - 1])
}

// The skewers that a cook has picked, or none if they've yet to pick.
pub fn Draft.share(self, cook: Int) -> List<Skewer>? { @skewers_in(try @portion_of(cook)) }

// With the type's claims, this means that each portion goes to exactly one cook.
pub proof fn nothing_is_left_over(draft: Draft) {
  require draft.picks.size == draft.cooks

  claim every portion in 0..draft.cooks {
    any pick in draft.picks { pick.portion == portion }
  }

  claim every cook in 0..draft.cooks {
    any pick in draft.picks { pick.cook == cook }
  }

  pigeonhole_in_range(draft.picks, pick => pick.portion, 0, draft.cooks)
  pigeonhole_in_range(draft.picks, pick => pick.cook, 0, draft.cooks)
}
