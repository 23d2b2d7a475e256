import ./food { Sides }
import ./grill { Cooked, beat_count, spot_count }

test "nobody orders mishkaki at 9-11 when it's the only fat on the tray" {
  var rng = random.new(1)
  for _ in 0..3000 {
    Deal { tray, crowd, .. } = deal(edit rng, 2)
    if tray.count(skewer => skewer.food.fat > 0) > 1 { continue }
    expect not crowd.any(
      customer => customer.wish == :exactly(:mishkaki) and (customer.low, customer.high) == (9, 11)
    )
  }
}

// A flip changes no heat, so one cooking gives the sides for every flip.
fn some_flip_pleases(customer: Customer, cooked: Cooked) -> Bool {
  for flip in 1..beat_count {
    sides = Sides { first: cooked.heats[..flip].sum(), second: cooked.heats[flip..].sum() }
    if customer.accepts(cooked.skewer.food, sides) { return true }
  }

  false
}

// Whether she's pleased by some layout that leaves the first `placed` skewers where they are.
fn some_layout_pleases(customer: Customer, grill: Grill, portion: [Skewer], placed: Int) -> Bool {
  if placed == portion.size {
    return grill.cook().any(one => some_flip_pleases(customer, one))
  }

  for spot in 0..spot_count {
    if grill.spots[spot] is some(laid) and portion[..placed].has(laid.skewer) { continue }
    var moved = copy grill
    moved.put(portion[placed].number, spot)
    if some_layout_pleases(customer, moved, portion, placed + 1) { return true }
  }

  false
}

// Whether a portion of `size` skewers that begins with `chosen` can please her.
fn some_portion_pleases(customer: Customer, dealt: Deal, chosen: [Skewer], size: Int) -> Bool {
  if chosen.size == size {
    return dealt.coals.any(bed => some_layout_pleases(customer, Grill.new(bed, chosen), chosen, 0))
  }

  dealt.tray.any(
    skewer => not chosen.has(skewer)
      and (not chosen.is_empty() or customer.wants(skewer.food))
      and (chosen.size < 2 or chosen[chosen.size - 1].number < skewer.number)
      and some_portion_pleases(customer, dealt, chosen + [skewer], size)
  )
}

// Searches every layout of every portion. It starts at two skewers, since that's the smallest
// portion that two cooks can have.
fn can_be_pleased(customer: Customer, dealt: Deal) -> Bool {
  fattest_first = Deal { ..dealt, tray: dealt.tray.sorted_by(skewer => -skewer.food.fat) }
  [2, 3, 4, 5, 6].any(size => some_portion_pleases(customer, fattest_first, [], size))
}

test "every customer can be pleased by someone, and about one in seven needs a flare-up" {
  set_time_limit(120s)
  cooks: CookCount = each(2..=5)
  var rng = random.new(cooks), flare_ups = 0
  for _ in 0..3000 {
    dealt = deal(edit rng, cooks)
    for customer in dealt.crowd {
      expect can_be_pleased(customer, dealt)
      if [(5, 7), (9, 11), (13, 15)].has((customer.low, customer.high)) { flare_ups += 1 }
    }
  }

  expect 12 <= 100.0 * F64(flare_ups) / F64(3000 * 3 * cooks) <= 17
}

test "one mishkaki can flare up for the others, but not for itself" {
  foods: List<Food> = [:lobster, :octopus, :mishkaki, :chapati, :naan, :naan, :naan, :naan]
  tray = List.filled_by(8, at => Skewer { number: at + 1, food: foods[at] })
  coals: List<Coals> = [[3, 2, 1, 1, 2, 3], [2, 1, 3, 2, 1, 3]]
  for (food, low, is_dealt) in [
    (Food.mishkaki, 9, false),
    (Food.mishkaki, 7, true),
    (Food.lobster, 9, true),
    (Food.octopus, 13, true),
  ] {
    customer = Customer { name: "Asha", wish: :exactly(food), low, high: low + 2, price: 9000 }
    expect can_fill(customer, tray, coals) == is_dealt
  }
}
