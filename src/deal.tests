import ./grill { Grill, beat_count, spot_count }

test "nobody orders mishkaki at 9-11 when it's the only fat on the tray" {
  var rng = random.new(1)
  for _ in 0..3000 {
    Deal { tray, crowd, .. } = deal(edit rng, 2)
    if tray.count(skewer => skewer.food.fat > 0) > 1 { continue }
    expect not crowd.any(
      customer => customer.wish == :exactly(:mishkaki) and (customer.low, customer.high) == (9, 11)
    )
  }
}

// Whether the first skewer of `portion` pleases her in some layout that leaves the first `placed`
// where they are. No skewer's flip affects another, so only the first one's is varied.
fn some_layout_pleases(customer: Customer, grill: Grill, portion: [Skewer], placed: Int) -> Bool {
  if placed == portion.size {
    var flipped = copy grill
    for flip in 1..beat_count {
      flipped.set_flip(portion[0].number, flip)
      if flipped.cook().any(one => customer.accepts(one.skewer.food, one.sides)) { return true }
    }

    return false
  }

  for spot in 0..spot_count {
    if grill.spots[spot] is some(laid) and portion[..placed].has(laid.skewer) { continue }
    var moved = copy grill
    moved.put(portion[placed].number, spot)
    if some_layout_pleases(customer, moved, portion, placed + 1) { return true }
  }

  false
}

// Whether a portion of `size` skewers that begins with `chosen` can please her.
fn some_portion_pleases(customer: Customer, dealt: Deal, chosen: [Skewer], size: Int) -> Bool {
  if chosen.size == size {
    return dealt.coals.any(bed => some_layout_pleases(customer, Grill.new(bed, chosen), chosen, 0))
  }

  dealt.tray.any(
    skewer => not chosen.has(skewer)
      and (not chosen.is_empty() or customer.wants(skewer.food))
      and (chosen.size < 2 or chosen[chosen.size - 1].number < skewer.number)
      and some_portion_pleases(customer, dealt, chosen + [skewer], size)
  )
}

// Searches every layout of every portion. It starts at two skewers, since that's the smallest
// portion that two cooks can have.
fn can_be_pleased(customer: Customer, dealt: Deal) -> Bool {
  [2, 3, 4, 5, 6].any(size => some_portion_pleases(customer, dealt, [], size))
}

test "every customer can be pleased by someone, and about one in seven needs a flare-up" {
  cooks: CookCount = each(2..=5)
  var rng = random.new(cooks), flare_ups = 0
  for _ in 0..3000 {
    dealt = deal(edit rng, cooks)
    for customer in dealt.crowd {
      expect can_be_pleased(customer, dealt)
      if [(5, 7), (9, 11), (13, 15)].has((customer.low, customer.high)) { flare_ups += 1 }
    }
  }

  expect 12 <= 100.0 * F64(flare_ups) / F64(3000 * 3 * cooks) <= 17
}
