test "nobody orders mishkaki at 9-11 when it's the only fat on the tray" {
  var rng = random.new(1)
  for _ in 0..3000 {
    Deal { tray, crowd, .. } = deal(edit rng, 2)
    if tray.count(skewer => skewer.food.fat > 0) > 1 { continue }
    expect not crowd.any(
      customer => customer.wish == :exactly(:mishkaki) and (customer.low, customer.high) == (9, 11)
    )
  }
}
