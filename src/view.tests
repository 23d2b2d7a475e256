const names: List<Text> = ["ann", "bo"]

const tray: List<Skewer> = [
  Skewer { number: 1, food: :prawns },
  Skewer { number: 2, food: :mishkaki },
  Skewer { number: 3, food: :naan },
]

const customers: List<Customer> = [
  Customer { name: "Asha", wish: :exactly(:prawns), low: 9, high: 11, price: 10_000 },
  Customer { name: "Tatu", wish: :any_of(:meat), low: 7, high: 9, price: 4000 },
]

test "portions show who has picked them" {
  var drafted = draft.divide(tray, 2, 0, [[1, 2]])
  drafted.pick(1, 1)
  expect portions(drafted, names) == """
    Portions:
      A       1 prawns, 2 mishkaki**
      B (bo)  3 naan
    """
}

test "a forecast shows each beat's heat, and who would buy" {
  var laid = Grill.new([1, 3, 2, 1, 2, 3], tray)
  laid.set_flip(1, 5)
  expect forecast("Your grill", laid, customers) == """
    Your grill:
      a1 ^   [1 prawns     ]  a2 ^^^ [2 mishkaki** ]  a3 ^^  [3 naan       ]
      b1 ^   [             ]  b2 ^^  [             ]  b3 ^^^ [             ]

      skewer        spot  heat by beat       sides  would please
      1 prawns      a1    1 1 3 3 3 | 3 3 3  11/9   Asha
      2 mishkaki**  a2    3 3 3 3 | 3 3 3 3  12/12  nobody (try 7-9)
      3 naan        a3    2 2 4 4 | 4 4 4 4  12/16  nobody (no orders)
    With no rivals this takes 10,000, from Asha.
    """
}

test "a forecast's total counts each skewer and each customer once, from the front of the line" {
  naans = List.filled_by(3, at => Skewer { number: at + 1, food: :naan })
  line = [("Tatu", 3000), ("Imani", 2000)].map(((name, price)) => Customer {
    name,
    wish: :any_of(:bread),
    low: 3,
    high: 5,
    price,
  })

  (heat, count, total) = each(
    (1, 1, "3,000, from Tatu"),
    (1, 2, "5,000, from Tatu, Imani"),
    (1, 3, "5,000, from Tatu, Imani"),
    (2, 3, "nothing"),
  )
  expect forecast("Your grill", Grill.new([heat; 6], naans[..count]), line)
    .ends_with("\nWith no rivals this takes {total}.")
}

test "sales account for every customer and every skewer" {
  offers = [
    Offer { cook: 1, skewer: tray[0], sides: Sides { first: 11, second: 9 } },
    Offer { cook: 0, skewer: tray[1], sides: Sides { first: 8, second: 10 } },
  ]
  expect sales(crowd.serve(customers, offers), names) == """
    The skewers come off the coals:
      Asha  prawns    9-11  10,000  buys bo's prawns 11/9
      Tatu  any meat   7-9   4,000  walks on
    The cats get:
      ann's mishkaki 8/10
    """
}

test "cooks with equal takings share the night" {
  expect result(Game.new(2, 0), names)
    == "== The coals die down, and ann and bo share the night! =="
}

test "the round's page has the crowd, each cook's own coals and the whole tray" (
  seed: Int,
  cooks: draft.CookCount,
) {
  night = Game.new(cooks, seed)
  seated: List<Text> = ["ann", "bo", "cy", "di", "ed"]
  page = round(night, seated).lines().map(line => line.words().list().join(" "))
  crowd_end = 2 + night.deal.crowd.size

  for at, customer in night.deal.crowd {
    expect page[2 + at].starts_with("{customer.name} ")
    expect page[2 + at].ends_with(" {customer.low}-{customer.high} {customer.price.with_commas()}")
  }

  expect page[crowd_end] == "Coals:"
  for cook, bed in night.deal.coals {
    expect page[crowd_end + 1 + cook]
      == "{seated[cook]} a: {bed[0]} {bed[1]} {bed[2]} b: {bed[3]} {bed[4]} {bed[5]}"
  }

  expect page[crowd_end + 1 + cooks] == "The tray:"
  expect page[crowd_end + 2 + cooks..page.size - 1].join(" ").replace("*", "")
    == night.deal.tray.map(skewer => "{skewer.number} {skewer.food.name}").join(" ")
  expect page.last() == "Until the last pick, you can practice with any of these, as in try 1 5 8."
}
