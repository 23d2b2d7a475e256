// What chance brings to a round: the tray, the crowd and each cook's coals.
import random { Rng }
import ./crowd { Customer, Wish }
import ./draft { CookCount }
import ./food { Food, Kind, Skewer }
import ./grill { Coals, Grill, Heat, evenly_flipped }

// Everyone has the same coals, raked into a different order.
const bed_of_coals: Coals = [1, 1, 2, 2, 3, 3]

const customer_names: List<Text> = [
  "Amina", "Asha", "Bahati", "Chiku", "Dalila", "Fatma", "Greta", "Halima", "Imani", "Jamila",
  "Leila", "Mei", "Mwajuma", "Neema", "Priya", "Rehema", "Salma", "Subira", "Tatu", "Zawadi",
]

// The crowd is in the order that it's served, with those who pay most at the front.
pub data Deal { tray: List<Skewer>, crowd: List<Customer>, coals: List<Coals> }

pub fn deal(edit rng: Rng, cooks: CookCount) -> Deal {
  tray = fill_tray(edit rng, 3 * cooks + 2)
  var coals = List.filled(cooks, bed_of_coals)
  for edit bed in coals { rng.shuffle(edit bed) }

  // Each customer has her eye on a different skewer, but there are two more skewers than customers.
  names = rng.sample(customer_names, 3 * cooks)
  var crowd = List<Customer>()
  for at, skewer in rng.sample(tray, 3 * cooks) {
    // At least half of the orders for any food need no flare-up, so this soon ends.
    var customer = new_customer(edit rng, names[at], skewer.food)
    while not can_fill(customer, tray, coals) {
      customer = new_customer(edit rng, names[at], skewer.food)
    }

    crowd.push(customer)
  }

  crowd.sort_by(customer => -customer.price)
  Deal { tray, crowd, coals }
}

// Every tray has seafood, meat and bread.
fn fill_tray(edit rng: Rng, size: Int) -> List<Skewer> {
  var foods = List<Food>()
  for kind in Kind.all {
    foods.push(one_of(edit rng, Food.all.filter(food => food.kind == kind)))
  }

  while foods.size < size { foods.push(one_of(edit rng, Food.all)) }
  foods.sort_by(food => Int(food))
  List.filled_by(foods.size, at => Skewer { number: at + 1, food: foods[at] })
}

fn one_of(edit rng: Rng, foods: [Food]) -> Food { foods[rng.below(foods.size)] }

fn new_customer(edit rng: Rng, name: Str, food: Food) -> Customer {
  is_flexible = rng.below(3) == 0
  wish: Wish = if is_flexible { :any_of(food.kind) } else { :exactly(food) }
  middle = rng.between(food.rarest, food.darkest)
  leeway = rng.between(1, 2)
  (low, high) = (middle - leeway, middle + leeway)

  var price = if is_flexible { lowest_price(food.kind) } else { food.price }
  if leeway == 1 { price += 1000 }
  if needs_flare_up(low, high) { price += 3000 }
  Customer { name, wish, low, high, price }
}

fn lowest_price(kind: Kind) -> Int {
  Food.all.filter(food => food.kind == kind).map(food => food.price).min()
    else panic("each kind has a food")
}

// Coals alone give two sides that add up to 8, 16 or 24.
fn needs_flare_up(low: Int, high: Int) -> Bool { not [4, 8, 12].any(side => low <= side <= high) }

// Whether some cook could please a customer whose food is on the tray. A flare-up has to come from
// one fatty skewer, so the few orders that would take more are never dealt either.
fn can_fill(customer: Customer, tray: [Skewer], coals: [Coals]) -> Bool {
  if not needs_flare_up(customer.low, customer.high) { return true }

  // Two skewers that are alone on a grill and side by side cook the same on any such pair of heats.
  var heats = List<(Heat, Heat)>()
  for bed in coals {
    for (one, other) in grill.neighbors {
      heats.push_unique((bed[one], bed[other]))
      heats.push_unique((bed[other], bed[one]))
    }
  }

  for wanted in tray.filter(skewer => customer.wants(skewer.food)) {
    for fatty in tray.filter(skewer => skewer.food.fat > 0 and skewer != wanted) {
      for (first, second) in heats {
        pair = Grill.new([first, second, 1, 1, 1, 1], [wanted, fatty])
        if customer.accepts(wanted.food, evenly_flipped(pair).cook()[0].sides) { return true }
      }
    }
  }

  false
}

test "a deal has every kind of food, and a skewer for each customer" (seed: Int, cooks: CookCount) {
  var rng = random.new(seed)
  Deal { tray, crowd, coals } = deal(edit rng, cooks)
  expect tray.map(skewer => skewer.number) == List.filled_by(3 * cooks + 2, at => at + 1)
  expect Kind.all.all(kind => tray.any(skewer => skewer.food.kind == kind))
  expect Set.of(crowd.map(customer => customer.name)).size == 3 * cooks
  expect crowd.all(customer => tray.any(skewer => customer.wants(skewer.food)))
  expect crowd.map(customer => -customer.price).is_sorted()
  expect coals.map(bed => bed.sorted()) == List.filled(cooks, [1, 1, 2, 2, 3, 3])
}

// The prices here come from NOTES.md and the rules page.
test "an order's price follows from its food and its range" (seed: Int, cooks: CookCount) {
  var rng = random.new(seed)
  for Customer { wish, low, high, price, .. } in deal(edit rng, cooks).crowd {
    usual = match wish {
      :exactly(food) => food.price
      :any_of(:seafood) => 5000
      :any_of(:meat) => 4000
      :any_of(:bread) => 2000
    }

    width = high - low + 1
    coals_will_do = low <= 4 <= high or low <= 8 <= high or low <= 12 <= high
    expect width == 3 or width == 5
    expect price
      == usual + (if width == 3 { 1000 } else { 0 }) + if coals_will_do { 0 } else { 3000 }
  }
}

test "each cook's coals are shuffled separately" {
  var rng = random.new(1)
  beds = List.filled_by(20, _ => deal(edit rng, 5).coals).flat_map(coals => coals)

  // There are 90 ways to rake a bed, and 100 fair shuffles find about 60 of them.
  expect Set.of(beds).size > 45
}
