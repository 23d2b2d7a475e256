// The customers, and which skewer each of them buys.
import ./food { Doneness, Food, Kind, Sides, Skewer }

pub type Wish = exactly(Food) | any_of(Kind)

// She wants both sides from `low` to `high`, including those, and pays `price` shillings.
pub data Customer { name: Text, wish: Wish, low: Doneness, high: Doneness, price: Size }

// A cooked skewer that's for sale at a cook's stall.
pub data Offer { cook: Int, skewer: Skewer, sides: Sides }

pub fn Customer.wants(self, food: Food) -> Bool {
  match @wish {
    :exactly(wanted) => food == wanted
    :any_of(kind) => food.kind == kind
  }
}

pub fn Customer.accepts(self, food: Food, sides: Sides) -> Bool {
  @wants(food)
    and @low <= min(sides.first, sides.second)
    and max(sides.first, sides.second) <= @high
}

// How far both sides are from the middle of her range, doubled so that it's a whole number.
pub fn Customer.miss(self, sides: Sides) -> Int {
  (2 * sides.first - @low - @high).abs() + (2 * sides.second - @low - @high).abs()
}

// The rule in SPEC.md's words. It's kept apart from `accepts`, which it checks.
spec fn is_as_ordered(customer: Customer, offer: Offer) -> Bool {
  customer.low <= offer.sides.first <= customer.high
    and customer.low <= offer.sides.second <= customer.high
    and (customer.wish == :exactly(offer.skewer.food)
      or customer.wish == :any_of(offer.skewer.food.kind))
}

// One round's sales. `bought` has each customer's purchase, as a position in `offers`.
pub type Sales {
  pub readonly crowd: List<Customer>,
  pub readonly offers: List<Offer>,
  pub readonly bought: List<Int?>,
}
  claim @bought.size == @crowd.size

  // A customer only buys what she ordered, with both sides in her range.
  claim every at, purchase in @bought {
    if purchase is some(offer) {
      0 <= offer < @offers.size and at < @crowd.size and is_as_ordered(@crowd[at], @offers[offer])
    }
  }

  // No skewer is sold twice.
  claim every at in 0..@bought.size {
    every earlier in 0..at { @bought[at] is none or @bought[at] != @bought[earlier] }
  }

  // Nobody goes hungry while a skewer that she ordered goes unsold.
  claim every at, customer in @crowd {
    every position, offer in @offers {
      if at < @bought.size and @bought[at] is none and is_as_ordered(customer, offer) {
        @bought.has(position)
      }
    }
  }

// Serves the crowd in order. When two offers are equally good, the earlier one sells.
pub fn serve(crowd: [Customer], offers: [Offer]) -> Sales {
  claim result.crowd == crowd and result.offers == offers

  var bought = List<Int?>()
  for customer in crowd { bought.push(customer.choose(offers, bought)) }
  Sales { crowd: copy crowd, offers: copy offers, bought }
}

fn Customer.choose(self, offers: [Offer], sold: [Int?]) -> Int? {
  var best: Int? = none
  for position, offer in offers {
    if sold.has(position) or not @accepts(offer.skewer.food, offer.sides) { continue }
    if best is some(rival) and @miss(offers[rival].sides) <= @miss(offer.sides) { continue }
    best = position
  }

  best
}

// What the customer at this place in the line bought.
pub fn Sales.purchase(self, at: Int) -> Offer? { @offers[try @bought[at]] }

pub fn Sales.takings(self, cook: Int) -> Int {
  claim result == @paid(cook)

  var total = 0
  for at, customer in @crowd {
    if @purchase(at)?.cook == cook { total += customer.price }
  }

  total
}

// What the whole crowd paid this cook.
pub spec fn Sales.paid(self, cook: Int) -> Int {
  range_list(0, @crowd.size).sum(at => paid_to(self, cook, at))
}

// What the customer at this place in the line paid this cook.
spec fn paid_to(sales: Sales, cook: Int, at: Int) -> Int {
  customer = sales.crowd.get(at) else return 0
  purchase = sales.bought.get(at) else return 0
  position = purchase else return 0
  if sales.offers.get(position)?.cook == cook { customer.price } else { 0 }
}
