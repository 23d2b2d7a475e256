// Draws the game as plain text. `names` has the cooks' names in the order of their seats. No result
// ends in a newline.
import unicode { Align }
import ./crowd { Customer, Offer, Sales }
import ./draft { Draft }
import ./food { Sides, Skewer }
import ./game { Game }
import ./grill { Cooked, Grill, columns, spot_names }
import ./practice { Trial }

pub fn round(game: Game, names: [Text]) -> Text {
  coals = game.all_cooks().map(cook => coals_row(names[cook], game.deal.coals[cook]))
  [
    "== Round {game.history.size + 1} of {game.round_count()}: {names[game.divider()]} divides ==",
    "The crowd, front to back:",
    indented(game.deal.crowd.map(order_row), [:left, :left, :right, :right]),
    "Coals:",
    indented(coals),
    "The tray:",
    indented(game.deal.tray.chunks(4).map(row => row.map(label))),
    "Until the last pick, you can practice with any of these, as in try 1 5 8.",
  ].join("\n")
}

pub fn portions(draft: Draft, names: [Text]) -> Text {
  rows = List.filled_by(draft.cooks, portion => {
    owner = if draft.owner(portion) is some(cook) { " ({names[cook]})" } else { "" }
    cells(["{letter(portion)}{owner}", draft.skewers_in(portion).map(label).join(", ")])
  })

  "Portions:\n{indented(rows)}"
}

pub fn letter(portion: Int) -> Text { "{Char(u8('A' + portion))}" }

// The grill from above, how each skewer would come out if it were cooked as it lies, and what they
// would take together.
pub fn forecast(title: Str, grill: Grill, crowd: [Customer]) -> Text {
  picture = List.filled_by(2, row => List.filled_by(columns, column => {
    spot = row * columns + column
    lying = if grill.spots[spot] is some(laid) { label(laid.skewer) } else { "" }
    "{spot_names[spot]} {"^".repeat(grill.coals[spot]).pad_end(3)} [{lying.pad_end(13)}]"
  }))

  heading = cells(["skewer", "spot", "heat by beat", "sides", "would please"])
  rows = indented([heading] + forecast_rows(grill, crowd))
  "{title}:\n{indented(picture)}\n\n{rows}\n{total_line(grill, crowd)}"
}

fn total_line(grill: Grill, crowd: [Customer]) -> Text {
  alone = game.sales_without_rivals(grill, crowd)
  var buyers = List<Text>()
  for at, customer in crowd {
    if alone.bought[at] is not none { buyers.push(customer.name) }
  }

  if buyers.is_empty() { return "With no rivals this takes nothing." }
  "With no rivals this takes {alone.takings(0).with_commas()}, from {buyers.join(", ")}."
}

fn forecast_rows(grill: Grill, crowd: [Customer]) -> List<List<Text>> {
  // Each skewer has one row, with the sides that `Game.play` will offer to the crowd.
  claim result.size == grill.cook().size
  claim every cooked in grill.cook() {
    any row in result {
      row is [name, _, _, sides, _]
        and name == label(cooked.skewer)
        and sides == "{cooked.sides.first}/{cooked.sides.second}"
    }
  }

  grill.cook().sorted_by(each => each.skewer.number).map(cooked => cells([
    label(cooked.skewer),
    spot_names[cooked.spot],
    heat_line(cooked),
    sides_text(cooked.sides),
    takers(cooked, crowd),
  ]))
}

pub fn trials(tried: [Trial], crowd: [Customer], names: [Text]) -> Text {
  if tried.is_empty() { return "You haven't tried anything this round." }
  rows = tried.map(trial => {
    skewers = trial.grill.spots.filter_map(laid => laid?.skewer).sorted_by(each => each.number)
    cells([
      skewers.map(label).join(", "),
      "on {names[trial.coals_of]}'s coals",
      game.takings_without_rivals(trial.grill, crowd).with_commas(),
    ])
  })

  "Your practice grills, latest first:\n{indented(rows, [:left, :left, :right])}"
}

pub fn sales(sales: Sales, names: [Text]) -> Text {
  rows = List.filled_by(
    sales.crowd.size,
    at => order_row(sales.crowd[at]) + [
      if sales.purchase(at) is some(offer) {
        "buys {offer_text(offer, names)}"
      } else {
        "walks on"
      },
    ],
  )

  var leftovers = List<Text>()
  for position, offer in sales.offers {
    if not sales.bought.has(position) { leftovers.push(offer_text(offer, names)) }
  }

  [
    "The skewers come off the coals:",
    indented(rows, [:left, :left, :right, :right]),
    "The cats get:",
    indented(leftovers.chunks(3).map(row => copy row)),
  ].join("\n")
}

// Lists the cooks from first to last, with what each took in the latest round.
pub fn takings(game: Game, names: [Text]) -> Text {
  rows = game.all_cooks().sorted_by(cook => -game.takings(cook)).map(cook => {
    latest = if game.history.last() is some(last) {
      "+{last.takings(cook).with_commas()}"
    } else {
      ""
    }

    cells([names[cook], game.takings(cook).with_commas(), latest])
  })

  "Takings, in shillings:\n{indented(rows, [:left, :right, :right])}"
}

pub fn result(game: Game, names: [Text]) -> Text {
  winners = game.leaders().map(cook => names[cook])
  verb = if winners.size == 1 { "wins" } else { "share" }
  "== The coals die down, and {winners.join(" and ")} {verb} the night! =="
}

fn order_row(customer: Customer) -> List<Text> {
  wish = match customer.wish {
    :exactly(food) => "{food.name}"
    :any_of(kind) => "any {kind.name}"
  }

  [customer.name, wish, range_text(customer), customer.price.with_commas()]
}

fn coals_row(name: Str, coals: [grill.Heat]) -> List<Text> {
  heats = coals.map(heat => "{heat}")
  [name, "a: {heats[..columns].join(" ")}", "b: {heats[columns..].join(" ")}"]
}

// Each * is a point of fat.
fn label(skewer: Skewer) -> Text {
  "{skewer.number} {skewer.food.name}{"*".repeat(skewer.food.fat)}"
}

// The bar marks the flip.
fn heat_line(cooked: Cooked) -> Text {
  heats = cooked.heats.map(heat => "{heat}")
  "{heats[..cooked.flip].join(" ")} | {heats[cooked.flip..].join(" ")}"
}

// If nobody would take it, this gives the ranges to aim for.
fn takers(cooked: Cooked, crowd: [Customer]) -> Text {
  pleased = crowd.filter(customer => customer.accepts(cooked.skewer.food, cooked.sides))
  if not pleased.is_empty() { return pleased.map(customer => customer.name).join(", ") }

  var ranges = List<Text>()
  for customer in crowd.sorted_by(each => (each.low, each.high)) {
    if customer.wants(cooked.skewer.food) { ranges.push_unique(range_text(customer)) }
  }

  if ranges.is_empty() { "nobody (no orders)" } else { "nobody (try {ranges.join(", ")})" }
}

fn offer_text(offer: Offer, names: [Text]) -> Text {
  "{names[offer.cook]}'s {offer.skewer.food.name} {sides_text(offer.sides)}"
}

fn range_text(customer: Customer) -> Text { "{customer.low}-{customer.high}" }

fn sides_text(sides: Sides) -> Text { "{sides.first}/{sides.second}" }

fn cells(take row: List<Text>) -> List<Text> { row }

pub fn indented(rows: [List<Text>], alignments: [Align] = []) -> Text {
  unicode.format_table(rows, alignments).lines().map(line => "  {line}").join("\n")
}
