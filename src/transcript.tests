// Reads the text that a player was sent. All the tests share these, so each form is parsed once.

// The first line that `told` gives for getting a stall back.
pub fn find_resume_line(told: Str) -> Text? {
  (try told.cut_text("connect again and type: ").1).cut('\n').0
}

pub fn resume_line(told: Str) -> Text { find_resume_line(told) else panic("no ticket") }

// The simplest answer to the last prompt in `told`, if it has one.
pub fn answer(told: Str) -> Text? {
  prompt = try told.lines().last_where(line => line.starts_with("> "))
  if prompt.starts_with("> Lay") { return "ready" }
  (try prompt.cut_text(": ").1).cut(',').0
}

// One skewer in a forecast. `label` is its number and its food, with a * for each point of fat.
pub data Row { label: Text, number: Text, food: Text, spot: Text, flip: Int, sides: Text }

// A row is like "2 mishkaki**  a2  3 3 3 | 3 3 3 3 3  9/15  nobody", with a heat for each of 8
// beats.
pub fn forecast_rows(told: Str) -> List<Row> {
  told.lines().filter_map(line => {
    (before, after) = line.cut_text(" | ")
    (start, rest) = (before.words().list(), (try after).words().list())
    [number, food, spot, ..] = start else panic("{line} isn't a row")
    flip = start.size - 3
    Row {
      label: "{number} {food}",
      number,
      food: food.trim_chars("*"),
      spot,
      flip,
      sides: rest[8 - flip],
    }
  })
}

// Each skewer's spot and sides in a forecast, as in "prawns a1 8/12, naan b1 4/4".
pub fn layout(told: Str) -> Text {
  forecast_rows(told).map(row => "{row.food} {row.spot} {row.sides}").join(", ")
}

// What a forecast says that its grill would take, and from whom.
pub fn total(told: Str) -> Text? {
  (try told.cut_text("\nWith no rivals this takes ").1).cut('\n').0
}

pub const serving = "The skewers come off the coals"

// `skewer` is a food and its sides, as in "prawns 11/9".
pub data Served { cook: Text, skewer: Text }

// The skewers that were sold or went to the cats in the first sales that `told` has, sorted.
pub fn served(told: Str) -> List<Served> {
  words = (told.cut_text(serving).1 else "").cut_text("Takings").0.words().list()
  var all = List<Served>()
  for at, word in words {
    cook = word.strip_suffix("'s") else continue
    all.push(Served { cook, skewer: "{words[at + 1]} {words[at + 2]}" })
  }

  all.sorted_by(each => (each.cook[..], each.skewer[..]))
}

// Whether `told` has just the skewers of `forecast` served as this cook's, with those same sides.
pub fn is_served_as(forecast: Str, told: Str, cook: Str) -> Bool {
  shown = forecast_rows(forecast).map(row => "{row.food} {row.sides}")
  sold = served(told).filter(each => each.cook == cook).map(each => each.skewer)
  not shown.is_empty() and sold == shown.sorted()
}

// Whether the scoreboard in `told` gives this cook these takings from the first round.
pub fn takes(told: Str, cook: Str, takings: Str) -> Bool {
  told.lines().any(line => line.words().list().join(" ") == "{cook} {takings} +{takings}")
}

test "a forecast's row is read wherever its bar is" {
  expect forecast_rows("Your grill:\n  2 mishkaki**  a2  3 | 3 3 3 3 3 3 3  3/21  nobody (try 7-9)")
    == [
      Row {
        label: "2 mishkaki**",
        number: "2",
        food: "mishkaki",
        spot: "a2",
        flip: 1,
        sides: "3/21",
      },
    ]
}
