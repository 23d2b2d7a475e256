fn tray_of(size: Size) -> List<Skewer> {
  List.filled_by(size, at => Skewer { number: at + 1, food: :naan })
}

test "the last portion may be listed or left as the rest" {
  expect divide(tray_of(5), 3, 0, [[4, 1], [2], [5, 3]]).portions == [[4, 1], [2], [5, 3]]
  expect divide(tray_of(5), 3, 0, [[4, 1], [2]]).portions == [[4, 1], [2], [3, 5]]
  expect divide(tray_of(7), 2, 0, [[7]]).portions == [[7], [1, 2, 3, 4, 5, 6]]
}

test "a bad division is refused, with the reason" {
  tray = tray_of(8)
  expect divide(tray, 2, 0, [[1, 2, 3], [4, 5, 6, 8]]) fails :left_out(7)
  expect divide(tray, 2, 0, [[1, 2, 3, 4], [4, 5, 6, 7, 8]]) fails :used_twice(4)
  expect divide(tray, 2, 0, [[1, 2, 2]]) fails :used_twice(2)
  expect divide(tray, 2, 0, [[1, 2, 9]]) fails :not_on_tray(9)
  expect divide(tray, 2, 0, [[0, 1, 2]]) fails :not_on_tray(0)
  expect divide(tray, 2, 0, [[1, 2], [3, 4], [5, 6, 7, 8]]) fails :wrong_portion_count(2)
  expect divide(tray, 4, 0, [[1, 2], [3, 4]]) fails :wrong_portion_count(4)
  expect divide(tray, 2, 0, [[1]]) fails :wrong_portion_size
  expect divide(tray, 3, 0, [[1, 2, 3, 4], [5, 6, 7, 8]]) fails :wrong_portion_size
}

test "the picks go around from the seat after the divider's" {
  var draft = divide(tray_of(4), 3, 1, [[1], [2, 4]])
  expect draft.pick(1, 0) fails :not_your_pick
  expect draft.pick(2, 3) fails :no_such_portion
  draft.pick(2, 1)
  expect draft.pick(0, 1) fails :portion_taken
  expect draft.free_portions() == [0, 2]
  draft.pick(0, 2)
  expect draft.share(1) is none
  draft.pick(1, 0)
  expect draft.picker() is none
  expect [0, 1, 2].map(cook => (draft.share(cook) else []).map(skewer => skewer.number))
    == [[3], [1], [2, 4]]
}
