import ./fixtures { lesson }

// Returns the label and the turn of each of a day's lessons, once they're in order.
fn turns(labels: [Str]) -> Text {
  var day = labels.map(label => Lesson { ..lesson(1, []), label })
  put_in_order(edit day)
  day.map(each => "{each.label}: {each.turn}").join(", ")
}

test "a day's lessons are ordered by their numbers, however those are padded or large" {
  expect turns(["10", "009", "0", "8"]) == "0: 0, 8: 1, 009: 2, 10: 3"
  expect turns(["100000000000000000000", "99999999999999999999", "2"])
    == "2: 0, 99999999999999999999: 1, 100000000000000000000: 2"
}

test "one label that isn't digits alone leaves the whole day with no order" {
  other = each("am", "2a", "+2", "-2", "2.5", "2 1", "1_000", "\u{662}", "\u{ff12}")
  expect turns(["9", "10", other]).count(": 0") == 3
}

test "a number that's written twice leaves the whole day with no order" {
  expect turns(["9", "7", "10", "07"]) == "07: 0, 10: 0, 7: 0, 9: 0"
  expect turns(["1", "0", "00"]) == "0: 0, 00: 0, 1: 0"
}
