import ./helpers { at }

fn saved() -> Text {
  var progress = Progress {}
  progress.keep(Game(:fences).after(:build(:gate, at("F3"))))
  json.encode(progress)
}

test "a game reads back as it was saved" {
  progress = json.decode<Progress>(saved())
  expect progress.game(:fences) == Game(:fences).after(:build(:gate, at("F3")))
  expect progress.game(:common) == Game(:common) and progress.won == []
}

test "a save that breaks a rule isn't read" {
  (from, to) = each(
    (`"gate"`, `"fence"`),
    (
      `"Hirut","about":"Teaches, and comes home at midday","free":["noon"]`,
      `"Hirut","about":"","free":["evening"]`,
    ),
    (`"day":1`, `"day":2`),
    (`"plot"`, `"home"`),
  )

  expect saved().contains(from)
  expect json.try_decode<Progress>(saved().replace(from, to)) is none
}
