import ./helpers { at }

fn saved() -> Text {
  var progress = Progress {}
  expect progress.keep(Game(:fences), Game(:fences).after(:build(:gate, at("F3"))))
  json.encode(progress)
}

test "a game reads back as it was saved" {
  progress = json.decode<Progress>(saved())
  expect progress.game(:fences) == Game(:fences).after(:build(:gate, at("F3")))
  expect progress.game(:common) == Game(:common) and progress.won == []
}

// This was saved by the first version of the page, which checked less as it loaded.
const first_release: Str = embed "golden/first_release.json"

test "a save from the first release still loads, with nothing lost" {
  progress = json.decode<Progress>(first_release)
  expect json.encode(progress) == first_release.trim()
  expect progress.game(:first_pot).is_won() and progress.game(:whole_sefer).place.day == 2
}

test "a save isn't read if someone's alone though a circle suits them" {
  var progress = Progress {}
  expect progress.keep(Game(:fences), Game(:fences))
  text = json.encode(progress)

  // This opens a gate at F3, between Bekele and Hirut, and leaves them in circles of their own.
  opened = text.replace(`"home","yard","yard","fence","yard"`, `"home","yard","yard","gate","yard"`)
  expect opened != text and json.try_decode<Progress>(text) == progress
  expect json.try_decode<Progress>(opened) is none
}

test "a save that breaks a rule isn't read" {
  (from, to) = each(
    (`"gate"`, `"fence"`),
    (
      `"Hirut","about":"Teaches, and comes home at midday","free":["noon"]`,
      `"Hirut","about":"","free":["evening"]`,
    ),
    (`"day":1`, `"day":2`),
    (`"plot"`, `"home"`),
  )

  expect saved().contains(from)
  expect json.try_decode<Progress>(saved().replace(from, to)) is none
}

test "keeping a game replaces that chapter's, and leaves the others alone" {
  var progress = json.decode<Progress>(first_release)
  unfinished = progress.game(:whole_sefer)
  expect progress.keep(progress.game(:first_pot), Game(:first_pot))
  expect progress.game(:first_pot) == Game(:first_pot) and progress.won == [:first_pot]
  expect progress.game(:whole_sefer) == unfinished and progress.games.size == 2
}
