import ./cast { Person }
import ./helpers { after_days, at, choose_host, settle, winning_bega }

fn saved() -> Text {
  var progress = Progress {}
  expect progress.keep(Game(:fences), Game(:fences).after(:build(:gate, at("F3"))))
  json.encode(progress)
}

test "a game reads back as it was saved" {
  progress = json.decode<Progress>(saved())
  expect progress.game(:fences) == Game(:fences).after(:build(:gate, at("F3")))
  expect progress.game(:common) == Game(:common) and progress.won == []
}

// This was saved by the first version of the page, which checked less as it loaded.
const first_release: Str = embed "golden/first_release.json"

test "a save from the first release still loads, with nothing lost" {
  progress = json.decode<Progress>(first_release)
  expect json.encode(progress) == first_release.trim()
  expect progress.game(:first_pot).is_won() and progress.game(:whole_sefer).place.day == 2
}

// This was saved by the last version that had no seasons.
const before_seasons: Str = embed "golden/before_seasons.json"

test "so does a save from before the seasons" {
  progress = json.decode<Progress>(before_seasons)
  expect json.encode(progress) == before_seasons.trim() and progress.won == [:first_pot]
  expect loss(before_seasons, Progress()) is none
}

// This was saved on day 6 of Bega, by the last version in which no host could be chosen.
const before_choices: Str = embed "golden/before_choices.json"

test "and so does one from partway through a season, before hosts could be chosen" {
  progress = json.decode<Progress>(before_choices)
  expect json.encode(progress) == before_choices.trim() and progress.won == [:first_pot]
  expect progress.game(:bega).place.day == 6 and loss(before_choices, Progress()) is none
}

// This was saved on day 6 of Bega, with Hana chosen to host, before Circle's fields were renamed.
const with_choices: Str = embed "golden/with_choices.json"

test "a season in which a host was chosen is saved to the byte as it was, and reads back" {
  game = after_days(:bega, winning_bega(), 5).after(settle(:hana, "B4")).after(choose_host("B4"))
  progress = Progress { last_opened: :bega, games: [game] }
  expect json.encode(progress) == with_choices.trim() and from_text(with_choices) == progress
}

test "a chapter's opening is saved as it always was" {
  expect not json.encode(Game(each(Chapter.all))).contains("due_since")
}

test "a save keeps the order in which people were housed, and has to list just their homes" {
  game = Game(:first_pot).after(:settle(Person.genet.household(), at("D8")))
  text = json.encode(game)
  expect json.decode<Game>(text).place.homes
    == ["C3", "F3", "C5", "L2", "J8", "D8"].map(name => at(name))
  expect json.try_decode<Game>(text.replace(`"homes":[30,`, each(`"homes":[`, `"homes":[0,30,`)))
    is none
}

test "a save isn't read if someone's alone though a circle suits them" {
  var progress = Progress {}
  expect progress.keep(Game(:fences), Game(:fences))
  text = json.encode(progress)

  // This opens a gate at F3, between Bekele and Hirut, and leaves them in circles of their own.
  opened = text.replace(`"home","yard","yard","fence","yard"`, `"home","yard","yard","gate","yard"`)
  expect opened != text and json.try_decode<Progress>(text) == progress
  expect json.try_decode<Progress>(opened) is none
}

test "a save that breaks a rule isn't read" {
  (from, to) = each(
    (`"gate"`, `"fence"`),
    (
      `"Hirut","about":"Teaches, and comes home at midday","free":["noon"]`,
      `"Hirut","about":"","free":["evening"]`,
    ),
    (`"day":1`, `"day":2`),
    (`"plot"`, `"home"`),
  )

  expect saved().contains(from)
  expect json.try_decode<Progress>(saved().replace(from, to)) is none
}

test "keeping a game replaces that chapter's, and leaves the others alone" {
  var progress = json.decode<Progress>(first_release)
  unfinished = progress.game(:whole_sefer)
  expect progress.keep(progress.game(:first_pot), Game(:first_pot))
  expect progress.game(:first_pot) == Game(:first_pot) and progress.won == [:first_pot]
  expect progress.game(:whole_sefer) == unfinished and progress.games.size == 2
}

// Each of these replaces a piece of one game's JSON.
table Damage     | from: Str     | to: Str {
  other_land     | `"tree"`      | `"stream"`
  unknown_square | `"grass"`     | `"marsh"`
  no_such_day    | `"day":2`     | `"day":0`
  missing_field  | `"circles":`  | `"rings":`
  wrong_type     | `"land":`     | `"land":7,"was":`
  later_chapter  | `"chapter":"` | `"chapter":"new_`
}

const second_days: List<Game> = Chapter.all.map(chapter => {
  var game = Game(chapter)
  game.next_day()
  game
})

test "damage to some games costs those chapters, and nothing else" (
  damages: List<(Chapter, Damage)>,
  won: List<Chapter>,
  last_opened: Chapter,
) {
  var games = second_days.map(game => json.encode(game))
  for (chapter, damage) in damages {
    games[Int(chapter)] = games[Int(chapter)].replace(damage.from, damage.to)
  }

  text = json.encode(Progress { last_opened, won })
    .replace(`"games":[]`, `"games":[` + games.join(",") + "]")
  progress = from_text(text) else Progress()
  expect progress.won == won and progress.last_opened == last_opened
  for game in second_days {
    is_damaged = damages.any(((chapter, _)) => chapter == game.chapter)
    expect progress.game(game.chapter) == if is_damaged { Game(game.chapter) } else { game }
  }

  unnamed = Chapter.all.filter(chapter => damages.has((chapter, :later_chapter)))
  named =
    Chapter.all.filter(it => damages.any(((chapter, _)) => chapter == it) and not unnamed.has(it))
  expect loss(text, Progress())
    == if damages.is_empty() {
      none
    } else {
      Loss { is_total: false, chapters: named, has_unnamed: not unnamed.is_empty() }
    }
}

// Whether the loss names just the chapters that have gone, wherever the text still shows them.
fn is_told(text: Str) -> Bool {
  kept = from_text(text) else Progress()
  gone = [Chapter.first_pot, Chapter.whole_sefer].filter(chapter => kept.saved(chapter) is none)
  told = loss(text, Progress()) else return gone.is_empty() and kept.won == [:first_pot]
  shown = gone.filter(chapter => text.contains(`"chapter":` + json.quote(chapter.name)))
  told.chapters == shown and (shown == gone or told.has_unnamed or told.is_total)
}

test "wherever a save is cut short, or has a byte changed or dropped, no chapter goes untold" {
  set_time_limit(120s)

  // This tries every byte near the text's ends and where the games meet, and a sample of the rest.
  second = first_release.find_bytes(`{"chapter":"whole_sefer"`) else panic("no second game")
  for at in 0..first_release.size {
    if min(at, min((at - second).abs(), first_release.size - at)) > 100 and at % 37 != 0 {
      continue
    }

    (head, tail) = (first_release[..at], first_release[at + 1..])
    for text in [Text(head), "{head}{tail}", "{head}x{tail}"] { expect is_told(text) }
  }
}

test "a save that's been laid out by hand is sound, and still names a chapter that's lost" {
  spaced = json.pretty(first_release.trim())
  expect loss(spaced, Progress()) is none
  expect loss(spaced.replace("Hirut", "Hiruth"), Progress())?.chapters == [Chapter.whole_sefer]
}

test "a chapter that this version doesn't have costs nothing else" {
  text = first_release
    .replace(`"last_opened":"whole_sefer"`, `"last_opened":"eighth"`)
    .replace(`"won":[`, `"won":["eighth",`)
  expect from_text(text)
    == Progress { ..json.decode<Progress>(first_release), last_opened: :first_pot }
}
