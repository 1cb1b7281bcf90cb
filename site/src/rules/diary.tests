import json
import ./helpers { after_days, build, settle, take_back, winning_bega }

fn entries(game: Game) -> List<Entry> { game.diary?.entries else panic("it isn't a season") }

test "a day is written as it stood, before the next morning's news" {
  expect entries(after_days(:bega, [], 1)) == [
    Entry { hosts: ["Tigist", "Bekele", "Kebede"], alone: ["Almaz", "Tolosa"], waiting: ["Selam"] },
  ]
}

test "with nothing built, Bega has 40 lonely cups" {
  game = after_days(:bega, [], 7)
  expect entries(game).map(entry => entry.lonely_cups()) == [3, 4, 3, 5, 7, 9, 9]
  expect game.diary?.lonely_cups() == 40 and not game.is_won()
  expect game.yet_to_host() == [:almaz, :tolosa, :selam, :yonas, :lensa, :hana, :tesfaye]
}

test "one lonely cup loses a season in which everyone hosted" {
  late =
    winning_bega().map(((day, move)) => (if move == settle(:selam, "D4") { 2 } else { day }, move))
  game = after_days(:bega, late, 7)
  expect game.diary?.lonely_cups() == 1 and game.yet_to_host() == [] and not game.is_won()
}

test "the last day closes the season to moves and to more days" {
  game = after_days(:bega, [(1, build(:gate, "C1"))], 7)
  expect game.is_over() and game.place.day == 7
  expect after_days(:bega, [(1, build(:gate, "C1"))], 9) == game
  expect game.after(
    each(settle(:selam, "D4"), build(:gate, "A1"), take_back("C1"))
  ) fails :season_over
}

test "a save isn't read if its diary is missing, has a day too many or too few, or names a stranger" {
  game = after_days(:bega, [], 1)
  text = json.encode(game)
  entry = `{"hosts":["Tigist","Bekele","Kebede"],"alone":["Almaz","Tolosa"],"waiting":["Selam"]}`
  (from, to) = each(
    (`"diary"`, `"dairy"`),
    (entry, "{entry},{entry}"),
    (entry, ""),
    (`["Selam"]`, `["Salem"]`),
  )
  expect json.try_decode<Game>(text) == game
  expect json.try_decode<Game>(text.replace(from, to)) is none
}
