import json
import ./game { Game }
import ./helpers { after_days, at, lineup, settle, take_back, winning_bega }

test "a household waits from the day that it arrives, and can't be housed sooner" {
  expect Game(:bega).after(settle(:yonas, "D7")) fails :not_waiting
  expect after_days(:bega, [], 1).waiting().map(it => it.name) == ["Selam", "Yonas"]
}

test "each morning the turns move on, the news follows, and then those who are alone look again" {
  expect lineup(after_days(:bega, winning_bega(), 3).place)
    == ["Tigist Selam", "Chaltu Dawit Kebede", "Almaz Yonas", "Hirut Bekele"]
}

test "a resident's home isn't yours and nor is the plot that they leave, but a home built there is" {
  expect after_days(:bega, [], each(1, 2)).after(take_back("G8")) fails :not_yours
  game = after_days(:bega, [], 2)
  expect game.place.land.at(at("G8")) == :plot
  expect game.after(settle(:selam, "G8")).after(take_back("G8")) == game
  expect game.after(settle(:tolosa, "G8")) fails :not_waiting
}

test "new hours begin on their day, and belong to their season" {
  expect household_on(:bega, 3, :dawit) == Person.dawit.household()
  expect household_on(:bega, each(4, 7), :dawit)?.free == [:evening]
  expect household_on(:your_own, each(4, Int.max_value()), :dawit) == Person.dawit.household()
}

test "a season's save has to agree with its calendar" {
  (days, from, to) = each(
    (3, `dusk","free":["evening"]`, `dusk","free":["morning","evening"]`),
    (2, `"Almaz"`, `"Tolosa"`),
    (5, `"Lensa"`, `"Abebe"`),
  )
  game = after_days(:bega, winning_bega(), days)
  text = json.encode(game)
  expect json.try_decode<Game>(text) == game
  expect json.try_decode<Game>(text.replace(from, to)) is none
}
