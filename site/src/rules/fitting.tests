import json { Json }
import ./cast { Person }
import ./diary { Diary }
import ./game { Game }
import ./helpers { at, free_at }

data Forgery { chapter: Chapter, place: Neighborhood, diary: Diary? }
Forgery is Json

// A neighborhood keeps its own rules whatever's built on it, so these saves can be wrong only for
// their chapter.
fn loads(chapter: Chapter, place: Neighborhood) -> Bool {
  json.try_decode<Game>(json.encode(Forgery { chapter, place, diary: Game(chapter).diary }))
    is not none
}

fn rebuilt(chapter: Chapter, square: Square, spots: [Str]) -> Neighborhood {
  var place = copy Game(chapter).place
  for spot in spots { place.rebuild(at(spot), square) }
  place
}

fn settled(arrivals: [(Household, Str)]) -> Neighborhood {
  var place = copy Game(:first_pot).place
  for (household, spot) in arrivals { place.welcome(household, at(spot)) }
  place
}

test "each chapter's opening loads as that chapter, and as no other" {
  (chapter, label) = (each(Chapter.all), each(Chapter.all))
  expect loads(label, Game(chapter).place) == (label == chapter)
}

test "a save may have spent the whole supply, and no more" {
  (square, allowed, extra) = each(
    (Square.gate, "A3 B3", "C3"),
    (Square.yard, "B4 C4 B5 C5", "A5"),
    (Square.tree, "A7 A8", "C7"),
  )
  spots = allowed.split(' ').list()
  expect loads(:whole_sefer, rebuilt(:whole_sefer, square, spots))
  expect not loads(:whole_sefer, rebuilt(:whole_sefer, square, spots + [extra]))
}

test "a save can't have land that no move makes" {
  (square, spot) = each(
    (Square.gate, "B1"),
    (Square.yard, "B2"),
    (Square.tree, "A6"),
    (Square.grass, "A1"),
    (Square.bridge, "L1"),
    (Square.fence, "D5"),
  )
  expect not loads(:your_own, rebuilt(:your_own, square, [spot]))
}

test "a save holds only the chapter's newcomers, once each, on plots, with their own hours" {
  selam = Person.selam.household()
  expect loads(:first_pot, settled([(selam, "N3")]))
  expect not loads(:first_pot, settled([(Person.dawit.household(), "N3")]))
  expect not loads(:first_pot, settled([(selam, "N3"), (selam, "L9")]))
  expect not loads(:first_pot, settled([(selam, "N4")]))
  expect not loads(:first_pot, settled([(free_at("Selam", [:evening]), "N3")]))
}

test "a save can't lose a resident, or move one" {
  var place = copy Game(:first_pot).place
  place.move_out(at("L2"), :grass)
  expect not loads(:first_pot, place)
  place.welcome(Person.tigist.household(), at("N3"))
  expect not loads(:first_pot, place)
}

test "a save still loads after the line about a household is reworded" {
  selam = Household { ..Person.selam.household(), about: "Has a new job" }
  expect loads(:first_pot, settled([(selam, "N3")]))
}
