import ./cast { Person }
import ./game { Game, Move, Piece }
import ./grid { Spot }
import ./household { Hour, Household }
import ./neighborhood { Neighborhood }
import ./chapters { Chapter }

pub fn free_at(name: Str, hours: [Hour]) -> Household { Household { name, about: "", free: hours } }

// The spot that has a name such as "C4".
pub fn at(name: Str) -> Spot {
  List.filled_by(grid.spot_count, spot => grid.name(spot)).find(name) else panic("no such spot")
}

// The circles, oldest first, each in the order of its turns.
pub fn lineup(place: Neighborhood) -> List<Text> {
  place.circles.map(circle => circle.members.map(member => member.household.name).join(" "))
}

pub fn settle(person: Person, spot: Str) -> Move { :settle(person.household(), at(spot)) }
pub fn build(piece: Piece, spot: Str) -> Move { :build(piece, at(spot)) }
pub fn take_back(spot: Str) -> Move { :take_back(at(spot)) }

// Makes each move on its day, and stops when so many days have ended.
pub fn after_days(chapter: Chapter, moves: [(Int, Move)], days: Int) -> Game {
  var game = Game(chapter)
  for today in 1..=days {
    for (day, move) in moves {
      if day == today { game = game.after(move) }
    }

    game.next_day()
  }

  game
}

pub fn winning_bega() -> List<(Int, Move)> {
  [
    (1, build(:gate, "E8")), (1, settle(:selam, "D4")), (2, settle(:yonas, "D7")),
    (3, take_back("E8")), (3, build(:gate, "F3")), (5, settle(:lensa, "M3")),
    (6, settle(:hana, "B4")), (6, settle(:tesfaye, "H4")),
  ]
}
