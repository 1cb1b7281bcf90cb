import ./cast { Person }
import ./game { Game, Move, Piece }
import ./grid { Spot }
import ./household { Hour, Household }
import ./neighborhood { Neighborhood }
import ./chapters { Chapter }

pub fn free_at(name: Str, hours: [Hour]) -> Household { Household { name, about: "", free: hours } }

// The spot that has a name such as "C4".
pub fn at(name: Str) -> Spot {
  List.filled_by(grid.spot_count, spot => grid.name(spot)).find(name) else panic("no such spot")
}

// The circles, oldest first, each in the order of its turns.
pub fn lineup(place: Neighborhood) -> List<Text> {
  place.circles.map(circle => circle.members.map(member => member.household.name).join(" "))
}

pub fn settle(person: Person, spot: Str) -> Move { :settle(person.household(), at(spot)) }
pub fn build(piece: Piece, spot: Str) -> Move { :build(piece, at(spot)) }
pub fn take_back(spot: Str) -> Move { :take_back(at(spot)) }
pub fn choose_host(spot: Str) -> Move { :choose_host(at(spot)) }

// Homes on these squares win chapter 7, if the cast is housed in its order.
pub const open_plots =
  "C3 D3 E3 G2 G3 G4 H1 I1 J1 I4 J4 K4 A7 A8 C7 C8 E7 E8 G8 G9 I7 I8 M7 M8 M2 N2 N3 N4".split(' ')
    .list()

// Makes each move on its day, and stops when so many days have ended.
pub fn after_days(chapter: Chapter, moves: [(Int, Move)], days: Int) -> Game {
  var game = Game(chapter)
  for today in 1..=days {
    for (day, move) in moves {
      if day == today { game = game.after(move) }
    }

    game.next_day()
  }

  game
}

pub fn winning_bega() -> List<(Int, Move)> {
  [
    (1, build(:gate, "E8")), (1, settle(:selam, "D4")), (2, settle(:yonas, "D7")),
    (3, take_back("E8")), (3, build(:gate, "F3")), (5, settle(:lensa, "M3")),
    (6, settle(:hana, "B4")), (6, settle(:tesfaye, "H4")),
  ]
}

fn winning_belg() -> List<(Int, Move)> {
  [
    (1, build(:tree, "G6")), (2, build(:yard, "L4")), (2, build(:yard, "M7")),
    (2, settle(:nuru, "M8")), (3, settle(:abebe, "J4")), (4, take_back("L4")), (4, take_back("M7")),
    (5, take_back("G6")), (6, settle(:girma, "C3")), (7, build(:yard, "D3")),
    (7, build(:yard, "D4")), (7, build(:tree, "C6")), (9, settle(:mulu, "N9")),
    (9, settle(:hagos, "E6")),
  ]
}

fn winning_kiremt() -> List<(Int, Move)> {
  [
    (1, build(:tree, "F8")), (1, build(:tree, "I6")), (1, build(:yard, "A2")),
    (1, build(:yard, "D4")),
    (2, settle(:yonas, "G8")), (3, settle(:aster, "C1")), (5, settle(:lensa, "G8")),
    (6, take_back("D4")),
    (7, take_back("F8")), (7, take_back("I6")), (7, build(:tree, "C4")),
    (9, build(:gate, "K3")), (9, build(:tree, "F2")), (9, settle(:tesfaye, "N2")),
    (10, build(:yard, "H5")), (10, build(:yard, "I5")), (11, settle(:tigist, "A5")),
    (11, settle(:hagos, "H2")),
  ]
}

pub fn winning(season: Chapter) -> List<(Int, Move)> {
  match season {
    :bega => winning_bega()
    :belg => winning_belg()
    :kiremt => winning_kiremt()
    else => panic("it isn't a season")
  }
}
