import ./cast { Person }
import ./helpers { at, build, open_plots, settle }
import ./obstacles { obstacle }

fn played(chapter: Chapter, moves: [Move]) -> Game {
  var game = Game(chapter)
  for move in moves { game = game.after(move) }
  game
}

fn alone(game: Game) -> List<Text> {
  game.place.drinking_alone().map(member => member.household.name)
}

fn solution(chapter: Chapter) -> List<Move> {
  match chapter {
    :first_pot => [settle(:selam, "N3"), settle(:chaltu, "L9"), settle(:genet, "D8")]
    :fences => [build(:gate, "F3"), build(:gate, "D6"), settle(:lensa, "F8"), settle(:mulu, "K3")]
    :common => [build(:yard, "F4"), build(:yard, "G4"), build(:yard, "H4"), settle(:jemal, "I3")]
    :jacarandas => [
      build(:tree, "E4"), build(:tree, "H4"), build(:tree, "J4"), settle(:chaltu, "B8"),
      settle(:dawit, "F6"),
    ]
    :smallest => [
      settle(:dawit, "D3"), settle(:selam, "D5"), settle(:lensa, "D7"), settle(:nuru, "M9"),
    ]
    :whole_sefer => [
      settle(:lensa, "A4"), build(:gate, "D2"), build(:yard, "K2"), build(:yard, "G3"),
      build(:yard, "B6"), settle(:hana, "J2"), settle(:genet, "L9"), settle(:selam, "E1"),
      settle(:mulu, "D9"), build(:tree, "K1"), settle(:zehara, "G6"), build(:gate, "K4"),
      build(:tree, "H3"),
    ]
    // The cast is listed by hours, so those who are next to each other in it have one in common.
    :your_own => List.filled_by(Person.all.size, i => settle(Person.all[i], open_plots[i]))
    else => panic("the seasons are played in chapters.tests")
  }
}

test "every chapter before the seasons can be won, and isn't won before the last move" {
  chapter = each(Chapter.all.filter(it => not it.is_season()))
  moves = solution(chapter)
  expect not played(chapter, moves[..moves.size - 1]).is_won()
  expect played(chapter, moves).is_won()
}

test "a chapter begins on day 1, with its residents at home and nothing spent" {
  chapter = each(Chapter.all)
  (game, plan) = (Game(chapter), chapter.plan())
  expect game.place.day == 1 and game.place.members().size == plan.residents.size
  arrivals = (plan.calendar.first() else []).map(item => item.person)
  expect game.waiting() == (plan.newcomers + arrivals).map(person => person.household())
  expect Piece.all.map(piece => game.left(piece)) == [plan.gates, plan.yards, plan.trees]
  for spot, symbol in plan.drawing.replace("\n", "").bytes {
    if symbol is 'A'..='Z' {
      expect game.place.member_at(spot)?.household == plan.residents[Int(symbol) - 65].household()
    } else {
      expect game.place.land.at(spot).symbol == Char(symbol)
    }
  }
}

test "every drawing fills the map" {
  expect each(Chapter.all).plan().drawing.lines().map(line => line.size) == List.filled(9, 14)
}

test "housing everyone doesn't win while someone drinks alone" {
  game = played(:smallest, [
    settle(:lensa, "D7"), settle(:selam, "D5"), settle(:dawit, "D3"), settle(:nuru, "M9"),
  ])
  expect game.waiting().is_empty() and alone(game) == ["Kebede"] and not game.is_won()
}

test "Samuel arrived after Selam, so he's the one who joins Kedir" {
  before = played(:your_own, [
    build(:gate, "C2"), settle(:dawit, "H4"), settle(:emebet, "D4"), settle(:kedir, "G2"),
    build(:gate, "F5"), settle(:tigist, "E4"), build(:gate, "F4"), build(:gate, "E2"),
    settle(:rahel, "H5"), settle(:selam, "C1"), settle(:samuel, "D3"),
  ])
  expect alone(before) == ["Kedir", "Selam", "Samuel"]
  expect alone(before.after(build(:gate, "F2"))) == ["Selam"]
}

test "each thing is built only on its own ground" {
  expect Game(:whole_sefer).after(build(:gate, "E2")) fails :wrong_ground(:gate)
  expect Game(:whole_sefer).after(build(:yard, "E1")) fails :wrong_ground(:yard)
  expect Game(:whole_sefer).after(build(:tree, "A1")) fails :wrong_ground(:tree)
  expect Game(:whole_sefer).after(settle(:selam, "E2")) fails :no_plot
  expect Game(:your_own).after(settle(:selam, "A6")) fails :no_plot
}

test "a newcomer moves in only once" {
  expect played(:first_pot, [settle(:selam, "N3"), settle(:selam, "L9")]) fails :not_waiting
}

test "supplies run out, and what's taken back can be used again" {
  game = played(:fences, [build(:gate, "C2"), build(:gate, "D2")])
  expect game.after(build(:gate, "E2")) fails :none_left(:gate)
  undone = game.after(:take_back(at("C2")))
  expect undone.left(:gate) == 1 and undone.place.land.at(at("C2")) == :fence
}

test "what was there at the start can't be taken back" {
  expect Game(:fences).after(:take_back(at(each("H6", "A1", "C3", "D3", "B1")))) fails :not_yours
}

test "a newcomer can be taken back only while they drink alone" {
  game = played(:first_pot, [settle(:selam, "N3"), settle(:genet, "L9")])
  expect game.after(:take_back(at("N3"))) fails :has_company(_)
  undone = game.after(:take_back(at("L9")))
  expect undone.waiting().map(household => household.name) == ["Chaltu", "Genet"]
  expect undone.is_plot(at("L9"))
}

test "a tree that a circle depends on can't be taken back" {
  game = played(:jacarandas, solution(:jacarandas))
  expect game.after(:take_back(at("H4"))) fails :would_split(_, _)
}

test "a home or a tree that would split a circle is refused, with the two whom it would part" {
  game = played(:your_own, [settle(:tigist, "B1"), settle(:dawit, "F1")])
  expect game.after(each(settle(:almaz, "D1"), build(:tree, "D1"))) fails :would_split(
    Member { spot: 1, .. },
    Member { spot: 5, .. },
  )
}

test "the game isn't stuck while there's a piece left" {
  game = played(:fences, [settle(:lensa, "F8"), settle(:mulu, "K3"), build(:gate, "C2")])
  expect not game.is_stuck() and game.after(build(:gate, "D2")).is_stuck()
}

type Attempt = house | add(Piece) | remove

// Few squares suit any one move, so each attempt goes on along the map until it's allowed.
fn attempted(game: Game, attempt: Attempt, from: Spot) -> Game {
  for spot in from..grid.spot_count {
    move: Move = match attempt {
      :house => :settle(game.waiting().first() else break, spot)
      :add(piece) => :build(piece, spot)
      :remove => :take_back(spot)
    }

    return game.after(move) catch _ { continue }
  }

  game
}

test "in any game, nothing is overspent and the reasons given are true" (
  attempts: List<(Attempt, Spot)>,
) {
  var game = Game(:whole_sefer)
  for (attempt, spot) in attempts[..min(attempts.size, 16)] {
    game = attempted(game, attempt, spot)
  }

  expect Piece.all.all(piece => game.left(piece) is some(0..=4))
  expect json.decode<Game>(json.encode(game)) == game
  expect game.waiting().size + game.place.members().size == 14
  for member in game.place.drinking_alone() {
    if obstacle(game.place, member) is :too_far(other, minutes) {
      expect minutes > 10 and other.household.free.any(hour => member.household.free.has(hour))
    }
  }
}

test "in any season, each day is saved and read back, and its entry has everyone once" (
  attempts: List<(Attempt, Spot)>,
) {
  var game = Game(each(Chapter.bega, Chapter.belg, Chapter.kiremt))
  for day in 1..=game.chapter.plan().calendar.size {
    for (attempt, spot) in attempts[min(attempts.size, 3 * day - 3)..min(attempts.size, 3 * day)] {
      game = attempted(game, attempt, spot)
    }

    before = copy game
    game.next_day()
    expect json.decode<Game>(json.encode(game)) == game
    entry = game.diary?.entries.last() else panic("the day wasn't written")
    guests = before.place.circles.flat_map(circle => circle.guests().map(it => it.household.name))
    names = entry.hosts + guests + entry.alone + entry.waiting
    items = game.chapter.plan().calendar[..day].flat_map(it => it)
    expect Set.of(names).size == names.size
    expect names.size
      == game.chapter.plan().residents.size
        + items.count(it => it.change == :arrives)
        - items.count(it => it.change == :moves_away)
  }
}
