import json
import ./chapters { Chapter }
import ./game { Game }
import ./helpers {
  after_days, at, build, choose_host, free_at, lineup, settle, winning, winning_bega,
}

// The turns of the circle that a home is in.
fn turns(game: Game, home: Str) -> Text {
  circle = game.place.circle_of(at(home)) else panic("nobody lives there")
  circle.members.map(member => member.household.name).join(" ")
}

// Who would host again and who'd be passed over, if that's why the choice is refused.
fn clash(game: Game, home: Str) -> Text? {
  _ = game.after(choose_host(home)) catch refusal {
    :out_of_turn(pair) = refusal else return none
    return "{pair.again.household.name} {pair.waiting.household.name}"
  }

  none
}

// The game as a page from before hosts could be chosen would have saved it.
fn as_older_save(game: Game) -> Game {
  var text = json.encode(game)
  for day in 0..12 { text = text.replace(`,"due_since":` + "{day}}", "}") }
  expect not text.contains("due_since")
  json.decode<Game>(text)
}

test "the two change places, and choosing back leaves the game as it was" {
  chosen = Game(:kiremt).after(choose_host("G4"))
  expect lineup(chosen.place) == lineup(Game(:kiremt).place).map(turns => {
    turns.replace("Almaz Tolosa Meron Genet", "Meron Tolosa Almaz Genet")
  })

  expect chosen.after(choose_host("G2")) == Game(:kiremt)
}

test "only a guest can be chosen, and only in a season that isn't over" {
  // These are a host, someone alone and an empty plot.
  expect Game(:bega).after(choose_host(each("A3", "C8", "D4"))) fails :no_guest
  expect Game(:first_pot).after(choose_host("F3")) fails :not_a_season
  expect after_days(:bega, [], 7).after(choose_host(each("G2", "H3"))) fails :season_over
}

test "someone who has hosted can't go ahead of anyone who hasn't since" {
  expect clash(after_days(:bega, [], 1), "A3") == "Tigist Dawit"
  expect clash(after_days(:bega, [], 2), "D2") == "Dawit Tigist"
}

// The morning's turns are Tigist, Hana, Tesfaye and Selam, of whom the first and last have hosted.
fn two_newcomers() -> Game {
  after_days(:bega, winning_bega(), 5).after(settle(:hana, "B4")).after(settle(:tesfaye, "G4"))
}

test "a host who has had a turn can't land ahead of a newcomer, but two choices get round that" {
  game = each(two_newcomers(), as_older_save(two_newcomers()))
  expect clash(game, "B4") == "Tigist Tesfaye" and clash(game, "D4") == "Selam Tigist"
  chosen = game.after(choose_host("G4")).after(choose_host("B4"))
  expect turns(chosen, "A3") == "Hana Tesfaye Tigist Selam" and clash(chosen, "D4") == "Selam Hana"
  expect turns(chosen.after(choose_host("A3")), "A3") == "Tigist Tesfaye Hana Selam"
}

test "a newcomer goes ahead of someone who gave way only if they had hosted before" {
  game = after_days(:bega, winning_bega(), 5).after(settle(:hana, "B4"))
  chosen = each(game, as_older_save(game)).after(choose_host("B4"))
  expect turns(chosen.after(settle(:tesfaye, "G4")), "A3") == "Hana Tesfaye Tigist Selam"
  first_day = Game(:bega).after(choose_host("D2"))
  expect turns(first_day.after(settle(:selam, "D4")), "A3") == "Dawit Tigist Selam"
}

test "a day spent alone was no turn" {
  game = after_days(:bega, [], 1).after(build(:gate, "E8"))
  chosen = each(game, as_older_save(game)).after(choose_host("G8"))
  expect turns(chosen.after(settle(:yonas, "D7")), "C8") == "Tolosa Almaz Yonas"
}

test "a turn in another circle doesn't count in this one" {
  game = after_days(:bega, [(1, build(:gate, "F3"))], 4).after(settle(:lensa, "G4"))
  chosen = game.after(choose_host("G4"))
  expect turns(chosen, "D2") == "Lensa Dawit Kebede Chaltu"
  expect chosen.place.member_at(at("D2"))?.hosted_on == 0
}

test "in an older save, the diary's day is of another circle if a guest has waited longer" {
  var circle = Circle.of_one(free_at("A", [:noon]), 0, 1)
  for spot in 1..=2 { circle.welcome(free_at("B", [:noon]), spot) }
  for day in 2..=3 { circle.pass_the_pot(day) }
  older = json.decode<Circle>(json.encode(circle).replace(`,"due_since":0`, ""))
  expect older.noted_due_hosted_on is none and older.due_hosted_on(each(1, 2)) == 0
}

type Position = Int where 0 <= it < 5
type Step = choose(Position) | join | leave(Position) | sleep

// Whether the pot can go round once from here with nobody hosting again before each of the others
// has. `hosts` has each ended day's host. Whoever was due may have today, even if someone's joined.
fn is_fair_round(turns: [Int], hosts: [Int], due: Int) -> Bool {
  var so_far = List<Int>()
  so_far.extend(hosts)
  for i, host in turns {
    if so_far.find_last_where(it => it == host) is some(last) and not (i == 0 and host == due) {
      if not turns.all(member => so_far[last..].has(member)) { return false }
    }

    so_far.push(host)
  }

  true
}

// A slow model from the ticket's words and the brief's. It keeps a diary of the hosts, and doesn't
// look at the dates that the circle keeps.
test "a choice is a swap, and is refused just when someone would host twice out of turn" (
  steps: List<Step>,
) {
  var circle = Circle.of_one(free_at("", [:noon]), 0, 1)
  var turns: List<Int> = [0], hosts = List<Int>(), due = 0, day = 1, newest = 0
  for step in [Step.join, Step.join] + steps {
    match step {
      :choose(position) if 0 < position < turns.size => {
        var wanted = copy turns, is_made = true
        wanted.swap(0, position)
        circle.give_way(position, 0) catch _ { is_made = false }
        expect is_made == is_fair_round(wanted, hosts, due)
        if is_made { turns = wanted }
      }
      :join if turns.size < 5 and newest < 125 => {
        newest += 1
        circle.welcome(free_at("", [:noon]), newest)
        turns = turns[..1] + (turns[1..] + [newest]).sorted_by(it => hosts.has(it))
      }
      :sleep | :leave(_) => {
        if turns.size > 1 { hosts.push(turns[0]) }
        day += 1
        circle.pass_the_pot(day)
        turns.push(turns.remove(0))
        if step is :leave(position) and position < turns.size and turns.size > 1 {
          circle.see_off(position)
          turns.remove(position)
        }

        due = turns[0]
      }
      else => {}
    }

    expect circle.members.map(member => Int(member.spot)) == turns
    expect is_fair_round(turns, hosts, due)
  }
}

// Who's in each circle and where they live, and its hour, whatever the turns.
fn company(game: Game) -> List<(List<(Text, Int)>, Text)> {
  game.place.circles.map(circle => {
    homes = circle.members.map(member => (member.household.name, Int(member.spot)))
    (homes.sorted(), Text(circle.hour().name))
  })
}

test "whoever is chosen through a season, company and the diary's past stay, and saves read back" (
  picks: List<(Position, Position)>,
) {
  season = each(Chapter.bega, Chapter.belg, Chapter.kiremt)
  var game = Game(season), unchosen = Game(season)
  for today in 1..=season.plan().calendar.size {
    for (day, move) in winning(season) {
      if day == today { (game, unchosen) = (game.after(move), unchosen.after(move)) }
    }

    for (index, position) in picks[min(picks.size, 3 * today - 3)..min(picks.size, 3 * today)] {
      member = game.place.circles.get(index)?.members.get(position) else continue
      chosen = game.after(:choose_host(member.spot)) catch _ { continue }
      expect chosen.diary == game.diary
      for i, circle in game.place.circles { expect i == index or chosen.place.circles[i] == circle }
      game = chosen
    }

    expect company(game) == company(unchosen) and json.decode<Game>(json.encode(game)) == game
    hosts = game.place.circles.map(circle => circle.host().household.name).sorted()
    game.next_day()
    unchosen.next_day()
    expect game.diary?.entries.last()?.hosts.sorted() == hosts
  }
}
