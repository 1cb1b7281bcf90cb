// That the seasons are the puzzles that they're meant to be.
import ./calendar
import ./game { Game, Move }
import ./grid { Spot }
import ./helpers { after_days, at, build, choose_host, settle, take_back, winning }
import ./land { Land }
import ./opening
import ./walks

const seasons = Chapter.all.filter(chapter => chapter.is_season())

test "every season can be won, and isn't won before its last day has ended" {
  season = each(seasons)
  last_day = season.plan().calendar.size
  expect not after_days(season, winning(season), each(1..last_day)).is_won()
  expect after_days(season, winning(season), last_day).is_won()
}

test "a calendar has all three kinds of news, and each is of someone to whom it can happen" {
  plan = each(seasons).plan()
  items = plan.calendar.flat_map(day => day)
  expect items.any(it => it.change == :arrives) and items.any(it => it.change == :moves_away)
  expect items.any(it => it.change is :new_hours(_, _)) and plan.hint is not none
  var come = copy plan.residents, gone = List<Person>()
  for item in items {
    expect come.has(item.person) == (item.change != :arrives) and not gone.has(item.person)
    match item.change {
      :arrives => come.push(item.person)
      :new_hours(free, about) => expect free != item.person.free and about != item.person.about
      :moves_away => gone.push(item.person)
    }
  }
}

// Everyone who shares an hour with this person on this day, wherever they live.
fn possible_company(season: Chapter, day: Int, person: Person) -> List<Person> {
  own = calendar.household_on(season, day, person) else panic("they've moved away")
  (season.plan().residents + calendar.newcomers_by(season, day)).filter(other => {
    household = calendar.household_on(season, day, other) else return false
    other != person and household.free.any(hour => own.free.has(hour))
  })
}

// Whether so many yards or trees, on the grass from `first` on, could bring two homes within an
// easy walk. This tries every way to place them.
fn could_join(land: Land, homes: (Spot, Spot), piece: Square, count: Int, first: Int = 0) -> Bool {
  if walks.are_near(land, homes.0, homes.1) { return true }
  if count == 0 { return false }
  for spot in first..grid.spot_count {
    if land.at(spot) != :grass { continue }
    if could_join(land.with_square(spot, piece), homes, piece, count - 1, first: spot + 1) {
      return true
    }
  }

  false
}

test "Belg can't be won without its tree, or without its yards" {
  // Abebe has had to keep Hirut company since day 5, and Samuel and Chaltu can't be parted.
  expect possible_company(:belg, 5, :hirut) == [:abebe]
  expect possible_company(:belg, 7, :tigist) == [:samuel, :chaltu, :abebe]
  expect Game(:belg).place.circle_of(at("B8"))?.has(at("D8")) == true
  ground = opening.of(:belg).ground
  homes = (at("D2"), at("B8"))
  expect not could_join(ground, homes, :tree, 1) and not could_join(ground, homes, :yard, 2)
  expect could_join(ground.with_square(at("C6"), :tree), homes, :yard, 2)
}

test "in Belg, the home that's cheapest today leaves someone alone later, or holds a yard for good" {
  tree = (1, build(:tree, "G6"))
  abebe = (3, settle(:abebe, "J4"))
  for_free = after_days(:belg, [tree, (2, settle(:nuru, "C3")), abebe], 3)
  expect for_free.diary?.lonely_cups() == 0 and for_free.today().alone == ["Meron"]
  expect possible_company(:belg, 4, :meron) == [:nuru]

  for_one_yard =
    after_days(:belg, [tree, (2, build(:yard, "K3")), (2, settle(:nuru, "K2")), abebe], 4)
  expect for_one_yard.diary?.lonely_cups() == 0
  expect for_one_yard.after(take_back("K3")) fails :would_split(_, _)
}

test "Kiremt can't be won without its trees, or without its yards" {
  set_time_limit(120s)

  // Genet can't leave her circle, which has no time at noon.
  expect possible_company(:kiremt, 1, :bekele) == [:hirut, :genet]
  expect Game(:kiremt).place.circle_of(at("I4"))?.is_free(:noon) == false
  expect possible_company(:kiremt, 1, :dawit) == [:zehara]

  // The only fence is far from both walks, and the first can't stray above row 5 in ten minutes.
  ground = opening.of(:kiremt).ground
  noon = (at("D6"), at("K8"))
  morning = (at("A1"), at("D5"))
  expect not could_join(ground, noon, :yard, 3, first: at("A5"))
  for one in 0..grid.spot_count {
    for other in one..grid.spot_count {
      if ground.at(one) != :grass or ground.at(other) != :grass { continue }
      land = ground.with_square(one, :tree).with_square(other, :tree)
      expect not (walks.are_near(land, noon.0, noon.1)
        and walks.are_near(land, morning.0, morning.1))
    }
  }
}

test "Kiremt needs a plot that someone has left" {
  expect Game(:kiremt).place.land.count(:plot) == 4
  expect after_days(:kiremt, [], 11).waiting().size == 5
}

// The winning moves, but with one newcomer housed elsewhere.
fn kiremt_with(person: Person, plot: Str) -> List<(Int, Move)> {
  winning(:kiremt).map(((day, move)) => {
    is_theirs = move is :settle(household, _) and household.name == person.called
    (day, if is_theirs { settle(person, plot) } else { move })
  })
}

test "in Kiremt, a home that has company at once costs a turn, a circle or a plot later" {
  unhosted = after_days(:kiremt, kiremt_with(:yonas, "H2"), 12)
  expect unhosted.diary?.lonely_cups() == 0 and unhosted.yet_to_host() == [:yonas]
  for (person, plot, days, lonely) in [
    (Person.aster, "H2", 5, "Dawit"),
    (Person.lensa, "N2", 6, "Hirut"),
  ] {
    game = after_days(:kiremt, kiremt_with(person, plot), days)
    expect game.diary?.lonely_cups() == 0 and game.today().alone.has(lonely)
  }
}

test "as its hint says, Kiremt can be won with Yonas in the large circle, if he's chosen in time" {
  moves = kiremt_with(:yonas, "H2") + [(each(2, 3, 4), choose_host("H2"))]
  expect after_days(:kiremt, moves, 12).is_won()
}
