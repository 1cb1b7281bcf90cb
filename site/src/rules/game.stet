// One chapter in play: what the player may do, and what they have left to do it with.
import json { Json }
import ./calendar { household_on, newcomers_by }
import ./cast { Person }
import ./chapters { Chapter }
import ./circle { Member, OutOfTurn }
import ./diary { Diary, Entry, fits, names_no_stranger, true_entry_names_no_stranger }
import ./fitting
import ./grid { Spot }
import ./hearing
import ./household { Household }
import ./land { Land, Square }
import ./moves { is_left, is_made, is_reason }
import ./neighborhood { Neighborhood, WouldSplit }
import ./news { News }
import ./opening
import ./seating

pub table Piece | square: Square | goes_on: Square {
  gate          | :gate          | :fence
  yard          | :yard          | :grass
  tree          | :tree          | :grass
}

// How many of a piece a chapter begins with, or none if there's no limit.
pub fn Piece.supply(self, chapter: Chapter) -> Size? {
  match self {
    :gate => chapter.plan().gates
    :yard => chapter.plan().yards
    :tree => chapter.plan().trees
  }
}

// How many of a piece are still to place on this land, or none if there's no limit.
pub fn Piece.left(self, chapter: Chapter, land: Land) -> Int? {
  supply = try @supply(chapter)
  supply + opening.of(chapter).ground.count(@square) - land.count(@square)
}

pub type Move = settle(Household, Spot) | build(Piece, Spot) | take_back(Spot) | choose_host(Spot)

pub type Refusal =
  | season_over
  | not_waiting
  | no_plot
  | wrong_ground(Piece)
  | none_left(Piece)
  | not_yours
  | has_company(Member)
  | would_split(Member, Member)
  | not_a_season
  | no_guest
  | out_of_turn(OutOfTurn)

pub type Game {
  pub readonly chapter: Chapter,
  pub readonly place: Neighborhood,
  pub readonly diary: Diary? = none,
}
  // The land, the supplies and the people all fit the chapter. A save is tested for this as it
  // loads.
  claim fitting.fits_chapter(@chapter, @place)
  // So does the diary, which has each ended day of a season once.
  claim fits(@diary, @chapter, @place.day)

pub Game is Json

pub fn Game.new(chapter: Chapter) -> Game {
  claim result.chapter == chapter

  var place = Neighborhood(opening.of(chapter).ground)
  for resident in opening.of(chapter).residents {
    place.welcome(resident.person.household(), resident.spot) catch _ {
      panic("a resident is in the way")
    }
  }

  if not fitting.fits_chapter(chapter, place) { panic("the chapter's plan contradicts itself") }
  Game { chapter, place, diary: if chapter.is_season() { Diary { entries: [] } } else { none } }
}

// The newcomers who have come, and have no home yet.
pub fn Game.waiting(self) -> List<Household> {
  claim every household: Household { result.has(household) == @is_waiting(household) }
  claim result.is_empty() == @has_housed_all()

  housed = @place.members().map(member => member.household.name)
  waiting = calendar.newcomers_here(@chapter, @place.day).filter(it => not housed.has(it.name))
  prove if waiting.first() is some(first) { @is_waiting(first) }
  waiting
}

pub spec fn Game.is_waiting(self, household: Household) -> Bool {
  (any person in newcomers_by(@chapter, @place.day) {
    household_on(@chapter, @place.day, person) == household
  }) and not @has_housed(household.name)
}

// Every newcomer so far has a home, or has moved away.
pub spec fn Game.has_housed_all(self) -> Bool {
  every person in newcomers_by(@chapter, @place.day) {
    @has_housed(person.called) or household_on(@chapter, @place.day, person) is none
  }
}

pub spec fn Game.has_housed(self, name: Str) -> Bool {
  any circle in @place.circles {
    any member in circle.members { member.household.name == name }
  }
}

// How many of a piece are still to place, or none if there's no limit.
pub fn Game.left(self, piece: Piece) -> Int? {
  spec plan = @chapter.plan()
  claim match piece {
    :gate => is_left(result, plan.gates, self, :gate)
    :yard => is_left(result, plan.yards, self, :yard)
    :tree => is_left(result, plan.trees, self, :tree)
  }

  proof fitting.homes_cover_no_piece(@chapter, @place)
  proof fitting.counts_what_is_built(
    opening.of(@chapter).ground,
    @place.land,
    piece.square,
    grid.spot_count,
  )
  piece.left(@chapter, @place.land)
}

// Whether this is a season whose last day has ended.
pub fn Game.is_over(self) -> Bool { @diary?.entries.size == @chapter.plan().calendar.size }

pub fn Game.news(self) -> List<News> { calendar.news_on(@chapter, @place.day) }

// What the diary would say if the day ended now. The hosts are in the order in which they pour.
pub fn Game.today(self) -> Entry {
  claim result.is_true_of(self)

  Entry { hosts: @hosts(), alone: @names_alone(), waiting: @names_waiting() }
}

fn Game.hosts(self) -> List<Text> {
  claim every name: Text {
    result.has(name) == any circle in @place.circles {
      circle.members.size > 1 and circle.members[0].household.name == name
    }
  }

  var pouring = @place.circles.filter(circle => not circle.is_alone())
  spec in_company = pouring
  pouring.sort_by(circle => Int(circle.hour()))
  prove every circle in pouring { in_company.has(circle) }
  pouring.map(circle => circle.host().household.name)
}

fn Game.names_alone(self) -> List<Text> {
  claim every name: Text {
    result.has(name) == any circle in @place.circles {
      circle.members.size == 1 and circle.members[0].household.name == name
    }
  }

  alone = @place.drinking_alone()
  prove every circle in @place.circles {
    if circle.is_alone() {
      circle.members == [circle.members[0]] and alone.has(circle.members[0])
    }
  }

  alone.map(member => member.household.name)
}

fn Game.names_waiting(self) -> List<Text> {
  claim every name: Text {
    result.has(name)
      == any household: Household { @is_waiting(household) and household.name == name }
  }

  @waiting().map(household => household.name)
}

// All whom a season's diary doesn't show hosting, even if they've left or are still to come.
pub fn Game.yet_to_host(self) -> List<Person> {
  claim if @diary is some(written) {
    every person: Person {
      result.has(person)
        == (calendar.everyone(@chapter).has(person)
          and every entry in written.entries { not entry.hosts.has(person.called) })
    }
  }

  written = @diary else return []
  calendar.everyone(@chapter).filter(person => not written.shows_hosting(person.called))
}

pub fn Game.is_won(self) -> Bool {
  claim result
    == if @diary is some(written) {
      written.entries.size == @chapter.plan().calendar.size
        and (every entry in written.entries { entry.alone.is_empty() and entry.waiting.is_empty() })
        and every person in calendar.everyone(@chapter) {
          any entry in written.entries { entry.hosts.has(person.called) }
        }
    } else {
      @has_housed_all() and every circle in @place.circles { circle.members.size > 1 }
    }

  written = @diary else return @waiting().is_empty() and @place.drinking_alone().is_empty()
  prove if @yet_to_host().first() is some(first) { @yet_to_host().has(first) }
  @is_over() and written.lonely_cups() == 0 and @yet_to_host().is_empty()
}

// Someone is still alone, and there's nothing left to build. A season is never stuck, since its
// days go on.
pub fn Game.is_stuck(self) -> Bool {
  spec is_anyone_alone = any circle in @place.circles { circle.members.size == 1 }
  spec is_all_built = @has_housed_all() and every piece: Piece { @left(piece) == 0 }
  claim result == (not @chapter.is_season() and is_all_built and is_anyone_alone)

  if @chapter.is_season() { return false }
  @waiting().is_empty() and not @is_won() and Piece.all.all(piece => @left(piece) == 0)
}

pub fn Game.is_plot(self, spot: Spot) -> Bool { @chapter.plan().builds_on(@place.land.at(spot)) }

// Whether the player built what's on this square.
pub fn Game.is_yours(self, spot: Spot) -> Bool {
  @place.land.at(spot) != opening.of(@chapter).ground.at(spot)
    and not opening.has_resident_at(@chapter, @place.day, spot)
}

// The game as it would be after a move.
pub fn Game.after(self, move: Move) -> Game fails Refusal {
  // A move is refused only for a reason that's true, and is made whenever there's none.
  claim if fails refusal { is_reason(refusal, self, move) }
  claim if succeeds {
    every refusal: Refusal { not is_reason(refusal, self, move) }
  }

  claim if succeeds { is_made(move, self, result) }
  claim if @is_over() { fails :season_over }
  claim never panics

  if @is_over() { fail :season_over }
  match move {
    :settle(household, spot) => @after_settling(household, spot)
    :build(piece, spot) => @after_building(piece, spot)
    :take_back(spot) => @after_taking_back(spot)
    :choose_host(spot) => @after_choosing(spot)
  }
}

fn Game.after_settling(self, household: Household, spot: Spot) -> Game fails Refusal {
  proved require not @is_over()
  spec move = Move.settle(household, spot)
  claim if fails refusal { is_reason(refusal, self, move) }
  claim if succeeds {
    every refusal: Refusal { not is_reason(refusal, self, move) }
  }

  claim if succeeds { is_made(move, self, result) }

  if not @waiting().has(household) { fail :not_waiting }
  if not @is_plot(spot) { fail :no_plot }
  var place = @place
  place.welcome(household, spot) catch WouldSplit { a, b } { fail :would_split(a, b) }
  prove @is_waiting(household) and place.land == moves.land_after(self, move)
  prove every refusal: Refusal { not is_reason(refusal, self, move) }
  prove fitting.land_fits(@chapter, place.land)
  prove fitting.have_one_home_each(place.circles)
  prove fitting.has_residents(@chapter, @place.day, place.circles)
  Game { ..self, place }
}

fn Game.after_building(self, piece: Piece, spot: Spot) -> Game fails Refusal {
  proved require not @is_over()
  spec move = Move.build(piece, spot)
  claim if fails refusal { is_reason(refusal, self, move) }
  claim if succeeds {
    every refusal: Refusal { not is_reason(refusal, self, move) }
  }

  claim if succeeds { is_made(move, self, result) }

  if @place.land.at(spot) != piece.goes_on { fail :wrong_ground(piece) }
  if @left(piece) is some(left) and left <= 0 { fail :none_left(piece) }
  var place = @place
  place.rebuild(spot, piece.square) catch WouldSplit { a, b } { fail :would_split(a, b) }
  prove fitting.is_within_supplies(@chapter, place.land)
  prove fitting.people_fit(@chapter, @place.day, place.circles)
  Game { ..self, place }
}

// Nobody is made to move out of a circle, so only a home that has no company can be taken back.
fn Game.after_taking_back(self, spot: Spot) -> Game fails Refusal {
  proved require not @is_over()
  spec move = Move.take_back(spot)
  claim if fails refusal { is_reason(refusal, self, move) }
  claim if succeeds {
    every refusal: Refusal { not is_reason(refusal, self, move) }
  }

  claim if succeeds { is_made(move, self, result) }

  if not @is_yours(spot) { fail :not_yours }
  ground = opening.of(@chapter).ground.at(spot)
  var place = @place
  if @place.member_at(spot) is some(member) {
    prove fitting.may_live_at(@chapter, @place.day, member.household, spot)
    proof @place.is_only_member_at(member)
    if not @place.drinking_alone().has(member) { fail :has_company(member) }
    place.move_out(spot, ground)
    proof fitting.people_fit_after_leaving(
      @chapter, @place.day, @place.circles, place.circles, spot,
    )
  } else {
    place.rebuild(spot, ground) catch WouldSplit { a, b } { fail :would_split(a, b) }
    prove fitting.people_fit(@chapter, @place.day, place.circles)
    prove every circle in @place.circles { not circle.has(spot) }
  }

  proof fitting.land_fits_after_restoring(@chapter, @place.land, spot)
  Game { ..self, place }
}

fn Game.after_choosing(self, spot: Spot) -> Game fails Refusal {
  proved require not @is_over()
  spec move = Move.choose_host(spot)
  claim if fails refusal { is_reason(refusal, self, move) }
  claim if succeeds {
    every refusal: Refusal { not is_reason(refusal, self, move) }
  }

  claim if succeeds { is_made(move, self, result) }

  written = @diary else fail :not_a_season
  (index, position) = @place.find_guest(spot) else fail :no_guest
  proof seating.nobody_shares_home(@place.circles, index, position)
  in_diary = written.last_hosted(@place.circles[index].host().household.name)
  var place = @place
  place.change_host(index, position, in_diary) catch clash { fail :out_of_turn(clash) }
  Game { ..self, place }
}

// In a season, today goes into the diary first, and the last day has no morning after it.
pub fn Game.next_day(edit self) {
  spec before = old self
  claim @chapter == before.chapter
  claim if not @chapter.is_season() { @place.follows(before.place) }
  claim if before.is_over() { identical(self, before) }
  claim if before.place.day == @chapter.plan().calendar.size { @place == before.place }

  // The diary gains the day as it stood, and loses nothing.
  claim if before.diary is some(earlier) and not before.is_over() {
    any entry: Entry {
      entry.is_true_of(before) and @diary is some(now) and now.entries == earlier.entries + [entry]
    }
  }

  // The turns move on first, and then comes the new day's news, which parts nobody else.
  claim if before.place.day < @chapter.plan().calendar.size {
    any dawn: Neighborhood {
      dawn.follows(before.place) and hearing.is_after_news(dawn, @place, @news())
    }
  }

  claim hearing.parts_no_others(before.place.circles, @place.circles, @news())

  if @is_over() { return }
  written = @diary_with_today()
  if @place.day != @chapter.plan().calendar.size { @place = @next_morning() }
  @diary = written
}

fn Game.diary_with_today(self) -> Diary? {
  claim if @diary is some(earlier) {
    result is some(now)
      and now.entries.size == earlier.entries.size + 1
      and names_no_stranger(now.entries, @chapter)
      and any entry: Entry {
        entry.is_true_of(self) and now.entries == earlier.entries + [entry]
      }
  } else {
    result is none
  }

  written = try @diary
  entry = @today()
  proof true_entry_names_no_stranger(entry, self)
  Diary { entries: written.entries + [entry] }
}

fn Game.next_morning(self) -> Neighborhood {
  claim result.day == @place.day + 1 and fitting.fits_chapter(@chapter, result)
  claim hearing.parts_no_others(
    @place.circles,
    result.circles,
    calendar.news_on(@chapter, result.day),
  )
  claim if @chapter.is_season() {
    any dawn: Neighborhood {
      dawn.follows(@place)
        and hearing.is_after_news(dawn, result, calendar.news_on(@chapter, result.day))
    }
  } else {
    result.follows(@place)
  }

  var place = @place
  place.next_day()
  spec turned = place
  proof hearing.turns_part_nobody(@place, place)
  prove fitting.people_fit(@chapter, @place.day, place.circles)
  if @chapter.is_season() { place.hear(calendar.news_on(@chapter, place.day)) }
  proof fitting.people_fit_after_news(
    @chapter, @place.day, place.day, turned.circles, place.circles,
  )
  proof if @chapter.is_season() {
    fitting.land_fits_after_news(@chapter, @place.day, turned, place)
  }

  place
}
