// What the page says about a square, a move before and after it's made, a new day, and a damaged
// save.
import ./rules/circle { Circle, Member, OutOfTurn }
import ./rules/game { Game, Move, Piece, Refusal }
import ./rules/grid { Spot }
import ./rules/morning { Morning }
import ./rules/neighborhood { Neighborhood }
import ./rules/obstacles { obstacle }
import ./rules/progress { Loss }
import ./rules/seating
import ./words { names, why_alone }

pub const changed_elsewhere = "This chapter has changed in another tab. Have a look, and try again."

// A preview says what would happen, and a report says what will.
pub type Tense = would | will

pub fn describe_square(place: Neighborhood, spot: Spot) -> Text {
  if place.member_at(spot) is some(member) { return describe_home(place, member) }
  label = place.land.at(spot).label
  minutes = place.land.minutes_to_cross(spot) else return "{label}: nobody can walk through."
  shade = if place.land.is_shaded(spot) { ", in the shade" } else { "" }
  "{label}{shade}: {minutes.with_noun("minute", "minutes")} to cross."
}

fn describe_home(place: Neighborhood, member: Member) -> Text {
  introduction = "{member.household.name}: {member.household.about}."
  circle = place.circle_of(member.spot) else panic("every member is in a circle")
  if circle.is_alone() { return "{introduction} {why_alone(place, member)}" }
  others = circle.members.filter(other => other.spot != member.spot)
  "{introduction} Has coffee with {names(others)} {circle.hour().phrase}."
}

pub fn describe_move(before: Neighborhood, after: Neighborhood, move: Move, tense: Tense) -> Text {
  var joinings = new_company(before.circles, after, tense)
  if tense == :would and why_that_circle(before, after, move) is some(why) { joinings.push(why) }
  if not joinings.is_empty() { return joinings.join(" ") }
  match move {
    :settle(household, spot) => {
      reason = why_alone(after, Member { household, spot })
      "{household.name} {tense.name} drink alone here. {reason}"
    }
    :build(piece, _) => shorter_walk(before, after, tense)
      else "This {piece.name} {tense.name} not bring anyone together yet."
    :take_back(spot) => if before.member_at(spot) is some(member) {
      "{member.household.name} {tense.name} wait for another home."
    } else {
      "You {tense.name} have this {before.land.at(spot).name} to use again."
    }
    :choose_host(spot) => {
      (was, now) = (host_at(before, spot), host_at(after, spot))
      "{now.household.name} {tense.name} host today, in place of {was.household.name}."
    }
  }
}

// The host of the circle that a home is in.
fn host_at(place: Neighborhood, spot: Spot) -> read Member {
  place.circle_of(spot)?.host() else panic("every member is in a circle")
}

// A sentence for each circle that has gained members.
fn new_company(before: [Circle], after: Neighborhood, tense: Tense) -> List<Text> {
  after.circles.filter_map(circle => {
    earlier = try before.first_where(it => it.has(circle.host().spot))
    joining = circle.members.filter(member => not earlier.has(member.spot))
    if joining.is_empty() { return none }
    "{names(joining)} {tense.name} join {names(earlier.members)} for coffee {circle.hour().phrase}."
  })
}

// Why a newcomer chooses as they do, if more than one circle suits them.
fn why_that_circle(before: Neighborhood, after: Neighborhood, move: Move) -> Text? {
  :settle(household, spot) = move else return none
  winner = try seating.winner(before.circles, after.land, household, spot)
  host = before.circles[winner.index].host().household.name
  if winner.is_tied {
    return "{host}'s is the oldest of the circles that tie for smallest."
  }

  "{host}'s is the smallest of the circles that suit {household.name}."
}

// The first walk that's still too long, but has become shorter.
fn shorter_walk(before: Neighborhood, after: Neighborhood, tense: Tense) -> Text? {
  for alone in after.drinking_alone() {
    :too_far(other, minutes) = obstacle(after, alone) else continue
    if obstacle(before, alone) is :too_far(_, earlier) and earlier <= minutes { continue }
    return "{names([alone, other])} {tense.name} be {minutes} minutes apart, which is still too far."
  }

  none
}

pub fn describe_day(place: Neighborhood) -> Text {
  hosts = place.circles.filter(circle => not circle.is_alone()).map(circle => copy circle.host())
  if hosts.is_empty() { return "It's day {place.day}, and nobody has a guest." }
  if hosts.size > 5 {
    return "It's day {place.day}, and smoke rises from {hosts.size} homes."
  }

  "It's day {place.day}, and the turn to host has come to {names(hosts)}."
}

// What came of ending a day in a season.
pub fn describe_morning(yesterday: Game, today: Game) -> Text {
  if today.is_over() {
    return "The last day is in the diary, and the season is over."
  }

  items = today.news()
  if items.is_empty() { return describe_day(today.place) }

  // Someone may have left a circle and joined one again, so this goes through the morning afresh.
  var dawn = copy yesterday.place
  dawn.next_day()
  var heard = Morning(dawn), sentences: List<Text> = ["It's day {dawn.day}."]
  for item in items {
    circle_count = copy heard.circles.size
    heard.hear(item)
    parting = if heard.circles.size > circle_count { ", and leaves their circle" } else { "" }
    sentences.push("{words.headline(item)}{parting}.")
  }

  sentences += new_company(heard.circles, today.place, :will)
  left_alone = today.today().alone.filter(name => not yesterday.today().alone.has(name))
  if not left_alone.is_empty() {
    sentences.push("That leaves {words.listed(left_alone)} alone.")
  }

  sentences.join(" ")
}

pub fn describe_refusal(game: Game, refusal: Refusal) -> Text {
  match refusal {
    :season_over => "The season is over. Undo or start over to play on."
    :not_waiting => "Everyone has a home."
    :no_plot if game.chapter.plan().builds_on_grass => "A home needs a square of rough grass."
    :no_plot => "A home needs an empty plot. Look for the pegs and string."
    :wrong_ground(:gate) => "A gate goes in a fence."
    :wrong_ground(piece) => "A {piece.name} goes on rough grass."
    :none_left(piece) => "You have no {piece.name}s left. Take one back to use it here."
    :not_yours => "You can take back only what you've built."
    :has_company(member) => "{member.household.name} has a circle now, and wants to stay."
    :would_split(a, b) => "That would leave {names([a, b])} too far apart, and split their circle."
    :not_a_season => "A host can be chosen only in a season."
    :no_guest => "Only a guest can be chosen to host."
    :out_of_turn(clash) => describe_clash(game.place, clash)
  }
}

fn describe_clash(place: Neighborhood, clash: OutOfTurn) -> Text {
  (again, waiting) = (clash.again.household.name, clash.waiting.household.name)
  if host_at(place, clash.again.spot) != clash.again {
    return "{again} can't host again until {waiting} has had a turn."
  }

  "That would have {again} host again before {waiting} has had a turn. Choose {waiting} first."
}

pub fn describe_loss(loss: Loss) -> Text {
  var text =
    "{if loss.is_total { "Your" } else { "Some of your" }} saved progress couldn't be read."
  for chapter in loss.chapters {
    text.add(" Chapter {chapter.number()}, “{chapter.plan().title}”, has started afresh.")
  }

  if loss.has_unnamed {
    text.add(" A neighborhood was lost, and the save doesn't show from which chapter.")
  }

  text
}
