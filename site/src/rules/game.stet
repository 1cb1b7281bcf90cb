// One chapter in play: what the player may do, and what they have left to do it with.
import json { Json }
import ./chapters { Chapter }
import ./circle { Member }
import ./grid { Spot }
import ./household { Household }
import ./land { Land, Square }
import ./neighborhood { Neighborhood, WouldSplit }

pub table Piece | square: Square | goes_on: Square {
  gate          | :gate          | :fence
  yard          | :yard          | :grass
  tree          | :tree          | :grass
}

// How many of a piece a chapter begins with, or none if there's no limit.
pub fn Piece.supply(self, chapter: Chapter) -> Size? {
  match self {
    :gate => chapter.plan().gates
    :yard => chapter.plan().yards
    :tree => chapter.plan().trees
  }
}

pub type Move = settle(Household, Spot) | build(Piece, Spot) | take_back(Spot)

pub type Refusal =
  | not_waiting
  | no_plot
  | wrong_ground(Piece)
  | none_left(Piece)
  | not_yours
  | has_company(Member)
  | would_split(Member, Member)

pub type Game { pub readonly chapter: Chapter, pub readonly place: Neighborhood }
pub Game is Json

pub fn Game.new(chapter: Chapter) -> Game {
  plan = chapter.plan()
  symbols = plan.drawing.replace("\n", "")
  var place = Neighborhood(first_land(chapter))
  for i, person in plan.residents {
    spot = symbols.bytes.find(u8(65 + i)) else panic("a resident has no home in the drawing")
    place.welcome(person.household(), spot) catch _ { panic("a resident is in the way") }
  }

  Game { chapter, place }
}

// The chapter's land before any home is built.
fn first_land(chapter: Chapter) -> Land {
  ground = chapter.plan().drawing.bytes.map(byte => if byte is 'A'..='Z' { u8('.') } else { byte })
  Land.drawn(ground.utf8_lossy())
}

// The newcomers who have no home yet.
pub fn Game.waiting(self) -> List<Household> {
  housed = @place.members().map(member => member.household.name)
  @chapter.plan().newcomers.map(person => person.household()).filter(it => not housed.has(it.name))
}

// How many of a piece are still to place, or none if there's no limit.
pub fn Game.left(self, piece: Piece) -> Int? {
  supply = try piece.supply(@chapter)
  supply + first_land(@chapter).count(piece.square) - @place.land.count(piece.square)
}

pub fn Game.is_won(self) -> Bool { @waiting().is_empty() and @place.drinking_alone().is_empty() }

// Someone is still alone, and there's nothing left to build.
pub fn Game.is_stuck(self) -> Bool {
  @waiting().is_empty() and not @is_won() and Piece.all.all(piece => @left(piece) == 0)
}

pub fn Game.is_plot(self, spot: Spot) -> Bool {
  square = @place.land.at(spot)
  square == :plot or (square == :grass and @chapter.plan().builds_on_grass)
}

// Whether the player built what's on this square.
pub fn Game.is_yours(self, spot: Spot) -> Bool {
  if @place.member_at(spot) is some(member) {
    return @chapter.plan().newcomers.any(person => person.called == member.household.name)
  }

  @place.land.at(spot) != first_land(@chapter).at(spot)
}

// The game as it would be after a move.
pub fn Game.after(self, move: Move) -> Game fails Refusal {
  var place = @place
  {
    match move {
      :settle(household, spot) => {
        if not @waiting().has(household) { fail Refusal.not_waiting }
        if not @is_plot(spot) { fail Refusal.no_plot }
        place.welcome(household, spot)
      }
      :build(piece, spot) => {
        if place.land.at(spot) != piece.goes_on { fail Refusal.wrong_ground(piece) }
        if @left(piece) is some(left) and left <= 0 { fail Refusal.none_left(piece) }
        place.rebuild(spot, piece.square)
      }
      :take_back(spot) => {
        if not @is_yours(spot) { fail Refusal.not_yours }
        clear(edit place, spot, first_land(@chapter).at(spot))
      }
    }
  } catch WouldSplit { a, b } {
    fail Refusal.would_split(a, b)
  }

  Game { chapter: @chapter, place }
}

// Nobody is made to move out of a circle, so only a home that has no company can be taken back.
fn clear(edit place: Neighborhood, spot: Spot, ground: Square) {
  member = place.member_at(spot) else return place.rebuild(spot, ground)
  if not place.drinking_alone().has(member) { fail Refusal.has_company(member) }
  place.move_out(spot, ground)
}

pub fn Game.next_day(edit self) { @place.next_day() }
