// What README.md says of a move. Game.after is proved against this, so keep the two apart.
import ./calendar
import ./choosing { has_given_way, passes_over }
import ./circle { Circle }
import ./game { Game, Move, Piece, Refusal }
import ./grid { Spot }
import ./land { Land, Square }
import ./neighborhood { Neighborhood, has_moved_out, has_welcomed }
import ./opening
import ./regrouping { have_looked }
import ./seating { are_parted }

// Whether the refusal is true of this move. A move is allowed if none is.
pub spec fn is_reason(refusal: Refusal, game: Game, move: Move) -> Bool {
  spot = square_of(move)
  square = game.place.land.at(spot)
  start = opening.of(game.chapter)
  match (refusal, move) {
    (:season_over, _) => game.diary?.entries.size == game.chapter.plan().calendar.size
    (:not_waiting, :settle(household, _)) => not game.is_waiting(household)
    (:no_plot, :settle(_, _)) =>
      square != :plot and not (square == :grass and game.chapter.plan().builds_on_grass)
    (:wrong_ground(named), :build(piece, _)) => named == piece
      and square != if piece == :gate { :fence } else { :grass }
    (:none_left(named), :build(piece, _)) => named == piece and game.left(piece) == 0
    (:not_yours, :take_back(_)) => square == start.ground.at(spot)
      or any resident in start.residents {
        resident.spot == spot
          and calendar.household_on(game.chapter, game.place.day, resident.person) is not none
      }
    (:has_company(member), :take_back(_)) => member.spot == spot
      and any circle in game.place.circles {
        circle.members.size > 1 and circle.members.has(member)
      }
    (:not_a_season, :choose_host(_)) => not game.chapter.is_season()
    (:no_guest, :choose_host(_)) => every circle in game.place.circles {
      every position in 1..circle.members.size { circle.members[position].spot != spot }
    }
    (:out_of_turn(clash), :choose_host(_)) => any circle in game.place.circles {
      any position in 1..circle.members.size {
        circle.members[position].spot == spot
          and passes_over(circle, due_hosted_on(game, circle), position, clash.again, clash.waiting)
      }
    }
    (_, :choose_host(_)) => false
    (:would_split(a, b), _) => are_parted(game.place.circles, land_after(game, move), a, b)
    else => false
  }
}

// The one square has changed, or the one circle's host, and the households have done what that
// calls for.
pub spec fn is_made(move: Move, before: Game, after: Game) -> Bool {
  (was, now) = (before.place, after.place)
  after.chapter == before.chapter
    and after.diary == before.diary
    and now.day == was.day
    and now.land == land_after(before, move)
    and match move {
      :settle(household, spot) => has_welcomed(
        was.circles, now.circles, now.land, household, spot, now.day,
      ) and now.homes == was.homes + [spot]
      :take_back(spot) if was.land.at(spot) == :home => has_moved_out(
        was.circles, now.circles, now.land, now.homes, spot,
      ) and now.homes == was.homes.filter(home => home != spot)
      :build(_, _) | :take_back(_) =>
        have_looked(was.circles, now.circles, now.land, now.homes, 0) and now.homes == was.homes
      :choose_host(spot) => has_chosen(before, now.circles, spot) and now.homes == was.homes
    }
}

// The guest at `spot` has changed places with their host, and the other circles are as they were.
pub spec fn has_chosen(game: Game, after: [Circle], spot: Spot) -> Bool {
  after.size == game.place.circles.size and any index, circle in game.place.circles {
    after == game.place.circles.with_item_at(index, after[index])
      and any position in 1..circle.members.size {
        circle.members[position].spot == spot
          and has_given_way(circle, after[index], due_hosted_on(game, circle), position)
      }
  }
}

pub spec fn due_hosted_on(game: Game, circle: Circle) -> Int {
  circle.due_hosted_on(game.diary?.last_hosted(circle.host().household.name) else 0)
}

pub spec fn land_after(game: Game, move: Move) -> Land {
  game.place.land.with_square(square_of(move), match move {
    :settle(_, _) => :home
    :build(:gate, _) => :gate
    :build(:yard, _) => :yard
    :build(:tree, _) => :tree
    :take_back(spot) => opening.of(game.chapter).ground.at(spot)
    :choose_host(_) => return game.place.land
  })
}

pub spec fn square_of(move: Move) -> Spot {
  match move {
    :settle(_, spot) | :build(_, spot) | :take_back(spot) | :choose_host(spot) => spot
  }
}

// What's left is the supply, less one for each square that the player has built this on.
pub spec fn is_left(left: Int?, supply: Size?, game: Game, square: Square) -> Bool {
  limit = supply else return left is none
  built = times_built(opening.of(game.chapter).ground, game.place.land, square, grid.spot_count)
  left is some(count) and 0 <= count == limit - built
}

pub spec fn times_built(ground: Land, land: Land, square: Square, upto: Size) -> Int {
  require upto <= grid.spot_count

  range_list(0, upto)
    .count(spot => land.squares.get(spot) == square and ground.squares.get(spot) != square)
}
