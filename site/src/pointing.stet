// The squares that the player has pointed at, tapped or pinned, and what the tool would do there.
// Nothing here changes the game.
import ./messages { Message }
import ./play
import ./reports
import ./rules/game { Game }
import ./rules/grid { Spot }
import ./rules/household { Household }
import ./rules/neighborhood { Neighborhood }
import ./saves
import ./toolbox { Tool }

// `after` is the neighborhood as it would be, if the move is allowed.
pub data Preview { text: Text, after: Neighborhood? = none, is_refusal: Bool = false }

// The squares that the player has picked out in a game.
pub type Picks { game: Game, tapped: Spot?, pinned: Spot? }

// The map may move under a mouse that's resting, which points at nothing until it's moved. One
// that's parked must also have come to another square.
type Mouse = awake | resting | parked

pub var pointed: Spot? = none
var mouse = Mouse.awake

// Its move is previewed, and waits for the caption's button.
pub var tapped: Spot? = none

// A home that's been clicked goes on showing its walks while the player builds for it.
pub var pinned: Spot? = none

pub live picks = Picks { game: play.game, tapped: @tapped, pinned: @pinned }

// The square that's previewed. A tapped one gives way while a mouse or the keys point at another.
pub live aimed: Spot? = if @pointed is none { @tapped } else { @pointed }

pub live preview = @aimed.map(spot => preview_of(play.game, toolbox.tool, toolbox.newcomer, spot))

// The tapped square, for as long as the preview is of a move that can be made there.
pub live offered: Spot? = if @aimed == @tapped and @preview?.after is not none {
  @aimed
} else {
  none
}

pub live previewed_place = @preview?.after else play.game.place

// The home whose easy walks are drawn. It may be one that's only being previewed.
pub live featured = [@aimed, @pinned]
  .filter_map(spot => spot)
  .first_where(spot => @previewed_place.land.at(spot) == :home)

pub fn would_have_company(home: Spot) -> Bool {
  @previewed_place.circle_of(home) is some(circle) and not circle.is_alone()
}

pub fn point_at(spot: Spot?) { @pointed = spot }
pub fn drop_tap() { @tapped = none }
pub fn unpin() { @pinned = none }

// Lets go of the pointed square and the pinned home, until the player points at another square.
pub fn clear() { (@pointed, @pinned, @mouse) = (none, none, :parked) }

pub fn rest_mouse() { @mouse = :resting }

pub fn mouse_enters(spot: Spot) {
  if @mouse == :awake { @pointed = spot } else { rest_mouse() }
}

pub fn mouse_moves(spot: Spot) {
  if @mouse == :resting { (@pointed, @mouse) = (spot, :awake) }
}

pub fn mouse_leaves() {
  if @mouse == :awake { @pointed = none }
}

pub fn toggle_pin(spot: Spot) {
  drop_tap()
  @pinned = if @pinned == spot { none } else { spot }
  messages.show(@pinned.map(home => Message.report(reports.describe_square(play.game.place, home))))
}

// A tap only chooses a square. It pins a home as a click does, and another tap lets that go.
pub fn tap(spot: Spot) {
  claim never uses saves.change

  @pointed = none
  if is_pinnable(play.game, toolbox.tool, spot) {
    if @pinned == spot and @tapped == spot { return toggle_pin(spot) }
    @pinned = spot
  }

  @tapped = spot
}

// A choice that a move has dropped stays dropped.
pub fn restore(earlier: Picks) {
  if earlier.game != play.game { return }
  (@tapped, @pinned) = (earlier.tapped, earlier.pinned)
}

pub fn is_pinnable(game: Game, tool: Tool, spot: Spot) -> Bool {
  game.place.land.at(spot) == :home and tool != :take_back
}

fn preview_of(game: Game, tool: Tool, newcomer: Household?, spot: Spot) -> Preview {
  plain = Preview { text: reports.describe_square(game.place, spot) }

  // Once a season is over, a home still tells of its people, and any other square is refused.
  if game.is_over() and not is_pinnable(game, tool, spot) {
    return Preview { text: reports.describe_refusal(game, :season_over), is_refusal: true }
  }

  attempt = toolbox.move_for(tool, newcomer, spot) else return plain
  after = game.after(attempt) catch refusal {
    // Merely passing over the wrong kind of square is no mistake.
    if refusal is :no_plot | :wrong_ground(_) | :not_yours | :season_over { return plain }
    return Preview { text: reports.describe_refusal(game, refusal), is_refusal: true }
  }

  Preview {
    text: reports.describe_move(game.place, after.place, attempt, :would),
    after: after.place,
  }
}
