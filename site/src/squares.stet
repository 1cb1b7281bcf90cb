// The invisible buttons that lie over the map, one to each square.
import ./art/layout { every_spot, side }
import ./controls
import ./play
import ./pointing
import ./rules/game { Game }
import ./rules/grid { Spot }
import ./rules/neighborhood { Neighborhood }
import ./taps
import ./toolbox { Tool }

// `on.key_at` hears of each square that the keyboard comes to, or builds on.
pub view Squares(on.key_at: Spot) {
  // Tab stops at only one square, and the arrow keys go on from there.
  var tab_stop: Spot = 0

  fn press(event: KeyEvent, spot: Spot) {
    if event.ctrl or event.meta or event.alt { return }
    match event.key {
      "ArrowUp" => step(spot, 0, -1)
      "ArrowLeft" => step(spot, -1, 0)
      "ArrowRight" => step(spot, 1, 0)
      "ArrowDown" => step(spot, 0, 1)
      "Enter" | " " => if not event.repeat {
        arrive_at(spot)
        controls.press_square(spot)
      }
      else => return
    }

    event.prevent_default()
    event.stop_propagation()
  }

  fn click(event: PointerEvent, spot: Spot) {
    if not taps.is_tap(event) { return controls.press_square(spot) }
    pointing.rest_mouse()
    pointing.tap(spot)
  }

  fn step(from: Spot, across: Int, down: Int) {
    to = grid.offset(from, across, down) else return
    Window.focus("square-{to}")
    arrive_at(to)
  }

  fn arrive_at(spot: Spot) {
    pointing.rest_mouse()
    pointing.point_at(spot)
    on.key_at(spot)
  }

  <g class="squares" on.pointerleave={pointing.mouse_leaves()}>
    for spot in every_spot {
      <rect
        id="square-{spot}"
        role="button"
        aria-label="{grid.name(spot)}, {contents(play.game.place, spot)}"
        x={grid.column(spot) * side}
        y={grid.row(spot) * side}
        width={side}
        height={side}
        rx="8"
        tabindex={if spot == @tab_stop { 0 } else { -1 }}
        class.open={is_open(play.game, toolbox.tool, toolbox.newcomer is not none, spot)}
        class.chosen={spot == pointing.tapped}
        on.focus={@tab_stop = spot}
        on.blur={if pointing.pointed == spot { pointing.point_at(none) }}
        on.pointerenter={if not event.touch { pointing.mouse_enters(spot) }}
        on.pointermove={if not event.touch { pointing.mouse_moves(spot) }}
        on.click={click(event, spot)}
        on.keydown={press(event, spot)}
        on.keyup={if event.key == "Tab" { arrive_at(spot) }}
      />
    }
  </g>
}

// The plots beckon while there's someone to house.
fn is_open(game: Game, tool: Tool, has_newcomer: Bool, spot: Spot) -> Bool {
  tool == :home and has_newcomer and not game.is_over() and game.place.land.at(spot) == :plot
}

fn contents(place: Neighborhood, spot: Spot) -> Text {
  if place.land.at(spot) != :home { return place.land.at(spot).label }
  member = place.member_at(spot) else panic("every home has a member")
  "{member.household.name}'s home"
}
