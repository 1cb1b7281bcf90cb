// The invisible buttons that lie over the map, one to each square.
import ./art/layout { every_spot, side }
import ./play { Tool }
import ./pointing
import ./rules/game { Game }
import ./rules/grid { Spot }
import ./rules/neighborhood { Neighborhood }

pub view Squares() {
  // Tab stops at only one square, and the arrow keys go on from there.
  var tab_stop: Spot = 0

  <g class="squares" on.pointerleave={pointing.point_at(none)}>
    for spot in every_spot {
      <rect
        id="square-{spot}"
        role="button"
        aria-label="{grid.name(spot)}, {contents(play.game.place, spot)}"
        x={grid.column(spot) * side}
        y={grid.row(spot) * side}
        width={side}
        height={side}
        rx="8"
        tabindex={if spot == @tab_stop { 0 } else { -1 }}
        class.open={is_open(play.game, play.tool, play.newcomer is not none, spot)}
        on.focus={@tab_stop = spot}
        on.blur={if pointing.pointed == spot { pointing.point_at(none) }}
        on.pointerenter={if not event.touch { pointing.point_at(spot) }}
        on.click={pointing.press(spot)}
        on.keydown={press(event, spot)}
      />
    }
  </g>
}

fn press(event: KeyEvent, spot: Spot) {
  if event.ctrl or event.meta or event.alt { return }
  match event.key {
    "ArrowUp" => step(spot, 0, -1)
    "ArrowLeft" => step(spot, -1, 0)
    "ArrowRight" => step(spot, 1, 0)
    "ArrowDown" => step(spot, 0, 1)
    "Enter" | " " => if not event.repeat { pointing.press(spot) }
    else => return
  }

  event.prevent_default()
  event.stop_propagation()
}

fn step(from: Spot, across: Int, down: Int) {
  to = grid.offset(from, across, down) else return
  Window.focus("square-{to}")
  pointing.point_at(to)
}

// The plots beckon while there's someone to house.
fn is_open(game: Game, tool: Tool, has_newcomer: Bool, spot: Spot) -> Bool {
  tool == :home and has_newcomer and game.place.land.at(spot) == :plot
}

fn contents(place: Neighborhood, spot: Spot) -> Text {
  if place.land.at(spot) != :home { return place.land.at(spot).label }
  member = place.member_at(spot) else panic("every home has a member")
  "{member.household.name}'s home"
}
