// The invisible buttons that lie over the map, one to each square.
import ./art/layout { every_spot, side }
import ./play
import ./rules/grid { Spot }
import ./rules/neighborhood { Neighborhood }

pub view Squares() {
  // Tab stops at only one square, and the arrow keys go on from there.
  var tab_stop: Spot = 0

  <g class="squares">
    for spot in every_spot {
      <rect
        id="square-{spot}"
        role="button"
        aria-label="{grid.name(spot)}, {contents(play.game.place, spot)}"
        x={grid.column(spot) * side}
        y={grid.row(spot) * side}
        width={side}
        height={side}
        rx="8"
        tabindex={if spot == @tab_stop { 0 } else { -1 }}
        on.focus={@tab_stop = spot}
        on.click={play.use_tool(spot)}
        on.keydown={press(event, spot)}
      />
    }
  </g>
}

fn press(event: KeyEvent, spot: Spot) {
  if event.ctrl or event.meta or event.alt { return }
  match event.key {
    "ArrowUp" => step(spot, 0, -1)
    "ArrowLeft" => step(spot, -1, 0)
    "ArrowRight" => step(spot, 1, 0)
    "ArrowDown" => step(spot, 0, 1)
    "Enter" | " " => if not event.repeat { play.use_tool(spot) }
    else => return
  }

  event.prevent_default()
  event.stop_propagation()
}

fn step(from: Spot, across: Int, down: Int) {
  if grid.offset(from, across, down) is some(to) { Window.focus("square-{to}") }
}

fn contents(place: Neighborhood, spot: Spot) -> Text {
  if place.land.at(spot) != :home { return place.land.at(spot).label }
  member = place.member_at(spot) else panic("every home has a member")
  "{member.household.name}'s home"
}
