// The line by the map, which says what a click would do, what has just happened, or what to do
// next. After a tap, it has the button that makes the move.
import ./controls
import ./messages
import ./play
import ./pointing
import ./reports
import ./rules/game { Game }
import ./toolbox { Tool }

pub view Caption() {
  live is_refusal = pointing.preview?.is_refusal else messages.latest?.is_refusal() else false

  <div class="caption-row">
    <p class="caption" role="status" class.refusal={@is_refusal}>
      {
        pointing.preview?.text
          else messages.latest?.text()
          else instruction(play.game, toolbox.tool, toolbox.newcomer?.name)
      }
    </p>
    if pointing.offered is some(spot) {
      <button class="primary" on.click={controls.press_square(spot)}>
        if toolbox.tool == :take_back { "Take it back" } else { "Build here" }
      </button>
    }
  </div>
}

fn instruction(game: Game, tool: Tool, newcomer: Text?) -> Text {
  if game.is_over() { return reports.describe_refusal(game, :season_over) }
  match tool {
    :home => if newcomer is some(name) {
      "Choose where {name} will live."
    } else {
      "Everyone has a home."
    }
    :build(:gate) => "Choose a piece of fence. A gate takes 2 minutes to pass."
    :build(:yard) => "Choose some rough grass. It takes 3 minutes to cross, and a yard takes 1."
    :build(:tree) => "Choose some rough grass. Shade takes a minute off each square around a tree."
    :take_back => "Choose something that you built, to use it somewhere else."
  }
}
