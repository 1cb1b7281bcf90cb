// The keyboard's shortcuts.
import widgets/shortcuts { Command }
import ./clock
import ./controls
import ./days
import ./messages
import ./play
import ./toolbar
import ./toolbox { Tool }

pub type Action = choose(Tool) | undo | redo | watch | next_day

pub live commands: List<Command<Action>> = toolbox.tools.map(tool => tool_command(tool)) + [
  Command { id: Action.undo, label: "Undo", keys: "mod+z" },
  Command { id: Action.redo, label: "Redo", keys: "mod+shift+z" },
  Command { id: Action.watch, label: "Watch the day, or stop", keys: "w" },
  Command { id: Action.next_day, label: days.turn_label, keys: "n" },
]

var listener = shortcuts.Listener()

fn tool_command(tool: Tool) -> Command<Action> {
  Command { id: :choose(tool), label: toolbar.label(tool), keys: key_for(tool) }
}

table key_for(tool: Tool) -> shortcuts.Keys {
  :home         => "h"
  :build(:gate) => "g"
  :build(:yard) => "y"
  :build(:tree) => "t"
  :take_back    => "b"
}

pub fn press(event: KeyEvent) {
  match @listener.press(event, @commands) else return {
    :choose(tool) => controls.choose_tool(tool)
    :undo => controls.undo()
    // Keys that are held down stop at a step that has something to say.
    :redo => if not (event.repeat and messages.latest is not none) { controls.redo() }
    :watch => clock.toggle()
    // A key that's held down mustn't run through a whole season.
    :next_day => if not (event.repeat and play.game.chapter.is_season()) { controls.turn_day() }
  }
}
