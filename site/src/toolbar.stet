// The row of tools above the map.
import icons { Icon }
import ./art/fences { Gate, Joins }
import ./art/ground { YardLife }
import ./art/houses { House }
import ./art/trees { Tree }
import ./controls
import ./play
import ./toolbox { Tool }

pub fn label(tool: Tool) -> Str {
  match tool {
    :home => "Home"
    :build(:gate) => "Gate"
    :build(:yard) => "Yard"
    :build(:tree) => "Tree"
    :take_back => "Take back"
  }
}

pub view Toolbar() {
  <div class="toolbar">
    <div class="tools" role="group" aria-label="Tools">
      for tool in toolbox.tools key label(tool) { <ToolButton tool={tool}/> }
    </div>
    <IconButton label="Undo" disabled={not play.can_undo} on.click={controls.undo()}>
      <Icon name={icons.undo_2}/>
    </IconButton>
    <IconButton label="Redo" disabled={not play.can_redo} on.click={controls.redo()}>
      <Icon name={icons.redo_2}/>
    </IconButton>
    <IconButton
      label="Start over"
      disabled={not play.can_start_over}
      on.click={controls.ask_to_start_over()}
    >
      <Icon name={icons.rotate_ccw}/>
    </IconButton>
  </div>
}

pub view IconButton(label: Str, children: view(), ...button) {
  <button class="ghost icon" aria-label={label} data-tip={label} ...>children()</button>
}

view ToolButton(tool: Tool) {
  live left: Int? = match tool {
    :home => play.waiting.size
    :build(piece) => play.game.left(piece)
    :take_back => none
  }

  <button
    class="tool"
    class.spent={@left == 0}
    aria-label={label(tool)}
    aria-description={@left.map(count => "{count} left")}
    aria-pressed={toolbox.tool == tool}
    data-tip={label(tool)}
    on.click={controls.choose_tool(tool)}
  >
    if tool == :take_back {
      <Icon name={icons.shovel}/>
    } else {
      <svg class="sample" viewBox="-36 -44 72 72" aria-hidden="true"><Sample tool={tool}/></svg>
    }
    <span class="tool-name">{label(tool)}</span>
    if @left is some(count) { <span class="count">"{count}"</span> }
  </button>
}

// What a tool builds, drawn around the origin.
pub view Sample(tool: Tool) {
  match tool {
    :home => <House name={toolbox.newcomer?.name else ""}/>
    :build(:gate) => <Gate joins={Joins { up: false, left: true, right: true, down: false }}/>
    :build(:yard) => {
      <rect class="earth" x="-30" y="-32" width="60" height="60" rx="14"/>
      <YardLife kind={0}/>
    }
    :build(:tree) => <Tree species={:jacaranda}/>
    :take_back => {}
  }
}
