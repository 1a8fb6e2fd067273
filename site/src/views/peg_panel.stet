// Where pegs are drawn, rubbed out and crowded.
import icons { Icon }
import ../rules/patterns { Pattern }
import ../rules/row { Row }
import ../state/player
import ../state/toolbox { Tool }
import ../state/workshop
import ./bench { Bench }
import ./bench_geometry { frame_for }

pub view PegPanel() {
  var zoom = 1
  var percent_along = 0

  live frame = frame_for(@zoom, @percent_along)

  <div class="stack">
    <div class="row">
      <div class="segmented" role="group" aria-label="Tool">
        for tool in Tool.all { <ToolButton tool={tool}/> }
      </div>
      <FreshRows/>
      <div class="row">
        if @zoom > 1 {
          <input type="range" aria-label="Look along the leg" value={edit @percent_along}/>
        }
        <div class="segmented" role="group" aria-label="Magnify">
          for power in [1, 4, 12] {
            <button aria-pressed={@zoom == power} on.click={@zoom = power}>"×{power}"</button>
          }
        </div>
      </div>
    </div>
    <div class="hints">
      <p id="hint" role="status">
        if toolbox.changed_nothing {
          <strong>{excuse(toolbox.tool)}</strong>
        } else {
          {toolbox.tool.hint}
        }
      </p>
      for tool in Tool.all {
        <span data-room-for={tool.hint}></span>
        <strong data-room-for={excuse(tool)}></strong>
      }
    </div>
    <Bench frame={@frame}/>
  </div>
}

view FreshRows() {
  fn start_from(fresh: Row) {
    toolbox.finish()
    workshop.replace_row(fresh)
    player.rewind()
  }

  <div class="row fresh" role="group" aria-label="Start from a new row">
    <button class="small" disabled={workshop.row.pegs.is_empty()} on.click={start_from(Row())}>
      "Clear the leg"
    </button>
    for pattern in Pattern.all {
      <button class="small" on.click={start_from(pattern.row())}>{pattern.label}</button>
    }
  </div>
}

view ToolButton(tool: Tool) {
  icon = match tool {
    :draw => icons.pencil
    :rub_out => icons.eraser
    :crowd => icons.fold_horizontal
    :spread => icons.unfold_horizontal
  }

  <button aria-pressed={toolbox.tool == tool} on.click={toolbox.pick_up(tool)}>
    <Icon name={icon}/>
    {tool.label}
  </button>
}

table excuse(tool: Tool) -> Str {
  :draw             => "There’s no room for another peg there."
  :rub_out          => "There’s no peg there to rub out."
  :crowd or :spread => "There are no pegs there that can move."
}
