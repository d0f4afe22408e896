import icons { Icon }
import ../state/work
import ./closures { CloseLaneDialog }

pub view Toolbar() {
  var is_closing_lane = false

  if @is_closing_lane { <CloseLaneDialog on.close={@is_closing_lane = false}/> }
  <div class="toolbar">
    <button class="small" on.click={@is_closing_lane = true}>"Close a lane"</button>
    <button
      class="ghost icon small"
      aria-label="Undo"
      data-tip="Undo"
      disabled={not work.can_undo}
      on.click={work.undo_change()}
    >
      <Icon name={icons.undo_2}/>
    </button>
    <button
      class="ghost icon small"
      aria-label="Redo"
      data-tip="Redo"
      disabled={not work.can_redo}
      on.click={work.redo_change()}
    >
      <Icon name={icons.redo_2}/>
    </button>
  </div>
}
