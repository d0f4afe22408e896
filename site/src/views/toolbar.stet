import icons { Icon }
import ../state/work

pub view Toolbar() {
  <div class="toolbar">
    <button
      class="ghost icon small"
      aria-label="Undo"
      data-tip="Undo"
      disabled={not work.can_undo}
      on.click={work.undo_change()}
    >
      <Icon name={icons.undo_2}/>
    </button>
    <button
      class="ghost icon small"
      aria-label="Redo"
      data-tip="Redo"
      disabled={not work.can_redo}
      on.click={work.redo_change()}
    >
      <Icon name={icons.redo_2}/>
    </button>
  </div>
}
