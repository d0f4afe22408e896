import icons { Icon }
import widgets/menus
import ../rules/desk { Draft }
import ../state/work
import ./closures { CloseLaneDialog }
import ./keys

pub view Toolbar() {
  var is_closing_lane = false

  if @is_closing_lane { <CloseLaneDialog on.close={@is_closing_lane = false}/> }
  <div class="toolbar">
    <div class="segmented" role="group" aria-label="The plan that's open">
      for draft in Draft.all {
        <button class="small" aria-pressed={draft == work.draft} on.click={work.open(draft)}>
          {draft.title}
        </button>
      }
    </div>
    <button class="small" on.click={@is_closing_lane = true}>"Close a lane"</button>
    <button
      class="ghost icon small"
      aria-label="Undo"
      data-tip="Undo"
      disabled={not work.can_undo}
      on.click={work.undo_change()}
    >
      <Icon name={icons.undo_2}/>
    </button>
    <button
      class="ghost icon small"
      aria-label="Redo"
      data-tip="Redo"
      disabled={not work.can_redo}
      on.click={work.redo_change()}
    >
      <Icon name={icons.redo_2}/>
    </button>
    <MoreMenu/>
  </div>
}

// Each of these can be undone, so none of them asks first.
view MoreMenu() {
  <menus.Menu class="ghost icon small" aria-label="More">
    view label() { <Icon name={icons.ellipsis}/> }
    <menus.MenuItem on.click={work.copy_other()}>
      "Copy {work.draft.other().title} into {work.draft.title}"
    </menus.MenuItem>
    <menus.MenuItem on.click={work.clear()}>"Empty {work.draft.title}"</menus.MenuItem>
    <menus.MenuItem on.click={work.open_sample()}>"Open the sample night"</menus.MenuItem>
    <menus.MenuItem on.click={keys.show_help()}>"Keyboard shortcuts"</menus.MenuItem>
  </menus.Menu>
}
