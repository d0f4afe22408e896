// The load list as she has typed it. It stays while she looks at another plate.
import browser
import extra/code_view { Mark }
import ../rules/desk { Taking }
import ../rules/list_text
import ../rules/words
import ./clock
import ./hand
import ./notice
import ./work

live tonight = list_text.write(work.list)

pub var text = @tonight
pub live has_edits = @text != @tonight

var unedited = @tonight
var former_texts = Set<Text>()

pub fn reset() {
  @former_texts.add(@text)
  @text = @tonight
}

// The text follows an Undo or another tab's list, unless that would erase her edits.
task follow_the_list {
  restart on @tonight

  if @text == @unedited { reset() }
  @unedited = @tonight
}

pub fn take_as(taking: Taking) {
  work.take_list(@text, taking) catch _ {
    notice.show("The list is refused for its faults. Nothing was changed.", kind: :error)
    return
  }

  reset()
  hand.put_away_unasked()
  if taking == :new_night { clock.show_opening() }
  notice.show(words.list_taken(work.list, taking))
}

// This view is here because only a var's own file can tie a field to it.
pub view Field(marks: [Mark], ...textarea) {
  // The field has changed the var by the time that its handler runs, but not this.
  drawn = @text

  <code_view.CodeField
    indent={"\t"}
    marks={marks}
    value={edit @text}
    on.input={follow_input(drawn, event.handle)}
    ...
  />
}

// The browser's undo replays her edits on whatever the field holds now, even if that has been
// replaced since. So its answer only stands if it's a text that she has had.
fn follow_input(before: Str, cause: EventHandle) {
  @former_texts.add(before)
  is_replay =
    browser.event_of(cause)?.as<InputEvent>()?.input_type is some("historyUndo" | "historyRedo")
  if is_replay and not @former_texts.has(@text) { @text = before }
}
