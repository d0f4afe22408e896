// The keyboard's shortcuts, and the dialog that lists them.
import widgets/dialog
import widgets/shortcuts { Command }
import ../state/card
import ../state/clock
import ../state/hand
import ../state/work

type Action = play | next | previous | suggest | undo | redo | help

const commands: List<Command<Action>> = [
  Command { id: :play, label: "Play or pause the night", keys: "p" },
  Command { id: :next, label: "Next move", keys: "n" },
  Command { id: :previous, label: "Back a move", keys: "b" },
  Command { id: :suggest, label: "Suggest a move", keys: "s" },
  Command { id: :undo, label: "Undo", keys: "mod+z" },
  Command { id: :redo, label: "Redo", keys: "mod+shift+z" },
  Command { id: :help, label: "Show these keys", keys: "?" },
]

var listener = shortcuts.Listener()
var shows_help = false

pub fn show_help() { @shows_help = true }

pub fn press(event: KeyEvent) {
  if event.key == "Escape" { return hand.put_away() }
  match @listener.press(event, commands) else return {
    :play => clock.play_or_pause()
    :next => clock.step_forward()
    :previous => clock.step_back()
    :suggest => card.suggest_a_move(event.handle)
    :undo => work.undo_change()
    :redo => work.redo_change()
    :help => show_help()
  }
}

pub view Help() {
  if @shows_help {
    <dialog.Dialog aria-label="Keys" on.close={@shows_help = false}>
      <h2>"Keys"</h2>
      <shortcuts.Sheet commands={commands}/>
      <p class="aside">"Escape calls off a drag, or puts a unit's card away."</p>
      <footer><button type="button" on.click={@shows_help = false}>"Done"</button></footer>
    </dialog.Dialog>
  }
}
