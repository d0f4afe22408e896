// The load list as text, with what taking it would do, or why it would be refused.
import browser
import extra/code_view { Mark }
import ../rules/desk { Taking }
import ../rules/list_text { Fault, max_city, max_goods }
import ../rules/load_list { LoadList }
import ../rules/words
import ../state/clock
import ../state/hand
import ../state/notice
import ../state/work

live tonight = list_text.write(work.list)

// These are outside the view, so that her text stays while she looks at another.
var text = @tonight
var unedited = @tonight

// Each text that she has had in the field, with the present one last.
var had: List<Text> = [@tonight]

fn show(written: Str) {
  @had.push(written)
  @text = written
}

// The browser's undo replays her edits on whatever the field holds now, even if that has been
// replaced since. So its answer only stands if it's a text that she has had.
fn follow_input(cause: EventHandle) {
  is_replay =
    browser.event_of(cause)?.as<InputEvent>()?.input_type is some("historyUndo" | "historyRedo")
  if is_replay and not @had.has(@text) {
    @text = @had.last() else panic("the field begins with a text")
  } else {
    @had.push(@text)
  }
}

// The text follows an Undo or another tab's list, unless that would erase her edits.
task follow_the_list {
  restart on @tonight

  if @text == @unedited { show(@tonight) }
  @unedited = @tonight
}

fn take_list(taking: Taking) {
  work.take_list(@text, taking) catch _ {
    notice.show("The list is refused for its faults. Nothing was changed.", kind: :error)
    return
  }

  show(@tonight)
  hand.put_away_unasked()
  if taking == :new_night { clock.show_opening() }
  notice.show(words.list_taken(work.list, taking))
}

type Reading = sound(LoadList) | empty | faulty(List<Fault>)

fn reading_of(written: Str) -> Reading {
  list = list_text.read(written) catch refusal {
    return if refusal is :faulty(faults) { :faulty(faults) } else { :empty }
  }

  :sound(list)
}

fn marks_for(written: Str, reading: Reading) -> List<Mark> {
  :faulty(faults) = reading else return []
  lines = written.lines()
  faults.map(fault => Mark { line: fault.line, start: 0, end: lines[fault.line - 1].size })
}

pub view ListEditor() {
  live reading = reading_of(@text)

  <article class="leaf editor">
    <div class="field">
      <code_view.CodeField
        indent={"\t"}
        aria-label="Tonight's load list"
        aria-describedby="findings"
        marks={marks_for(@text, @reading)}
        value={edit @text}
        on.input={follow_input(event.handle)}
      />
    </div>
    <div class="notes">
      <div class="buttons">
        <button class="primary small" on.click={take_list(:revision)}>
          "Revise tonight's list"
        </button>
        <button class="small" on.click={take_list(:new_night)}>"Start a new night"</button>
      </div>
      if @text != @tonight {
        <p id="untaken" class="aside">
          "Your edits haven't been taken yet. "
          <button class="link" on.click={show(@tonight)}>"Discard them"</button>
        </p>
      }
      <Findings reading={@reading}/>
      <Explanation/>
    </div>
  </article>
}

view Findings(reading: Reading) {
  <div id="findings" role="status" class.trouble={reading is not :sound(_)}>
    match reading {
      :sound(list) => for i, sentence in words.revising(work.current, list) key i {
        <p>{sentence}</p>
      }
      :empty => <p>"The list is empty. It needs a flight, and a unit."</p>
      :faulty(faults) => for fault in faults { <p>{words.fault(fault)}</p> }
    }
  </div>
}

view Explanation() {
  <section class="explanation" aria-labelledby="form-heading">
    <h2 id="form-heading">"How it's written"</h2>
    <pre>"OSL 21:30 Oslo\nPAG1011 19:50 chilled Cut roses\nPMC1012 18:10 Ship's spares"</pre>
    <p>
      <b>"A flight"</b>
      " has its three-letter code, when loading starts (by 02:15), and its city (up to {max_city} characters). "
      "There are one to six, each followed by one to eight units in loading order."
    </p>
    <p>
      <b>"A unit"</b>
      " has its number, when it's built, “chilled” if it is, and any goods (up to {max_goods} characters). "
      "A number is AKE, PAG, PMC or PRA, then four to seven digits or letters."
    </p>
    <p>
      <b>"Times"</b>
      " are HH:MM, after 18:00. Each unit is built in a minute of its own, before its flight is due to load."
    </p>
    <p>
      <b>"Revising"</b>
      " keeps each number's lane, your closures, and the delay of each flight whose time is the same. "
      <b>"A new night"</b>" drops them all, in both plans."
    </p>
    <p class="aside">
      "Tab types a tab. To leave the list by the keys, press Escape and then Tab."
    </p>
  </section>
}
