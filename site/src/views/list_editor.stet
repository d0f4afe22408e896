// The load list as text, with what taking it would do, or why it would be refused.
import extra/code_view { Mark }
import ../rules/list_text { Refusal, max_city, max_goods }
import ../rules/load_list { LoadList }
import ../rules/words
import ../state/typed_list
import ../state/work

type Reading = sound(LoadList) | refused(Refusal)

fn reading_of(written: Str) -> Reading {
  list = list_text.read(written) catch refusal { return :refused(refusal) }
  :sound(list)
}

fn marks_for(written: Str, reading: Reading) -> List<Mark> {
  :refused(:faulty(faults)) = reading else return []
  lines = written.lines()
  faults.map(fault => Mark { line: fault.line, start: 0, end: lines[fault.line - 1].size })
}

pub view ListEditor() {
  live reading = reading_of(typed_list.text)

  <article class="leaf editor">
    <div class="field">
      <typed_list.Field
        aria-label="Tonight's load list"
        aria-describedby="findings"
        marks={marks_for(typed_list.text, @reading)}
      />
    </div>
    <div class="notes">
      <div class="buttons">
        <button class="primary small" on.click={typed_list.take_as(:revision)}>
          "Revise tonight's list"
        </button>
        <button class="small" on.click={typed_list.take_as(:new_night)}>"Start a new night"</button>
      </div>
      if typed_list.has_edits {
        <p id="untaken" class="aside">
          "Your edits haven't been taken yet. "
          <button class="link" on.click={typed_list.reset()}>"Discard them"</button>
        </p>
      }
      <Findings reading={@reading}/>
      <Explanation/>
    </div>
  </article>
}

view Findings(reading: Reading) {
  <div id="findings" role="status" class.trouble={reading is :refused(_)}>
    match reading {
      :sound(list) => for i, sentence in words.revising(work.current, list) key i {
        <p>{sentence}</p>
      }
      :refused(:empty) => <p>"The list is empty. It needs a flight, and a unit."</p>
      :refused(:faulty(faults)) => for fault in faults { <p>{words.fault(fault)}</p> }
    }
  </div>
}

view Explanation() {
  <section class="explanation" aria-labelledby="form-heading">
    <h2 id="form-heading">"How it's written"</h2>
    <pre>"OSL 21:30 Oslo\nPAG1011 19:50 chilled Cut roses\nPMC1012 18:10 Ship's spares"</pre>
    <p>
      <b>"A flight"</b>
      " has its three-letter code, when loading starts (by 02:15), and its city (up to {max_city} characters). "
      "There are one to six, each followed by one to eight units in loading order."
    </p>
    <p>
      <b>"A unit"</b>
      " has its number, when it's built, “chilled” if it is, and any goods (up to {max_goods} characters). "
      "A number is AKE, PAG, PMC or PRA, then four to seven digits or letters."
    </p>
    <p>
      <b>"Times"</b>
      " are HH:MM, after 18:00. Each unit is built in a minute of its own, before its flight is due to load."
    </p>
    <p>
      <b>"Revising"</b>
      " keeps each number's lane, your closures, and the delay of each flight whose time is the same. "
      <b>"A new night"</b>" drops them all, in both plans."
    </p>
    <p class="aside">
      "Tab types a tab. To leave the list by the keys, press Escape and then Tab."
    </p>
  </section>
}
