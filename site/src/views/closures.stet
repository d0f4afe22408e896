// Closing a lane for part of the night, and opening it again.
import widgets/dialog
import ../rules/shed { Lane }
import ../rules/shift { Minute, Span, shift_minutes, time_text }
import ../rules/words
import ../state/clock
import ../state/work

const time_step = 15

pub view CloseLaneDialog(on.close) {
  var lane = Lane.a
  var from: Minute = min(clock.minute / time_step * time_step, shift_minutes - time_step)
  var until: Minute = shift_minutes
  live span: Span? = if @from < @until { Span { from: @from, until: @until } } else { none }

  fn close_lane() {
    work.close(@lane, @span else return)
    on.close()
  }

  <dialog.Dialog aria-label="Closing a lane" on.close={on.close()}>
    <form on.submit={close_lane()}>
      <h2>"Close a lane"</h2>
      <div class="fields">
        <label>
          "Lane"
          <select value={edit @lane}>
            for choice in Lane.all { <option value={choice.name}>{choice.letter}</option> }
          </select>
        </label>
        <TimeField label="From" minute={edit @from}/>
        <TimeField label="Until" minute={edit @until}/>
      </div>
      <p id="closure-effect" role="status" class.trouble={@span is none}>
        if @span is some(span) {
          {words.closure_effect(work.plan, @lane, span)}
        } else {
          "A lane has to reopen after it closes."
        }
      </p>
      <footer>
        <button type="button" on.click={on.close()}>"Cancel"</button>
        <button class="primary" disabled={@span is none}>"Close lane {@lane.letter}"</button>
      </footer>
    </form>
  </dialog.Dialog>
}

view TimeField(label: Str, edit minute: Minute) {
  <label>
    {label}
    <select value={edit @minute}>
      for time in 0..=shift_minutes by time_step { <option value={time}>{time_text(time)}</option> }
    </select>
  </label>
}

pub view Closures() {
  for lane in Lane.all {
    span = work.plan.night.closures.get(lane) else continue
    <p class="closure">
      <i>{words.closed_lane(lane, span)}</i>
      <button class="link" aria-label="Reopen lane {lane.letter}" on.click={work.reopen(lane)}>
        "Reopen"
      </button>
    </p>
  }
}
