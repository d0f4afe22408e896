// The sheet that's printed for the drivers.
import fields
import icons { Icon }
import extra/data_table { Query, column }
import ../rules/cautions
import ../rules/moves { Move }
import ../rules/plan { Plan }
import ../rules/shift { time_text }
import ../rules/load_list { labels }
import ../rules/words
import ../state/work

data Line {
  number: Int,
  time: Text,
  unit: Text,
  from: Text,
  to: Text,
  remark: Text,
  is_notable: Bool,
}

pub Line is fields.Fields

fn line_for(plan: Plan, number: Int, move: Move) -> Line {
  caution = cautions.caution(plan, move)
  cold = if move.unit.is_chilled { "Chilled" } else { "" }
  remarks: List<Text> = [cold, caution?.remark else "", note_on(move)]
  Line {
    number,
    time: time_text(move.minute),
    unit: "{move.unit.tied_label()} · {move.unit.number}",
    from: words.place_name(move.from),
    to: words.place_name(move.to),
    remark: remarks.filter(remark => not remark.is_empty()).join(". "),
    is_notable: caution is not none or move.is_extra(),
  }
}

fn note_on(move: Move) -> Text {
  match move.purpose {
    :pull_out(buried) => "To free {buried.tied_label()}"
    :put_back(_) => "Put back"
    :load if move.from == :floor => "No lane"
    :park | :load => ""
  }
}

pub view Sheet() {
  live unparked = work.plan.unparked()

  <article class="leaf">
    <header>
      <h2>"Drivers' moves, {work.draft.title}"</h2>
      <button class="primary small" on.click={Window.print()}>
        <Icon name={icons.printer}/>"Print"
      </button>
    </header>
    <p id="sheet-summary">
      "{work.all_moves.size.with_noun("move", "moves")}, of which {work.extra_moves} are for digging. "
      {words.disruptions(work.plan.night)}
    </p>
    if not work.in_conflict.is_empty() {
      <p class="trouble caution">"In conflict: {labels(work.in_conflict)}."</p>
    }
    if not @unparked.is_empty() {
      <p class="trouble caution">"Still without a lane: {labels(@unparked)}."</p>
    }
    if words.warming(work.plan) is some(warning) { <p class="trouble caution">{warning}</p> }
    <Lines/>
  </article>
}

view Lines() {
  live lines =
    List.filled_by(work.all_moves.size, i => line_for(work.plan, i + 1, work.all_moves[i]))
  live columns = [
    column("number", "No.", sortable: false),
    column("time", "Time", sortable: false),
    column("unit", "Unit", sortable: false),
    column("from", "From", sortable: false),
    column("to", "To", sortable: false, cell_class: "wrap"),
    column("remark", "Remark", sortable: false, cell_class: "wrap"),
    column("done", "Done", has_data: false),
  ]
  live table =
    data_table.table(@lines, line => "{line.number}", @columns, Query { page_size: @lines.size })

  <data_table.Table id="moves" class="ruled" table={@table} label="Moves in order" cards={false}>
    view cell(line, field) {
      if field == "done" {
        <span class="tick-box"></span>
      } else {
        <span class.trouble={line.is_notable}>{@table.cell_text(line, field)}</span>
      }
    }
  </data_table.Table>
}
