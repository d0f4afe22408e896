// What's wrong with the plan that's open: its conflicts, its units with no lane, and its digs.
import extra/data_table { Query, column }
import ../rules/digs { Dig }
import ../rules/fit
import ../rules/shift { time_text }
import ../rules/words
import ../state/clock
import ../state/work
import ./closures { Closures }
import ./unit_name { UnitName }

pub view Ledger() {
  live unparked = work.plan.unparked()

  <section class="ledger" aria-labelledby="ledger-heading">
    <header>
      <h2 id="ledger-heading">"The ledger"</h2>
      <p id="total" class.trouble={work.extra_moves > 0}>
        {work.extra_moves.with_noun("extra move", "extra moves")}
      </p>
    </header>
    if words.warming(work.plan) is some(warning) { <p id="warming" class="trouble">{warning}</p> }
    <Closures/>
    if not work.in_conflict.is_empty() { <Conflicts/> }
    if not @unparked.is_empty() {
      <p id="unparked">
        <i>"Still without a lane:"</i>
        for unit in @unparked { " " <UnitName unit={unit}/> }
      </p>
    }
    if not work.ledger.is_empty() {
      <Digs/>
    } else if @unparked.is_empty() and work.in_conflict.is_empty() {
      <p class="clear">
        "A clear passage. Every unit comes out in its turn, with nothing in its way."
      </p>
    } else {
      <p class="aside">"Nothing has to be dug out so far."</p>
    }
  </section>
}

view Conflicts() {
  <div id="conflicts">
    <h3>{work.in_conflict.size.with_noun("conflict", "conflicts")}</h3>
    for unit in work.in_conflict {
      lane = work.plan.lanes.get(unit.number) else panic("a unit that's in conflict has a lane")
      reason = fit.conflict(work.plan, unit) else panic("a conflict has a reason")
      <p><UnitName unit={unit}/> " {words.misfit(work.plan, unit, lane, reason)}"</p>
    }
  </div>
}

view Digs() {
  live columns = [
    column("minute", "Due", sortable: false),
    column("unit", "Dig out", has_data: false),
    column("blockers", "Blocked by", cell_class: "wrap", has_data: false),
    column("moves", "Moves", numeric: true, has_data: false),
  ]
  live table = data_table.table(work.ledger, dig => dig.unit.number, @columns, Query {
    page_size: work.list.units.size,
  })

  <data_table.Table id="digs" class="ruled" table={@table} label="Units to dig out" cards={false}>
    view cell(dig, field) {
      match field {
        "minute" => <WatchButton dig={dig}/>
        "unit" => <span><UnitName unit={dig.unit}/> " in {dig.lane.letter}"</span>
        "blockers" => for blocker in dig.blockers { <UnitName unit={blocker}/> " " }
        else => <b class="trouble">"+{dig.extra_moves()}"</b>
      }
    }
  </data_table.Table>
}

view WatchButton(dig: Dig) {
  <button
    class="link"
    aria-label="Watch {dig.unit.label()} dug out at {time_text(dig.minute)}"
    data-tip="Watch this dig"
    on.click={clock.watch(dig.minute)}
  >
    {time_text(dig.minute)}
  </button>
}
