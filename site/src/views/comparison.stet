// The two drafts side by side, under the same delays and closures.
import fields
import extra/data_table { Query, column }
import ../map/sections { Sections }
import ../rules/advice
import ../rules/desk { Draft }
import ../rules/digs
import ../rules/fit
import ../rules/load_list { Unit }
import ../rules/words
import ../state/work
import ./unit_name { UnitName }

data Difference { unit: Unit, first: Text, second: Text }
pub Difference is fields.Fields

pub view Comparison() {
  live first = work.plan_for(:first)
  live second = work.plan_for(:second)
  live differences = work.list.units
    .map(unit => Difference {
      unit,
      first: words.standing(@first, unit),
      second: words.standing(@second, unit),
    })
    .filter(row => row.first != row.second)

  <article class="leaf">
    <p id="verdict">
      if @differences.is_empty() {
        "The two plans are the same. Change either, and compare them here."
      } else {
        {words.verdict(advice.score(@first), advice.score(@second))}
      }
    </p>
    <div class="pair">
      for draft in Draft.all { <Summary draft={draft}/> }
    </div>
    if not @differences.is_empty() { <Differences rows={@differences}/> }
  </article>
}

view Summary(draft: Draft) {
  live plan = work.plan_for(draft)

  <section id="summary-{draft.name}">
    <h2>
      {draft.title}
      if draft == work.draft { <small>" (open)"</small> }
    </h2>
    <dl>
      <Figure name="Extra moves" count={digs.extra_moves(@plan)}/>
      <Figure name="Digs" count={digs.ledger(@plan).size}/>
      <Figure name="No lane" count={@plan.unparked().size}/>
      <Figure name="Conflicts" count={fit.in_conflict(@plan).size}/>
      <Figure name="Chilled at risk" count={advice.score(@plan).chilled_at_risk}/>
    </dl>
    <Sections
      plan={@plan}
      label="{draft.title} through the night"
      width={470.0}
      shows_clock={false}
    />
  </section>
}

view Figure(name: Str, count: Int) {
  <div><dt class="aside">{name}</dt><dd class.trouble={count > 0}>"{count}"</dd></div>
}

view Differences(rows: List<Difference>) {
  live columns = [
    column("unit", "Where they differ", has_data: false),
    column("first", Draft.first.title, sortable: false),
    column("second", Draft.second.title, sortable: false),
  ]
  live table = data_table.table(rows, row => row.unit.number, @columns, Query {
    page_size: work.list.units.size,
  })

  <data_table.Table id="differences" class="ruled" table={@table} label="Differences" cards={false}>
    view cell(row, field) {
      if field == "unit" { <UnitName unit={row.unit}/> } else { {@table.cell_text(row, field)} }
    }
  </data_table.Table>
}
