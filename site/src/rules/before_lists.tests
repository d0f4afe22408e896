import ./desk { Desk }

test "any unit's lane and any flight's delay are read from a save that has no list" (
  row: SampleUnit,
) {
  lanes = json.encode(Map.of([row], it => (it, Lane.b)))
  night = `{"delays":[["` + row.flight.name + `",45]]}`
  work = json.decode<Desk>(
    `{"plan":{"night":` + night + `,"lanes":` + lanes + `},"other_lanes":` + lanes + "}"
  )
  expect work.plan.night.list == sample_list and work.plan.night.delay(row.flight.listed()) == 45
  expect work.plan.lanes.get(row.number()) == :b and work.other_lanes == work.plan.lanes
}

test "such a save is read just when its lane suits its unit, and then keeps that lane" {
  field = each(`"plan":{"lanes":LANES}`, `"other_lanes":LANES`)
  for row in SampleUnit.all {
    for lane in Lane.all {
      text = "\{{field}}".replace("LANES", json.encode(Map.of([row], it => (it, lane))))
      is_barred = (row.is_chilled and lane is not :a | :b) or (row.kind != :ake and lane is :g | :h)
      given = json.try_decode<Desk>(text)
        .map(work => Draft.all.filter_map(draft => work.plan_for(draft).lanes.get(row.number())))
      expect if is_barred { given is none } else { given is some([kept]) and kept == lane }
    }
  }
}
