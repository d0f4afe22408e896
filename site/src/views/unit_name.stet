import ../rules/timetable { Unit }

// A unit's label, on its flight's tint.
pub view UnitName(unit: Unit) {
  <span class="unit-name tint-{unit.flight.name}">{unit.label()}</span>
}
