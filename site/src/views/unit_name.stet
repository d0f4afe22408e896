import ../rules/load_list { Unit }
import ../state/drag
import ../state/hand
import ../state/work

// A unit's label, on its flight's tint. It can be chosen or dragged, as the unit itself can.
pub view UnitName(unit: Unit) {
  <button
    class="plain unit-name tint-{unit.flight.place}"
    on.pointerdown={drag.begin(unit, event)}
    on.click={hand.toggle(unit, event.handle)}
  >
    {unit.label()}
  </button>
}

// The label that follows the pointer during a drag.
pub view DraggedName() {
  unit = drag.unit else return
  pointer = drag.gesture.pointer

  <div
    id="dragged"
    class="unit-name tint-{unit.flight.place}"
    style.left="{pointer.x}px"
    style.top="{pointer.y}px"
  >
    {unit.label()}
    <small>{work.plan.night.stay(unit).text()}</small>
  </div>
}
