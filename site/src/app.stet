import ./map/floor_plan { FloorPlan }
import ./rules/shift { shift_minutes }
import ./state/clock

view Page() {
  <main class="light">
    <h1>"Cargo Shed Staging Plan"</h1>
    <FloorPlan/>
    <input
      type="range"
      aria-label="Clock"
      min="0"
      max={shift_minutes}
      step="5"
      value={clock.minute}
      on.input={clock.set(value)}
    />
  </main>
}
