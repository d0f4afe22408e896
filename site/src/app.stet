import widgets/toasts
import widgets/tooltips
import ./map/floor_plan { FloorPlan }
import ./state/hand
import ./state/work
import ./views/clock_bar { ClockBar }
import ./views/ledger { Ledger }
import ./views/margin { Margin }
import ./views/toolbar { Toolbar }
import ./views/unit_card { UnitCard }
import ./views/unit_name { DraggedName }

view Page() {
  <div
    class="atlas light"
    on.keydown.escape={hand.let_go()}
    on.touchmove={if hand.drag.is_lifted { event.prevent_default() }}
  >
    <header>
      <hgroup>
        <h1>"Cargo Shed Staging Plan"</h1>
        <p class="aside">"A new & accurate chart of the export shed, for the night shift"</p>
      </hgroup>
      <Toolbar/>
    </header>
    <aside class="west" aria-label="Flights"><Margin/></aside>
    <main>
      if work.is_unreadable {
        <p class="trouble" role="alert">
          "Your saved work couldn't be read, so this is the opening plan."
        </p>
      }
      <div class="plate"><FloorPlan/></div>
      <ClockBar/>
    </main>
    <aside class="east" aria-label="Ledger">
      <div class="accounts"><Ledger/></div>
      <UnitCard/>
    </aside>
    <DraggedName/>
    <toasts.ToastList/>
    <tooltips.Tooltips/>
  </div>
}
