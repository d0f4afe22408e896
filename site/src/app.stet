import widgets/tabs
import widgets/toasts
import widgets/tooltips
import ./map/floor_plan { FloorPlan }
import ./map/sections { Sections }
import ./state/drag
import ./state/plates { Plate }
import ./state/work
import ./views/clock_bar { ClockBar }
import ./views/comparison { Comparison }
import ./views/keys
import ./views/ledger { Ledger }
import ./views/list_editor { ListEditor }
import ./views/margin { Margin }
import ./views/sheet { Sheet }
import ./views/toolbar { Toolbar }
import ./views/unit_card { UnitCard }
import ./views/unit_name { DraggedName }

view Page() {
  <div
    class="atlas light"
    on.keydown={keys.press(event)}
    on.touchmove={if drag.gesture.is_lifted { event.prevent_default() }}
  >
    <header>
      <hgroup>
        <h1>"Cargo Shed Staging Plan"</h1>
        <p class="aside">"A new & accurate chart of the export shed, for the night shift"</p>
      </hgroup>
      <Toolbar/>
    </header>
    <aside class="west" aria-label="Flights"><Margin/></aside>
    <main>
      if work.is_unreadable {
        <p class="trouble" role="alert">
          "Your saved work couldn't be read, so this is an earlier plan."
        </p>
      }
      <Plates/>
    </main>
    <aside class="east" aria-label="Ledger">
      <div class="accounts"><Ledger/></div>
      <UnitCard/>
    </aside>
    <DraggedName/>
    <keys.Help/>
    <toasts.ToastList/>
    <tooltips.Tooltips/>
  </div>
}

view Plates() {
  <tabs.Tabs
    id="plates"
    aria-label="Plates"
    items={Plate.all}
    selected={plates.open}
    on.select={plates.turn_to(value)}
  >
    view label(plate) { {plate.title} }
  </tabs.Tabs>
  if plates.open is :floor_plan | :sections {
    <p id="scroll-hint" class="aside">
      "The {if plates.open == :floor_plan { "floor plan" } else { "chart" }} scrolls sideways."
    </p>
  }
  <tabs.Panel id="plates" class="plate">
    match plates.open {
      :floor_plan => <FloorPlan/>
      :sections => <figure>
        <Sections plan={work.plan} label="The lanes through the night"/>
        <figcaption class="aside">
          "Each lane hour by hour, with its mouth uppermost. A unit is buried if another still lies on it when it leaves."
        </figcaption>
      </figure>
      :comparison => <Comparison/>
      :sheet => <Sheet/>
      :load_list => <ListEditor/>
    }
  </tabs.Panel>
  if plates.open.has_clock { <ClockBar/> }
}
