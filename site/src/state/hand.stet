// The unit that the supervisor has in hand, by choosing it or by dragging it.
import page { Rect }
import extra/sortable/dragging { Point }
import ../rules/advice { Suggestion }
import ../rules/shed { Lane }
import ../rules/load_list { Unit }
import ./bookmark
import ./clock
import ./notice
import ./placing
import ./plates
import ./work

// A pointer that has gone fewer pixels than this has slipped during a click.
const slip = 20.0

pub type Target = lane(Lane) | floor

pub var chosen: Unit? = none
pub var wants_advice = false
pub var dragged: Unit? = none
pub var target: Target? = none
var pressed_at = Point { x: 0.0, y: 0.0 }
var picked_from: Rect? = none
var is_from_floor = false

pub live held = if @dragged is not none { @dragged } else { @chosen }

pub live drag = dragging.drag<Unit>(
  on.lift: lift(value),
  on.follow: aim(),
  on.drop: put_down(),
  on.cancel: end_drag(),
)

pub fn toggle(unit: Unit, cause: EventHandle) {
  if @chosen == unit { return let_go() }
  bookmark.place_at(cause)
  @chosen = unit
  @wants_advice = false

  // The card is dozens of presses of Tab away from the margin.
  Window.focus("unit-card")
}

pub fn let_go() {
  if @chosen is some(unit) { bookmark.go_back(unit) }
  empty_hand()
}

// Puts any card away unasked, so the focus only moves if it was in that card.
pub fn forget() {
  if bookmark.is_in_card() { let_go() } else { empty_hand() }
}

fn empty_hand() {
  @chosen = none
  @drag.stop()
  end_drag()
}

// On another list, the unit may have another label or be gone. Undo and other tabs change it too.
task forget_with_the_list {
  restart on work.list

  forget()
}

pub fn press(unit: Unit, event: PointerEvent, is_on_floor: Bool = false) {
  if not @drag.begin(unit, event.handle) { return }
  @pressed_at = Point { x: event.client_x, y: event.client_y }
  (x, y) = (event.client_x - event.x, event.client_y - event.y)
  @picked_from = Rect { x, y, width: event.width, height: event.height }
  @is_from_floor = is_on_floor
}

fn lift(unit: Unit) {
  if @chosen != unit { @chosen = none }
  @dragged = unit
  clock.pause()
  plates.turn_to(:floor_plan)
  aim()
}

fn aim() { @target = target_at(@drag.pointer) }

fn put_down() {
  unit = @dragged else return
  end_drag()
  match target_at(@drag.pointer) else return {
    :lane(lane) => placing.park(unit, lane)
    :floor => placing.unpark(unit)
  }
}

fn end_drag() {
  @dragged = none
  @target = none
}

fn target_at(point: Point) -> Target? {
  has_travelled = max((point.x - @pressed_at.x).abs(), (point.y - @pressed_at.y).abs()) >= slip

  // The map may have taken the place of whatever she picked the unit up by.
  if not has_travelled or is_within(point, @picked_from) { return none }

  // In a narrow window, the card lies over the map.
  if is_inside(point, "#unit-card") { return none }

  // A unit that isn't built yet is drawn on the floor, so putting it back there leaves it its lane.
  if is_inside(point, "#build-up-floor") and not @is_from_floor { return :floor }
  :lane(try Lane.all.first_where(lane => is_inside(point, "#berth-{lane.name}")))
}

fn is_inside(point: Point, selector: Str) -> Bool { is_within(point, page.rect(selector)) }

fn is_within(point: Point, area: Rect?) -> Bool {
  box = area else return false
  box.x <= point.x < box.x + box.width and box.y <= point.y < box.y + box.height
}

pub fn ask_about(unit: Unit) {
  @chosen = unit
  @wants_advice = true
}

pub fn suggest_a_move(cause: EventHandle) {
  if advice.best_move(work.plan) is some(found) {
    bookmark.place_at(cause)
    ask_about(found.unit)
  } else {
    notice.show("No single move would improve this plan.")
  }
}

pub fn follow(suggestion: Suggestion) {
  placing.park(suggestion.unit, suggestion.lane)
  let_go()
}
