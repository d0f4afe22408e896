// Dragging a unit: where she picked it up, and where it would be put down.
import page { Rect }
import extra/sortable/dragging { Point }
import ../rules/shed { Lane }
import ../rules/load_list { Unit }
import ./card
import ./clock
import ./placing
import ./plates

// A pointer that has gone fewer pixels than this has slipped during a click.
const slip = 20.0

pub type Target = lane(Lane) | floor

// `grip` is the piece, ticket or name that she pressed, as it was on the screen then.
pub data Press { unit: Unit, point: Point, grip: Rect, is_on_floor: Bool }

// The press that has become a drag.
var lifted: Press? = none

pub live unit = @lifted?.unit
pub var target: Target? = none

pub live gesture = dragging.drag<Press>(
  on.lift: lift(value),
  on.follow: aim(),
  on.drop: put_down(),
  on.cancel: end(),
)

pub fn begin(pressed: Unit, event: PointerEvent, is_on_floor: Bool = false) {
  point = Point { x: event.client_x, y: event.client_y }
  (x, y) = (point.x - event.x, point.y - event.y)
  grip = Rect { x, y, width: event.width, height: event.height }
  @gesture.begin(Press { unit: pressed, point, grip, is_on_floor }, event.handle)
}

pub fn call_off() {
  @gesture.stop()
  end()
}

fn lift(press: Press) {
  if card.chosen != press.unit { card.close() }
  @lifted = press
  clock.pause()
  plates.turn_to(:floor_plan)
  aim()
}

fn aim() { @target = target_for(@lifted else return, @gesture.pointer) }

fn put_down() {
  press = @lifted else return
  end()
  match target_for(press, @gesture.pointer) else return {
    :lane(lane) => placing.park(press.unit, lane)
    :floor => placing.unpark(press.unit)
  }
}

fn end() {
  @lifted = none
  @target = none
}

fn target_for(press: Press, point: Point) -> Target? {
  if press.is_at(point) { return none }
  found = try target_under(point)

  // A unit that isn't built yet is drawn on the floor, so putting it back there leaves it its lane.
  if found == :floor and press.is_on_floor { none } else { found }
}

// Whether the point is where she picked the unit up, even if the map has since taken that place.
fn Press.is_at(self, point: Point) -> Bool {
  max((point.x - @point.x).abs(), (point.y - @point.y).abs()) < slip or contains(@grip, point)
}

fn target_under(point: Point) -> Target? {
  // In a narrow window, the card lies over the map.
  if is_over_element(point, "#unit-card") { return none }
  if is_over_element(point, "#build-up-floor") { return :floor }
  :lane(try Lane.all.first_where(lane => is_over_element(point, "#berth-{lane.name}")))
}

fn is_over_element(point: Point, selector: Str) -> Bool {
  page.rect(selector) is some(box) and contains(box, point)
}

fn contains(box: Rect, point: Point) -> Bool {
  box.x <= point.x < box.x + box.width and box.y <= point.y < box.y + box.height
}
