// Which of the atlas's plates is in the middle of the page.
pub table Plate | title: Str       | has_clock: Bool {
  floor_plan    | "Floor plan"     | true
  sections      | "Whole night"    | true
  comparison    | "Compare"        | false
  sheet         | "Drivers' moves" | false
  load_list     | "Load list"      | false
}

pub var open = Plate.floor_plan

pub fn turn_to(plate: Plate) { @open = plate }
