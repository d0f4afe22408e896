// Which of the atlas's plates is in the middle of the page.
pub table Plate | title: Str {
  floor_plan    | "Floor plan"
  sections      | "Whole night"
  sheet         | "Drivers' moves"
}

pub var open = Plate.floor_plan

pub fn turn_to(plate: Plate) { @open = plate }
