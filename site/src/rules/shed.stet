import json { Json }

// The shed's roller lanes. Each opens at one end only, and holds its units in single file. A narrow
// lane takes containers, but no pallets.
pub table Lane | letter: Str | feet: Int | is_cool: Bool | is_narrow: Bool {
  a            | "A"         | 20        | true          | false
  b            | "B"         | 20        | true          | false
  c            | "C"         | 30        | false         | false
  d            | "D"         | 30        | false         | false
  e            | "E"         | 26        | false         | false
  f            | "F"         | 26        | false         | false
  g            | "G"         | 20        | false         | true
  h            | "H"         | 15        | false         | true
}

pub Lane is Json

// `feet` is how much of a lane's length a unit of this kind takes up.
pub table Kind | code: Str | feet: Int | is_pallet: Bool {
  ake          | "AKE"     | 5         | false
  pag          | "PAG"     | 8         | true
  pmc          | "PMC"     | 10        | true
  pra          | "PRA"     | 16        | true
}
