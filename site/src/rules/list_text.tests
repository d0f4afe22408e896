import random
import ./test_lists { any_text, largest, smallest }
import ./shift { at }

fn faults_in(text: Str) -> List<(Int, Reason)> {
  _ = read(text) catch refusal {
    :faulty(faults) = refusal else panic("the list is empty")
    return faults.map(fault => (fault.line, fault.reason))
  }

  []
}

test "a list gives each unit its flight and turn, and has them in the order built" {
  list = read(
    "NBO 01:00 Nairobi\nPMC40004 20:30 Tyres\nJFK 23:00 New York\nPRA40003 21:00\nAKE40002 20:01 Chilled Tulips"
  )
  jfk = Flight { code: "JFK", city: "New York", place: 2, loads_at: at(23, 0) }
  expect list.flights
    == [Flight { code: "NBO", city: "Nairobi", place: 1, loads_at: at(1, 0) }, jfk]
  expect list.units.map(unit => unit.label()) == ["JFK 2", "NBO 1", "JFK 1"]
  expect list.units[0] == Unit {
    number: "AKE40002",
    kind: :ake,
    flight: jfk,
    turn: 2,
    built_at: at(20, 1),
    is_chilled: true,
    goods: "Tulips",
  }
}

test "case, spacing and blank lines make no difference" {
  pasted =
    "\n \t\r\n  jfk\t23:00 \u{a0}New   York \r\n\nake77123lh\t22:00\tCHILLED\tcut  roses\t\n\n"
  expect write(read(pasted)) == "JFK 23:00 New York\nAKE77123LH 22:00 chilled cut roses"
}

test "the smallest list and the largest are taken" {
  expect read(smallest).units.size == 1 and read(largest()).units.size == 48
}

test "a list is shown as it was written, and reads back the same" (seed: u32) {
  list = read(any_text(seed))
  expect write(list).replace("\n\n", "\n") == any_text(seed)
  expect read(write(list)) == list
}

test "every faulty line is given, counting blank lines, and no other" {
  text = """
    JFK 23:00 New York
    PMC40001 20:00 Machine parts
    AKE40002 20:00 chilled Tulips

    PMC40001 21:00 Pipes
    PLA40005 21:10 Paper
    PAG40006 23:00 Books
    NBO 02:20 Nairobi
    PMC40004 20:30 Tyres
    """
  expect faults_in(text) == [
    (3, :same_minute(2)),
    (5, :same_number(2)),
    (6, :no_such_kind),
    (7, :built_too_late(at(23, 0))),
    (8, :loads_out_of_hours),
  ]
}

test "an empty list is refused" { expect read(each("", "\n \t\n")) fails Refusal.empty }

// This flight follows one that loads before its unit is built.
fn flight_faults(line: Str) -> List<(Int, Reason)> {
  faults_in("OSL 19:00 Oslo\nAKE1111 18:30\n{line}\nAKE2222 20:00")
}

test flight_faults {
  "JFK 02:15 Ñuñoa de Chile"  => []
  "PMC 20:01 chilled"         => []
  "JFK 02:16 New York"        => [(3, :loads_out_of_hours)]
  "JFK 18:00 New York"        => [(3, :loads_out_of_hours)]
  "JFK 17:59 New York"        => [(3, :loads_out_of_hours)]
  "JFK 1:00 New York"         => [(3, :bad_time)]
  "JFK"                       => [(3, :bad_time)]
  "JFK 23:00"                 => [(3, :bad_city)]
  "JFK 23:00 Fifteen letters" => [(3, :bad_city)]
  "JF 23:00 New York"         => [(3, :bad_code)]
  "JF1 23:00 New York"        => [(3, :bad_code)]
  "KJFK 23:00 New York"       => [(3, :bad_code)]
  "ÅES 23:00 Ålesund"         => [(3, :bad_code)]
  "osl 23:00 Oslo"            => [(3, :same_code(1))]
}

fn unit_faults(line: Str) -> List<(Int, Reason)> {
  faults_in("OSL 19:00 Oslo\nAKE1111 18:30\nJFK 01:00 New York\n{line}\nAKE2222 20:00")
}

test unit_faults {
  "PAGabcd 18:01"                                 => []
  "PRA1234567 00:59 chilled Thirty characters of crêpes..." => []
  "PMC1111 19:00"                                 => []
  "PMC123 21:00"                                  => [(4, :bad_number)]
  "PMCAB 21:00"                                   => [(4, :bad_number)]
  "PMC12345678 21:00"                             => [(4, :bad_number)]
  "PMC12-34 21:00"                                => [(4, :bad_number)]
  "PMC123é 21:00"                                 => [(4, :bad_number)]
  "PLAABCD 21:00"                                 => [(4, :no_such_kind)]
  "Stray words"                                   => [(4, :no_such_kind)]
  "ake1111 21:00"                                 => [(4, :same_number(2))]
  "PMC1234"                                       => [(4, :bad_time)]
  "PMC1234 chilled 21:00"                         => [(4, :bad_time)]
  "PMC1234 18:00"                                 => [(4, :built_out_of_hours)]
  "PMC1234 17:30"                                 => [(4, :built_out_of_hours)]
  "PMC1234 01:00"                                 => [(4, :built_too_late(at(1, 0)))]
  "PMC1234 18:30"                                 => [(4, :same_minute(2))]
  "PMC1234 21:00 Thirty-one characters of crêpes" => [(4, :long_goods)]
  "PMC1234 21:00 Unchilled"                       => [(4, :unmarked_chilled)]
  "PMC1234 21:00 Chillies"                        => []
  "PLA1234 20:00"                                 => [(4, :no_such_kind), (5, :same_minute(4))]
}

test "a unit needs a flight, and a flight a unit" {
  expect faults_in("AKE1111 18:30\nOSL 19:00 Oslo\nCAI 20:00 Cairo\nAKE2222 18:40\nDEL 21:00 Delhi")
    == [(1, :no_flight), (2, :no_units), (5, :no_units)]
}

test "a ninth unit is at fault, and so is a seventh flight" {
  expect faults_in("{largest()}\nAKE1111 18:02\nAKE2222 18:03\nOSL 19:00 Oslo\nAKE3333 18:04")
    == [(55, :extra_unit), (56, :extra_unit), (57, :extra_flight)]
}

test "“chilled” is a fault anywhere in a warm unit's goods, and saved work with it is still read" (
  capitals: u8,
) {
  var word = ""
  for i, letter in "chilled".bytes { word.push(letter - 32 * ((capitals >> i) & 1)) }
  goods = "{each("(", "un", "Crêpes, ")}{word}{each("", ", salmon", " x")}"
  text = "JFK 23:00 Chilled City\nAKE1001 20:00 chilled {goods}\nAKE1002 20:01 {goods}"
  expect faults_in(text) == [(3, :unmarked_chilled)]
  saved = read_saved(text) else panic("it isn't read")
  expect saved.units.map(unit => unit.is_chilled) == [true, false] and write(saved) == text
}

test "that fault doesn't let saved work through with another, on its line or the next" {
  rest = each("20:00 Thirty-one characters, chilled!", "20:00 Unchilled\nAKE1002 20:00")
  expect read_saved("JFK 23:00 New York\nAKE1001 {rest}") is none and read_saved("") is none
}

// Moves, copies or drops some words and lines, as a slip of her hand might.
fn damaged(seed: u32, stray: Str) -> Text {
  var dice = random.new(seed)
  var lines = any_text(seed).lines().map(line => line.words().list().map(word => "{word}"))
  for _ in 0..1 + dice.below(2) {
    (from, to, word) = (dice.below(lines.size), dice.below(lines.size), dice.below(2))
    match dice.below(5) {
      0 => lines.swap(from, to)
      1 => lines[to][word] = copy lines[from][word]
      2 => lines[to].insert(dice.below(3), stray)
      3 => lines.insert(to, copy lines[from])
      else => if lines.size > 1 { _ = lines.remove(from) }
    }
  }

  lines.map(line => line.join(" ")).join("\n")
}

// A LoadList tests its own rules as it's built, so one that broke them would panic here.
test "a damaged list is refused, or else is taken whole and reads back" (seed: u32, stray: Text) {
  text = damaged(seed, stray)
  if not faults_in(text).is_empty() { return }
  list = read(text)
  expect list.flights.size + list.units.size
    == text.lines().count(line => not unicode.words(line).is_empty())
  expect list.flights.all(flight => not list.loading_order(flight).is_empty())
  expect read(write(list)) == list
}
