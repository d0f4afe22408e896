// The load list as she writes it: a line for each flight, and then one for each of its units.
import unicode
import ./load_list { Code, Flight, LoadList, Number, Unit, last_loading, max_flights, max_turns }
import ./shed { Kind }
import ./shift { read_time, shift_minutes, time_text }

pub const max_city = 14
pub const max_goods = 30

pub type Reason =
  | bad_code
  | same_code(line: Int)
  | extra_flight
  | bad_time
  | loads_out_of_hours
  | bad_city
  | no_units
  | no_such_kind
  | bad_number
  | same_number(line: Int)
  | no_flight
  | extra_unit
  | built_out_of_hours
  | built_too_late(loads_at: Int)
  | same_minute(line: Int)
  | long_goods
  | unmarked_chilled

pub data Fault { key line: Int, reason: Reason }

// Each faulty line is listed once, in order.
pub type Refusal = empty | faulty(List<Fault>)

// A unit whose goods say "chilled" is planned as chilled.
pub spec fn is_as_cold_as_it_says(unit: Unit) -> Bool {
  unit.is_chilled or not unit.goods.lower_ascii().contains("chilled")
}

pub fn write(list: LoadList) -> Text {
  var lines = List<Text>()
  for flight in list.flights {
    if not lines.is_empty() { lines.push("") }
    lines.push("{flight.code} {time_text(flight.loads_at)} {flight.city}")
    for unit in list.loading_order(flight) {
      cold = if unit.is_chilled { " chilled" } else { "" }
      lines.push("{unit.number} {time_text(unit.built_at)}{cold} {unit.goods}".trim_end())
    }
  }

  lines.join("\n")
}

// Fails with a Refusal if the list has any fault.
pub fn read(text: Str) -> LoadList {
  claim if succeeds { result.units.all(is_as_cold_as_it_says) }

  lines = lines_of(text)
  if lines.is_empty() { fail Refusal.empty }
  faults = faults_of(lines)
  if not faults.is_empty() { fail Refusal.faulty(faults) }
  list_of(lines)
}

// The page used to take a unit with an unmarked "chilled" as warm, and her work on such a list
// still has to open. See "Older saves" in README.md.
pub fn read_saved(text: Str) -> LoadList? {
  lines = lines_of(text)
  if lines.is_empty() or faults_of(lines).any(fault => fault.reason != :unmarked_chilled) {
    return none
  }

  list_of(lines)
}

fn lines_of(text: Str) -> List<Line> {
  var lines = List<Line>()
  for i, written in text.lines() {
    if split(i + 1, written) is some(line) { lines.push(line) }
  }

  lines
}

fn faults_of(lines: [Line]) -> List<Fault> {
  claim if result.is_empty() {
    every line in lines { line.is_flight or not is_unmarked(line) }
  }

  var faults = List<Fault>()
  for i, line in lines {
    found = if line.is_flight {
      flight_fault(line, lines[..i], lines.get(i + 1))
    } else {
      unit_fault(line, lines[..i])
    }

    if found is some(reason) { faults.push(Fault { line: line.position, reason }) }
  }

  faults
}

// As much of a line as can be read. A faulty one still clashes with later ones, so that all their
// faults are found at once. `name` is its code or number, and `rest` is its city or goods.
data Line { position: Int, is_flight: Bool, name: Text, time: Int?, is_chilled: Bool, rest: Text }

fn split(position: Int, written: Str) -> Line? {
  words = unicode.words(written)
  name = (try words.first()).upper_ascii()
  time = read_time(words.get(1) else "")

  // A mistyped code still begins a flight, or its units would be judged by the flight above.
  is_flight = name.char_count() <= 3
    or (time is not none and name.size < 7 and is_letters(name) and kind_of(name) is none)
  is_chilled = not is_flight and (words.get(2) else "").equals_no_case_ascii("chilled")
  rest = words[min(words.size, 2 + Int(is_chilled))..].join(" ")
  Line { position, is_flight, name, time, is_chilled, rest }
}

fn is_letters(name: Str) -> Bool { name.bytes.all(c => c is 'A'..='Z') }

fn kind_of(number: Str) -> Kind? { Kind.all.first_where(kind => number.starts_with(kind.code)) }

fn flight_fault(line: Line, above: [Line], next: Line?) -> Reason? {
  flights = above.filter(other => other.is_flight)
  if line.name.size != 3 or not is_letters(line.name) { return :bad_code }
  if flights.first_where(other => other.name == line.name) is some(first) {
    return :same_code(first.position)
  }

  if flights.size >= max_flights { return :extra_flight }
  loads_at = line.time else return :bad_time
  if not (0 < loads_at <= last_loading) { return :loads_out_of_hours }
  if not (1 <= line.rest.char_count() <= max_city) { return :bad_city }
  if next?.is_flight != false { :no_units } else { none }
}

fn unit_fault(line: Line, above: [Line]) -> Reason? {
  serial = line.name.trim_prefix((kind_of(line.name) else return :no_such_kind).code)
  if not (4 <= serial.size <= 7 and serial.bytes.all(c => c is 'A'..='Z' | '0'..='9')) {
    return :bad_number
  }

  if above.first_where(other => other.name == line.name) is some(first) {
    return :same_number(first.position)
  }

  flight_at = above.find_last_where(other => other.is_flight) else return :no_flight
  if above.size - flight_at > max_turns { return :extra_unit }
  built_at = line.time else return :bad_time
  if not (0 < built_at <= shift_minutes) { return :built_out_of_hours }

  // Loading at 18:00 is the flight's fault, and not that of each of its units.
  if above[flight_at].time is some(loads_at) and 0 < loads_at <= built_at {
    return :built_too_late(loads_at)
  }

  if above.first_where(other => not other.is_flight and other.time == built_at) is some(first) {
    return :same_minute(first.position)
  }

  if line.rest.char_count() > max_goods { return :long_goods }

  // This comes last, so that it can't hide another fault from `read_saved`.
  if is_unmarked(line) { :unmarked_chilled } else { none }
}

fn is_unmarked(line: Line) -> Bool {
  not line.is_chilled and line.rest.lower_ascii().contains("chilled")
}

// These lines have no faults, unless it's an unmarked unit.
fn list_of(lines: [Line]) -> LoadList {
  claim if every line in lines { line.is_flight or not is_unmarked(line) } {
    result.units.all(is_as_cold_as_it_says)
  }

  var flights = List<Flight>(), units = List<Unit>()
  for line in lines {
    time = line.time else panic("a sound line has a time")
    if line.is_flight {
      flights.push(Flight {
        code: line.name,
        city: line.rest,
        place: flights.size + 1,
        loads_at: time,
        shares_city: lines.count(
          other => other.is_flight and other.rest.equals_no_case_ascii(line.rest)
        ) > 1,
      })

      continue
    }

    flight = flights.last() else panic("a sound list begins with a flight")
    units.push(Unit {
      number: line.name,
      kind: kind_of(line.name) else panic("a sound number has a kind"),
      flight,
      turn: units.count(unit => unit.flight == flight) + 1,
      built_at: time,
      is_chilled: line.is_chilled,
      goods: line.rest,
    })
  }

  LoadList { flights, units: units.sorted_by(unit => unit.built_at) }
}
