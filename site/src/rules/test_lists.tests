// Load lists for tests. Each is written out as she would write it, and has no faults.
import random
import ./list_text
import ./load_list { LoadList, last_loading }
import ./shed { Kind }
import ./shift { time_text }

pub fn list_of(text: Str) -> LoadList {
  list_text.read(text) catch _ { panic("the list has a fault") }
}

pub const smallest: Str = "JFK 18:02 X\nAKE0001 18:01"

// Six flights of eight units, with names and goods as long as they may be.
pub fn largest() -> Text {
  flights: List<Text> = [
    "WMW 23:00 Wolverhampton!", "JNB 23:01 Johannesburg N", "MMM 23:37 MAMMOTH MEADOW",
    "GIG 00:30 Rio de Janeiro", "SGN 02:14 Hồ Chí Minh Ap", "DPS 02:15 Denpasar, Bali",
  ]
  var lines = List<Text>()
  for place, flight in flights {
    lines.push(flight)
    for turn in 0..8 {
      kind = [Kind.ake, :pag, :ake, :pmc, :ake, :pag, :ake, :pra][(place + turn) % 8]
      built_at = 1 + ((place * 8 + turn) * 11 % 48) * 6
      cold = if (place + turn) % 7 == 0 { "chilled " } else { "" }
      lines.push("{kind.code}{place}{turn}000WM {time_text(built_at)} {cold}{"W".repeat(30)}")
    }
  }

  lines.join("\n")
}

// As many units, in stays so short that their labels don't fit the chart.
pub fn hurried() -> Text {
  var lines = List<Text>()
  for place, code in ["OSL", "CAI", "DEL", "LIM", "ZNZ", "HAN"] {
    loads_at = 245 + place * 50
    lines.push("{code} {time_text(loads_at)} London")
    for turn in 0..8 {
      lines.push("AKE10{place}{turn} {time_text(loads_at - 1 - turn)}")
    }
  }

  lines.join("\n")
}

// Codes and numbers are drawn from few, so that two lists often share some. Flights are in no order
// of time, often load together, and may have a unit built in the minute before.
pub fn any_text(seed: u32) -> Text {
  var dice = random.new(seed), lines = List<Text>(), minutes = Set<Int>()
  var codes: List<Text> = ["OSL", "CAI", "DEL", "JFK", "NBO", "PMC", "AKE", "SIN"]
  var serials = List.filled_by(60, i => i)
  dice.shuffle(edit codes)
  dice.shuffle(edit serials)
  for code in codes[..1 + dice.below(6)] {
    loads_at = [60 + dice.below(last_loading - 59), 240, 245, last_loading][dice.below(4)]
    lines.push(
      "{code} {time_text(loads_at)} {["Oslo", "New York", "Rio de Janeiro", "São Tomé"][dice.below(4)]}"
    )
    for _ in 0..1 + dice.below(8) {
      var built_at = loads_at - 1
      while dice.below(6) > 0 or minutes.has(built_at) { built_at = 1 + dice.below(loads_at - 1) }
      minutes.add(built_at)
      serial = serials.pop() else panic("there are more numbers than units")
      rest =
        ["", "Mail", "chilled", "chilled chilled peas", "Peas, frozen", "20:00 OSL"][dice.below(6)]
      lines.push(
        "{Kind.all[serial % 4].code}{serial.zero_pad(4)} {time_text(built_at)} {rest}".trim_end()
      )
    }
  }

  lines.join("\n")
}
