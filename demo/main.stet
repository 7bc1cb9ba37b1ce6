// Draws some time axes in the terminal, where a text's width is its number of characters.
import ticks { Axis, Label, Offsets, Options }
import time
import tzdata

const columns = 76

// Leaves room on each side for a label that hangs over an end of the axis.
const margin = 8

fn main() {
  show("Ten seconds", "UTC", "2027-03-01T09:59:55Z", 10s)
  show("The clocks go back", "America/New_York", "2027-11-06T22:00:00-04:00", 7h)
  show("The clocks go forward", "Europe/London", "2027-03-27T00:00:00Z", 71h)
  show("A leap day", "Asia/Tokyo", "2028-02-26T00:00:00+09:00", 24h * 8)
  show("Samoa skips a day", "Pacific/Apia", "2011-12-26T00:00:00-10:00", 24h * 10)
  show("A year or so", "Europe/Paris", "2026-09-10T00:00:00Z", 24h * 400)
  show("Ten decades", "UTC", "1927-01-01T00:00:00Z", 24h * 36_525)
}

fn show(title: Str, zone_name: Str, from: Str, span: Duration) {
  start = time.parse(from) else panic("the demo has a bad time")
  place = tzdata.load(zone_name) else panic("the demo has a bad zone")
  offsets = Offsets.of_zone(place, start, start + span)
  options = Options { gap: 2.0, minor_spacing: 2.0 }
  axis = ticks.choose(start, start + span, F64(columns), offsets, width_of, options)

  Console.print("{title} ({zone_name})")
  Console.print(if axis is some(found) { draw(found) } else { "no labels fit" })
  Console.print("")
}

fn width_of(text: Str) -> F64 { F64(text.char_count()) }

fn draw(axis: Axis) -> Text {
  var line = Row.new(), labels = Row.new(), bands = Row.new()
  line.write(0.0, "─".repeat(columns + 1))
  for tick in axis.minor { line.write(tick.position, "┬") }
  for each in axis.labeled {
    line.write(each.tick.position, "┳")
    labels.write_label(each.label)
  }

  for band in axis.bands {
    bands.write(band.left, "│")
    bands.write(band.right, "│")
    if band.label is some(label) { bands.write_label(label) }
  }

  [line.text(), labels.text(), bands.text()].join("\n").trim_end()
}

type Row { cells: List<Char> }

fn Row.new() -> Row { Row { cells: List.filled(columns + 1 + 2 * margin, ' ') } }

// A position is the middle of a cell, so a label's first cell is half of one past its left edge.
fn Row.write_label(edit self, label: Label) { @write(label.left + 0.5, label.text) }

fn Row.write(edit self, position: F64, text: Str) {
  first = (position + F64(margin)).round().to_int() else panic("a position is finite")
  for i, character in text.char_list() { @cells[first + i] = character }
}

fn Row.text(self) -> Text {
  var text = ""
  for character in @cells { text.push_char(character) }
  text.trim_end()
}
