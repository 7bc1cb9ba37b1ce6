# ticks
A Stet package that chooses ticks for a time axis, from milliseconds to millennia, on real local
calendar boundaries. You give it the span, the axis's length, a table of clock changes and a function
that measures text. It returns labeled ticks, minor ticks and a row of bands for you to draw. This is
demo/main.stet's drawing of the night that New York's clocks go back:

```text
  ┳──┬─┬──┬──┳──┬─┬──┬──┳─┬──┬──┬──┳─┬──┬──┬─┳──┬──┬──┬─┳──┬──┬─┬──┳──┬──┬─┬──┳
22:00      23:00      00:00     01:00A     01:00B     02:00      03:00      04:00
  │   Sat 6 Nov 2027    │               Sunday 7 November 2027                │
```

## Using it
Add the package to your project with `stet add PATH/TO/THIS/FOLDER charts/ticks`. To build the demo,
run `stet build demo/main.stet -o tmp/demo` here.

```stet
import charts/ticks { Change, Offset, Offsets }
import time

// Use your font's real measurements here.
fn width_of(text: Str) -> F64 { 7.0 * F64(text.char_count()) }

fn main() {
  start = time.parse("2027-11-07T00:00:00-04:00") else panic("not a time")
  offsets = Offsets.new(Offset { from_utc: -4h, name: "EDT" }, [
    Change { at: start + 2h, to: Offset { from_utc: -5h, name: "EST" } },
  ])

  // The result is none if the axis is too short for any labels.
  axis = ticks.choose(start, start + 3h, 225.0, offsets, width_of) else return
  for each in axis.labeled { Console.print("{each.tick.position}: {each.label.text}") }
  for band in axis.bands { Console.print("{band.left} to {band.right}: {band.label?.text else ""}") }
  Console.print("{axis.minor.size} minor ticks")
}
```
```text
0: 00:00
75: 01:00 EDT
150: 01:00 EST
225: 02:00
0 to 225: Sunday 7 November 2027
15 minor ticks
```

For a named zone, write `Offsets.of_zone(place, start, end)`, with a zone from `tzdata.load`. For UTC,
write `Offsets.utc()`. A table can be reused while you pan and zoom within the span that it covers.

- **Positions** run from 0 to the length, in whatever you measure in. A label is centered on its tick,
  so leave a margin of half a label at each end.
- **Options** are `choose`'s last argument: the `gap` between labels (8), the least `minor_spacing`
  (8) and the `week_start` (`:monday`). The two defaults suit pixels, so change them for other units.
- **Failures.** `choose` fails if the span doesn't end after it starts, or if a length, gap, spacing or
  width is negative or not finite. The minor spacing can't be 0, and nor can a width if the gap is.
  `Offsets.new` fails if an offset isn't whole seconds under a day, or if two changes at one moment
  disagree.
- **Cost** follows the number of ticks and of clock changes, and not the span. An axis of 1,000 pixels
  takes about 0.1 ms with a simple measuring function.

## Units and wording
The finest unit that fits in any wording wins, and then its fullest wording that fits. Labels are in
English, on the 24-hour clock.

| Units | Wordings, fullest first | Bands |
|-|-|-|
| 1, 2, 5, 10, 20, 50, 100, 200, 500 ms | `13:05:07.250`, `.250` | days |
| 1, 2, 5, 10, 15, 30 seconds | `13:05:15`, `:15` | days |
| 1, 2, 5, 10, 15, 30 minutes | `13:15`, `:15` | days |
| 1, 2, 3, 6, 12 hours | `13:00`, `13` | days |
| 1, 2 days, a week, half a month | `Monday 1 March`, `Mon 1 Mar`, `1 Mar`, `1` | years |
| 1, 3, 6 months | `March`, `Mar` | years |
| 1, 2, 5, 10 and so on to 5,000 years | `2027` | none |

The shortest wording still spells out a label where the reader needs it, as in `29 Mar, 30, 31, 1 Apr`.
A time that the clock shows twice is marked, as `01:30 EDT` and `01:30 EST`, or with less room as
`01:30A` and `01:30B`. If the offsets have no names that differ, it's `01:30 UTC-4`. NOTES.md has the
finer rules.

## What's proved
For any span, table and measured widths, when `choose` returns an axis:
- Every tick, labeled or minor, is at an instant when the local clock shows a boundary of its unit. The
  one exception is a day whose midnight was skipped, whose tick is at the jump. No boundary of the
  labeled unit within the span is left out. Months have their Gregorian lengths, with leap days.
- Each tick label's right edge is at least the gap before the left edge of every later one, and each
  band's label is inside its band's edges.
- If the unit has bands, they cover the span with no gap, and each stays within one local day or year.

It's also proved that `choose` ends, and that the package's own code has no overflow or bad index.

## What's only tested
These are compared with a slow model, on made-up clocks and on real ones such as Samoa's lost day:
- The finest unit and the fullest wording that fit are the ones chosen, and the result is none only if
  nothing fits. The proofs say nothing about when there is an axis.
- What labels and bands say, and that the labels of a repeated hour differ.
- Positions, and that a label's edges are as far apart as its text is wide.
- That no minor tick is left out, and that the bands' labels keep the gap between them.
- What the proofs take as given: how long each unit is, which weekday a date is, and that `Offsets`
  gives the offsets of the table that it was made from.

Which minor unit is chosen, and which wording a band gets, are tested by examples.
