# ticks
This Stet package chooses the ticks for a chart's time axis, whether it spans milliseconds or millennia.
Ticks fall on real boundaries of the local calendar, across leap days and clock changes, and labels
shorten until they fit. You get labeled ticks, minor ticks and a row of bands that name the day or year,
and you draw them. This is how demo/main.stet draws the night that New York's clocks go back:

```text
  ┳──┬─┬──┬──┳──┬─┬──┬──┳─┬──┬──┬──┳─┬──┬──┬─┳──┬──┬──┬─┳──┬──┬─┬──┳──┬──┬─┬──┳
22:00      23:00      00:00     01:00A     01:00B     02:00      03:00      04:00
  │   Sat 6 Nov 2027    │               Sunday 7 November 2027                │
```

## Laying out an axis
Add the package to your project with `stet add PATH/TO/THIS/FOLDER charts/ticks`. Then give `choose` the
span, the axis's length, a table of clock changes and a function that measures text.

```stet
import charts/ticks { Change, Offset, Offsets }
import time

// Use your font's real measurements here.
fn width_of(text: Str) -> F64 { 7.0 * F64(text.char_count()) }

fn main() {
  start = time.parse("2027-11-07T00:00:00-04:00") else panic("not a time")
  offsets = Offsets.new(Offset { from_utc: -4h, name: "EDT" }, [
    Change { at: start + 2h, to: Offset { from_utc: -5h, name: "EST" } },
  ])

  // The result is none if the axis is too short for any labels.
  axis = ticks.choose(start, start + 3h, 225.0, offsets, width_of) else return
  for each in axis.labeled { Console.print("{each.tick.position}: {each.label.text}") }
  for band in axis.bands { Console.print("{band.left} to {band.right}: {band.label?.text else ""}") }
  Console.print("{axis.minor.size} minor ticks")
}
```
```text
0: 00:00
75: 01:00 EDT
150: 01:00 EST
225: 02:00
0 to 225: Sunday 7 November 2027
15 minor ticks
```

Positions run from 0 to the length, in whatever you measure in. A label is centered on its tick, so
**leave a margin of half a label at each end,** or give an overhang (see below). The result is none if no
unit fits, which can happen even when there's room for a label.

The cost follows the number of ticks and clock changes, and not the span. An axis of 1,000 pixels takes
about 0.1 ms. To build the demo, run `stet build demo/main.stet -o tmp/demo` here.

### Time zones
Tables from `Offsets.new` and `Offsets.utc()` cover all of time. For a named zone from `tzdata.load`,
write `Offsets.of_zone(place, start, end)`. That table covers only the span that it was made for, with
both ends, and nothing if its end isn't after its start.

**A zone's times are only as good as its data.** That can go out of date with no failure, and its clocks
stop changing after the year 9999.

### Options
`choose` can take an `Options` as its last argument. The default distances suit pixels, so change them
for other units.

| Option | Default | What it is |
|-|-|-|
| `gap` | 8 | The least room between two labels |
| `minor_spacing` | 8 | The least distance from a minor tick to any other tick |
| `week_start` | `:monday` | The day that weeks start on |
| `locale` | `Locale.default()` | The language and the clock |
| `start_overhang`, `end_overhang` | no limit | How far a tick's label may reach past that end |

### Failures
`choose` checks for these in order:
1. It fails with a `BadArgument`, such as `:bad_end_overhang`, if the span doesn't end after it starts, if
   the length, gap, spacing or an overhang is negative or not finite, or if the spacing is 0.
2. It fails with `OutsideTable`, which has the table's `start` and `end`, if any part of the span is
   outside those. It does so even where the zone has no clock change or no labels would fit.
3. It fails with `BadWidth` if it measures a width that's negative or not finite, or that's 0 when the
   gap is too.

`Offsets.new` fails if an offset isn't whole seconds under a day, or if two changes at one moment disagree.

## Units and wording
You get the finest unit that fits in any wording, and then its fullest wording that fits. These are the
default locale's wordings.

| Units | Wordings, fullest first | Bands |
|-|-|-|
| 1, 2, 5, 10, 20, 50, 100, 200, 500 ms | `13:05:07.250`, `.250` | days |
| 1, 2, 5, 10, 15, 30 seconds | `13:05:15`, `:15` | days |
| 1, 2, 5, 10, 15, 30 minutes | `13:15`, `:15` | days |
| 1, 2, 3, 6, 12 hours | `13:00`, `13` | days |
| 1, 2 days, a week, half a month | `Monday 1 March`, `Mon 1 Mar`, `1 Mar`, `1` | years |
| 1, 3, 6 months | `March`, `Mar` | years |
| 1, 2, 5, 10 and so on to 5,000 years | `2027` | none |

The shortest wording still spells out a label where the reader needs it, as in `29 Mar, 30, 31, 1 Apr`.

A time that the clock shows twice is marked, as `01:30 EDT` and `01:30 EST`, or with less room as
`01:30A` and `01:30B`. If the offsets have no names that differ, it's `01:30 UTC-4`. It keeps both its
ticks even in a unit of several hours, so **a repeated time can force a coarser unit.** Where midnight
repeats, as in Havana each autumn, that can rule out every unit of hours.

The *rule about dates* is that a unit with bands fits only if one of its labeled ticks is in a band that
has a label. So a week is labeled in days, and not as `00:00, 12, 00, 12`, until its bands have room for
their dates. A tick at the span's end counts only if it's in the last band's day or year. The rule doesn't
apply if the whole span, including its end, is in one band's day or year.

One such tick is enough, so **other bands can be blank, and a label at an end can stand over the
neighboring day or year.** For instance, an axis of all 2027 can end with the `January` of 2028 over the
band `2027`. NOTES.md has the finer rules.

## Keeping labels inside the axis
With an overhang of 0, no label passes that end.

```stet
import charts/ticks { Axis, Offsets, Options }

fn axis_inside(start: Moment, end: Moment) -> Axis? {
  options = Options { start_overhang: 0.0, end_overhang: 0.0 }
  ticks.choose(start, end, 180.0, Offsets.utc(), width_of, options)
}
```

From 2020 to 2035, that moves the left edge of `2020` from -14 to 0. A label slides just far enough to
stop at the limit, and its tick doesn't move. So **draw each label from its `left`,** and not from its
tick's position.

A label that slides still has to keep the gap. If it can't, you get a shorter wording, a coarser unit or
none. So **with an overhang, the unit can change often while a chart pans,** as ticks come near an end
and leave it. For a steady unit, leave a margin and give no overhang.

## Panning without limit
When the view leaves a zone's table, make a new one with some to spare on each side. The second try is
never refused because of the table.

```stet
import charts/ticks { Axis, Offsets, OutsideTable }
import zone

// The chart keeps `offsets` from one frame to the next.
fn axis_for(place: zone.Zone, edit offsets: Offsets, start: Moment, end: Moment) -> Axis? {
  ticks.choose(start, end, 800.0, offsets, width_of) catch OutsideTable(_) {
    spare = end - start
    offsets = Offsets.of_zone(place, start - spare, end + spare)
    ticks.choose(start, end, 800.0, offsets, width_of)
  }
}
```

## Locales
`Locale.default()` is English, day first, on the 24-hour clock, and `Locale.us_english()` writes `Mar 1`
and `3 PM`. To make your own, give `Locale.new` the parts that differ from the default. Make it once, and
use it for any number of axes.

```stet
import charts/ticks { DayPatterns, Locale, LocaleParts, Options }

fn names(spaced: Str) -> List<Text> { spaced.split(' ').map(name => "{name}") }

fn german() -> Options {
  locale = Locale.new(LocaleParts {
    long_months: names("Januar Februar März April Mai Juni")
      + names("Juli August September Oktober November Dezember"),
    short_months: names("Jan Feb Mär Apr Mai Jun Jul Aug Sep Okt Nov Dez"),
    long_weekdays: names("Montag Dienstag Mittwoch Donnerstag Freitag Samstag Sonntag"),
    short_weekdays: names("Mo Di Mi Do Fr Sa So"),
    day_ticks: DayPatterns {
      full: "%A, %e. %B",
      medium: "%a, %e. %b",
      short: "%e. %b",
      terse: "%e.",
    },
    day_bands: DayPatterns {
      full: "%A, %e. %B %Y",
      medium: "%a, %e. %b %Y",
      short: "%d.%m.%Y",
      terse: "%d.%m.",
    },
  })

  Options { locale }
}

// This starts from US English, and changes only its clock.
fn us_on_24_hours() -> Locale {
  Locale.new(LocaleParts { ..LocaleParts.us_english(), clock: :twenty_four_hour })
}
```

| Part | What it is |
|-|-|
| `long_months`, `short_months` | Twelve names each, from January |
| `long_weekdays`, `short_weekdays` | Seven names each, from Monday. The week's start is its own option |
| `long_month_ticks`, `short_month_ticks` | Optional names that only month ticks use, as Polish has `1 marca` but `marzec`. A list that's left out is the ordinary one of that length. Month ticks are long only in the full wording |
| `day_ticks` | A pattern for each wording of day, week and half-month ticks. A terse row spells ticks out with `short` |
| `day_bands` | A pattern for each wording of day bands |
| `year` | The pattern for year ticks and year bands |
| `clock` | `:twenty_four_hour`, or `:twelve_hour(HalfDays { before_noon: " AM", from_noon: " PM" })`. With `is_before_time: true`, the texts go before the time, as in `下午3:15` |

In a pattern, `%A` and `%a` are the long and short weekday, and `%B` and `%b` the long and short month.
`%e` is the day, `%d` and `%m` the day and month in two digits, `%Y` the unpadded year and `%%` a percent
sign. All else is copied. The calendar, the digits and the punctuation within times are the same in
every locale.

The 12-hour clock writes `1 PM`, `1:15 PM`, `1:05:15 PM` and `1:05:07.250 PM`, and midnight is `12 AM`.
A terse row spells out each new morning or afternoon, as in `9, 12 PM, 3, 6, 9, 12 AM`. A repeated time
is `1 AM EDT`, or with less room `1 AM#1` or `1#1`.

`Locale.new` fails with a `BadLocale`, which has the `part` and the `problem`, if:
- a list has the wrong number of names, an empty name or one name twice
- a pattern has any other use of `%`
- a day pattern lacks the day or, except the terse tick pattern, the month
- the year pattern lacks the year, or has another field
- the two 12-hour texts are the same, or either is empty or has a digit from 0 to 9

## What's proved
These hold for any span, table and options. Those marked † leave out some measuring functions, as the
limits below explain.

- **Ticks are on the calendar.** Each is at an instant when the local clock shows a boundary of its
  unit, or jumps over the start of a day. None is left out or doubled, and a day starts only once.
  Months have their Gregorian lengths, and weekdays follow in order.
- **Ticks are in their places.** Each has its instant's offset. Positions never go backward, run from
  exactly 0 to the length, and are in proportion to time.
- **Labels don't overlap,** in either row, and ticks' labels keep the gap. No tick's label passes an
  overhang or leaves its tick. A band's label is inside the axis, and keeps half the gap from the band's
  edges.
- **Labels are centered** at their measured widths, unless they stop at a limit. †
- **You get the finest unit that fits,** in its fullest wording that fits, and none only if nothing does.
  A unit fits if it has a tick, no label is wider than the axis, the labels keep the gap after any
  sliding, and it keeps the rule about dates. †
- **Minor ticks keep their spacing** from every other tick. Theirs is the finest unit that may subdivide
  the labeled one, and whose ticks and the labeled ones all keep it.
- **A repeated time's labels differ,** however often it's shown and whatever the offsets are named.
- **The 12-hour clock tells you about noon.** A time's label has its text, such as `PM`, or is in the
  same half day as the one before. The first may instead be the very last boundary before one that has it.
- **Bands cover the span,** if the unit has any, and each lasts as long as the clock stays in one day or
  year. Every axis keeps the rule about dates.
- **A band is blank only if no wording fits it.** Whole days share the fullest wording that fits all
  those that can have one. A part of a day gets that or a fuller one, if that fits it. If they can't
  share one, each band gets the fullest that fits it. †
- **Tables give the right offsets.** One from `Offsets.new` gives the latest change's. With a zone's
  table, every tick has the offset that lib/zone gives for its instant. A zone's table covers exactly the
  span that it was made for, and the others cover all of time.
- **`choose` ends, and fails only as listed above.** It always refuses a bad argument, and then a
  span outside the table's. A width that it refuses is really a bad one (†). `Locale.new` refuses every bad
  list of names or pair of 12-hour texts, and never blames a good one. The package's own code has no
  overflow or bad index.

### The limits of the proofs
- **That a label's text names the right time or date is only tested,** in both rows, apart from what's
  said above of repeated times and of noon.
- **The proofs marked † leave out a measuring function that edits anything or uses a port,** such as one
  that keeps a cache or asks a canvas. You can still pass one, and the other proofs cover it.
- Distances are floats, so they're subject to rounding. That a label stays over its tick is proved for a
  length up to 1e30. Proportion is proved to within 1e-14 of the length, for one from 1e-9 to 1e30.
- The proofs rely on the claims of std and lib/zone. They don't check a zone's data, or the package's
  own definitions of its units, in src/units.stet.

Most of the claims are on `choose`, in ticks.stet, and src/specs defines their terms. A program that
trusts the published package can assume them all. slow/publish.sh checks that, and `stet prove` doesn't.

## What's only tested
These are compared with a slow model, on made-up clocks and on real ones, in four locales:
- The units are those in the table above. Each starts where you'd expect, such as weeks on your
  `week_start`, and has the right minor units and bands.
- Labels and bands name the right time or date, with the right spelling and mark. A terse row spells out
  the right ticks.
- A label such as `:30` can be read as the right time from those beside it, and a 12-hour label isn't
  read as the wrong half of the day.
- A part of a day that has no room for the whole days' wording gets the right other one.
- What fits with nothing to spare isn't refused because of how a position was rounded.
- The bands' labels keep the whole gap between them.

Other tests cover which tables and patterns are accepted, what each failure says, which of several bad
arguments is reported, the ready-made locales and the panning function above. They also check that a
zone's table gives the same axis as one for a longer span, that a measuring function with a cache gives
the same axis as a plain one, and that an offset's name isn't used where it would turn one 12-hour text
into the other.
