# ticks
A Stet package that chooses ticks for a time axis, from milliseconds to millennia, on real local
calendar boundaries. You give it the span, the axis's length, a table of clock changes and a function
that measures text. It returns labeled ticks, minor ticks and a row of bands for you to draw. This is
demo/main.stet's drawing of the night that New York's clocks go back:

```text
  ┳──┬─┬──┬──┳──┬─┬──┬──┳─┬──┬──┬──┳─┬──┬──┬─┳──┬──┬──┬─┳──┬──┬─┬──┳──┬──┬─┬──┳
22:00      23:00      00:00     01:00A     01:00B     02:00      03:00      04:00
  │   Sat 6 Nov 2027    │               Sunday 7 November 2027                │
```

## Using it
Add the package to your project with `stet add PATH/TO/THIS/FOLDER charts/ticks`. To build the demo,
run `stet build demo/main.stet -o tmp/demo` here.

```stet
import charts/ticks { Change, Offset, Offsets }
import time

// Use your font's real measurements here.
fn width_of(text: Str) -> F64 { 7.0 * F64(text.char_count()) }

fn main() {
  start = time.parse("2027-11-07T00:00:00-04:00") else panic("not a time")
  offsets = Offsets.new(Offset { from_utc: -4h, name: "EDT" }, [
    Change { at: start + 2h, to: Offset { from_utc: -5h, name: "EST" } },
  ])

  // The result is none if the axis is too short for any labels.
  axis = ticks.choose(start, start + 3h, 225.0, offsets, width_of) else return
  for each in axis.labeled { Console.print("{each.tick.position}: {each.label.text}") }
  for band in axis.bands { Console.print("{band.left} to {band.right}: {band.label?.text else ""}") }
  Console.print("{axis.minor.size} minor ticks")
}
```
```text
0: 00:00
75: 01:00 EDT
150: 01:00 EST
225: 02:00
0 to 225: Sunday 7 November 2027
15 minor ticks
```

For a named zone, write `Offsets.of_zone(place, start, end)`, with a zone from `tzdata.load`. For UTC,
write `Offsets.utc()`. A zone's table covers the span that it was made for, with both ends, and none
if its end isn't after its start. Tables from `Offsets.new` and `Offsets.utc` cover all of time.
A zone's times are lib/zone's, and are only as good as the zone's data. That can go out of date with no
failure, and its clocks stop changing after the year 9999.

- **Positions** run from 0 to the length, in whatever you measure in. A label is centered on its tick,
  so leave a margin of half a label at each end, or give an overhang (see below).
- **Options** are `choose`'s last argument: the `gap` between labels (8), the least `minor_spacing`
  (8), the `week_start` (`:monday`), and the `locale`, `start_overhang` and `end_overhang` (see below).
  The gap and the spacing suit pixels, so change them for other units.
- **Failures.** `choose` fails if the span doesn't end after it starts, or if a length, gap, spacing,
  overhang or width is negative or not finite. A bad overhang is `:bad_start_overhang` or
  `:bad_end_overhang`. The minor spacing can't be 0, and nor can a width if the gap is.
  It fails with `OutsideTable`, which has the table's `start` and `end`, if any part of the span is
  outside those, even where the zone has no clock change or no labels would fit. A bad span, length,
  gap, spacing or overhang is reported first. `Offsets.new` fails if an offset isn't whole seconds
  under a day, or if two changes at one moment disagree.
- **Cost** follows the number of ticks and of clock changes, and not the span. An axis of 1,000 pixels
  takes about 0.1 ms with a simple measuring function.

## Keeping labels inside the axis
`start_overhang` and `end_overhang` say how far a tick's label may reach past each end, in the length's
units. With 0, no label passes that end. Where one is left out, that end has no limit.

```stet
import charts/ticks { Axis, Offsets, Options }

fn axis_inside(start: Moment, end: Moment) -> Axis? {
  options = Options { start_overhang: 0.0, end_overhang: 0.0 }
  ticks.choose(start, end, 180.0, Offsets.utc(), width_of, options)
}
```

From 2020 to 2035, that moves `2020` from -14 to 0, and ends `2035` at 180 and not 194. A label slides
just far enough to stop at the limit, and its tick doesn't move. So **draw each label from its `left`**,
and not from its tick's position.

A label that slides still has to keep the gap from its neighbor. If it can't, you get a shorter wording
or a coarser unit than you would with no limit, or none if nothing else fits. So **with an overhang, the
unit can change often while a chart pans,** as ticks come near an end and leave it. A week on 600 pixels
with both overhangs 0 goes back and forth between days and twelve hours. For a steady unit, leave a
margin and give no overhang.

## Panning without limit
When the view leaves a zone's table, make a new one, with some to spare on each side so that it lasts
a while. The second try is never refused because of the table.

```stet
import charts/ticks { Axis, Offsets, OutsideTable }
import zone

// The chart keeps `offsets` from one frame to the next.
fn axis_for(place: zone.Zone, edit offsets: Offsets, start: Moment, end: Moment) -> Axis? {
  ticks.choose(start, end, 800.0, offsets, width_of) catch OutsideTable(_) {
    spare = end - start
    offsets = Offsets.of_zone(place, start - spare, end + spare)
    ticks.choose(start, end, 800.0, offsets, width_of)
  }
}
```

## Units and wording
The finest unit that fits in any wording wins, and then its fullest wording that fits. These are the
default locale's.

| Units | Wordings, fullest first | Bands |
|-|-|-|
| 1, 2, 5, 10, 20, 50, 100, 200, 500 ms | `13:05:07.250`, `.250` | days |
| 1, 2, 5, 10, 15, 30 seconds | `13:05:15`, `:15` | days |
| 1, 2, 5, 10, 15, 30 minutes | `13:15`, `:15` | days |
| 1, 2, 3, 6, 12 hours | `13:00`, `13` | days |
| 1, 2 days, a week, half a month | `Monday 1 March`, `Mon 1 Mar`, `1 Mar`, `1` | years |
| 1, 3, 6 months | `March`, `Mar` | years |
| 1, 2, 5, 10 and so on to 5,000 years | `2027` | none |

A unit that has bands fits only if at least one of its labeled ticks is in a band that has a label. So a
week is labeled in days, and not as `00:00, 12, 00, 12`, until its day bands have room for their dates.
A tick at the span's end is in the last band only if it's in that band's day or year. The rule doesn't
apply if the whole span, including its end, is in one day, or for year bands in one year.

One such tick is enough. **Other bands can still be blank, and a label at an end can still stand over
the neighboring day or year.** All of 2027, on 400 pixels with both overhangs 0, ends with the `January`
of 2028 over the band `2027`.

The shortest wording still spells out a label where the reader needs it, as in `29 Mar, 30, 31, 1 Apr`.
A time that the clock shows twice is marked, as `01:30 EDT` and `01:30 EST`, or with less room as
`01:30A` and `01:30B`. If the offsets have no names that differ, it's `01:30 UTC-4`.

A repeated time keeps both its ticks even in a unit of several hours. They're usually an hour apart, so
this can force a coarser unit. Where midnight repeats, as in Havana and the Azores each autumn, it can
rule out every unit of hours, and the labels are then in days. Noon to noon over that night, on 500
pixels, has the one label `Sunday 7 November`. NOTES.md has the finer rules.

## Locales
Labels are measured and fitted in the locale's own text. `Locale.default()` is English, day first, on
the 24-hour clock, and `Locale.us_english()` writes `Mar 1` and `3 PM`. To make your own, give
`Locale.new` the parts that differ from the default. Make it once, and use it for any number of axes.

```stet
import charts/ticks { DayPatterns, Locale, LocaleParts, Options }

fn names(spaced: Str) -> List<Text> { spaced.split(' ').map(name => "{name}") }

fn german() -> Options {
  locale = Locale.new(LocaleParts {
    long_months: names("Januar Februar März April Mai Juni")
      + names("Juli August September Oktober November Dezember"),
    short_months: names("Jan Feb Mär Apr Mai Jun Jul Aug Sep Okt Nov Dez"),
    long_weekdays: names("Montag Dienstag Mittwoch Donnerstag Freitag Samstag Sonntag"),
    short_weekdays: names("Mo Di Mi Do Fr Sa So"),
    day_ticks: DayPatterns {
      full: "%A, %e. %B",
      medium: "%a, %e. %b",
      short: "%e. %b",
      terse: "%e.",
    },
    day_bands: DayPatterns {
      full: "%A, %e. %B %Y",
      medium: "%a, %e. %b %Y",
      short: "%d.%m.%Y",
      terse: "%d.%m.",
    },
  })

  Options { locale }
}

// This starts from US English, and changes only its clock.
fn us_on_24_hours() -> Locale {
  Locale.new(LocaleParts { ..LocaleParts.us_english(), clock: :twenty_four_hour })
}
```

| Part | What it is |
|-|-|
| `long_months`, `short_months` | Twelve names each, from January |
| `long_weekdays`, `short_weekdays` | Seven names each, from Monday. The week's start is its own option |
| `long_month_ticks`, `short_month_ticks` | Optional names that only month ticks use, as Polish has `1 marca` but `marzec`. Month ticks are long only in the full wording |
| `day_ticks` | A pattern for each wording of day, week and half-month ticks. A terse row spells ticks out with `short` |
| `day_bands` | A pattern for each wording of day bands |
| `year` | The pattern for year ticks and year bands |
| `clock` | `:twenty_four_hour`, or `:twelve_hour(HalfDays { before_noon: " AM", from_noon: " PM" })`. With `is_before_time: true`, the texts go before the time, as in `下午3:15` |

- **Patterns.** `%A` and `%a` are the long and short weekday, and `%B` and `%b` the long and short
  month. `%e` is the day, `%d` the day in two digits, `%m` the month in two digits, `%Y` the unpadded
  year and `%%` a percent sign. All else is copied. The calendar, the digits and the punctuation within
  times are the same in every locale.
- **The 12-hour clock** writes `1 PM`, `1:15 PM`, `1:05:15 PM` and `1:05:07.250 PM`, or tersely `1`,
  `:15`, `:15` and `.250`. Midnight is `12 AM`. A terse row spells out each new morning or afternoon, as
  in `9, 12 PM, 3, 6, 9, 12 AM`. A repeated time is `1 AM EDT`, or with less room `1 AM#1` or `1#1`.
- **Refusals.** `Locale.new` fails with a `BadLocale`, which has the `part` and the `problem`, if:
  - a list has the wrong number of names, an empty name or one name twice
  - a pattern has any other use of `%`
  - a day pattern lacks the day or, except the terse tick pattern, the month
  - the year pattern lacks the year, or has another field
  - the two 12-hour texts are the same, or either is empty or has a digit from 0 to 9

## What's proved
These hold for any span, table and options, and so in any locale. Distances are worked out in floats, so
they're subject to rounding. Most of the claims are on `choose`, in ticks.stet. Each is proved for every
importer, with none exempt, so a program that trusts the published package can assume them.
slow/publish.sh checks that, and `stet prove` doesn't.

**Some proofs leave out a measuring function that edits anything or uses a port,** such as one that
keeps a cache, counts its calls or asks a canvas. They're the ones that speak of a text's width: that a
label has its measured width and is centered or stops at a limit, that you get the finest unit and the
fullest wordings that fit, that a band is blank only if it's too narrow, and that a refused width is
really a bad one. You can still pass such a function, and the other proofs cover it.

The proofs are about where ticks, labels and bands go. **That a label's text names the right time or
date is only tested,** in both rows, apart from what's said here of repeated times and of noon.

- **Boundaries.** Every tick, labeled or minor, is at an instant when the local clock shows a boundary
  of its unit. If the clock skips the midnight that starts a day or a longer unit, the tick is at the
  jump. No boundary of either unit within the span is left out, though a day starts only once even if
  its midnight is shown twice. No instant has two ticks. Months have their Gregorian lengths, with leap
  days, and weekdays follow in order.
- **Positions.** A tick has its instant's offset and position. Positions never go backward, the span's
  ends are at exactly 0 and the length, and no tick is outside them. For a length from 1e-9 to 1e30,
  a position is in proportion to its time, to within 1e-14 of the length.
- **Overhangs.** No label passes an end by more than the overhang that you give for it. A tick's label
  has its measured width, and is centered on the tick unless it would then pass a limit. In that case it
  stops at the limit, and for a length up to 1e30 it's still over its tick. A band's label is always
  inside the axis.
- **No overlap.** Tick labels keep the gap from each other, after any sliding. A band's label has its
  measured width, is centered in the band, keeps half the gap from its edges, and overlaps no other
  band's.
- **The finest that fits.** You get the first unit in the package's table that fits in any wording, in
  its fullest wording that fits. The result is none only if nothing fits. A row fits if it has a tick,
  no label is wider than the axis, and the labels keep the gap after any sliding (src/specs/fitting.stet). Its
  unit also has to be able to keep the rule about dates, below (src/specs/dating.stet).
- **Minor ticks.** None is nearer than the minor spacing to any other tick, labeled or minor. Their unit
  is the first in the table that may subdivide the labeled one, and whose ticks and the labeled ones,
  taken together, all keep that spacing.
- **Repeated times.** Two labeled ticks with the same local date and time never have the same text,
  whatever the offsets are named and however often the time is shown.
- **Before or after noon.** On the 12-hour clock, each label of a time contains the text for its half of
  the day, such as `PM`, or its tick is in the same morning or afternoon as the one before. The first
  label may go without it only if the second has its own and is at the unit's very next boundary, as in
  `9, 12 PM` for three hours (src/specs/noon.stet).
- **Bands.** If the unit has bands, they cover the span with no gap. Each lasts as long as the clock
  stays in one day or year. A band has no label only if it's too narrow for every wording.
- **Dates.** If the unit has bands, and the span goes beyond the first one's day or year, at least one
  labeled tick is in a band that has a label, and in that band's day or year.
- **Bands' wording.** A year's band has a label if there's room. Whole days share the fullest wording
  that fits them all, not counting any that are too narrow for every wording. A part of a day gets that
  wording or a fuller one, if it has room for it. If the whole days can't share a wording, each band gets
  the fullest that fits it.
- **Tables.** A table from `Offsets.new` gives the offset and name of the latest change. One from
  `Offsets.of_zone` gives the zone's, from two days before the span to two days after. So
  whatever span a zone's table was made for, every tick that you get has the offset that lib/zone
  gives for its instant (proved.stet).
- **Failures.** `choose` ends, and fails only for a bad argument, a span that the table doesn't cover
  or a width that it can't use. It always refuses the first two, in that order. A zone's table covers
  exactly the span that it was made for, and `OutsideTable` gives that span. Other tables cover all of
  time. `Locale.new` refuses every bad list of names and bad pair of 12-hour texts, and never blames a
  good one. The package's own code has no overflow or bad index.

The proofs rely on the claims of std and of lib/zone. They don't check a zone's data, or the package's
own definitions of its units (src/units.stet).

## What's only tested
These are compared with a slow model, on made-up clocks and on real ones such as Samoa's lost day, in
the default locale and three others:
- That the units are those in the table above, finest first, and which of them may subdivide which or
  have bands.
- That each unit starts where you'd expect, such as weeks on your `week_start` and half months on the
  1st and the 15th.
- What labels and bands say: the time or date that they name, their spelling, which ticks a terse row
  spells out, and which mark a repeated time gets. That includes marking a time whose other showing is
  outside the span.
- That a label such as `:30` can be read as the right time from the labels beside it, and that a
  12-hour label isn't read as the wrong half of the day, even where one text starts with the other.
- Which wording a part of a day gets when it has no room for the whole days' one. It's the first later
  one that fits, or else the fullest that does.
- That what fits with nothing to spare isn't refused because of how a position was rounded, even if a
  label slid.
- That the bands' labels keep the whole gap between them.

Examples test that a good table is accepted and a bad one refused, what each failure says, which of
several bad arguments is reported, and the panning function above. It's only tested that a zone's table
gives the very same axis as one that was made for a longer span.

Which patterns a locale accepts is tested on every short pattern. Examples test the ready-made locales,
and that an offset's name isn't used where it would turn one 12-hour text into the other.
