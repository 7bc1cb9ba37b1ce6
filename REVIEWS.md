# Reviews

## 2027-01-06, at 733de45
I found one small bug, in the bands of an unusual locale, and none in the overhangs. Below, each
character is 7 wide, and times are UTC and options the defaults unless a case says otherwise.

### Bug: a day that's cut short has no band label, though a wording fits it
- **Input.** A locale whose `day_bands` are `%e %B` in full, and `%d/%m/%Y` for the other three. The
  span is 30 September 2027 00:00 to 1 October 20:00, on a length of 165.
- **Right answer.** The bands are `30/09/2027` and `1 October`. The second is 75 wide, and that label
  needs 63 and the gap of 8. By NOTES.md's rules 5 and 9, each band names its day in every accepted
  locale, and the only exception given is a band "that's too narrow for any wording".
- **What it did.** The second band has no label, so nothing says what day its two ticks are in. The
  same band alone (1 October 00:00 to 20:00, on 75) does get `1 October`.

I saw it only where a later band wording is wider than an earlier one, which NOTES.md allows.

### For the owner to decide
1. **Overhangs often cost labels** (NOTES.md's open question). Of 40,000 ordinary axes, 0 at both ends
   changed the unit of 18% on 100 pixels, rising to 35% on 800. 5 to 14 January 2027, on 200, goes from
   `5 Jan, 7, 9, 11, 13` to the one label `Monday 11 January`. 9 to 14 March, on 100, goes from
   `9 Mar, 11, 13` to no axis. None of those on 150 or more lost its axis.
2. **A repeated midnight can remove every time of day,** even on a wide chart. Havana, noon on
   6 November 2027 to noon on the 7th, in US English, has only `Sunday, November 7` on 1,000 pixels.
3. **A roomy axis can be none.** So it is for 2 to 7 March 2027, on 250 with a gap of 80, and for a
   span that lies between two milliseconds, on 800.
4. **A minor tick can be nearer than `minor_spacing` to a labeled one** where midnight is skipped.
   Santiago, 4 to 6 September 2027, on 200 with a gap of 50, has one 4.3 from the tick of `5 Sep`.
5. **Rule 6 says "never a wrong time", but is only as good as the zone's data.** Summer time stops
   after 9999 with no failure: noon UTC on 1 July is `08:00` in New York in 9999, and `07:00` in 10000.
   `stet doc tzdata` also warns that its built-in copy goes stale with no error.

### What I tried
All of it went through a separate program that imports the package, which isn't committed.
- 60,000 axes against a Python model in exact fractions, comparing units, texts, positions, minor ticks
  and bands. They were around real clock changes from 1900 to 2045 and made-up ones, in three locales and
  two fonts, with every week start, mixed overhangs and many exact fits. 638 differed, all where Python's
  zone data isn't the same as Stet's, and those agreed once both had the same table.
- 40,000 more with lengths, gaps, widths and overhangs that aren't round. All agreed, and no label
  passed a limit.
- Overhangs of -0, 5e-324, 1.7e308, -1, infinity and not a number, a length of 1.7e308, a label as wide
  as the axis, both ends of time, and weeks that start on Samoa's lost Friday.
- Odd locales: the 12-hour texts `h` and `h EST`, a text that's only a space, and band wordings out of
  order of width.
- Large axes. Half a million labels took 0.5 s, and all of time in New York, on 10 million pixels, 1 s.

## 2027-01-07, at b3cb552
I found no new bug. The code hasn't changed since the review above, so its five questions stand, and
so does its bug. Widths, times and options are as in that review.

### Bug, seen again: a day that's cut short has no band label, though a wording fits it
- **Input.** `day_bands` of `%e %B` in full and `%d/%m/%Y` for the other three, from 30 September 2027
  00:00 to 1 October 20:00, on 165.
- **Right answer.** `30/09/2027` and `1 October`, since NOTES.md lets a band go without a label only if
  it's too narrow for any wording. The second band alone, on its own 75, gets `1 October`.
- **What it did.** `30/09/2027`, and no label on the second band.

### For the owner to decide
6. **An axis of hours can show no date at all.** NOTES.md lets a band that's too narrow go without a
   label, and the unit is chosen without looking at the bands. Take a locale whose shortest day band is
   `%e de %b`, and 10 to 17 September 2027, midnight to midnight. On 450, the labels are `10 Sep` to
   `17 Sep`. On 460 or 490, they're `00:00, 12, 00, 12` and so on, and none of the seven bands has a
   label, so the wider chart says less. The default locale comes close where a midnight is skipped:
   Santiago, noon on 4 September 2027 to the start of the 18th, on 640, has the same kind of row, and no
   date after `9 Sep`. It didn't happen on any of 72,000 ordinary axes in the default locale, US
   English and README.md's German.

### What I tried
All of it went through separate programs that import the package, which aren't committed.
- 90,000 axes against a new Python model in exact fractions, which read the same zone files with
  Python's own reader. They were drawn from all 598 zones and from each of 555 kinds of real clock
  change (by size, time of day and so on), with spans from a millisecond to a century. They used four
  locales, two fonts, every week start and mixed overhangs. Units, texts, labels' edges, minor ticks and
  bands all agreed.
- README.md's samples, which do what it says. Its panning function gave the same axis as a fresh table
  on 20,000 frames at Lord Howe, and an axis of 1,000 pixels took 0.08 ms.
- Zones from POSIX rules, with summer time all year, a change at hour -1 and an offset over a day, which
  is refused. Also both ends of time, years around 0, a length of 0, and widths that vary between calls.
- Large input. A table of 200,000 changes took 0.1 s, and one with a change every second for a day
  1.7 s. 430,000 minor ticks took 0.6 s.

## 2027-01-07, at 2c030f3
I found no new bug. The code hasn't changed, so the six questions above stand. So does the first
review's bug: its input still leaves the second band with no label, where `1 October` fits. Those reviews
compared the package with models, so I looked at what an importer and a chart's reader get. Widths,
times and options are as above.

### For the owner to decide
7. **With overhangs, the unit flickers as a chart pans.** Take a week on 600, with both overhangs 0.
   From 1 January 2027 at 00:00, the labels are `1 Jan, 2 Jan` and so on. From 01:00 they're
   `12:00, 00, 12`, and from 11:00 `Sat 2 Jan, Sun 3 Jan`. Panned by a pixel a frame, the unit changed 140
   times in 3,000 frames, and with no limit it never did. A month on 600 goes between two days and
   weeks as often. Each frame follows the rules, so this bears on NOTES.md's open question.
8. **A tick at the very end can be read with the wrong year.** A band doesn't include its end, so nothing
   names that tick's year. From 2 December 2027 to the start of 2028, on 60 with an end overhang of 0,
   the whole axis reads `January` over `2027`, though it shows December. All of 2027, on 400 with both
   overhangs 0, also has its last `January` wholly over `2027`.
9. **An axis of months can show no year at all,** as item 6 found for hours and days. With months such
   as `1月`, the year `%Y年` and a gap of 2, the start of 2020 to the start of 2030 has `2020年, 2022年`
   and so on at a length of 320. On 330 or 360 it has `1月, 7月, 1月, 7月`, over ten blank bands.
10. **Importers can't assume the package's claims.** `stet publish` passes, but warns that
    `marks_differ` isn't proved for every importer, so each program has to prove again what it relies on.
    That worked for my caller, in 22 s. `stet prove deps` passes too. Stet also says that 28 claims
    are proved only for a measuring function that edits nothing and uses no ports. That leaves out one
    with a cache, or one that asks a canvas, and README.md doesn't say so.

### What I tried
All of it went through separate programs that import the package, which aren't committed.
- Adding the package to a new program with `stet add`, and releasing that under `must not panic`, with
  its own claim that no label passes the start. Also `stet release` and `stet publish` on a copy.
- Measuring functions that keep a cache, call a port or call `choose` themselves, and 700 tasks that
  share one table. All gave the right axes.
- 25,000 axes in native, JavaScript and WebAssembly builds, the last two with a JavaScript measuring
  function. 5,000 were spread over all of time, with both its ends. Every answer was the same.
- 30,000 axes around clock changes and skipped days, in three locales, changing one argument at a time.
  A longer axis, a smaller gap or no limit never gave a coarser unit or a shorter wording of the same one.
  The minor spacing never changed a label, and the week's start mattered only to weeks.
- Reading the times and days of the English ones from their texts alone, left to right. All were right,
  apart from Havana's winter of 2026, where Python's older zone data isn't the same as Stet's.
- Zones from `Zone.from_changes`, and patterns with `%é`, `%-d`, `%%e` and right-to-left marks.
