# Notes

## What must always hold
These hold in every accepted locale, on that locale's own text.

1. Every tick is exactly on a boundary of the local calendar, across leap days and clock changes,
   and no boundary of the chosen unit is left out.
2. Labels never overlap, in either row.
3. I get the finest unit whose labels fit, in the fullest wording that fits.
4. When the clocks go back, I can tell the ticks of the repeated hour apart.
5. The bands cover the whole axis. Each names the day or year that its part really lies in, and has
   no label only if no wording fits it.
6. If the span goes beyond the first band's day or year, at least one labeled tick is in a band that
   names its own.
7. With a table made from a named zone, I get that zone's real local times or a failure, and never a
   wrong time, as far as the zone's data is right. A span within the one that the table was made for
   is never refused because of the table.
8. On the 12-hour clock, I can tell from the row of labels alone whether each tick is before noon.
9. No label reaches further past an end than I allow, and a label is off its tick's center only if it
   would otherwise pass that limit.
10. No minor tick is nearer than the minor spacing to any other tick, labeled or minor.

## Other rules
These are the ones that neither SPEC.md nor README.md gives.

### Ticks
- Both ends of the span can have a tick.
- A time of day has a tick each time the clock shows it, so a skipped time has none. A day, week,
  month or year has one tick, at the first instant that the clock reaches it, even if midnight is
  skipped or repeated. A day that's skipped entirely has none.
- Two-day ticks are on odd dates, apart from a month's last day. Half months start on the 1st and the
  15th. Quarters start in January, and multiples of years count from the year 0.
- The calendar is Gregorian at all times, with a year 0 and negative years, and no leap seconds.
- The minor unit has a boundary wherever the labeled unit does, and is never weeks or two days. No
  tick is dropped to make room for the others.
- What fits with nothing to spare does fit, if the widths, the gap and the spacing are numbers that
  a float holds exactly, such as 56 or 7.5. With one such as 7.2, rounding decides. At a limit, the
  same goes for the overhang and the length, and the end's limit is their sum as a float.

### Ticks' labels
- The shortest wording spells out each tick that starts a new month, hour, minute or second, where
  it would otherwise leave that out. On the 12-hour clock, it also spells out each hour that's in
  another morning or afternoon than the tick before it, even the same half of another day. It spells
  out the first tick too, unless it spells out the second and that shows the unit's very next boundary.
- A repeated time is marked even if its other showing is outside the span. Minor ticks have no text,
  and are told apart by their `offset`.
- A repeated time is marked with its offset in two more cases than README.md gives. One is where the
  letters run out, after 26 showings, which the 12-hour clock's numbers never do. The other is where
  a name would turn one 12-hour text into the other, as `EST` does if those are `h` and `h EST`.

### Bands
- A band includes its start and not its end. If the clock goes back across midnight, the day that it
  goes back into gets a second band. That band and the one before it count as cut short.
- A day that's cut short, and has no room for the wording that the whole days share, gets the first
  later one that fits it, or else the fullest that does.

### Tables, locales and options
- Clock changes may be listed in any order, and an exact duplicate is ignored. Two changes at one
  moment disagree even if only their names differ.
- A fuller wording is one that the locale lists earlier, even if a later one is wider.
- Names and 12-hour texts are compared exactly, so `Mai` and `mai` differ, and a space isn't empty.
  Two lists may share a name.
- In a pattern, `%e` or `%d` counts as the day, and `%B`, `%b` or `%m` as the month. `%%` is no field.
- If several parts of a locale are wrong, the failure names the first, in `LocaleParts`' order.
- A bad minor spacing is reported before a bad overhang, and the start's overhang before the end's.
- Printed options show an overhang only if it's given.
