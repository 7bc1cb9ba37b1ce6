# Notes

## What must always hold
1. Every tick is exactly on a boundary of the local calendar, across leap days and clock changes,
   and no boundary of the chosen unit is left out.
2. Labels never overlap, in either row.
3. I get the finest unit whose labels fit, in the fullest wording that fits.
4. When the clocks go back, I can tell the ticks of the repeated hour apart.
5. The bands cover the whole axis, and each names the day or year that its part really lies in.
6. With a table made from a named zone, I get that zone's real local times or a failure, and never a
   wrong time. That's only as good as the zone's data.
7. A span within the one that the table was made for is never refused because of the table.
8. On the 12-hour clock, I can tell from the row of labels alone whether each tick is before noon.
9. All of these hold in every accepted locale, on that locale's own text.
10. Without a locale, labels are in English, day first, on the 24-hour clock.
11. No label reaches further past an end than I allow.
12. A label is off its tick's center only if it would otherwise pass a limit.
13. A band has no label only if no wording fits it.
14. If the span goes beyond the first band's day or year, at least one labeled tick is in a band that
    names its own.
15. No minor tick is nearer than the minor spacing to any other tick, labeled or minor.

## Other rules
- Units under a day have day bands, and units under a year have year bands. An axis in years has none.
- At an end with no overhang given, a label may hang over by up to half its width. One that would pass
  a given overhang slides inward until it stops at the limit, with the same width and the same tick.
- Whether labels fit is judged where they end up, after any sliding. One that's wider than the whole
  axis doesn't fit, whatever the overhangs.
- A unit that would break rule 14 doesn't fit, in any wording. For that rule the span includes its end,
  and a tick there is in the last band only if it's in that band's day or year.
- An overhang that's negative or not finite is refused: after a bad minor spacing, the start's first,
  and before a table that doesn't cover the span.
- Printed options show an overhang only if it's given.
- The result is none, and not a failure, if no unit has both a tick in the span and room for all its
  labels, while keeping rule 14. That can happen with room for a label: 2 to 7 March 2027, on 250 pixels
  with a gap of 80, has too many two-day ticks and no coarser one.
- A finer unit beats a fuller wording, so `13 14 15` is chosen over `12:00 14:00`.
- Both ends of the span can have a tick. A band includes its start and not its end.
- A time of day has a tick each time the clock shows it, so a skipped time has none and a repeated
  one has two. It keeps both in a unit of several hours too, even if that rules the unit out.
- A day, week, month or year has one tick, at the first instant that the clock reaches it, even if
  midnight is skipped or repeated. A day that's skipped entirely has none.
- Two-day ticks are on odd dates, apart from a month's last day. Half months start on the 1st and the
  15th. Quarters start in January, and multiples of years count from the year 0.
- The calendar is Gregorian at all times, with a year 0 and negative years, and no leap seconds.
- The shortest wording spells out each tick that starts a new month, hour, minute or second, where
  it would otherwise leave that out. On the 12-hour clock, it also spells out each hour that's in
  another morning or afternoon than the tick before it, even the same half of another day. It spells
  out the first tick too, unless it spells out the second and that shows the unit's very next boundary.
- What fits with nothing to spare does fit, if the widths, the gap and the spacing are numbers that
  a float holds exactly, such as 56 or 7.5. With one such as 7.2, rounding decides. At a limit, the
  same goes for the overhang and the length, and the end's limit is their sum as a float.
- A repeated time is marked even if its other showing is outside the span. Minor ticks have no text,
  and are told apart by their `offset`.
- The minor unit is the finest that has a boundary wherever the labeled unit does, and whose ticks
  and the labeled ones, taken together, are all the minor spacing apart. No tick is dropped to make
  room. It's never weeks or two days.
- A day band is worded by one of the locale's four band patterns. Whole days share the fullest wording
  that fits them all. A day that's cut short gets the first that fits it, from that one on, or else the
  fullest that does. If no one wording fits all the whole days, each band gets the fullest that fits it.
- A band's label keeps half the gap from each edge. A band that's too narrow for any wording has none,
  and doesn't hold the others back.
- If the clock goes back across midnight, the day that it goes back into gets a second band. That
  band and the one before it count as cut short.
- Clock changes may be listed in any order, and an exact duplicate is ignored.
- A fuller wording is one that the locale lists earlier, even if a later one is wider.
- On the 12-hour clock, a repeated time's short marks are `#1`, `#2` and so on, which never run out.
  On the 24-hour clock, a time that's shown more than 26 times is marked with its offset.
- An offset's name isn't used as a mark if it would turn one 12-hour text into the other, as `EST` does
  if those are `h` and `h EST`. The showings are marked with their offsets instead, to keep rule 8.
- Month ticks' own long and short names are each optional. Where a list is left out, they use the
  locale's ordinary one of that length.
- Names and 12-hour texts are compared exactly, so `Mai` and `mai` differ, and a space isn't empty.
  Two lists may share a name.
- In a pattern, `%e` or `%d` counts as the day, and `%B`, `%b` or `%m` as the month. `%%` is no field.
- If several parts of a locale are wrong, the failure names the first, in `LocaleParts`' order.
