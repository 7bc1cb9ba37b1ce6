# Notes

## Open questions about the spec
- **What encloses a tick that is a year or more?** The spec's bands name "the enclosing day or
  year". Units under a day get day bands, and units under a year get year bands. An axis in years
  gets none, since its labels already say everything.
- **Must a label stay within the axis?** A label is centered on its tick, so one near an end may
  hang over it by up to half its width. Only a label that is wider than the whole axis is refused.
- **Does a unit with no tick in the span "fit"?** No. If no unit has labels that fit, the axis comes
  back with no unit and nothing on it, and not as a failure, since a chart may be resized to nothing.

## What must always hold
1. Every tick is exactly on a boundary of the local calendar, across leap days and clock changes,
   and no boundary of the chosen unit is left out.
2. Labels never overlap, in either row.
3. I get the finest unit whose labels fit, in the fullest wording that fits.
4. When the clocks go back, I can tell the ticks of the repeated hour apart.
5. The bands cover the whole axis, and each names the day or year that its part really lies in.
