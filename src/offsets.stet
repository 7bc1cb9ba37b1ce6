// The table of clock changes, which turns an instant into what the local clock shows.
part proofs/tables

import zone
import ./grid { Reading, day, second }

// A Moment in microseconds.
pub type Instant = Int where -(1 << 59) <= it <= 1 << 59

// An instant within a few days of a Moment, since a search looks a little past its ends.
pub type NearInstant = Int where -(1 << 59) - 4 * day <= it <= (1 << 59) + 4 * day

// How far clocks are ahead of UTC, such as `-5h` or `5h + 30m`. It has to be a whole number of
// seconds, and less than a day either way. A name, such as "EDT", marks a repeated hour's labels.
pub data Offset { from_utc: Duration, name: Text = "" }

// The clocks use the new offset from this moment on.
pub data Change { at: Moment, to: Offset }

pub type BadTable = bad_offset(Duration) | two_changes_at(Moment)

pub BadTable is Shown {
  fn text(self) -> Text {
    match self {
      :bad_offset(offset) => "an offset must be whole seconds and under a day, but one is {offset}"
      :two_changes_at(moment) => "the clocks change to two different offsets at {moment}"
    }
  }
}

// Part of an axis is outside the span that its table was made for, which is `start` to `end`.
pub data OutsideTable { start: Moment, end: Moment }

pub OutsideTable is Shown {
  fn text(self) -> Text {
    "the table was made for {@start} to {@end}, and doesn't cover this span"
  }
}

// An offset in microseconds.
pub type Shift = Int where -day < it < day

// An offset that has been checked.
type Setting { shift: Shift, name: Text }
  claim @shift % second == 0

// A checked table of clock changes. Make it once, and use it for any number of axes that it covers.
pub type Offsets {
  first: Setting,
  changes: List<(Instant, Setting)>,
  // The start and end that the table was made for, or none if it covers all of time.
  span: (Moment, Moment)? = none,
}
  claim every i in 0..@changes.size {
    every j in 0..i { @changes[j].0 < @changes[i].0 }
  }

// `first` applies before the earliest change, and the last change lasts forever. The changes may be
// in any order.
pub fn Offsets.new(first: Offset, changes: [Change] = []) -> Offsets fails BadTable {
  claim if succeeds { result.span is none }
  claim if succeeds {
    every at: NearInstant {
      if every change in changes { at < change.at.micros() } { result.uses(first, at) }
    }
  }

  claim if succeeds {
    every change in changes {
      every at: NearInstant {
        if is_latest(change, changes, at) { result.uses(change.to, at) }
      }
    }
  }

  sorted = changes.sorted_by(each => each.at)
  var checked = List<(Instant, Setting)>()
  for done, change in sorted {
    invariant every i in 0..checked.size {
      every j in 0..i { checked[j].0 < checked[i].0 }
    }

    // No change has been lost.
    invariant every i in 0..done {
      any entry in checked { records(entry, sorted[i]) }
    }

    // No entry has been made up.
    invariant every entry in checked {
      any i in 0..done { records(entry, sorted[i]) }
    }

    entry: (Instant, Setting) = (change.at.micros(), check_offset(change.to))
    if checked.last() is some(previous) and previous.0 >= entry.0 {
      if previous != entry { fail :two_changes_at(change.at) }
    } else {
      checked.push(entry)
    }
  }

  offsets = Offsets { first: check_offset(first), changes: checked }
  prove every change in changes {
    every at: NearInstant {
      if is_latest(change, changes, at) { offsets.uses(change.to, at) }
    }
  } by {
    latest_applies(offsets, changes, change, at)
  }

  offsets
}

// Says whether the clocks have this offset and its name at an instant.
spec fn Offsets.uses(self, offset: Offset, at: NearInstant) -> Bool {
  @shift_at(at) == offset.from_utc.micros() and @name_at(at) == offset.name
}

// Says whether the change is the last one to have taken effect by an instant.
spec fn is_latest(change: Change, changes: [Change], at: Int) -> Bool {
  change.at.micros() <= at
    and every other in changes { not (change.at.micros() < other.at.micros() <= at) }
}

pub fn Offsets.utc() -> Offsets {
  claim result.span is none

  Offsets { first: Setting { shift: 0, name: "UTC" }, changes: [] }
}

// Makes the table for any axis from `start` to `end`, or within that span, in one of lib/zone's
// zones. `choose` refuses it for any other.
pub fn Offsets.of_zone(place: zone.Zone, start: Moment, end: Moment) -> Offsets fails BadTable {
  claim if succeeds { matches_zone(result, place, start, end) }
  claim if succeeds { result.span == (start, end) }

  // A change just outside the span can make a time inside it a repeated one. Two offsets are less
  // than two days apart, so one that's further out can't.
  earliest = start - 48h
  var changes = List<Change>(), after = earliest
  while place.next_change(after) is some(at) and at <= end + 48h {
    invariant earliest <= after
    invariant follows_zone(changes, place, earliest, after)

    changes.push(Change { at, to: zone_offset(place, at) })
    after = at
  }

  Offsets { ..Offsets.new(zone_offset(place, earliest), changes), span: (start, end) }
}

// Fails unless the table covers all of an axis. The changes that a zone's table has from just
// outside its span don't extend it, since an axis out there would need others from further out.
pub fn check_covers(offsets: Offsets, start: Moment, end: Moment) fails OutsideTable {
  (first, last) = offsets.span else return
  if start < first or last < end { fail OutsideTable { start: first, end: last } }
}

// Says whether the table is for all of time, or for a span that holds both of these.
pub spec fn covers(offsets: Offsets, start: Moment, end: Moment) -> Bool {
  (first, last) = offsets.span else return true
  first <= start <= last and first <= end <= last
}

// Says whether the failure has the start and end that the table was made for.
pub spec fn OutsideTable.describes(self, offsets: Offsets) -> Bool {
  offsets.span == (@start, @end)
}

// Says whether the table has the zone's offsets and names, from two days before a span to two days
// after it.
pub spec fn matches_zone(offsets: Offsets, place: zone.Zone, start: Moment, end: Moment) -> Bool {
  every at: Moment {
    if start - 48h <= at <= end + 48h { offsets.uses(zone_offset(place, at), at.micros()) }
  }
}

fn zone_offset(place: zone.Zone, at: Moment) -> Offset {
  offset = place.offset_at(at)
  Offset { from_utc: Duration.from_seconds(offset.seconds), name: offset.name }
}

fn check_offset(offset: Offset) -> Setting fails BadTable {
  shift = Shift.of(offset.from_utc.micros()) else fail :bad_offset(offset.from_utc)
  if shift % second != 0 { fail :bad_offset(offset.from_utc) }
  Setting { shift, name: offset.name }
}

// Returns how many changes have taken effect by this instant.
fn Offsets.changes_by(self, at: NearInstant) -> Size {
  claim result <= @changes.size
  claim every i in 0..@changes.size { (i < result) == (@changes[i].0 <= at) }

  @changes.partition_point(change => change.0 <= at)
}

internal fn Offsets.shift_at(self, at: NearInstant) -> Shift {
  claim result % second == 0

  count = @changes_by(at)
  if count == 0 { @first.shift } else { @changes[count - 1].1.shift }
}

internal fn Offsets.name_at(self, at: NearInstant) -> Text {
  count = @changes_by(at)
  if count == 0 { @first.name } else { @changes[count - 1].1.name }
}

internal fn Offsets.reading(self, at: NearInstant) -> Reading { at + @shift_at(at) }

// Returns the first change after this instant, or the limit if that comes sooner.
internal fn Offsets.steady_until(self, at: NearInstant, limit: NearInstant) -> NearInstant {
  require at < limit
  claim at < result <= limit
  claim every later: NearInstant {
    if at <= later < result { @shift_at(later) == @shift_at(at) }
  }

  next = @changes.get(@changes_by(at)) else return limit
  min(next.0, limit)
}
