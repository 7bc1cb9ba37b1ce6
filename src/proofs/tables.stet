// Proves that a table has the offsets of the changes, or the zone, that it was made from.
part of offsets

spec fn records(entry: (Instant, Setting), change: Change) -> Bool {
  entry.0 == change.at.micros()
    and entry.1.shift == change.to.from_utc.micros()
    and entry.1.name == change.to.name
}

proof fn latest_applies(offsets: Offsets, changes: [Change], change: Change, at: NearInstant) {
  require any entry in offsets.changes { records(entry, change) }
  require every entry in offsets.changes {
    any other in changes { records(entry, other) }
  }

  claim if is_latest(change, changes, at) { offsets.uses(change.to, at) }

  if is_latest(change, changes, at)
      and offsets.changes.find_where(entry => records(entry, change)) is some(i) {
    count = offsets.changes_by(at)
    prove i < count
    prove offsets.changes[count - 1].0 <= change.at.micros()
    prove count == i + 1
  }
}

// Says whether the changes give the zone's offsets from `earliest` to `last`, and none is later.
spec fn follows_zone(changes: [Change], place: zone.Zone, earliest: Moment, last: Moment) -> Bool {
  (every change in changes { change.at <= last }) and every at: Moment {
    if earliest <= at <= last {
      gives(changes, zone_offset(place, earliest), at.micros(), zone_offset(place, at))
    }
  }
}

spec fn gives(changes: [Change], first: Offset, at: Int, offset: Offset) -> Bool {
  (offset == first and every change in changes { at < change.at.micros() })
    or any change in changes { is_latest(change, changes, at) and change.to == offset }
}

proof fn still_follows(
  changes: [Change],
  place: zone.Zone,
  earliest: Moment,
  last: Moment,
  next: Change,
) {
  require earliest <= last < next.at,
    follows_zone(changes, place, earliest, last),
    next.to == zone_offset(place, next.at)
  require every at: Moment {
    if last <= at < next.at { place.offset_at(at) == place.offset_at(last) }
  }

  claim follows_zone(changes + [next], place, earliest, next.at)

  first = zone_offset(place, earliest)
  prove every at: Moment {
    if earliest <= at <= next.at {
      gives(changes + [next], first, at.micros(), zone_offset(place, at))
    }
  } by {
    if at == next.at {
      prove is_latest((changes + [next])[changes.size], changes + [next], at.micros())
    } else {
      known = if at < last { at } else { last }
      prove zone_offset(place, at) == zone_offset(place, known)
      prove gives(changes, first, known.micros(), zone_offset(place, known))
      prove gives(changes, first, at.micros(), zone_offset(place, at))
      still_gives(changes, first, at.micros(), zone_offset(place, at), next)
    }
  }
}

proof fn still_gives(changes: [Change], first: Offset, at: Int, offset: Offset, next: Change) {
  require gives(changes, first, at, offset), at < next.at.micros()
  claim gives(changes + [next], first, at, offset)
}

proof fn has_zone_offset(
  changes: [Change],
  place: zone.Zone,
  earliest: Moment,
  last: Moment,
  at: Moment,
) {
  require earliest <= last, earliest <= at, follows_zone(changes, place, earliest, last)
  require at <= last or place.offset_at(at) == place.offset_at(last)
  claim gives(changes, zone_offset(place, earliest), at.micros(), zone_offset(place, at))

  known = if at < last { at } else { last }
  prove gives(changes, zone_offset(place, earliest), known.micros(), zone_offset(place, known))
}
