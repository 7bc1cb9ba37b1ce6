// Proves that a table has the offsets of the changes, or the zone, that it was made from.
part of offsets

spec fn records(entry: (Instant, Setting), change: Change) -> Bool {
  entry.0 == change.at.micros()
    and entry.1.shift == change.to.from_utc.micros()
    and entry.1.name == change.to.name
}

proof fn latest_applies(offsets: Offsets, changes: [Change], change: Change, at: NearInstant) {
  require any entry in offsets.changes { records(entry, change) }
  require every entry in offsets.changes {
    any other in changes { records(entry, other) }
  }

  claim if is_latest(change, changes, at) { offsets.uses(change.to, at) }
}

// Says whether the changes give the zone's offsets from `earliest` to `last`, and none is later.
spec fn follows_zone(changes: [Change], place: zone.Zone, earliest: Moment, last: Moment) -> Bool {
  (every change in changes { change.at <= last }) and every at: Moment {
    if earliest <= at <= last {
      gives(changes, zone_offset(place, earliest), at.micros(), zone_offset(place, at))
    }
  }
}

spec fn gives(changes: [Change], first: Offset, at: Int, offset: Offset) -> Bool {
  (offset == first and every change in changes { at < change.at.micros() })
    or any change in changes { is_latest(change, changes, at) and change.to == offset }
}
