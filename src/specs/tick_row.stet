// What it means for a row to have the right ticks, and labels that are apart and differ.
part of tick_row

// Says whether the row has all of the grid's ticks from the start of the span to just before `end`,
// and no others.
pub spec fn lists_every_tick(
  row: [LabeledTick],
  offsets: Offsets,
  grid: Grid,
  start: Int,
  end: Int,
) -> Bool {
  every at: Instant {
    (any each in row { each.tick.at.micros() == at })
      == (start <= at < end and is_tick(offsets, grid, at))
  }
}

pub spec fn are_in_order(row: [LabeledTick]) -> Bool {
  every later in 0..row.size {
    every earlier in 0..later { row[earlier].tick.at < row[later].tick.at }
  }
}

// Says whether each label ends at least the gap before any later one starts.
pub spec fn are_apart(row: [LabeledTick], gap: F64) -> Bool {
  every later in 0..row.size {
    every earlier in 0..later { row[earlier].label.right + gap <= row[later].label.left }
  }
}

// Says whether two ticks at which the clock shows the same always have different labels.
pub spec fn are_told_apart(row: [LabeledTick], offsets: Offsets) -> Bool {
  every later in 0..row.size {
    every earlier in 0..later {
      offsets.reading(row[earlier].tick.at.micros()) != offsets.reading(row[later].tick.at.micros())
        or row[earlier].label.text != row[later].label.text
    }
  }
}
