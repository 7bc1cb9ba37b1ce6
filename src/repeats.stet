// Tells apart the instants at which a clock that went back shows the same time.
part proofs/marks

import ./grid { day, hour, minute, second }
import ./locale { ClockStyle }
import ./offsets { Instant, NearInstant, Offsets, Shift }
import ./wording { Wording, would_hide_half }

const letters: Str = "ABCDEFGHIJKLMNOPQRSTUVWXYZ"

// Returns what to write after a time of day, which is nothing unless the clock shows that time more
// than once. A full mark is the offset's name, as in "01:30 EDT", and a short one is a letter, as
// in "01:30A", or a number on the 12-hour clock, where "1A" would be read as 1 AM. If those
// wouldn't tell the showings apart, or would hide the half of the day, it's the offset itself.
pub fn mark(offsets: Offsets, at: Instant, wording: Wording, clock: ClockStyle) -> Text {
  all = showings(offsets, at)
  if all.size == 1 { return "" }

  match wording {
    :full | :medium => {
      names = Set.of(all.map(each => offsets.name_at(each)))
      is_misread =
        all.any(each => would_hide_half(clock, offsets.reading(at), offsets.name_at(each)))
      if names.size == all.size and not names.has("") and not is_misread {
        return " {offsets.name_at(at)}"
      }
    }
    :short | :terse => {
      earlier = all.count(each => each < at)
      if clock is :twelve_hour(_) { return "#{earlier + 1}" }
      if all.size <= letters.size { return "{Char(letters[earlier])}" }
    }
  }

  " {offset_text(offsets.shift_at(at))}"
}

// Returns every instant at which the clock shows the same as at this one, including itself.
fn showings(offsets: Offsets, at: Instant) -> List<NearInstant> {
  claim every other: NearInstant {
    result.has(other) == (offsets.reading(other) == offsets.reading(at))
  }

  claim result.strictly_sorted((a, b) => a < b)

  // Two offsets are less than two days apart, so there's nothing to find further out.
  end = at + 2 * day
  var found = List<NearInstant>(), from: NearInstant = at - 2 * day
  while from < end {
    invariant every other: NearInstant {
      found.has(other) == (other < from and offsets.reading(other) == offsets.reading(at))
    }

    decreases end - from

    until = offsets.steady_until(from, end)
    candidate = offsets.reading(at) - offsets.shift_at(from)
    if from <= candidate < until { found.push(candidate) }
    from = until
  }

  found
}

fn offset_text(shift: Shift) -> Text {
  claim not result.has(' ')
  claim if shift % second == 0 { read_offset(result) == shift }

  size = shift.abs()
  proof has_two_digits(size / hour)
  proof has_two_digits(size % hour / minute)
  proof has_two_digits(size % minute / second)
  var text = "UTC{if shift < 0 { "-" } else { "+" }}{size / hour}"
  if size % hour != 0 { text.add(":{(size % hour / minute).zero_pad(2)}") }
  if size % minute != 0 { text.add(":{(size % minute / second).zero_pad(2)}") }
  text
}
