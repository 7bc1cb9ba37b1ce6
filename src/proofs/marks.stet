// Proves that two showings of one time never get the same mark.
part of repeats

// A terse row spells out some of its labels, so two short marks may follow different texts.
// A proof for importers can't suppose that code that builds a list returns, hence each `returns`.
pub proof fn marks_differ(
  offsets: Offsets,
  clock: ClockStyle,
  one: Instant,
  one_wording: Wording,
  one_text: [u8],
  other: Instant,
  other_wording: Wording,
  other_text: [u8],
) {
  require one < other, offsets.reading(one) == offsets.reading(other)
  require (one_wording == other_wording and one_text == other_text)
    or (one_wording is :short | :terse and other_wording is :short | :terse)
  claim if mark(offsets, one, one_wording, clock) returns one_mark
      and mark(offsets, other, other_wording, clock) returns other_mark {
    one_text + one_mark != other_text + other_mark
  }

  // Both marks come from one list of showings, so they're both names, both letters or both offsets.
  if showings(offsets, one) returns all and showings(offsets, other) returns others {
    same_members_sorted(all, others, (a, b) => a < b)
    prove all.has(one) and all.has(other) and all.size > 1
  }

  // Two offsets differ, since each reads back, and neither can be the end of the other's label.
  one_offset = offset_text(offsets.shift_at(one))
  other_offset = offset_text(offsets.shift_at(other))
  last_words_differ(one_text, one_offset, other_text, other_offset)
}

proof fn last_words_differ(one_text: [u8], one_word: [u8], other_text: [u8], other_word: [u8]) {
  require one_word != other_word, not one_word.has(' '), not other_word.has(' ')
  claim one_text + " " + one_word != other_text + " " + other_word
}

// Reads an offset such as "UTC-4" or "UTC+10:05:30".
spec fn read_offset(text: [u8]) -> Int {
  opaque
  digits = (text.size - 4) % 3
  hours = if digits == 1 { digit_at(text, 4) } else { two_digits_at(text, 4) }
  size = hours * hour
    + two_digits_at(text, digits + 5) * minute
    + two_digits_at(text, digits + 8) * second
  if text.get(3) == '-' { -size } else { size }
}

spec fn two_digits_at(text: [u8], at: Int) -> Int {
  10 * digit_at(text, at) + digit_at(text, at + 1)
}

spec fn digit_at(text: [u8], at: Int) -> Int {
  if 0 <= at < text.size { text[at] - '0' } else { 0 }
}

proof fn has_two_digits(n: Int) {
  require 0 <= n < 100
  claim zero_padded(n, 2) == [u8(48 + n / 10), u8(48 + n % 10)]
  claim signed_decimal(n) == if n < 10 { [u8(48 + n)] } else { [u8(48 + n / 10), u8(48 + n % 10)] }
}
