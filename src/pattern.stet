// Reads patterns for dates, such as "%e. %B".

pub type Field =
  | long_weekday
  | short_weekday
  | long_month
  | short_month
  | two_digit_month
  | day
  | two_digit_day
  | year

pub type Piece = copied(Text) | field(Field)

pub data Pattern { pieces: List<Piece> }

table field_for(letter: Char) -> Field? {
  'A'  => :long_weekday
  'a'  => :short_weekday
  'B'  => :long_month
  'b'  => :short_month
  'm'  => :two_digit_month
  'e'  => :day
  'd'  => :two_digit_day
  'Y'  => :year
  else => none
}

// A % that isn't a field or part of "%%". The text is the % and the character after it, if any.
pub data BadPercent { text: Text }

pub fn Pattern.parse(text: Str) -> Pattern fails BadPercent {
  var pieces = List<Piece>(), copied = "", is_after_percent = false
  for character in text.chars {
    if is_after_percent and character != '%' {
      field = field_for(character) else fail BadPercent { text: "%{character}" }
      if not copied.is_empty() { pieces.push(:copied(replace(edit copied, ""))) }
      pieces.push(:field(field))
    } else if is_after_percent or character != '%' {
      copied.push_char(character)
    }

    is_after_percent = character == '%' and not is_after_percent
  }

  if is_after_percent { fail BadPercent { text: "%" } }
  if not copied.is_empty() { pieces.push(:copied(copied)) }
  Pattern { pieces }
}

pub fn Pattern.has_day(self) -> Bool {
  @pieces.any(piece => piece is :field(:day | :two_digit_day))
}

pub fn Pattern.has_month(self) -> Bool {
  @pieces.any(piece => piece is :field(:long_month | :short_month | :two_digit_month))
}

pub fn Pattern.has_year(self) -> Bool { @pieces.any(piece => piece is :field(:year)) }

pub fn Pattern.has_other_than_year(self) -> Bool {
  @pieces.any(piece => piece is :field(field) and field != :year)
}
