// Tells lots apart, however they were typed. The server and the page compare them only in these
// three ways, from the strictest to the loosest:
// - By place, for putting a lot on file once, and for money (src/by_place.stet).
// - By day and number, for a lot that a buyer named (src/own_lots.stet, and the picker's guess).
// - As namesakes, only for warning a clerk.
import time
import unicode
import ./catalog { Heading }

// A lot's place is its day, its sale and its number.
pub fn place_of(heading: Heading) -> (time.Date, Text, Text) {
  (heading.held_on, key_of(heading.sale), number_key(heading.number))
}

// Buyers seldom spell a sale's name as the catalog does, so this leaves it out.
pub fn have_same_day_and_number(named: Heading, on_file: Heading) -> Bool {
  named.held_on == on_file.held_on and number_key(named.number) == number_key(on_file.number)
}

pub const most_days_between_namesakes = 7

// Whether a slip in the day, or a word in the number, may be all that tells these lots apart.
fn are_namesakes(one: Heading, other: Heading) -> Bool {
  if (one.held_on.day_number() - other.held_on.day_number()).abs() > most_days_between_namesakes {
    return false
  }

  digits = digits_of(one.number)
  (not digits.is_empty() and digits == digits_of(other.number))
    or number_key(one.number) == number_key(other.number)
}

// Whether a clerk who typed this heading has to tick that `other` is a different lot. One in this
// very place gets no tick, since no tick would get past it.
pub fn needs_tick(typed: Heading, other: Heading) -> Bool {
  are_namesakes(typed, other) and place_of(typed) != place_of(other)
}

// A lot's namesakes go by its day and number, so a correction that keeps those brings no new one.
pub fn correction_needs_ticks(from: Heading, to: Heading) -> Bool {
  not have_same_day_and_number(from, to)
}

fn digits_of(number: Str) -> Text {
  number_key(unicode.split_where(key_of(number), it => not it.is_digit()).join(""))
}

// Leaves out leading zeros too, but "00" is lot 0.
pub fn number_key(number: Str) -> Text {
  key = key_of(number)
  var rest: Str = key
  while rest.size > 1 and rest.strip_prefix("0") is some(shorter) { rest = shorter }
  rest
}

// Leaves out the case, the spaces, and the invisible characters that come with pasted text.
fn key_of(name: Str) -> Text {
  visible = unicode.split_where(name, it => it.is_space() or unicode.is_default_ignorable(it))
  unicode.name_key(visible.join(""))
}
