// The kinds of value that requests share, each with the limits that are checked as it's read.
import error
import time { Date }
import unicode

// In bytes. The largest decision fits, even with every character escaped.
pub const max_body = 65_536

// Names are compared exactly, so stray spaces would make two that look alike.
pub type Name = Text where is_tidy(it, 200), "must be 1 to 200 printable characters, unpadded"

fn is_tidy(text: Str, max_chars: Int) -> Bool {
  1 <= text.char_count() <= max_chars
    and unicode.trim(text) == text
    and not text.chars.any(char => char.is_unsafe_to_print())
}

expect Name.of("Nimbadon inventus") is not none and Name.of("n".repeat(200)) is not none
expect Name.of(each("", " Nimbadon", "Nimbadon ", "Nimba\ndon", "n".repeat(201))) is none

// A name that's being put on file. One that refers to a record is only a `Name`, since older builds
// took any of those.
pub type NewName = Name
  where hides_nothing(it),
    "can't have invisible characters, or any white space but single plain spaces"

pub fn hides_nothing(name: Str) -> Bool {
  not name.contains("  ")
    and name.chars.all(
      char => char == ' ' or not (char.is_space() or unicode.is_default_ignorable(char))
    )
}

expect hides_nothing(each("Wamboo major minor", "Côte 2", "Co\u{302}te", "化石", "F-1/🦘"))
expect not hides_nothing(each("Wamboo  major", "Wamboo\u{a0}major", "F1\u{200b}"))

pub type Citation = Text where is_tidy(it, 1000), "must be 1 to 1000 printable characters, unpadded"

// The date of a record. Postgres has no year 0.
pub type RecordDate = Date where it.year >= 1, "must be in the year 1 or later"

// The site is in Australia, where a day begins up to 11 hours before it does in UTC.
pub fn today() -> Date { time.date(Clock.now() + 11h) }

pub fn refuse_future(date: Date) {
  if date > today() {
    fail error.new(422, "the date hasn't come yet", code: "future_date")
  }
}
