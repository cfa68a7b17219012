// The kinds of value that requests share, each with the limits that are checked as it's read.
import unicode
import server/owned

// Names are compared exactly, so stray spaces would make two that look alike.
pub type Name = Text where is_tidy(it, 200), "must be 1 to 200 printable characters, unpadded"

fn is_tidy(text: Str, max_chars: Int) -> Bool {
  1 <= text.char_count() <= max_chars
    and unicode.trim(text) == text
    and not text.chars.any(char => char.is_unsafe_to_print())
}

expect Name.of("Nimbadon inventus") is not none and Name.of("n".repeat(200)) is not none
expect Name.of(each("", " Nimbadon", "Nimbadon ", "Nimba\ndon", "n".repeat(201))) is none

// Reads a list's `after` and `limit` from the query string.
pub type Paging = owned.Wanted<100>
