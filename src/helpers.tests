// Short ways to write histories in tests.
import time { Date }
import ./taxonomy { Decision, History, Kind }

pub fn new_year(year: Int) -> Date { Date.of(year, 1, 1) else panic("a test's year is in range") }

// Reads a line such as "1980 merge A B > M".
pub fn decision(line: Str, id: Int = 1) -> Decision {
  (left, right) = line.cut('>')
  words = left.words().list()
  Decision {
    id,
    date: new_year(words[0].to_int() else panic("a line starts with a year")),
    kind: Kind.from_name(words[1]) else panic("a kind follows the year"),
    from: words[2..].map(word => copy word),
    to: (right else "").words().map(word => copy word),
  }
}

pub fn history_of(lines: [Str]) -> History {
  taxonomy.replay(List.filled_by(lines.size, at => decision(lines[at], at + 1)))
}
