// Short ways to write histories in tests.
import time { Date }
import ./evidence { Evidence }
import ./model
import ./taxonomy { Decision, History, Kind, SpeciesId }

pub fn new_year(year: Int) -> Date { Date.of(year, 1, 1) else panic("a test's year is in range") }

// Reads a line such as "1980 merge A B > M".
pub fn decision(line: Str, id: Int = 1) -> Decision {
  (left, right) = line.cut('>')
  words = left.words().list()
  Decision {
    id,
    date: new_year(words[0].to_int() else panic("a line starts with a year")),
    kind: Kind.from_name(words[1]) else panic("a kind follows the year"),
    from: words[2..].map(word => copy word),
    to: (right else "").words().map(word => copy word),
  }
}

pub fn history_of(lines: [Str]) -> History {
  taxonomy.replay(List.filled_by(lines.size, at => decision(lines[at], at + 1)))
}

// Reads labels such as "1960 A", from the oldest.
fn meanings_of(history: History, labels: [Str]) -> List<SpeciesId> {
  meanings = labels.map(label => {
    [year, name] = label.words().list() else panic("a label has a year and a name")
    stage = history.stage_on(new_year(year.to_int() else panic("a label starts with a year")))
    history.meaning(name, stage) else panic("a test's label has a name of its day")
  })

  meanings.reversed()
}

pub fn evidence_of(history: History, labels: [Str]) -> Evidence {
  evidence.weigh(history, meanings_of(history, labels))
}

pub fn history_in(world: model.World) -> History { history_of(world.lines.map(line => line[..])) }

pub fn meanings_in(history: History, labels: [model.Label]) -> List<SpeciesId> {
  lines = labels.map(label => "{1900 + label.stage} {label.name}")
  meanings_of(history, lines.map(line => line[..]))
}

// The species list that the model's translations make.
pub fn certain_names(expected: [List<Text>]) -> List<Text> {
  Set.of(expected.filter(names => names.size == 1 and names != ["?"]).flat_map(names => copy names))
    .keys()
    .sorted()
}
