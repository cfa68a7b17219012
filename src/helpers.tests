// Short ways to write histories in tests.
import time { Date }
import ./evidence { Evidence }
import ./model
import ./taxonomy { Decision, History, Kind, Meaning, Usage, Wording }

pub fn new_year(year: Int) -> Date { Date.of(year, 1, 1) else panic("a test's year is in range") }

// Reads "1975-01-10", or a year, which stands for its January 1.
pub fn date_in(word: Str) -> Date {
  if word.to_int() is some(year) { return new_year(year) }
  Date.parse(word) else panic("a test's date is valid")
}

fn name_in(word: Str) -> Text { word.replace("_", " ") }

// Reads a line such as "1980 merge A B > M". An underscore stands for a space in a name.
pub fn decision(line: Str, id: Int = 1) -> Decision {
  (left, right) = line.cut('>')
  words = left.words().list()
  Decision {
    id,
    date: date_in(words[0]),
    kind: Kind.from_name(words[1]) else panic("a kind follows the date"),
    from: words[2..].map(name_in),
    to: (right else "").words().map(name_in),
  }
}

pub fn history_of(lines: [Str]) -> History {
  taxonomy.replay(List.filled_by(lines.size, at => decision(lines[at], at + 1)))
}

// What a label from the end of `date` means.
fn meaning_on(history: History, date: Date, says: model.Says) -> Meaning {
  blank = Wording { name: none, cf: none, one_of: none, genus: none, date, follows: none }
  wording = match says {
    :name(name) => Wording { ..blank, name }
    :cf(name) => Wording { ..blank, name, cf: true }
    :one_of(names) => Wording { ..blank, one_of: names }
    :genus(genus) => Wording { ..blank, genus }
  }

  history.interpret(Usage { wording, last_decision_id: history.decisions.size })
}

// Reads labels such as "1960 A", "1960 A or B", "1960 cf. A" or "1960 A sp.", from the oldest.
pub fn evidence_of(history: History, labels: [Str]) -> Evidence {
  meanings = labels.map(label => {
    words = label.words().list()
    says: model.Says = match words[1..] {
      [name] => :name(name_in(name))
      ["cf.", name] => :cf(name_in(name))
      [one, "or", other] => :one_of([name_in(one), name_in(other)])
      [genus, "sp."] => :genus(genus)
      else => panic("a label has one of those forms")
    }

    meaning_on(history, date_in(words[0]), says)
  })

  evidence.weigh(history, meanings.reversed())
}

pub fn history_in(world: model.World) -> History { history_of(world.lines.map(line => line[..])) }

pub fn meanings_in(history: History, labels: [model.Label]) -> List<Meaning> {
  labels.reversed().map(label => meaning_on(history, new_year(1900 + label.stage), label.says))
}

// The species list that the model's translations make.
pub fn certain_names(expected: [List<Text>]) -> List<Text> {
  Set.of(expected.filter(names => names.size == 1 and names != ["?"]).flat_map(names => copy names))
    .keys()
    .sorted()
}
