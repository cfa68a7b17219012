// Short ways to write histories in tests.
import time { Date }
import ./evidence { Evidence }
import ./model
import ./taxonomy { Decision, History, Kind, Meaning, SpeciesId }

pub fn new_year(year: Int) -> Date { Date.of(year, 1, 1) else panic("a test's year is in range") }

// Reads a line such as "1980 merge A B > M".
pub fn decision(line: Str, id: Int = 1) -> Decision {
  (left, right) = line.cut('>')
  words = left.words().list()
  Decision {
    id,
    date: new_year(words[0].to_int() else panic("a line starts with a year")),
    kind: Kind.from_name(words[1]) else panic("a kind follows the year"),
    from: words[2..].map(word => copy word),
    to: (right else "").words().map(word => copy word),
  }
}

pub fn history_of(lines: [Str]) -> History {
  taxonomy.replay(List.filled_by(lines.size, at => decision(lines[at], at + 1)))
}

fn meaning_at(history: History, stage: Int, says: model.Says) -> Meaning {
  match says {
    :name(name) => :species(species_at(history, stage, name))
    :one_of(names) => :one_of(names.map(name => species_at(history, stage, name)))
  }
}

fn species_at(history: History, stage: Int, name: Str) -> SpeciesId {
  history.meaning(name, stage) else panic("a test's label has a name of its day")
}

// Reads labels such as "1960 A" or "1960 A or B", from the oldest.
pub fn evidence_of(history: History, labels: [Str]) -> Evidence {
  meanings = labels.map(label => {
    words = label.words().list()
    year = words[0].to_int() else panic("a label starts with a year")
    says: model.Says = match words[1..] {
      [name] => :name(name)
      [one, "or", other] => :one_of([copy one, copy other])
      else => panic("a label has one of those forms")
    }

    meaning_at(history, history.stage_on(new_year(year)), says)
  })

  evidence.weigh(history, meanings.reversed())
}

pub fn history_in(world: model.World) -> History { history_of(world.lines.map(line => line[..])) }

pub fn meanings_in(history: History, labels: [model.Label]) -> List<Meaning> {
  labels.reversed().map(label => meaning_at(history, label.stage, label.says))
}

// The species list that the model's translations make.
pub fn certain_names(expected: [List<Text>]) -> List<Text> {
  Set.of(expected.filter(names => names.size == 1 and names != ["?"]).flat_map(names => copy names))
    .keys()
    .sorted()
}
