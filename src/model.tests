// A slow, plain model, which calls nothing of the program's. It lists every animal that the
// decisions can tell apart, with the name that it has after each of them.
import random

const pool: List<Text> = ["A", "A b", "B c", "B d e", "B f", "Bg h"]

pub data Animal {
  names: List<Text>,           // One for each stage. It's "?" until the species is described.
  before_mergers: List<Text>,  // The names that restorations would give back, the next one last.
}

// `lines` has the decisions, as in "1901 merge A A_b > B_c". Stage n begins in the year 1900 + n.
pub data World { lines: List<Text>, animals: List<Animal> }

pub type Says = name(Text) | cf(Text) | one_of(List<Text>) | genus(Text)
pub data Label { stage: Int, says: Says }

pub fn World.names_at(self, stage: Int) -> List<Text> {
  Set.of(@animals.map(animal => copy animal.names[stage])).keys().filter(n => n != "?").sorted()
}

fn as_words(names: [Text]) -> Text { names.map(name => name.replace(" ", "_")).join(" ") }

pub fn line_for(date: Str, kind: Str, from: [Text], to: [Text]) -> Text {
  "{date} {kind} {as_words(from)} > {as_words(to)}"
}

pub fn World.decide(edit self, kind: Str, from: [Text], to: [Text]) {
  stage = @lines.size
  @lines.push(line_for("{1901 + stage}", kind, from, to))
  var next = List<Animal>()
  for animal in @animals {
    name = animal.names[stage]
    stack = animal.before_mergers
    if not from.has(name) {
      next.push(Animal { names: animal.names + [copy name], before_mergers: stack })
    } else if kind == "restore" {
      top = stack.size - 1
      next.push(Animal { names: animal.names + [copy stack[top]], before_mergers: stack[..top] })
    } else {
      before_mergers: List<Text> = match kind {
        "merge" => stack + [copy name]
        "rename" => copy stack
        else => []
      }

      for new in to {
        next.push(Animal { names: animal.names + [copy new], before_mergers })
      }
    }
  }

  if kind == "describe" {
    for new in to {
      next.push(Animal {
        names: List.filled(stage + 1, Text("?")) + [copy new],
        before_mergers: [],
      })
    }
  }

  @animals = next
}

// The names that a restoration of `from` would bring back.
pub fn World.parts_of(self, from: [Text]) -> List<Text> {
  members = @animals.filter(animal => from.has(animal.names[@lines.size]))
  Set.of(members.filter_map(animal => copy animal.before_mergers.last())).keys()
}

pub data Decision { kind: Text, from: List<Text>, to: List<Text> }

// A random decision that could come next, or none if the one that it picks isn't possible.
pub fn World.random_decision(self, edit rng: random.Rng) -> Decision? {
  var used = @names_at(@lines.size)
  rng.shuffle(edit used)
  choice = rng.below(10)
  from =
    used.first_items(if choice == 0 { 0 } else if choice >= 7 { 2 + rng.below(4) / 3 } else { 1 })
  var free = pool.filter(name => from.has(name) or not used.has(name))
  rng.shuffle(edit free)
  parts = @parts_of(from)
  (kind, to): (Str, [Text]) = match choice {
    0 if free.size >= 1 => ("describe", free[..1])
    1 if from.size == 1 and free[0] != from[0] => ("rename", free[..1])
    2 | 3 if from.size == 1 and free.size >= 2 => ("split", free[..2])
    4..=6 if parts.size > 0 and parts.all(part => free.has(part)) => ("restore", parts)
    7..=9 if from.size >= 2 => ("merge", free[..1])
    else => return none
  }

  Decision { kind, from, to }
}

pub fn random_world(edit rng: random.Rng, decisions: Int) -> World {
  var world = World { lines: [], animals: [] }
  world.decide("describe", [], pool[..3])
  while world.lines.size < decisions {
    if world.random_decision(edit rng) is some(next) { world.decide(next.kind, next.from, next.to) }
  }

  world
}

// From the oldest. Most are right about one animal, and the others are guesses. Some specimens'
// are out of the order of their stages, as labels that follow an earlier date can be.
pub fn World.random_labels(self, edit rng: random.Rng) -> List<Label> {
  animal = @animals[rng.below(@animals.size)]
  var labels = List<Label>()
  for _ in 0..=rng.below(4) {
    stage = 1 + rng.below(@lines.size)
    names = @names_at(stage)
    is_guess = rng.below(5) == 0 or animal.names[stage] == "?"
    name = if is_guess { names[rng.below(names.size)] } else { animal.names[stage] }
    labels.push(Label { stage, says: random_wording(edit rng, name, names) })
  }

  if rng.below(4) == 0 { labels } else { labels.sorted_by(label => label.stage) }
}

// Something to write for `name`, which is among `in_use`. Most are plain.
pub fn random_wording(edit rng: random.Rng, name: Str, in_use: [Text]) -> Says {
  var others = in_use.filter(other => other != name)
  rng.shuffle(edit others)
  var names = [copy name] + others.first_items(1 + rng.below(2))
  rng.shuffle(edit names)
  match rng.below(12) {
    0 => :cf(name)
    1 | 2 => :genus(first_word(name))
    3 | 4 if names.size > 1 => :one_of(names)
    else => :name(name)
  }
}

fn first_word(name: Str) -> Str { name.words().list()[0] }

pub fn Says.names(self) -> List<Text> {
  match self {
    :name(name) | :cf(name) => [copy name]
    :one_of(names) => copy names
    :genus(_) => []
  }
}

pub fn World.can_read(self, label: Label) -> Bool {
  in_use = @names_at(label.stage)
  if label.says is :genus(genus) { return in_use.any(name => first_word(name) == genus) }
  label.says.names().all(name => in_use.has(name))
}

fn Animal.fits(self, label: Label) -> Bool {
  // Its genus at the label's stage, or else the one that it's later described in.
  its_genus = first_word(@names[label.stage..].first_where(name => name != "?") else "?")
  match label.says {
    :name(name) => @names[label.stage] == name
    :cf(name) => its_genus == first_word(name)
    :one_of(names) => names.has(@names[label.stage])
    :genus(genus) => its_genus == genus
  }
}

fn World.fitting(self, labels: [Label]) -> List<Animal> {
  @animals.filter(animal => labels.all(label => animal.fits(label)))
}

// The longest run of the newest labels that some animal fits, in which only the oldest may be
// uncertain.
pub fn World.standing(self, labels: [Label]) -> List<Label> {
  for first in 0..labels.size {
    is_doubted = labels[first + 1..].any(label => label.says is not :name(_))
    if not is_doubted and @fitting(labels[first..]).size > 0 { return copy labels[first..] }
  }

  panic("the newest label names some animal")
}

// The names at `stage` of the animals that fit those labels.
pub fn World.translate(self, labels: [Label], stage: Int) -> List<Text> {
  Set.of(@fitting(@standing(labels)).map(animal => copy animal.names[stage])).keys().sorted()
}

// Walks from the newest label to `stage`, and returns the last decision that made the specimen
// ambiguous, if one did and it still is.
pub fn World.blame(self, labels: [Label], stage: Int) -> Int? {
  var at = labels[labels.size - 1].stage, cause: Int? = none
  while at != stage {
    next = at + (stage - at).sign()
    if @translate(labels, next).size == 1 {
      cause = none
    } else if @translate(labels, at).size == 1 {
      cause = max(at, next)
    }

    at = next
  }

  cause
}
