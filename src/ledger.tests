// A plain model of the whole catalog, which calls nothing of the program's. It's a list of the
// decisions and labels on file, in the order that they were recorded.
import random
import ./model { World }

// Records are dated from day 1 to this one. There are few, so that most share their day.
pub const last_day = 5

// The `specimen` of a label that comes with a new one.
pub const new_specimen = 0

pub data Label { specimen: Int, says: model.Says, follows: Int? }
pub type Content = decision(model.Decision) | label(Label)

pub type Filing =
  | proposed    // The change that's being judged adds it.
  | accepted    // An earlier change added it, but the model hasn't been told its id.
  | saved(Int)  // It's on file, with this id.

pub data Record { filing: Filing = :proposed, day: Int, content: Content }

pub fn Record.id(self) -> Int {
  :saved(id) = @filing else panic("only a saved record has an id")
  id
}

pub fn Record.saved_as(self, id: Int) -> Record { Record { ..self, filing: :saved(id) } }

pub data Ledger { records: List<Record> = [] }

// What the records say. `decisions` is in the order that they take effect.
pub data Reading {
  world: World = World { lines: [], animals: [] },
  decisions: List<Record> = [],
  labels: Map<Int, List<(Record, model.Label)>> = Map(),  // Each specimen's, from the oldest.
}

// A record that has no meaning, with the code that refuses it when it's the new one.
pub data Meaningless { record: Record, code: Text }

// Reads the records by day, and those of one day as they were recorded. A broken decision is
// reported ahead of a broken label.
pub fn Ledger.reading(self) -> Reading {
  var reading = Reading {}, orphans = List<Record>()
  for record in @records.sorted_by(each => each.day) {
    match record.content {
      :decision(decision) => {
        if objection(reading.world, decision) is some(code) { fail Meaningless { record, code } }
        reading.world.decide(decision.kind, decision.from, decision.to)
        reading.decisions.push(record)
      }
      :label(label) => {
        stage = label.follows.map(day => reading.stage_on(day)) else reading.decisions.size
        meaning = model.Label { stage, says: label.says }
        if not reading.world.can_read(meaning) { orphans.push(record) }
        reading.labels.get_or_insert(label.specimen, []).push((record, meaning))
      }
    }
  }

  if orphans.first() is some(record) { fail Meaningless { record, code: "unknown_name" } }
  reading
}

fn objection(world: World, decision: model.Decision) -> Text? {
  used = world.names_at(world.lines.size)
  if not decision.from.all(name => used.has(name)) { return "unknown_name" }
  if decision.to.any(name => used.has(name) and not decision.from.has(name)) {
    return "name_in_use"
  }

  if decision.kind != "restore" { return none }
  parts = world.parts_of(decision.from)
  if parts.is_empty() { return "not_a_merger" }
  if parts.sorted() != decision.to.sorted() { "other_parts" } else { none }
}

// The status and the code that refuse a change which leads to this ledger, if any do.
fn Ledger.refusal(self, corrected: [Record]) -> (Int, Text)? {
  _ = @reading() catch broken {
    if broken.record.filing is :proposed or corrected.has(broken.record) {
      return (422, broken.code)
    }

    return (
      409,
      if broken.record.content is :label(_) { "breaks_label" } else { "breaks_decision" },
    )
  }

  none
}

pub fn Reading.stage_on(self, day: Int) -> Int { @decisions.count(record => record.day <= day) }

pub fn Reading.labels_of(self, specimen: Int) -> List<model.Label> {
  @labels[specimen].map(((_, meaning)) => copy meaning)
}

// ## Random changes

// A correction has the decision with its new day. A batch's entries are all about decisions.
pub type Change =
  | add(Record)
  | correct(Record)
  | withdraw(Record)
  | withdraw_specimen(Int)
  | batch(List<Change>)

fn Change.entries(self) -> List<Change> {
  if self is :batch(entries) { entries } else { [copy self] }
}

// The decisions that this corrects or withdraws.
fn Change.targets(self) -> List<Filing> {
  @entries().filter_map(entry => match entry {
    :correct(record) | :withdraw(record) if record.content is :decision(_) => record.filing
    else => none
  })
}

fn Change.overlaps(self, other: Change) -> Bool {
  @targets().any(target => other.targets().has(target))
}

pub fn Ledger.random_change(self, edit rng: random.Rng) -> Change {
  loop {
    day = 1 + rng.below(last_day)
    specimens = @reading().labels.keys()

    // Most new records suit their own day, though they may break a later one.
    suited_day = if rng.below(6) == 0 { 1 + rng.below(last_day) } else { day }
    world = Ledger { records: @records.filter(each => each.day <= suited_day) }.reading().world
    match rng.below(24) {
      0..=9 => if world.random_decision(edit rng) is some(decision) {
        return :add(Record { day, content: :decision(decision) })
      }
      10..=14 => if rng.choice(world.names_at(world.lines.size)) is some(name) {
        specimen = if rng.below(3) == 0 {
          new_specimen
        } else {
          rng.choice(specimens) else new_specimen
        }

        follows: Int? = if day < last_day and rng.below(3) == 0 { day } else { none }
        written = if follows is none { day } else { day + 1 + rng.below(last_day - day) }
        says = model.random_wording(edit rng, name, world.names_at(world.lines.size))
        content: Content = :label(Label { specimen, says, follows })
        return :add(Record { day: written, content })
      }
      15..=18 => if rng.choice(@records) is some(record) { return :withdraw(record) }
      19..=22 => if rng.choice(@reading().decisions) is some(record) {
        return :correct(Record { ..record, day })
      }
      else => if rng.below(4) == 0 and rng.choice(specimens) is some(specimen) {
        return :withdraw_specimen(specimen)
      }
    }
  }
}

// Each entry is drawn as if those before it had been saved, and there were no labels. So they often
// depend on each other, as when one takes a name out of use and another brings it back.
pub fn Ledger.random_batch(self, edit rng: random.Rng) -> Change {
  var draft = Ledger { records: @records.filter(record => record.content is :decision(_)) }
  var entries = List<Change>()
  size = 2 + rng.below(3)
  while entries.size < size {
    entry = draft.random_change(edit rng)
    if entry is :add(Record { content: :label(_), .. }) { continue }
    if entry.targets().has(:proposed) { continue }  // A batch can't reach what it adds.
    if entries.any(other => other.overlaps(entry)) { continue }
    if draft.refusal_of(entry) is none {
      draft = draft.with_change(entry)
    } else if rng.below(5) > 0 {
      continue
    }

    entries.push(entry)
  }

  :batch(entries)
}

// A batch that's allowed, though one of its entries alone wouldn't be.
pub fn Ledger.is_only_allowed_whole(self, batch: Change) -> Bool {
  @refusal_of(batch) is none and batch.entries().any(entry => @refusal_of(entry) is not none)
}

pub fn Record.is_label_of(self, specimen: Int) -> Bool {
  @content is :label(label) and label.specimen == specimen
}

fn Record.is_same_as(self, other: Record) -> Bool {
  @filing == other.filing and @content == other.content
}

// A corrected decision stays where it is in the list, as if it had had its new day from the start.
pub fn Ledger.with_change(self, change: Change) -> Ledger {
  records = match change {
    :add(record) => @records + [copy record]
    :correct(record) =>
      @records.map(each => if each.is_same_as(record) { copy record } else { copy each })
    :withdraw(record) => @records.filter(each => not each.is_same_as(record))
    :withdraw_specimen(specimen) => @records.filter(each => not each.is_label_of(specimen))
    :batch(entries) => {
      var changed = copy self
      for entry in entries { changed = changed.with_change(entry) }
      return changed
    }
  }

  Ledger { records }
}

pub fn Ledger.refusal_of(self, change: Change) -> (Int, Text)? {
  if change is :withdraw(Record { content: :label(label), .. })
      and @records.count(each => each.is_label_of(label.specimen)) == 1 {
    return (409, "last_label")
  }

  corrected =
    change.entries().filter_map(entry => if entry is :correct(record) { copy record } else { none })
  @with_change(change).refusal(corrected)
}

// What refuses `second`, if anything does, once `first` has been saved.
pub fn Ledger.refusal_after(self, first: Change, second: Change) -> (Int, Text)? {
  var saved = @with_change(first)
  for edit record in saved.records {
    if record.filing is :proposed { record.filing = :accepted }
  }

  saved.refusal_of(second)
}

// Two changes that are each allowed, though in one order or both, the first rules out the second.
pub fn Ledger.random_rivals(self, edit rng: random.Rng) -> (Change, Change) {
  loop {
    (one, other) = (@random_change(edit rng), @random_change(edit rng))
    if one != other and @are_rivals(one, other) { return (one, other) }
  }
}

// The same, where the first is a batch. The second may be one too.
pub fn Ledger.random_rival_batch(self, edit rng: random.Rng) -> (Change, Change) {
  are_both_batches = rng.below(3) == 0
  loop {
    one = @random_batch(edit rng)
    other = if are_both_batches { @random_batch(edit rng) } else { @random_change(edit rng) }
    if not one.overlaps(other) and @are_rivals(one, other) { return (one, other) }
  }
}

fn Ledger.are_rivals(self, one: Change, other: Change) -> Bool {
  @refusal_of(one) is none and @refusal_of(other) is none and @refusal_after(one, other) is not none
}
