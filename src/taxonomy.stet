// The classification through time, worked out by replaying the curators' decisions in order.
import json { Json }
import sql { Row }
import time { Date }
import ./lineages

pub type Kind = describe | rename | merge | split | restore
pub Kind is Json
pub Kind is Row

// A decision retires the species in `from`, and brings in those in `to`. A name may be in both.
// Decisions on one date take effect in order of their ids.
pub data Decision { id: Int, date: Date, kind: Kind, from: List<Text>, to: List<Text> }

pub Decision is Row {
  from as "from_names"
  to as "to_names"
}

spec fn Decision.precedes(self, other: Decision) -> Bool {
  @date < other.date or (@date == other.date and @id < other.id)
}

// A classification, identified by how many decisions have taken effect in it.
pub type Stage = Int

pub type SpeciesId = index of History.species

// One meaning of a name. A decision that keeps a name but changes what it covers makes a new one.
pub data Species {
  name: Text,
  lineages: List<lineages.Id>,
  merged_from: List<SpeciesId>,  // What restoring it would bring back. It's empty if nothing would.
  since: Stage,
  until: Stage? = none,
}

pub fn Species.is_valid_at(self, stage: Stage) -> Bool {
  @since <= stage and (@until is none or (@until is some(end) and stage < end))
}

pub type History {
  pub readonly decisions: List<Decision> = [],
  pub readonly species: List<Species> = [],
  pub readonly graph: lineages.Graph = lineages.Graph.new(),
  meanings: Map<Text, List<SpeciesId>> = Map(),        // Each name's, from the oldest.
  holders: Map<lineages.Id, List<SpeciesId>> = Map(),  // The species that each lineage has been in.
}
  claim every later in 0..@decisions.size {
    every earlier in 0..later { not @decisions[later].precedes(@decisions[earlier]) }
  }
  claim every at, each in @species {
    every lineage in each.lineages {
      @holders.get(lineage) is some(ids) and any id in ids { Int(id) == at }
    }
  }
  claim every name, ids in @meanings {
    every id in ids { Int(id) < @species.size and @species[id].name == name }
  }

pub type Problem =
  | wrong_shape
  | unknown_name(Text)
  | name_in_use(Text)
  | not_a_merger(Text)
  | other_parts(List<Text>)  // The names that the merger did unite.
  | too_many_lineages

// A decision that makes no sense in the classification of its day.
pub data Refused { decision: Decision, problem: Problem }

// Each merger copies its species' lineages, so this bounds the memory that a history takes.
pub const max_lineages_per_species = 200

table has_shape(kind: Kind, from_count: Size, to_count: Size) -> Bool {
  :describe          | 0   | 1.. => true
  :rename            | 1   | 1   => true
  :merge             | 2.. | 1   => true
  :split or :restore | 1   | 2.. => true
  _                  | _   | _   => false
}

fn are_distinct(names: [Text]) -> Bool { Set.of(names).size == names.size }

fn Decision.is_well_formed(self) -> Bool {
  has_shape(@kind, @from.size, @to.size)
    and are_distinct(@from)
    and are_distinct(@to)
    and @from != @to
}

pub fn replay(take decisions: List<Decision>) -> History {
  claim if succeeds { is_permutation(result.decisions, old decisions) }

  decisions.sort_by(decision => (decision.date, decision.id))
  var history = History {}
  for at, decision in decisions {
    invariant history.decisions == decisions[..at]

    history.apply(decision) catch problem { fail Refused { decision, problem } }
  }

  history
}

// The classification at the end of `date`.
pub fn History.stage_on(self, date: Date) -> Stage {
  claim 0 <= result <= @decisions.size
  claim every at, decision in @decisions { (at < result) == (decision.date <= date) }

  @decisions.partition_point(decision => decision.date <= date)
}

// A name as it was written on a label. `last_decision_id` is the newest decision that was on file
// when the label was recorded, which places it among the decisions of its own date.
pub data Usage is Row { name: Text, date: Date, last_decision_id: Int }

pub fn History.stage_of(self, usage: Usage) -> Stage {
  // A label follows the decisions of earlier days, and those of its own day that were on file.
  claim 0 <= result <= @decisions.size
  claim every at, decision in @decisions {
    (at < result)
      == (decision.date < usage.date
        or (decision.date == usage.date and decision.id <= usage.last_decision_id))
  }

  @decisions.partition_point(each => (each.date, each.id) <= (usage.date, usage.last_decision_id))
}

pub fn History.interpret(self, usage: Usage) -> SpeciesId? {
  claim if result is some(id) {
    @species[id].name == usage.name and @species[id].is_valid_at(@stage_of(usage))
  }

  @meaning(usage.name, @stage_of(usage))
}

// What `name` meant at `stage`, or none if it wasn't in use.
pub fn History.meaning(self, name: Str, stage: Stage) -> SpeciesId? {
  claim if result is some(id) {
    @species[id].name == name and @species[id].is_valid_at(stage)
  }

  meanings = try @meanings.get(name)
  begun = meanings.partition_point(id => @species[id].since <= stage)
  latest = try meanings[..begun].last()
  if @species[latest].is_valid_at(stage) { latest } else { none }
}

pub fn History.names_at(self, stage: Stage) -> List<Text> {
  @species.filter_map(each => if each.is_valid_at(stage) { copy each.name } else { none }).sorted()
}

// Every species, of any date, that includes one of these lineages.
pub fn History.species_with(self, possible: Set<lineages.Id>) -> List<SpeciesId> {
  claim every at, each in @species {
    if any lineage in each.lineages { possible.has(lineage) } {
      any id in result { Int(id) == at }
    }
  }

  var found = Set<SpeciesId>()
  for lineage in possible { found.extend(@holders[lineage]) }
  found.into_list()
}

// The decision that led to `stage`.
pub fn History.decision_into(self, stage: Stage) -> read Decision { @decisions[stage - 1] }

// A failure leaves the history half changed, so `replay` drops it.
fn History.apply(edit self, decision: Decision) {
  proved require every earlier in @decisions { not decision.precedes(earlier) }
  claim if succeeds { @decisions == old @decisions + [decision] }

  if not decision.is_well_formed() { fail Problem.wrong_shape }
  before = @decisions.size
  retired = decision.from.map(name => @meaning(name, before) else fail Problem.unknown_name(name))
  for name in decision.to {
    if @meaning(name, before) is not none and not decision.from.has(name) {
      fail Problem.name_in_use(name)
    }
  }

  @decisions.push(decision)
  for id in retired { @species[id].until = @decisions.size }
  covered = retired.flat_map(id => copy @species[id].lineages)
  match decision.kind {
    :describe | :split => for name in decision.to {
      lineage = @graph.add(covered)
      @bring_in(name, [lineage], [])
    }
    :rename => @bring_in(decision.to[0], covered, @species[retired[0]].merged_from)
    :merge => {
      if covered.size > max_lineages_per_species { fail Problem.too_many_lineages }
      @bring_in(decision.to[0], covered, retired)
    }
    :restore => for part in @parts_to_restore(retired[0], decision.to) {
      @bring_in(part.name, part.lineages, part.merged_from)
    }
  }
}

// A restoration has to name the species that it brings back, so that a backdated merger can't
// silently change which merger it reverses.
fn History.parts_to_restore(self, merged: SpeciesId, names: [Text]) -> List<Species> {
  parts = @species[merged].merged_from.map(id => copy @species[id])
  if parts.is_empty() { fail Problem.not_a_merger(@species[merged].name) }
  part_names = parts.map(part => copy part.name).sorted()
  if part_names != names.sorted() { fail Problem.other_parts(part_names) }
  parts
}

fn History.bring_in(edit self, name: Str, covered: [lineages.Id], merged_from: [SpeciesId]) {
  @species.push(Species { name, lineages: covered, merged_from, since: @decisions.size })
  added = SpeciesId.at(@species, @species.size - 1)
  @meanings.get_or_insert(name, []).push(added)
  for lineage in covered { @holders.get_or_insert(lineage, []).push(added) }
}
