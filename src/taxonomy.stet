// The classification through time, worked out by replaying the curators' decisions in order.
part effects, partition, usage

import json { Json }
import sql { Row }
import time { Date }
import ./lineages

pub type Kind = describe | rename | merge | split | restore
pub Kind is Json
pub Kind is Row

// A decision retires the species in `from`, and brings in those in `to`. A name may be in both.
// Decisions on one date take effect in order of their ids.
pub data Decision { id: Int, date: Date, kind: Kind, from: List<Text>, to: List<Text> }

pub Decision is Row {
  from as "from_names"
  to as "to_names"
}

// A classification, identified by how many decisions have taken effect in it.
pub type Stage = Int

pub type SpeciesId = index of History.species

// One meaning of a name. A decision that keeps a name but changes what it covers makes a new one.
pub data Species {
  name: Text,
  lineages: List<lineages.Id>,
  merged_from: List<SpeciesId>,  // What restoring it would bring back. It's empty if nothing would.
  since: Stage,
  until: Stage? = none,
}

pub fn Species.is_valid_at(self, stage: Stage) -> Bool {
  @since <= stage and (@until is none or (@until is some(end) and stage < end))
}

pub fn genus_of(name: Str) -> Str {
  claim name.starts_with(result) and not result.has(' ')
  claim result.size == name.size or name[result.size] == ' '

  name.cut(' ').0
}

expect genus_of(each("Wamboo", "Wamboo major", "Wamboo major minor")) == "Wamboo"

pub type History {
  pub readonly decisions: List<Decision> = [],
  pub readonly species: List<Species> = [],
  pub readonly graph: lineages.Graph = lineages.Graph.new(),
  meanings: Map<Text, List<SpeciesId>> = Map(),        // Each name's, from the oldest.
  genera: Map<Text, List<SpeciesId>> = Map(),          // Each genus's species, from the oldest.
  holders: Map<lineages.Id, List<SpeciesId>> = Map(),  // The species that each lineage has been in.
}
  // The decisions are in the order that they take effect.
  claim every later in 0..@decisions.size {
    every earlier in 0..later { not @decisions[later].precedes(@decisions[earlier]) }
  }
  // The three indexes are exact.
  claim every genus: Text {
    every id: SpeciesId {
      (@genera.get(genus) is some(ids) and ids.has(id))
        == (Int(id) < @species.size and genus_of(@species[id].name) == genus)
    }
  }
  claim every lineage: lineages.Id {
    every id: SpeciesId {
      lists(@holders, lineage, id)
        == (Int(id) < @species.size and @species[id].lineages.has(lineage))
    }
  }
  claim every name, ids in @meanings {
    every id in ids { Int(id) < @species.size and @species[id].name == name }
  }
  claim every at, each in @species {
    @meanings.get(each.name) is some(ids) and any id in ids { Int(id) == at }
  }
  // A name has one meaning at a time.
  claim every _, ids in @meanings {
    every later in 0..ids.size {
      every earlier in 0..later { @species[ids[earlier]].ends_by(@species[ids[later]].since) }
    }
  }
  // Species and lineages are as the decisions made them. effects.stet says what that means.
  claim every each in @species { each.lasts_as_decided(@decisions) }
  claim every at, decision in @decisions {
    decision.has_its_shape() and every name in decision.from {
      any each in @species { each.name == name and each.until == at + 1 }
    }
  }
  claim every each in @species { @is_as_decided(each) }
  claim every each in @species { @is_grounded(each) }
  claim every id: lineages.Id {
    if @graph.has(id) { @descends_as_decided(id) }
  }
  // No two outcomes of a description or a split share their lineage.
  claim every one in @species {
    every other in @species {
      if one.since == other.since
          and @makes_lineages_at(one.since)
          and one.lineages == other.lineages {
        one.name == other.name
      }
    }
  }

pub type Problem =
  | wrong_shape
  | unknown_name(Text)
  | name_in_use(Text)
  | not_a_merger(Text)
  | other_parts(List<Text>)  // The names that the merger did unite.
  | too_many_lineages

// A decision that makes no sense in the classification of its day.
pub data Refused { decision: Decision, problem: Problem }

// Each merger copies its species' lineages, so this bounds the memory that a history takes.
pub const max_lineages_per_species = 200

table has_shape(kind: Kind, from_count: Size, to_count: Size) -> Bool {
  :describe          | 0   | 1.. => true
  :rename            | 1   | 1   => true
  :merge             | 2.. | 1   => true
  :split or :restore | 1   | 2.. => true
  _                  | _   | _   => false
}

fn are_distinct(names: [Text]) -> Bool { Set.of(names).size == names.size }

fn Decision.is_well_formed(self) -> Bool {
  has_shape(@kind, @from.size, @to.size)
    and are_distinct(@from)
    and are_distinct(@to)
    and @from != @to
}

pub fn replay(take decisions: List<Decision>) -> History {
  claim if succeeds {
    is_permutation(result.decisions, old decisions) and result.is_complete()
  }

  decisions.sort_by(decision => (decision.date, decision.id))
  var history = History {}
  for at, decision in decisions {
    invariant history.decisions == decisions[..at] and history.is_complete()

    history.apply(decision) catch problem { fail Refused { decision, problem } }
  }

  history
}

// The classification at the end of `date`.
pub fn History.stage_on(self, date: Date) -> Stage {
  claim 0 <= result <= @decisions.size
  claim every at, decision in @decisions { (at < result) == (decision.date <= date) }

  @decisions.partition_point(decision => decision.date <= date)
}

// The classification partway through `date`, after those of its decisions with ids up to `last_id`.
pub fn History.stage_after(self, date: Date, last_id: Int) -> Stage {
  @decisions.partition_point(each => (each.date, each.id) <= (date, last_id))
}

// What `name` meant at `stage`, or none if it wasn't in use.
pub fn History.meaning(self, name: Str, stage: Stage) -> SpeciesId? {
  claim if result is some(id) {
    Int(id) < @species.size and @species[id].name == name and @species[id].is_valid_at(stage)
  }

  claim every at, each in @species {
    if each.name == name and each.is_valid_at(stage) { result is some(id) and Int(id) == at }
  }

  meanings = try @meanings.get(name)
  begun = meanings.partition_point(id => @species[id].since <= stage)
  latest = try meanings[..begun].last()
  if @species[latest].is_valid_at(stage) { latest } else { none }
}

// The first stage after `stage` at which a decision brings `name` in, if any does.
pub fn History.next_brought_in(self, name: Str, stage: Stage) -> Stage? {
  claim if result is some(next) {
    stage < next and any each in @species { each.name == name and each.since == next }
  }

  claim every each in @species {
    if each.name == name and stage < each.since { result is some(next) and next <= each.since }
  }

  meanings = try @meanings.get(name)
  begun = meanings.partition_point(id => @species[id].since <= stage)
  @species[try meanings.get(begun)].since
}

pub fn History.names_at(self, stage: Stage) -> List<Text> {
  claim every name: Text { result.has(name) == @has_name(name, stage) }

  @species.filter_map(each => if each.is_valid_at(stage) { copy each.name } else { none }).sorted()
}

// Every species, of any date, that includes one of these lineages.
pub fn History.species_with(self, possible: Set<lineages.Id>) -> List<SpeciesId> {
  claim every id: SpeciesId {
    result.has(id)
      == (Int(id) < @species.size
        and any lineage in @species[id].lineages { possible.has(lineage) })
  }

  claim result.all_distinct(id => id)

  var found = Set<SpeciesId>()
  for lineage in possible {
    invariant every id: SpeciesId {
      found.has(id) == any done: lineages.Id {
        possible.has(done) and not _rest.has(done) and lists(@holders, done, id)
      }
    }

    found.extend(@holders[lineage])
  }

  found.into_list()
}

// The decision that led to `stage`.
pub fn History.decision_into(self, stage: Stage) -> read Decision { @decisions[stage - 1] }

// A failure leaves the history half changed, so `replay` drops it.
fn History.apply(edit self, decision: Decision) {
  proved require @is_complete()
  proved require every earlier in @decisions { not decision.precedes(earlier) }
  claim if succeeds { @decisions == old @decisions + [decision] and @is_complete() }

  retired = @retire(decision)
  covered = @lineages_of(retired)
  prove every id: lineages.Id { covered.has(id) == @was_retired(id, @decisions.size) }
  match decision.kind {
    :describe | :split => @bring_in_new(decision.to, covered)
    :rename => @bring_in(decision.to[0], covered, @species[retired[0]].merged_from)
    :merge => {
      if covered.size > max_lineages_per_species { fail Problem.too_many_lineages }
      prove covered.has(@species[retired[0]].lineages[0])
      @bring_in(decision.to[0], covered, retired)
    }
    :restore => {
      parts = @parts_to_restore(retired[0], decision.to)
      prove every was in @species { @names_its_parts(was) }
      @bring_back(parts)
    }
  }
}

fn History.lineages_of(self, ids: [SpeciesId]) -> List<lineages.Id> {
  claim every lineage: lineages.Id {
    result.has(lineage) == any id in ids { @species[id].lineages.has(lineage) }
  }

  claim if ids.size == 1 { result == @species[ids[0]].lineages }

  ids.flat_map(id => copy @species[id].lineages)
}

// Begins the decision's stage, and returns the species that it ends.
fn History.retire(edit self, decision: Decision) -> List<SpeciesId> {
  proved require every earlier in @decisions { not decision.precedes(earlier) }
  claim if succeeds {
    @decisions == old @decisions + [decision] and @graph == old @graph
  }

  claim if succeeds {
    result.size == decision.from.size and every id: SpeciesId {
      result.has(id) == (Int(id) < @species.size and @species[id].until == @decisions.size)
    }
  }

  claim if succeeds {
    @species.size == (old @species).size and every at, was in old @species {
      @species[at] == was
        or (was.until is none and @species[at] == Species { ..was, until: @decisions.size })
    }
  }

  claim if succeeds {
    decision.to.all_distinct(name => name) and every name in decision.to { @awaits(name) }
  }

  if not decision.is_well_formed() { fail Problem.wrong_shape }
  before = @decisions.size
  retired = decision.from.map(name => @meaning(name, before) else fail Problem.unknown_name(name))
  for name in decision.to {
    if @meaning(name, before) is not none and not decision.from.has(name) {
      fail Problem.name_in_use(name)
    }
  }

  @decisions.push(decision)
  for done, id in retired {
    invariant every at, was in old @species {
      @species[at]
        == if any each in retired[..done] { Int(each) == at } {
          Species { ..was, until: @decisions.size }
        } else {
          was
        }
    }

    @species[id].until = @decisions.size
  }

  retired
}

// A restoration has to name the species that it brings back, so that a backdated merger can't
// silently change which merger it reverses.
fn History.parts_to_restore(self, merged: SpeciesId, names: [Text]) -> List<Species> {
  claim if succeeds { is_permutation(result.map(part => part.name), names) }
  claim if succeeds {
    every part in @species[merged].merged_from { names.has(@species[part].name) }
  }

  claim if succeeds {
    result.size == @species[merged].merged_from.size
      and every at, part in @species[merged].merged_from { @revives(result[at], part) }
  }

  parts = @species[merged].merged_from.map(id => copy @species[id])
  if parts.is_empty() { fail Problem.not_a_merger(@species[merged].name) }
  part_names = parts.map(part => copy part.name).sorted()
  if part_names != names.sorted() { fail Problem.other_parts(part_names) }
  parts
}

// Gives each of `names` a new lineage, which descends from `parents`.
fn History.bring_in_new(edit self, names: [Text], parents: [lineages.Id]) {
  proved require names.all_distinct(name => name) and every name in names { @awaits(name) }
  proved require @makes_lineages_at(@decisions.size)
  proved require every id: lineages.Id { parents.has(id) == @was_retired(id, @decisions.size) }
  claim every id: lineages.Id {
    if @graph.has(id) {
      if (old @graph).has(id) {
        @graph.since(id) == (old @graph).since(id)
      } else {
        @has_first_species(id)
      }
    }
  }

  claim @decisions == old @decisions and (old @species).is_prefix_of(@species)
  claim every name in names { @has_brought_in(name, @decisions.size) }
  claim every at in (old @species).size..@species.size { @species[at].until is none }

  for at, name in names {
    invariant every left in at..names.size { @awaits(names[left]) }
    invariant every id: lineages.Id { parents.has(id) == @was_retired(id, @decisions.size) }
    invariant every id: lineages.Id {
      if (old @graph).has(id) {
        @graph.has(id) and @graph.since(id) == (old @graph).since(id)
      } else if @graph.has(id) {
        @has_first_species(id)
      } else {
        true
      }
    }

    lineage = @graph.add(parents, @decisions.size)
    @bring_in(name, [lineage], [])
  }
}

fn History.bring_back(edit self, parts: [Species]) {
  proved require parts.all_distinct(part => part.name)
    and every part in parts { @awaits(part.name) }
  proved require @is_kind_at(@decisions.size, :restore)
  proved require every part in parts { @is_as_decided(Species { ..part, since: @decisions.size }) }
  claim @graph == old @graph
  claim every at in (old @species).size..@species.size { @species[at].until is none }
  claim @decisions == old @decisions and (old @species).is_prefix_of(@species)
  claim every part in parts { @has_brought_in(part.name, @decisions.size) }

  for at, part in parts {
    invariant @decisions == old @decisions and (old @species).is_prefix_of(@species)
    invariant every left in at..parts.size { @awaits(parts[left].name) }

    @bring_in(part.name, part.lineages, part.merged_from)
  }
}

fn History.bring_in(edit self, name: Str, covered: [lineages.Id], merged_from: [SpeciesId]) {
  proved require @awaits(name) and covered.size >= 1
  proved require @is_as_decided(Species {
    name,
    lineages: covered,
    merged_from,
    since: @decisions.size,
  })

  proved require if @makes_lineages_at(@decisions.size) {
    every each in @species { each.lineages != covered }
  }

  claim @decisions == old @decisions and @graph == old @graph
  claim @species
    == old @species + [Species { name, lineages: covered, merged_from, since: @decisions.size }]

  @species.push(Species { name, lineages: covered, merged_from, since: @decisions.size })
  added = SpeciesId.at(@species, @species.size - 1)
  @meanings.get_or_insert(name, []).push(added)
  @genera.get_or_insert(genus_of(name), []).push(added)
  add_holder(edit @holders, covered, added)
}

fn add_holder(
  edit holders: Map<lineages.Id, List<SpeciesId>>,
  held: [lineages.Id],
  added: SpeciesId,
) {
  claim every lineage: lineages.Id {
    every id: SpeciesId {
      lists(holders, lineage, id)
        == (lists(old holders, lineage, id) or (id == added and held.has(lineage)))
    }
  }

  for done, each in held {
    invariant every lineage: lineages.Id {
      every id: SpeciesId {
        lists(holders, lineage, id)
          == (lists(old holders, lineage, id) or (id == added and held[..done].has(lineage)))
      }
    }

    holders.get_or_insert(each, []).push(added)
  }
}

spec fn lists(
  holders: Map<lineages.Id, List<SpeciesId>>,
  lineage: lineages.Id,
  id: SpeciesId,
) -> Bool {
  holders.get(lineage) is some(ids) and ids.has(id)
}
