// What a label says, and what that means in the classification that it's read under.
part of taxonomy

// A label, as it was written. It has one of `name`, `one_of` and `genus`. `cf` goes with a name,
// and is true or left out.
pub data Wording is Json, Row {
  name: Text?,
  cf: Bool?,
  one_of: List<Text>?,
  genus: Text?,
  date: Date,
  follows: Date?,
}

// The date of the classification that a label is read under.
pub fn Wording.day(self) -> Date { @follows else @date }

// `last_decision_id` is the newest decision that was on file when the label was recorded, which
// places it among the decisions of its own date.
pub data Usage is Row { wording: Wording, last_decision_id: Int }

// `label_place` in consistency.stet says the same in SQL, so change the two together.
pub fn History.stage_of(self, usage: Usage) -> Stage {
  claim 0 <= result <= @decisions.size

  // A label comes after all the decisions up to a date that it follows. Any other comes after those
  // of earlier days, and those of its own day that were on file.
  claim every at, decision in @decisions {
    (at < result)
      == if usage.wording.follows is some(day) {
        decision.date <= day
      } else {
        decision.date < usage.wording.date
          or (decision.date == usage.wording.date and decision.id <= usage.last_decision_id)
      }
  }

  if usage.wording.follows is some(day) { return @stage_on(day) }
  @stage_after(usage.wording.date, usage.last_decision_id)
}

// The species that a label allows.
pub type Meaning =
  | species(SpeciesId)
  | one_of(List<SpeciesId>)
  | genus(Text, Stage)  // Those in it at that stage, and those described in it later.

pub fn Meaning.is_uncertain(self) -> Bool { self is not :species(_) }

pub spec fn History.allows(self, label: Meaning, id: SpeciesId) -> Bool {
  Int(id) < @species.size and match label {
    :species(only) => id == only
    :one_of(ids) => ids.has(id)
    :genus(genus, stage) => @genus_allows(genus, stage, @species[id])
  }
}

pub spec fn History.genus_allows(self, genus: Str, stage: Stage, each: Species) -> Bool {
  genus_of(each.name) == genus
    and (each.is_valid_at(stage) or (stage < each.since and @is_kind_at(each.since, :describe)))
}

pub spec fn History.allows_lineage(self, label: Meaning, lineage: lineages.Id) -> Bool {
  any id: SpeciesId { @allows(label, id) and @species[id].lineages.has(lineage) }
}

pub fn History.lineages_allowed_by(self, label: Meaning) -> List<lineages.Id> {
  claim every lineage: lineages.Id { result.has(lineage) == @allows_lineage(label, lineage) }

  match label {
    :species(id) => copy @species[id].lineages
    :one_of(ids) => @lineages_of(ids)
    :genus(genus, stage) => @lineages_of(@members_of(genus).filter(id => {
      each = @species[id]
      each.is_valid_at(stage) or (stage < each.since and @was_described(each))
    }))
  }
}

// Every species that has ever been in a genus.
fn History.members_of(self, genus: Str) -> [SpeciesId] {
  claim every id in result {
    Int(id) < @species.size and genus_of(@species[id].name) == genus
  }

  claim every at, each in @species {
    if genus_of(each.name) == genus {
      any id in result { Int(id) == at }
    }
  }

  if @genera.get(genus) is some(ids) { ids } else { [] }
}

fn History.was_described(self, each: Species) -> Bool {
  @decision_into(each.since).kind is :describe
}

// What a label mentions that wasn't in use on its day.
pub data OutOfUse { rank: Rank, name: Text }

pub table Rank | noun: Str {
  species      | "name"
  genus        | "genus"
}

pub fn History.interpret(self, usage: Usage) -> Meaning {
  spec said = usage.wording
  spec day = @stage_of(usage)
  claim succeeds == @has_in_use(said, day)
  claim if succeeds { result.is_uncertain() == said.is_uncertain() }
  claim if succeeds {
    every id: SpeciesId {
      @allows(result, id) == (Int(id) < @species.size and @says(said, day, @species[id]))
    }
  }

  (wording, stage) = (usage.wording, @stage_of(usage))
  if wording.genus is some(genus) { return @whole_genus(genus, stage) }
  if wording.one_of is some(names) {
    // They're sorted so that a report weighs the same choice once, however it was written.
    return :one_of(names.map(name => @species_named(name, stage)).sorted())
  }

  name = wording.name else panic("a label has one of its forms")
  named = @species_named(name, stage)
  if wording.cf is none { :species(named) } else { @whole_genus(genus_of(name), stage) }
}

fn History.species_named(self, name: Str, stage: Stage) -> SpeciesId {
  @meaning(name, stage) else fail OutOfUse { rank: :species, name }
}

// A description doesn't change what a genus allows. So its meaning has the stage of its last other
// revision, and a report weighs all the labels from then until the next as one.
fn History.whole_genus(self, genus: Str, stage: Stage) -> Meaning {
  claim succeeds == @has_genus(genus, stage)
  claim if succeeds {
    result is :genus(name, since) and name == genus and every each in @species {
      @genus_allows(genus, since, each) == @genus_allows(genus, stage, each)
    }
  }

  members = @members_of(genus)
  var is_in_use = false, revised = 0
  for at, id in members {
    invariant is_in_use == any done in members[..at] { @species[done].is_valid_at(stage) }
    invariant 0 <= revised <= max(stage, 0) and every done in members[..at] {
      (if @species[done].since <= stage and not @is_kind_at(@species[done].since, :describe) {
        @species[done].since <= revised
      }) and if @species[done].ends_by(stage) { @species[done].ends_by(revised) }
    }

    each = @species[id]
    if each.is_valid_at(stage) { is_in_use = true }
    if each.since <= stage and not @was_described(each) { revised = max(revised, each.since) }
    if each.until is some(end) and end <= stage { revised = max(revised, end) }
  }

  if not is_in_use { fail OutOfUse { rank: :genus, name: genus } }
  :genus(genus, revised)
}

// The stages from `since`, and before `until`.
pub data Gap { since: Stage, until: Stage }

// When a genus has no species, in order. The first gap begins at stage 0.
pub fn History.gaps_in(self, genus: Str) -> List<Gap> {
  var gaps = List<Gap>(), in_use_until = 0
  for id in @members_of(genus) {
    each = @species[id]
    if in_use_until < each.since { gaps.push(Gap { since: in_use_until, until: each.since }) }
    in_use_until = max(in_use_until, each.until else return gaps)
  }

  gaps.push(Gap { since: in_use_until, until: @decisions.size + 1 })
  gaps
}

// ## What each form of label says, in the terms that the claims use

pub spec fn Wording.is_uncertain(self) -> Bool {
  @one_of is not none or @genus is not none or @cf is not none
}

pub spec fn History.has_genus(self, genus: Str, stage: Stage) -> Bool {
  any each in @species { genus_of(each.name) == genus and each.is_valid_at(stage) }
}

// Whether all that a label mentions is in use at `stage`.
pub spec fn History.has_in_use(self, wording: Wording, stage: Stage) -> Bool {
  if wording.genus is some(genus) { return @has_genus(genus, stage) }
  if wording.one_of is some(names) {
    return every name in names { @has_name(name, stage) }
  }

  wording.name is some(name) and @has_name(name, stage)
}

// Whether a label that's read at `stage` says that its specimen may be of this species.
pub spec fn History.says(self, wording: Wording, stage: Stage, each: Species) -> Bool {
  if wording.genus is some(genus) { return @genus_allows(genus, stage, each) }
  if wording.one_of is some(names) { return names.has(each.name) and each.is_valid_at(stage) }
  name = wording.name else return false
  if wording.cf is not none { return @genus_allows(genus_of(name), stage, each) }
  each.name == name and each.is_valid_at(stage)
}
