// What a label says, and what that means in the classification that it's read under.
part of taxonomy

// A label, as it was written. It has either a `name` or `one_of`.
pub data Wording is Json, Row { name: Text?, one_of: List<Text>?, date: Date, follows: Date? }

// The date of the classification that a label is read under.
pub fn Wording.day(self) -> Date { @follows else @date }

// `last_decision_id` is the newest decision that was on file when the label was recorded, which
// places it among the decisions of its own date.
pub data Usage is Row { wording: Wording, last_decision_id: Int }

pub fn History.stage_of(self, usage: Usage) -> Stage {
  claim 0 <= result <= @decisions.size

  // A label comes after all the decisions up to a date that it follows. Any other comes after those
  // of earlier days, and those of its own day that were on file.
  claim every at, decision in @decisions {
    (at < result)
      == if usage.wording.follows is some(day) {
        decision.date <= day
      } else {
        decision.date < usage.wording.date
          or (decision.date == usage.wording.date and decision.id <= usage.last_decision_id)
      }
  }

  if usage.wording.follows is some(day) { return @stage_on(day) }
  @stage_after(usage.wording.date, usage.last_decision_id)
}

// The species that a label allows.
pub type Meaning = species(SpeciesId) | one_of(List<SpeciesId>)

pub fn Meaning.is_uncertain(self) -> Bool { self is not :species(_) }

pub spec fn History.allows(self, label: Meaning, id: SpeciesId) -> Bool {
  Int(id) < @species.size and match label {
    :species(only) => id == only
    :one_of(ids) => ids.has(id)
  }
}

pub spec fn History.allows_lineage(self, label: Meaning, lineage: lineages.Id) -> Bool {
  any id: SpeciesId { @allows(label, id) and @species[id].lineages.has(lineage) }
}

pub fn History.lineages_allowed_by(self, label: Meaning) -> List<lineages.Id> {
  claim every lineage: lineages.Id { result.has(lineage) == @allows_lineage(label, lineage) }

  match label {
    :species(id) => copy @species[id].lineages
    :one_of(ids) => @lineages_of(ids)
  }
}

// What a label mentions that wasn't in use on its day.
pub data OutOfUse { name: Text }

pub fn History.interpret(self, usage: Usage) -> Meaning {
  spec said = usage.wording
  spec day = @stage_of(usage)
  claim succeeds == @has_in_use(said, day)
  claim if succeeds { result.is_uncertain() == (said.one_of is not none) }
  claim if succeeds {
    every id: SpeciesId {
      @allows(result, id) == (Int(id) < @species.size and @says(said, day, @species[id]))
    }
  }

  (wording, stage) = (usage.wording, @stage_of(usage))
  if wording.one_of is some(names) {
    // They're sorted so that a report weighs the same choice once, however it was written.
    return :one_of(names.map(name => @species_named(name, stage)).sorted())
  }

  :species(@species_named(wording.name else panic("a label has one of its forms"), stage))
}

fn History.species_named(self, name: Str, stage: Stage) -> SpeciesId {
  @meaning(name, stage) else fail OutOfUse { name }
}

// Whether all that a label mentions is in use at `stage`.
pub spec fn History.has_in_use(self, wording: Wording, stage: Stage) -> Bool {
  if wording.one_of is some(names) {
    return every name in names { @has_name(name, stage) }
  }

  wording.name is some(name) and @has_name(name, stage)
}

// Whether a label that's read at `stage` says that its specimen may be of this species.
pub spec fn History.says(self, wording: Wording, stage: Stage, each: Species) -> Bool {
  if wording.one_of is some(names) { return names.has(each.name) and each.is_valid_at(stage) }
  wording.name == each.name and each.is_valid_at(stage)
}
