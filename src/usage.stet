// What a label says, and what that means in the classification that it's read under.
part of taxonomy

// A label, as it was written.
pub data Wording is Json, Row { name: Text, date: Date, follows: Date? }

// The date of the classification that a label is read under.
pub fn Wording.day(self) -> Date { @follows else @date }

// `last_decision_id` is the newest decision that was on file when the label was recorded, which
// places it among the decisions of its own date.
pub data Usage is Row { wording: Wording, last_decision_id: Int }

pub fn History.stage_of(self, usage: Usage) -> Stage {
  claim 0 <= result <= @decisions.size

  // A label comes after all the decisions up to a date that it follows. Any other comes after those
  // of earlier days, and those of its own day that were on file.
  claim every at, decision in @decisions {
    (at < result)
      == if usage.wording.follows is some(day) {
        decision.date <= day
      } else {
        decision.date < usage.wording.date
          or (decision.date == usage.wording.date and decision.id <= usage.last_decision_id)
      }
  }

  if usage.wording.follows is some(day) { return @stage_on(day) }
  place = (usage.wording.date, usage.last_decision_id)
  @decisions.partition_point(each => (each.date, each.id) <= place)
}

// The species that a label allows.
pub type Meaning = species(SpeciesId) | one_of(List<SpeciesId>)

pub fn Meaning.is_uncertain(self) -> Bool { self is not :species(_) }

pub spec fn History.allows(self, label: Meaning, id: SpeciesId) -> Bool {
  Int(id) < @species.size and match label {
    :species(only) => id == only
    :one_of(ids) => ids.has(id)
  }
}

pub spec fn History.allows_lineage(self, label: Meaning, lineage: lineages.Id) -> Bool {
  any id: SpeciesId { @allows(label, id) and @species[id].lineages.has(lineage) }
}

pub fn History.lineages_allowed_by(self, label: Meaning) -> List<lineages.Id> {
  claim every lineage: lineages.Id { result.has(lineage) == @allows_lineage(label, lineage) }

  match label {
    :species(id) => copy @species[id].lineages
    :one_of(ids) => @lineages_of(ids)
  }
}

pub fn History.interpret(self, usage: Usage) -> SpeciesId? {
  claim if result is some(id) {
    @species[id].name == usage.wording.name and @species[id].is_valid_at(@stage_of(usage))
  }

  claim every at, each in @species {
    if each.name == usage.wording.name and each.is_valid_at(@stage_of(usage)) {
      result is some(id) and Int(id) == at
    }
  }

  @meaning(usage.wording.name, @stage_of(usage))
}
