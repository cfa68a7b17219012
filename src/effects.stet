// What decisions do to the history, in the terms that its claims use. None of this is ever run.
part of taxonomy

spec fn Decision.precedes(self, other: Decision) -> Bool {
  @date < other.date or (@date == other.date and @id < other.id)
}

spec fn Decision.has_its_shape(self) -> Bool {
  match @kind {
    :describe => @from.size == 0 and @to.size >= 1
    :rename => @from.size == 1 and @to.size == 1
    :merge => @from.size >= 2 and @to.size == 1
    :split | :restore => @from.size == 1 and @to.size >= 2
  }
}

spec fn Species.ends_by(self, stage: Stage) -> Bool { @until is some(end) and end <= stage }

// A species is in use from a decision that brings its name in, until the next that retires the
// name.
spec fn Species.lasts_as_decided(self, decisions: [Decision]) -> Bool {
  1 <= @since <= decisions.size
    and decisions[@since - 1].to.has(@name)
    and (if @until is some(end) {
      @since < end <= decisions.size and decisions[end - 1].from.has(@name)
    } else {
      true
    })
    and every at in @since..decisions.size {
      if decisions[at].from.has(@name) { @ends_by(at + 1) }
    }
}

// Whether each decision has had its whole effect. The type's own claims also hold partway through.
pub spec fn History.is_complete(self) -> Bool {
  every at, decision in @decisions {
    every name in decision.to { @has_brought_in(name, at + 1) }
  }
}

spec fn History.has_brought_in(self, name: Str, stage: Stage) -> Bool {
  any each in @species { each.name == name and each.since == stage }
}

// Whether the latest decision brings in `name`, and hasn't yet.
spec fn History.awaits(self, name: Str) -> Bool {
  @decisions.size >= 1 and @decisions[@decisions.size - 1].to.has(name) and @is_free(name)
}

spec fn History.is_free(self, name: Str) -> Bool {
  every each in @species { each.name != name or each.until is not none }
}

pub spec fn History.has_name(self, name: Str, stage: Stage) -> Bool {
  any each in @species { each.name == name and each.is_valid_at(stage) }
}

// A decision retires the names in `from`, brings in those in `to`, and leaves the others alone.
pub proof fn names_follow_decisions(history: History, at: Int, name: Str) {
  require history.is_complete(), 0 <= at < history.decisions.size
  claim not history.has_name(name, 0)
  claim history.has_name(name, at + 1)
    == (history.decisions[at].to.has(name)
      or (history.has_name(name, at) and not history.decisions[at].from.has(name)))
}
