// What decisions do to the history, in the terms that its claims use. None of this is ever run.
part of taxonomy

spec fn Decision.precedes(self, other: Decision) -> Bool {
  @date < other.date or (@date == other.date and @id < other.id)
}

spec fn Decision.has_its_shape(self) -> Bool {
  @from.all_distinct(name => name) and @to.all_distinct(name => name) and match @kind {
    :describe => @from.size == 0 and @to.size >= 1
    :rename => @from.size == 1 and @to.size == 1
    :merge => @from.size >= 2 and @to.size == 1
    :split | :restore => @from.size == 1 and @to.size >= 2
  }
}

spec fn Species.ends_by(self, stage: Stage) -> Bool { @until is some(end) and end <= stage }

// A species is in use from a decision that brings its name in, until the next that retires the
// name.
spec fn Species.lasts_as_decided(self, decisions: [Decision]) -> Bool {
  1 <= @since <= decisions.size
    and decisions[@since - 1].to.has(@name)
    and (if @until is some(end) {
      @since < end <= decisions.size and decisions[end - 1].from.has(@name)
    } else {
      true
    })
    and every at in @since..decisions.size {
      if decisions[at].from.has(@name) { @ends_by(at + 1) }
    }
}

pub spec fn History.is_kind_at(self, stage: Stage, kind: Kind) -> Bool {
  1 <= stage <= @decisions.size and @decisions[stage - 1].kind == kind
}

// Only descriptions and splits make lineages. Other decisions regroup those that there are.
spec fn History.makes_lineages_at(self, stage: Stage) -> Bool {
  @is_kind_at(stage, :describe) or @is_kind_at(stage, :split)
}

// Whether the decision that led to `stage` retired a species that had this lineage.
spec fn History.was_retired(self, lineage: lineages.Id, stage: Stage) -> Bool {
  any was in @species { was.until == stage and was.lineages.has(lineage) }
}

// Whether this is `part` again, in all but its dates.
pub spec fn History.revives(self, each: Species, part: SpeciesId) -> Bool {
  Int(part) < @species.size
    and each.name == @species[part].name
    and each.lineages == @species[part].lineages
    and each.merged_from == @species[part].merged_from
}

// What each kind of decision puts in a species that it brings in.
spec fn History.is_as_decided(self, each: Species) -> Bool {
  stage = each.since
  if not 1 <= stage <= @decisions.size { return false }
  match @decisions[stage - 1].kind {
    :describe | :split => each.lineages.size == 1
      and @graph.has(each.lineages[0])
      and @graph.since(each.lineages[0]) == stage
      and each.merged_from.is_empty()
    :rename => any was in @species {
      was.until == stage and each.lineages == was.lineages and each.merged_from == was.merged_from
    }
    :merge => (every id: lineages.Id { each.lineages.has(id) == @was_retired(id, stage) })
      and every id: SpeciesId {
        each.merged_from.has(id) == (Int(id) < @species.size and @species[id].until == stage)
      }
    :restore => any was in @species {
      was.until == stage and any part in was.merged_from { @revives(each, part) }
    }
  }
}

// Each outcome of a split descends from every lineage of the species that was split. A description
// retires nothing, so its lineages have no parents.
spec fn History.descends_as_decided(self, lineage: lineages.Id) -> Bool {
  stage = @graph.since(lineage)
  @makes_lineages_at(stage) and every parent: lineages.Id {
    @graph.parents_of(lineage).has(parent) == @was_retired(parent, stage)
  }
}

// A species is made of what was there when it began.
spec fn History.is_grounded(self, each: Species) -> Bool {
  each.lineages.size >= 1
    and (every id in each.lineages { @graph.has(id) and @graph.since(id) <= each.since })
    and every part in each.merged_from {
      Int(part) < @species.size and @species[part].ends_by(each.since)
    }
}

// Whether each decision has had its whole effect. The type's own claims also hold partway through.
pub spec fn History.is_complete(self) -> Bool {
  (every at, decision in @decisions {
    every name in decision.to { @has_brought_in(name, at + 1) }
  })
    and (every id: lineages.Id {
      if @graph.has(id) { @has_first_species(id) }
    })
    and every was in @species { @names_its_parts(was) }
}

// A restoration that retires a species brings in the names of all that species' parts.
spec fn History.names_its_parts(self, was: Species) -> Bool {
  end = was.until else return true
  if @is_kind_at(end, :restore) {
    every part in was.merged_from {
      Int(part) < @species.size and @decisions[end - 1].to.has(@species[part].name)
    }
  } else {
    true
  }
}

spec fn History.has_first_species(self, lineage: lineages.Id) -> Bool {
  any each in @species {
    each.since == @graph.since(lineage) and each.lineages.has(lineage)
  }
}

spec fn History.has_brought_in(self, name: Str, stage: Stage) -> Bool {
  any each in @species { each.name == name and each.since == stage }
}

// Whether the latest decision brings in `name`, and hasn't yet.
spec fn History.awaits(self, name: Str) -> Bool {
  @decisions.size >= 1 and @decisions[@decisions.size - 1].to.has(name) and @is_free(name)
}

spec fn History.is_free(self, name: Str) -> Bool {
  every each in @species { each.name != name or each.until is not none }
}

pub spec fn History.has_name(self, name: Str, stage: Stage) -> Bool {
  any each in @species { each.name == name and each.is_valid_at(stage) }
}

// A decision retires the names in `from`, brings in those in `to`, and leaves the others alone.
pub proof fn names_follow_decisions(history: History, at: Int, name: Str) {
  require history.is_complete(), 0 <= at < history.decisions.size
  claim not history.has_name(name, 0)
  claim history.has_name(name, at + 1)
    == (history.decisions[at].to.has(name)
      or (history.has_name(name, at) and not history.decisions[at].from.has(name)))
}
