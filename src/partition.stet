// Proofs that at every stage, the species in use divide the current lineages among themselves.
// So an animal that has been described is in exactly one species.
part of taxonomy

pub spec fn History.holds(self, at: Int, lineage: lineages.Id, stage: Stage) -> Bool {
  0 <= at < @species.size and @species[at].is_valid_at(stage) and @species[at].lineages.has(lineage)
}

// However often a merged species is renamed, merged again and restored, it's still made of exactly
// its parts, and one decision retired them all.
pub proof fn merger_keeps_its_parts(history: History, at: Int) {
  require 0 <= at < history.species.size
  claim every part in history.species[at].merged_from {
    every other in history.species[at].merged_from {
      history.species[part].until == history.species[other].until
    }
  }

  claim every id: lineages.Id {
    if not history.species[at].merged_from.is_empty() {
      history.species[at].lineages.has(id)
        == any part in history.species[at].merged_from { history.species[part].lineages.has(id) }
    }
  }

  decreases history.species[at].since

  each = history.species[at]
  prove history.is_as_decided(each)
  if history.species.find_where(
    was => was.lineages == each.lineages
      and was.merged_from == each.merged_from
      and was.since < each.since
  ) is some(earlier) {
    merger_keeps_its_parts(history, earlier)
  }
}

// A species in use had its lineages at the stage before, or took them over from one that did.
proof fn lineage_was_held(history: History, at: Int, lineage: lineages.Id, stage: Stage) {
  require history.holds(at, lineage, stage), history.species[at].since == stage
  claim if history.makes_lineages_at(stage) {
    history.graph.since(lineage) == stage
  } else {
    history.was_retired(lineage, stage)
  }

  prove every was_at in 0..history.species.size {
    every part in history.species[was_at].merged_from {
      if history.species[part].lineages.has(lineage) {
        history.species[was_at].lineages.has(lineage)
      }
    }
  } by {
    merger_keeps_its_parts(history, was_at)
  }
}

pub proof fn name_has_one_species(history: History, one: Int, other: Int, stage: Stage) {
  require 0 <= one < history.species.size, 0 <= other < history.species.size
  require history.species[one].is_valid_at(stage), history.species[other].is_valid_at(stage)
  require history.species[one].name == history.species[other].name
  claim one == other
}

pub proof fn lineage_has_one_species(
  history: History,
  one: Int,
  other: Int,
  lineage: lineages.Id,
  stage: Stage,
) {
  require history.holds(one, lineage, stage), history.holds(other, lineage, stage)
  claim one == other
  decreases stage

  (first, second) = (history.species[one], history.species[other])
  if first.since < stage and second.since < stage {
    lineage_has_one_species(history, one, other, lineage, stage - 1)
  } else if first.since < stage or second.since < stage {
    (kept, new) = if first.since < stage { (one, other) } else { (other, one) }
    lineage_was_held(history, new, lineage, stage)
    if history.species.find_where(was => was.until == stage and was.lineages.has(lineage))
        is some(retired) {
      lineage_has_one_species(history, kept, retired, lineage, stage - 1)
    }
  } else {
    prove history.is_as_decided(first) and history.is_as_decided(second)
    if history.is_kind_at(stage, :restore) {
      // Both are parts of one merger, and were in use together just before it.
      merged = history.retired_at(stage)
      only_one_is_retired(history, stage)
      merger_keeps_its_parts(history, merged)
      parts = history.species[merged].merged_from
      if parts.first_where(part => history.revives(first, part)) is some(first_part)
          and parts.first_where(part => history.revives(second, part)) is some(second_part)
          and history.species[first_part].until is some(merger) {
        lineage_has_one_species(history, Int(first_part), Int(second_part), lineage, merger - 1)
      }
    }

    // So they have one name, and a name has one meaning at a time.
    prove first.name == second.name
  }
}

spec fn History.retired_at(self, stage: Stage) -> Int {
  @species.find_where(was => was.until == stage) else -1
}

proof fn only_one_is_retired(history: History, stage: Stage) {
  require 1 <= stage <= history.decisions.size, history.decisions[stage - 1].from.size == 1
  claim history.retired_at(stage) >= 0
  claim every at, was in history.species {
    (was.until == stage) == (at == history.retired_at(stage))
  }

  prove every at in 0..history.species.size {
    if history.species[at].until == stage { at == history.retired_at(stage) }
  } by {
    name_has_one_species(history, at, history.retired_at(stage), stage - 1)
  }
}

// A lineage is never split while a species that has it stays in use.
proof fn held_lineage_is_whole(
  history: History,
  at: Int,
  lineage: lineages.Id,
  child: lineages.Id,
  stage: Stage,
) {
  require history.holds(at, lineage, stage), history.graph.parents_of(child).has(lineage)
  claim stage < history.graph.since(child)
  decreases stage

  split = history.graph.since(child)
  retired =
    history.species.find_where(was => was.until == split and was.lineages.has(lineage)) else return
  if stage < split { return }
  if history.species[at].since < stage {
    held_lineage_is_whole(history, at, lineage, child, stage - 1)
    lineage_has_one_species(history, at, retired, lineage, stage - 1)
  } else {
    lineage_was_held(history, at, lineage, stage)
    if history.species.find_where(was => was.until == stage and was.lineages.has(lineage))
        is some(before) {
      held_lineage_is_whole(history, before, lineage, child, stage - 1)
    }
  }
}

pub proof fn held_lineage_is_current(
  history: History,
  at: Int,
  lineage: lineages.Id,
  stage: Stage,
) {
  require history.holds(at, lineage, stage)
  claim history.graph.is_current(lineage, stage)

  prove every child in history.graph.children_of(lineage) {
    stage < history.graph.since(child)
  } by {
    held_lineage_is_whole(history, at, lineage, child, stage)
  }
}

pub proof fn graph_is_dated(history: History) {
  claim history.graph.is_dated()

  prove every child: lineages.Id {
    every parent in history.graph.parents_of(child) {
      history.graph.is_current(parent, history.graph.since(child) - 1)
    }
  } by {
    split = history.graph.since(child)
    if history.species.find_where(was => was.until == split and was.lineages.has(parent))
        is some(retired) {
      held_lineage_is_current(history, retired, parent, split - 1)
    }
  }
}

// A restoration brings back every part of the merger.
pub proof fn every_part_is_restored(history: History, merged: Int, part: SpeciesId, stage: Stage) {
  require history.is_complete(), history.is_kind_at(stage, :restore)
  require 0 <= merged < history.species.size, history.species[merged].until == stage
  require history.species[merged].merged_from.has(part)
  claim any each in history.species { each.since == stage and history.revives(each, part) }

  prove history.has_brought_in(history.species[part].name, stage)

  each = history.species.first_where(
    each => each.since == stage and each.name == history.species[part].name
  ) else return
  only_one_is_retired(history, stage)
  merger_keeps_its_parts(history, merged)
  if history.species[merged].merged_from.first_where(other => history.revives(each, other))
        is some(other)
      and history.species[part].until is some(merger) {
    name_has_one_species(history, Int(part), Int(other), merger - 1)
  }
}

// No decision drops a lineage, unless it splits it.
pub proof fn current_lineage_is_held(history: History, lineage: lineages.Id, stage: Stage) {
  require history.is_complete(), history.graph.is_current(lineage, stage)
  claim any at in 0..history.species.size { history.holds(at, lineage, stage) }
  decreases stage

  if history.graph.since(lineage) == stage { return }

  current_lineage_is_held(history, lineage, stage - 1)
  before = history.species.find_where(
    each => each.is_valid_at(stage - 1) and each.lineages.has(lineage)
  ) else return
  if history.species[before].until != stage { return }

  lineage_is_passed_on(history, before, lineage, stage)
}

proof fn lineage_is_passed_on(history: History, retired: Int, lineage: lineages.Id, stage: Stage) {
  require history.is_complete(), history.graph.is_current(lineage, stage)
  require 0 <= retired < history.species.size,
    history.species[retired].until == stage,
    history.species[retired].lineages.has(lineage)
  claim any each in history.species { each.since == stage and each.lineages.has(lineage) }

  decision = history.decisions[stage - 1]
  prove decision.has_its_shape() and history.was_retired(lineage, stage)
  prove history.has_brought_in(decision.to[0], stage)
  new = history.species.first_where(each => each.since == stage) else return
  prove history.is_as_decided(new)
  match decision.kind {
    :describe | :split => {
      prove history.graph.children_of(lineage).has(new.lineages[0])
    }
    :rename => only_one_is_retired(history, stage)
    :merge => {}
    :restore => {
      only_one_is_retired(history, stage)
      merger_keeps_its_parts(history, retired)
      if history.species[retired].merged_from.first_where(
        part => history.species[part].lineages.has(lineage)
      ) is some(part) {
        every_part_is_restored(history, retired, part, stage)
      }
    }
  }
}

// A lineage has no parents exactly if a description made it.
pub proof fn described_species_has_a_root(history: History, each: Species) {
  require history.species.has(each), history.is_kind_at(each.since, :describe)
  claim each.lineages.size == 1 and history.graph.parents_of(each.lineages[0]).is_empty()
  claim history.graph.has(each.lineages[0]) and history.graph.since(each.lineages[0]) == each.since

  if history.graph.parents_of(each.lineages[0]).first() is some(parent) {
    prove history.was_retired(parent, each.since)
  }
}

pub proof fn root_was_described(history: History, root: lineages.Id) {
  require history.is_complete(), history.graph.has(root), history.graph.parents_of(root).is_empty()
  claim history.is_kind_at(history.graph.since(root), :describe)
  claim any each in history.species {
    each.since == history.graph.since(root) and each.lineages.has(root)
  }

  stage = history.graph.since(root)
  if history.is_kind_at(stage, :split) {
    only_one_is_retired(history, stage)
    prove history.was_retired(history.species[history.retired_at(stage)].lineages[0], stage)
  }
}

pub proof fn split_makes_lineage(history: History, name: Str, split: Stage) {
  require history.is_complete(),
    history.is_kind_at(split, :split),
    history.decisions[split - 1].to.has(name)
  claim any each in history.species {
    each.name == name
      and each.is_valid_at(split)
      and any id in each.lineages { history.graph.since(id) == split }
  }
}

pub proof fn split_has_two_outcomes(history: History, split: Stage) {
  require history.is_kind_at(split, :split)

  spec names = history.decisions[split - 1].to
  claim names.size >= 2 and names[0] != names[1]
}
