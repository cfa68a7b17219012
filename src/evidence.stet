// What a specimen's labels say about its species, under the classification of any date.
part weighing, verdicts

import json { Json }
import ./lineages
import ./taxonomy { History, Meaning, Species, SpeciesId, Stage }

// This doesn't depend on the date that's asked about.
pub data Evidence {
  possible: List<read Species>,  // Every species, of any date, that the specimen could belong to.
  named_from: Stage,             // Before this, its species might not have been described yet.
  labels_used: Int,              // The labels older than these were overruled.
}

// `labels` has what each label meant on its day, newest first. The newest always stands. Older ones
// narrow it down, as when a specimen was A before it was relabeled as the merger of A and B. But
// one that contradicts the newer ones was a mistake, and it had already replaced those before it.
// An uncertain label overrules all that are older, since whoever wrote it doubted them.
pub fn weigh(history: History, labels: [Meaning]) -> Evidence {
  from history

  require not labels.is_empty()

  // Take any animal that the labels could all be right about. Only an uncertain one then overrules
  // any, and every species that the animal ever belongs to is among the possible ones.
  claim every path: List<lineages.Id> {
    if could_be(history, path, labels) {
      (result.labels_used == labels.size or labels[result.labels_used - 1].is_uncertain())
        and every species in history.species {
          if passes_through(path, species) { result.possible.has(species) }
        }
    }
  }

  // The same goes for the labels that are left, if some were overruled.
  claim 1 <= result.labels_used <= labels.size
  claim every at in 1..result.labels_used { not labels[at - 1].is_uncertain() }
  claim every path: List<lineages.Id> {
    if could_be(history, path, labels[..result.labels_used]) {
      every species in history.species {
        if passes_through(path, species) { result.possible.has(species) }
      }
    }
  }

  // Nothing else is left open. Each possible species is that of an animal which fits the labels,
  // and a label is overruled only by an uncertain one, or if no animal fits it and the newer ones.
  claim every species in result.possible {
    history.species.has(species) and any life: List<lineages.Id> {
      fits(history, life, labels[..result.labels_used]) and passes_through(life, species)
    }
  }

  claim result.possible.all_distinct(species => (species.name, species.since))
  claim every path: List<lineages.Id> {
    if result.labels_used < labels.size and not labels[result.labels_used - 1].is_uncertain() {
      not could_be(history, path, labels[..result.labels_used + 1])
    }
  }

  // `named_from` is when the last of those animals was described.
  claim every life: List<lineages.Id> {
    if history.is_complete() and fits(history, life, labels[..result.labels_used]) {
      described_at(history, life) <= result.named_from
    }
  }

  claim if history.is_complete() {
    any life: List<lineages.Id> {
      fits(history, life, labels[..result.labels_used])
        and described_at(history, life) == result.named_from
    }
  }

  proof taxonomy.graph_is_dated(history)
  var within: Set<lineages.Id>? = none, labels_used = 0
  for at, label in labels {
    invariant labels_used == at and (within is none) == (at == 0)
    invariant every path: List<lineages.Id> {
      if could_be(history, path, labels[..at]) { lineages.stays_within(path, within) }
    }

    invariant history.graph.is_unbroken(within)
    invariant if within is some(so_far) { is_pinned(history, so_far, labels[..at]) }

    // Unlike the one above, this also holds once an uncertain label has ended the loop.
    invariant if within is some(so_far) { is_lived(history, so_far, labels[..at]) }

    var agreed = history.lineages_allowed_by(label)
    agreed.retain(id => lineages.is_within(id, within))
    if agreed.is_empty() { break }
    prove if label is :species(only) {
      every id in agreed { history.graph.is_current(id, history.species[only].since) }
    } by {
      if label is :species(only) { species_lineages_are_current(history, only) }
    }

    narrowed = history.graph.through(agreed, within)
    proof narrowed_lineages_are_lived(history, labels, at, within, agreed, narrowed)
    within = narrowed
    labels_used += 1
    if label.is_uncertain() { break }
  }

  traced = within else panic("every label allows some lineage")
  possible: List<read Species> = history.species_with(traced).map(id => history.species[id])
  named_from = last_description(history, possible)
  proof species_are_distinct(history)
  proof traced_species_fit(history, traced, labels[..labels_used])
  proof last_description_fits(history, traced, labels[..labels_used], possible, named_from)
  Evidence { possible, named_from, labels_used }
}

// The stage of the last description that brought in one of `possible`, or 0 if there was none.
fn last_description(history: History, possible: [read Species]) -> Stage {
  claim is_last_description(history, possible, result)

  var last = 0
  for species in possible {
    if history.decision_into(species.since).kind is :describe { last = max(last, species.since) }
  }

  last
}

spec fn described_at(history: History, life: [lineages.Id]) -> Stage {
  if life.first() is some(root) { history.graph.since(root) } else { 0 }
}

spec fn passes_through(path: [lineages.Id], species: Species) -> Bool {
  any id in path { species.lineages.has(id) }
}

// Whether an animal that's in these lineages in turn fits every one of `labels`.
spec fn could_be(history: History, path: [lineages.Id], labels: [Meaning]) -> Bool {
  history.graph.is_path(path) and every label in labels {
    any id in path { history.allows_lineage(label, id) }
  }
}

// The same, for the whole life of an animal.
spec fn fits(history: History, life: [lineages.Id], labels: [Meaning]) -> Bool {
  history.graph.is_life(life) and could_be(history, life, labels)
}

pub type Status = settled | ambiguous | undescribed

// What a specimen is called in one classification.
pub data Verdict is Json { status: Status, candidates: List<Text>, may_be_undescribed: Bool }

pub fn Evidence.verdict_at(self, stage: Stage) -> Verdict {
  claim every name: Text {
    result.candidates.has(name)
      == @possible.any(each => each.is_valid_at(stage) and each.name == name)
  }

  claim (result.status is :settled)
    == (@possible.count(each => each.is_valid_at(stage)) == 1 and stage >= @named_from)

  claim result.may_be_undescribed == (stage < @named_from)
  claim (result.status is :undescribed) == result.candidates.is_empty()
  claim every name: Text {
    @settles_as(name, stage) == (result.status is :settled and result.candidates[0] == name)
  }

  // A specimen is never settled as one species while it could be another.
  claim if result.status is :settled {
    every each in @possible {
      if each.is_valid_at(stage) { result.candidates == [each.name] }
    }
  }

  candidates =
    @possible.filter(each => each.is_valid_at(stage)).map(each => copy each.name).sorted()
  may_be_undescribed = stage < @named_from
  Verdict { status: status_of(candidates.size, may_be_undescribed), candidates, may_be_undescribed }
}

pub spec fn Evidence.settles_as(self, name: Str, stage: Stage) -> Bool {
  stage >= @named_from
    and @possible.count(each => each.is_valid_at(stage)) == 1
    and @possible.any(each => each.is_valid_at(stage) and each.name == name)
}

// A verdict without its list of candidates, which can be long.
pub data Standing { status: Status, settled_name: Str? }

// A decision that involves a species which the specimen could belong to. No other can change its
// verdict, and this one doesn't if it keeps the names.
pub data Turn { stage: Stage, before: Standing, after: Standing, changes_verdict: Bool }

// In order of stage. This takes one pass, where asking for each verdict would take quadratic time.
pub fn Evidence.turns(self) -> List<Turn> {
  begun = @possible.map(species => (species.since, species.name[..])).sorted()
  ended = @possible.filter_map(species => (try species.until, species.name[..])).sorted()
  var turns = List<Turn>(), names = Set<Str>(), passed = 0
  for arriving in begun.chunks_by(((stage, _)) => stage) {
    stage = arriving[0].0
    leaving = ended[passed..ended.partition_point(((until, _)) => until <= stage)]
    passed += leaving.size

    before = standing(names, stage - 1 < @named_from)
    for (_, name) in leaving { names.swap_remove(name) }
    for (_, name) in arriving { names.add(name) }
    after = standing(names, stage < @named_from)
    turns.push(Turn { stage, before, after, changes_verdict: arriving != leaving })
  }

  turns
}

fn standing(names: Set<Str>, may_be_undescribed: Bool) -> Standing {
  status = status_of(names.size, may_be_undescribed)
  Standing { status, settled_name: if status is :settled { names.key_at(0) } else { none } }
}

// If the specimen is ambiguous at `stage`, returns the stage of the decision that's to blame: the
// last one to unsettle it on the way there from `read_at`, where its newest label is read. That may
// be a way back in time. An uncertain label can leave it unsettled all the way, with none to blame.
pub fn Evidence.unsettled_by(self, read_at: Stage, stage: Stage) -> Stage? {
  if @verdict_at(stage).status is not :ambiguous { return none }
  turns = @turns()
  cause = if stage > read_at {
    turns.last_where(turn => read_at < turn.stage <= stage and turn.before.status is :settled)
  } else {
    turns.first_where(turn => stage < turn.stage <= read_at and turn.after.status is :settled)
  }

  cause?.stage
}

table status_of(candidates: Size, may_be_undescribed: Bool) -> Status {
  0 | _     => :undescribed
  1 | false => :settled
  _ | _     => :ambiguous
}
