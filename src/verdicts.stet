// Proofs of what a verdict says about the animal that a specimen came from.
part of evidence

spec fn is_called(history: History, life: [lineages.Id], name: Str, stage: Stage) -> Bool {
  any species in history.species {
    species.name == name and species.is_valid_at(stage) and passes_through(life, species)
  }
}

// The candidates are exactly the names of the animals that fit the labels which stand.
pub proof fn candidates_are_exact(history: History, labels: [Meaning], stage: Stage, name: Text) {
  require not labels.is_empty(), weigh(history, labels) returns _

  spec weighed = weigh(history, labels)
  claim weighed.verdict_at(stage).candidates.has(name) == any life: List<lineages.Id> {
    fits(history, life, labels[..weighed.labels_used]) and is_called(history, life, name, stage)
  }
}

// A verdict warns exactly if one of those animals had no name yet.
pub proof fn undescribed_is_exact(history: History, labels: [Meaning], stage: Stage) {
  require history.is_complete(), not labels.is_empty(), weigh(history, labels) returns _

  spec weighed = weigh(history, labels)
  claim weighed.verdict_at(stage).may_be_undescribed == any life: List<lineages.Id> {
    fits(history, life, labels[..weighed.labels_used]) and stage < described_at(history, life)
  }
}

// A specimen is settled as a species exactly if every one of those animals belongs to it.
pub proof fn settled_is_exact(history: History, labels: [Meaning], stage: Stage, name: Text) {
  require history.is_complete(), not labels.is_empty(), weigh(history, labels) returns _

  spec weighed = weigh(history, labels)
  claim weighed.settles_as(name, stage) == every life: List<lineages.Id> {
    if fits(history, life, labels[..weighed.labels_used]) { is_called(history, life, name, stage) }
  }

  standing = labels[..weighed.labels_used]
  prove every life: List<lineages.Id> {
    if weighed.settles_as(name, stage) and fits(history, life, standing) {
      is_called(history, life, name, stage)
    }
  } by {
    described_life_is_named(history, life, stage)
  }

  if every life: List<lineages.Id> {
    if fits(history, life, standing) { is_called(history, life, name, stage) }
  } {
    prove every life: List<lineages.Id> {
      if fits(history, life, standing) { described_at(history, life) <= stage }
    } by {
      named_life_is_described(history, life, name, stage)
    }

    prove every species in weighed.possible {
      every life: List<lineages.Id> {
        if species.is_valid_at(stage)
            and fits(history, life, standing)
            and passes_through(life, species) {
          species.name == name
        }
      }
    } by {
      life_has_one_name(history, life, species, name, stage)
    }

    prove weighed.possible.any(each => each.is_valid_at(stage) and each.name == name)
    prove every one in weighed.possible {
      every other in weighed.possible {
        if one.is_valid_at(stage) and other.is_valid_at(stage) { one.since == other.since }
      }
    } by {
      if history.species.find(one) is some(one_at)
          and history.species.find(other) is some(other_at) {
        taxonomy.name_has_one_species(history, one_at, other_at, stage)
      }
    }

    prove weighed.possible.count(each => each.is_valid_at(stage)) == 1
  }
}

// If its newest label is uncertain, a specimen has exactly the candidates that the species which
// that allows have between them, whatever its older labels say.
pub proof fn doubt_is_never_narrowed(
  history: History,
  labels: [Meaning],
  stage: Stage,
  name: Text,
) {
  require not labels.is_empty(), labels[0].is_uncertain(), weigh(history, labels) returns _
  require every id: SpeciesId {
    if history.allows(labels[0], id) { weigh(history, [:species(id)]) returns _ }
  }

  spec verdict = weigh(history, labels).verdict_at(stage)
  claim verdict.candidates.has(name) == any id: SpeciesId {
    history.allows(labels[0], id)
      and weigh(history, [:species(id)]).verdict_at(stage).candidates.has(name)
  }

  claim if history.is_complete() {
    verdict.may_be_undescribed == any id: SpeciesId {
      history.allows(labels[0], id)
        and weigh(history, [:species(id)]).verdict_at(stage).may_be_undescribed
    }
  }

  prove weigh(history, labels).labels_used == 1
  prove every life: List<lineages.Id> {
    fits(history, life, labels[..1]) == any id: SpeciesId {
      history.allows(labels[0], id) and fits(history, life, [:species(id)])
    }
  }

  candidates_are_exact(history, labels, stage, name)
  prove every id: SpeciesId {
    if history.allows(labels[0], id) {
      weigh(history, [:species(id)]).verdict_at(stage).candidates.has(name)
        == any life: List<lineages.Id> {
          fits(history, life, [:species(id)]) and is_called(history, life, name, stage)
        }
    }
  } by {
    candidates_are_exact(history, [:species(id)], stage, name)
  }

  if not history.is_complete() { return }
  undescribed_is_exact(history, labels, stage)
  prove every id: SpeciesId {
    if history.allows(labels[0], id) {
      weigh(history, [:species(id)]).verdict_at(stage).may_be_undescribed
        == any life: List<lineages.Id> {
          fits(history, life, [:species(id)]) and stage < described_at(history, life)
        }
    }
  }
}

// A label that stands settles its specimen as any species, of any date, that takes in all that the
// label allows. That may be the same species, or one that it was renamed, merged or restored as.
pub proof fn label_settles(
  history: History,
  labels: [Meaning],
  label: Meaning,
  species: Species,
  stage: Stage,
) {
  require history.is_complete(), not labels.is_empty(), weigh(history, labels) returns _
  require history.species.has(species), species.is_valid_at(stage)
  require every id: lineages.Id {
    if history.allows_lineage(label, id) { species.lineages.has(id) }
  }

  spec weighed = weigh(history, labels)
  claim if labels[..weighed.labels_used].has(label) { weighed.settles_as(species.name, stage) }

  settled_is_exact(history, labels, stage, species.name)
}

// `merged` is reversed at the stage `restoration`, and `part` went into it at the stage `merger`.
pub proof fn restoration_undoes_merger(
  history: History,
  labels: [Meaning],
  merged: SpeciesId,
  part: SpeciesId,
  merger: Stage,
  restoration: Stage,
) {
  require history.is_complete(), not labels.is_empty(), weigh(history, labels) returns _
  require Int(merged) < history.species.size, history.species[merged].merged_from.has(part)
  require history.species[part].until == merger, history.species[merged].until == restoration
  require history.is_kind_at(restoration, :restore)

  spec weighed = weigh(history, labels)
  spec name = history.species[part].name

  // The specimen is settled as the part, or might belong to it, exactly if it was or might before.
  claim weighed.settles_as(name, restoration) == weighed.settles_as(name, merger - 1)
  claim weighed.verdict_at(restoration).candidates.has(name)
    == weighed.verdict_at(merger - 1).candidates.has(name)

  // A label from before the merger gives it the part back, even if it was relabeled as the whole.
  claim if labels.has(:species(part))
      and every label in labels { label == :species(part) or label == :species(merged) } {
    weighed.settles_as(name, restoration)
  }

  // If it was only ever labeled as the whole, every part is a candidate.
  claim if every label in labels { label == :species(merged) } {
    weighed.verdict_at(restoration).candidates.has(name)
  }

  taxonomy.every_part_is_restored(history, Int(merged), part, restoration)
  revived = history.species.first_where(
    each => each.since == restoration and history.revives(each, part)
  ) else return
  prove every life: List<lineages.Id> {
    is_called(history, life, name, restoration) == is_called(history, life, name, merger - 1)
  } by {
    name_picks_species(history, life, revived, restoration)
  }

  settled_is_exact(history, labels, restoration, name)
  candidates_are_exact(history, labels, restoration, name)

  // An animal in the part fits both it and the whole.
  taxonomy.merger_keeps_its_parts(history, Int(merged))
  path = [history.species[part].lineages[0]]
  if every label in labels { label == :species(part) or label == :species(merged) } {
    path_is_possible(history, labels, path, revived)

    // So no label is overruled, and the part's own label settles it.
    label_settles(history, labels, :species(part), revived, restoration)
  }
}

// Whether a label knows nothing of the split that led to `stage`. A species that's described later
// has nothing to do with it.
spec fn predates(history: History, label: Meaning, stage: Stage) -> Bool {
  every id: SpeciesId {
    if history.allows(label, id) {
      history.species[id].since < stage or history.is_kind_at(history.species[id].since, :describe)
    }
  }
}

// The specimen might have belonged to `divided`, and none of its labels is read after that was
// split.
pub proof fn split_leaves_ambiguous(
  history: History,
  labels: [Meaning],
  divided: Species,
  split: Stage,
) {
  require history.is_complete(), not labels.is_empty(), weigh(history, labels) returns _
  require history.is_kind_at(split, :split), divided.until == split
  require every label in labels { predates(history, label, split) }

  require weigh(history, labels).possible.has(divided)

  spec weighed = weigh(history, labels)

  // It's ambiguous among all the outcomes.
  claim weighed.verdict_at(split).status is :ambiguous
  claim every name in history.decisions[split - 1].to {
    weighed.verdict_at(split).candidates.has(name)
  }

  // Whatever is decided later, it might belong to any species that takes one of them in.
  claim every species in history.species {
    every outcome in species.lineages {
      if history.graph.since(outcome) == split { weighed.possible.has(species) }
    }
  }

  standing = labels[..weighed.labels_used]
  prove every species in history.species {
    every outcome in species.lineages {
      every life: List<lineages.Id> {
        if history.graph.since(outcome) == split
            and fits(history, life, standing)
            and passes_through(life, divided) {
          weighed.possible.has(species)
        }
      }
    }
  } by {
    if life.find_where(id => divided.lineages.has(id)) is some(step) {
      could_be_any_outcome(history, standing, life, step, divided, outcome)
      path_is_possible(history, labels, life[..=step] + [outcome], species)
    }
  }

  names = history.decisions[split - 1].to
  prove every name in names { weighed.verdict_at(split).candidates.has(name) } by {
    taxonomy.split_makes_lineage(history, name, split)
  }

  taxonomy.split_has_two_outcomes(history, split)
}

// Labels from before a split can't tell an animal from one that takes any other way out of it.
proof fn could_be_any_outcome(
  history: History,
  labels: [Meaning],
  life: [lineages.Id],
  step: Int,
  divided: Species,
  outcome: lineages.Id,
) {
  require could_be(history, life, labels), 0 <= step < life.size
  require history.species.has(divided), divided.lineages.has(life[step])
  require history.graph.has(outcome), divided.until == history.graph.since(outcome)
  require every label in labels { predates(history, label, history.graph.since(outcome)) }
  claim could_be(history, life[..=step] + [outcome], labels) and step + 2 <= 1 << 48

  split = history.graph.since(outcome)
  taxonomy.graph_is_dated(history)
  lineages.path_is_extended(history.graph, life, step, outcome)
  prove every label in labels {
    any id in life[..=step] + [outcome] { history.allows_lineage(label, id) }
  } by {
    if life.find_where(id => history.allows_lineage(label, id)) is some(labeled) {
      prove every each in history.species {
        if history.is_kind_at(each.since, :describe) and each.lineages.has(life[labeled]) {
          labeled == 0
        }
      } by {
        taxonomy.described_species_has_a_root(history, each)
      }

      if step < labeled {
        lineages.path_is_in_order(history.graph, life, step, labeled, split - 1)
      }
    }
  }
}

proof fn path_is_possible(
  history: History,
  labels: [Meaning],
  path: List<lineages.Id>,
  species: Species,
) {
  require not labels.is_empty(), weigh(history, labels) returns _
  require history.species.has(species), passes_through(path, species), path.size <= 1 << 48

  spec weighed = weigh(history, labels)
  claim if could_be(history, path, labels) and not labels.any(label => label.is_uncertain()) {
    weighed.labels_used == labels.size
  }

  claim if could_be(history, path, labels[..weighed.labels_used]) { weighed.possible.has(species) }
}

proof fn name_picks_species(history: History, life: [lineages.Id], species: Species, stage: Stage) {
  require history.species.has(species), species.is_valid_at(stage)
  claim is_called(history, life, species.name, stage) == passes_through(life, species)

  one = history.species.find(species) else return
  other = history.species.find_where(
    each => each.name == species.name and each.is_valid_at(stage) and passes_through(life, each)
  ) else return
  taxonomy.name_has_one_species(history, one, other, stage)
}

proof fn described_life_is_named(history: History, life: [lineages.Id], stage: Stage) {
  require history.is_complete(), history.graph.is_life(life), described_at(history, life) <= stage
  claim any species in history.species {
    species.is_valid_at(stage) and passes_through(life, species)
  }

  taxonomy.graph_is_dated(history)
  lineages.life_is_continuous(history.graph, life, stage)
  if life.first_where(id => history.graph.is_current(id, stage)) is some(id) {
    taxonomy.current_lineage_is_held(history, id, stage)
  }
}

proof fn named_life_is_described(history: History, life: [lineages.Id], name: Str, stage: Stage) {
  require history.graph.is_life(life), is_called(history, life, name, stage)
  claim described_at(history, life) <= stage

  taxonomy.graph_is_dated(history)
  at = history.species.find_where(each => each.is_valid_at(stage) and passes_through(life, each))
    else return
  step = life.find_where(id => history.species[at].lineages.has(id)) else return
  lineages.path_is_in_order(history.graph, life, 0, step, stage)
}

proof fn life_has_one_name(
  history: History,
  life: [lineages.Id],
  species: Species,
  name: Str,
  stage: Stage,
) {
  require history.graph.is_life(life), is_called(history, life, name, stage)
  require history.species.has(species), species.is_valid_at(stage), passes_through(life, species)
  claim species.name == name

  one = history.species.find(species) else return
  other = history.species.find_where(
    each => each.name == name and each.is_valid_at(stage) and passes_through(life, each)
  ) else return
  one_step = life.find_where(id => history.species[one].lineages.has(id)) else return
  other_step = life.find_where(id => history.species[other].lineages.has(id)) else return
  taxonomy.graph_is_dated(history)
  taxonomy.held_lineage_is_current(history, one, life[one_step], stage)
  taxonomy.held_lineage_is_current(history, other, life[other_step], stage)
  lineages.path_is_in_order(
    history.graph,
    life,
    min(one_step, other_step),
    max(one_step, other_step),
    stage,
  )
  taxonomy.lineage_has_one_species(history, one, other, life[one_step], stage)
}
