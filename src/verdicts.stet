// Proofs of what a verdict says about the animal that a specimen came from.
part of evidence

spec fn is_called(history: History, life: [lineages.Id], name: Str, stage: Stage) -> Bool {
  any species in history.species {
    species.name == name and species.is_valid_at(stage) and passes_through(life, species)
  }
}

// The candidates are exactly the names of the animals that fit the labels which stand.
pub proof fn candidates_are_exact(history: History, labels: [SpeciesId], stage: Stage, name: Text) {
  require not labels.is_empty(), weigh(history, labels) returns _

  spec weighed = weigh(history, labels)
  claim weighed.verdict_at(stage).candidates.has(name) == any life: List<lineages.Id> {
    fits(history, life, labels[..weighed.labels_used]) and is_called(history, life, name, stage)
  }
}

// A specimen is settled as a species exactly if every one of those animals belongs to it.
pub proof fn settled_is_exact(history: History, labels: [SpeciesId], stage: Stage, name: Text) {
  require history.is_complete(), not labels.is_empty(), weigh(history, labels) returns _

  spec weighed = weigh(history, labels)
  claim weighed.settles_as(name, stage) == every life: List<lineages.Id> {
    if fits(history, life, labels[..weighed.labels_used]) { is_called(history, life, name, stage) }
  }

  standing = labels[..weighed.labels_used]
  prove every life: List<lineages.Id> {
    if weighed.settles_as(name, stage) and fits(history, life, standing) {
      is_called(history, life, name, stage)
    }
  } by {
    described_life_is_named(history, life, stage)
    if history.species.first_where(each => each.is_valid_at(stage) and passes_through(life, each))
        is some(species) {
      prove weighed.possible.has(species)
      only_one_counts(weighed.possible, species, name, stage)
    }
  }

  if every life: List<lineages.Id> {
    if fits(history, life, standing) { is_called(history, life, name, stage) }
  } {
    prove every life: List<lineages.Id> {
      if fits(history, life, standing) { described_at(history, life) <= stage }
    } by {
      named_life_is_described(history, life, name, stage)
    }

    prove every species in weighed.possible {
      every life: List<lineages.Id> {
        if species.is_valid_at(stage)
            and fits(history, life, standing)
            and passes_through(life, species) {
          species.name == name
        }
      }
    } by {
      life_has_one_name(history, life, species, name, stage)
    }

    prove weighed.possible.any(each => each.is_valid_at(stage) and each.name == name)
    prove every one in weighed.possible {
      every other in weighed.possible {
        if one.is_valid_at(stage) and other.is_valid_at(stage) { one.since == other.since }
      }
    } by {
      if history.species.find(one) is some(one_at)
          and history.species.find(other) is some(other_at) {
        taxonomy.name_has_one_species(history, one_at, other_at, stage)
      }
    }

    prove weighed.possible.count(each => each.is_valid_at(stage)) == 1
  }
}

proof fn only_one_counts(possible: [read Species], species: Species, name: Str, stage: Stage) {
  require possible.count(each => each.is_valid_at(stage)) == 1
  require possible.any(each => each.is_valid_at(stage) and each.name == name)
  require possible.has(species), species.is_valid_at(stage)
  claim species.name == name
}

proof fn described_life_is_named(history: History, life: [lineages.Id], stage: Stage) {
  require history.is_complete(), history.graph.is_life(life), described_at(history, life) <= stage
  claim any species in history.species {
    species.is_valid_at(stage) and passes_through(life, species)
  }

  taxonomy.graph_is_dated(history)
  lineages.life_is_continuous(history.graph, life, stage)
  if life.first_where(id => history.graph.is_current(id, stage)) is some(id) {
    taxonomy.current_lineage_is_held(history, id, stage)
  }
}

proof fn named_life_is_described(history: History, life: [lineages.Id], name: Str, stage: Stage) {
  require history.graph.is_life(life), is_called(history, life, name, stage)
  claim described_at(history, life) <= stage

  taxonomy.graph_is_dated(history)
  at = history.species.find_where(each => each.is_valid_at(stage) and passes_through(life, each))
    else return
  step = life.find_where(id => history.species[at].lineages.has(id)) else return
  taxonomy.held_lineage_is_current(history, at, life[step], stage)
  lineages.path_is_in_order(history.graph, life, 0, step, stage)
}

proof fn life_has_one_name(
  history: History,
  life: [lineages.Id],
  species: Species,
  name: Str,
  stage: Stage,
) {
  require history.graph.is_life(life), is_called(history, life, name, stage)
  require history.species.has(species), species.is_valid_at(stage), passes_through(life, species)
  claim species.name == name

  one = history.species.find(species) else return
  other = history.species.find_where(
    each => each.name == name and each.is_valid_at(stage) and passes_through(life, each)
  ) else return
  one_step = life.find_where(id => history.species[one].lineages.has(id)) else return
  other_step = life.find_where(id => history.species[other].lineages.has(id)) else return
  taxonomy.graph_is_dated(history)
  taxonomy.held_lineage_is_current(history, one, life[one_step], stage)
  taxonomy.held_lineage_is_current(history, other, life[other_step], stage)
  lineages.path_is_in_order(
    history.graph,
    life,
    min(one_step, other_step),
    max(one_step, other_step),
    stage,
  )
  prove one_step == other_step
  taxonomy.lineage_has_one_species(history, one, other, life[one_step], stage)
}
