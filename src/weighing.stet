// Steps in the proof of `weigh`.
part of evidence

// Whether an animal that stays within `traced` has to fit `labels`, which are all plain.
spec fn is_pinned(history: History, traced: Set<lineages.Id>, labels: [Meaning]) -> Bool {
  every label in labels {
    label is :species(id)
      and Int(id) < history.species.size
      and history.graph.confines(traced, history.species[id].lineages, history.species[id].since)
  }
}

// Whether `traced` has some lineages, and each is that of an animal which fits `labels`.
spec fn is_lived(history: History, traced: Set<lineages.Id>, labels: [Meaning]) -> Bool {
  (any id: lineages.Id { traced.has(id) }) and every id: lineages.Id {
    if traced.has(id) {
      any life: List<lineages.Id> { fits(history, life, labels) and life.has(id) }
    }
  }
}

proof fn pinned_life_fits(
  history: History,
  traced: Set<lineages.Id>,
  labels: [Meaning],
  life: [lineages.Id],
) {
  require is_pinned(history, traced, labels),
    history.graph.is_life(life),
    lineages.stays_within(life, traced)
  claim fits(history, life, labels)

  taxonomy.graph_is_dated(history)
  prove every label in labels {
    any step in life { history.allows_lineage(label, step) }
  } by {
    if label is :species(only) {
      lineages.life_is_continuous(history.graph, life, history.species[only].since)
    }
  }
}

// `traced` is what's left of `within` once the label at `at` has been weighed.
proof fn narrowed_lineages_are_lived(
  history: History,
  labels: [Meaning],
  at: Int,
  within: Set<lineages.Id>?,
  agreed: [lineages.Id],
  traced: Set<lineages.Id>,
) {
  require 0 <= at < labels.size, agreed.size > 0, traced.has(agreed[0])
  require if within is some(so_far) { is_pinned(history, so_far, labels[..at]) } else { at == 0 }
  require every id in agreed { history.allows_lineage(labels[at], id) }
  require every id in traced { history.graph.meets(id, agreed, within) }
  claim is_lived(history, traced, labels[..at + 1])

  prove every life: List<lineages.Id> {
    if history.graph.is_life(life)
        and lineages.stays_within(life, within)
        and any step in life { agreed.has(step) } {
      fits(history, life, labels[..at + 1])
    }
  } by {
    if within is some(so_far) { pinned_life_fits(history, so_far, labels[..at], life) }
  }
}

proof fn species_lineages_are_current(history: History, id: SpeciesId) {
  require Int(id) < history.species.size
  claim every lineage in history.species[id].lineages {
    history.graph.is_current(lineage, history.species[id].since)
  } by {
    taxonomy.held_lineage_is_current(history, Int(id), lineage, history.species[id].since)
  }
}

proof fn species_are_distinct(history: History) {
  claim history.species.all_distinct(each => (each.name, each.since))
}

spec fn is_traced(species: Species, traced: Set<lineages.Id>) -> Bool {
  any id in species.lineages { traced.has(id) }
}

proof fn traced_species_fit(history: History, traced: Set<lineages.Id>, labels: [Meaning]) {
  require is_lived(history, traced, labels)
  claim every species in history.species {
    if is_traced(species, traced) {
      any life: List<lineages.Id> {
        fits(history, life, labels) and passes_through(life, species)
      }
    }
  }
}

proof fn last_description_fits(
  history: History,
  traced: Set<lineages.Id>,
  labels: [Meaning],
  possible: [read Species],
  last: Stage,
) {
  require history.graph.is_unbroken(traced), is_lived(history, traced, labels)
  require every species in possible { history.species.has(species) and is_traced(species, traced) }
  require every species in history.species {
    if is_traced(species, traced) { possible.has(species) }
  }

  require is_last_description(history, possible, last)
  claim every root: lineages.Id {
    if history.is_complete() and traced.has(root) and history.graph.parents_of(root).is_empty() {
      history.graph.since(root) <= last
    }
  } by {
    taxonomy.root_was_described(history, root)
  }

  claim if history.is_complete() {
    any life: List<lineages.Id> {
      fits(history, life, labels) and described_at(history, life) == last
    }
  }

  if not history.is_complete() { return }

  // Some animal fits, so there was a description.
  if traced.keys().first() is some(id) {
    prove history.graph.has(id)
    taxonomy.root_was_described(history, history.graph.life_through(id, traced)[0])
  }

  prove last > 0
  described = possible.first_where(species => species.since == last) else return
  root = described.lineages[0]
  taxonomy.described_species_has_a_root(history, described)
  prove traced.has(root)
  prove every life: List<lineages.Id> {
    if history.graph.is_life(life) and life.has(root) { life[0] == root }
  }
}

spec fn is_last_description(history: History, possible: [read Species], last: Stage) -> Bool {
  (every species in possible {
    if history.is_kind_at(species.since, :describe) { species.since <= last }
  })
    and (last == 0
      or (history.is_kind_at(last, :describe)
        and any species in possible { species.since == last }))
}
