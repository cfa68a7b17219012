// Steps in the proof of `weigh`.
part of evidence

// Whether `traced` has some lineages, and an animal that stays within them has to fit `labels`.
spec fn is_pinned(history: History, traced: Set<lineages.Id>, labels: [Meaning]) -> Bool {
  (any id: lineages.Id { traced.has(id) })
    and (every id: lineages.Id {
      if traced.has(id) { history.graph.has(id) }
    })
    and every label in labels {
      label is :species(id)
        and Int(id) < history.species.size
        and history.graph.confines(traced, history.species[id].lineages, history.species[id].since)
    }
}

proof fn traced_life_fits(
  history: History,
  traced: Set<lineages.Id>,
  labels: [Meaning],
  id: lineages.Id,
) {
  require history.graph.is_unbroken(traced), is_pinned(history, traced, labels), traced.has(id)
  claim fits(history, history.graph.life_through(id, traced), labels)

  life = history.graph.life_through(id, traced)
  taxonomy.graph_is_dated(history)
  prove every label in labels {
    any step in life { history.allows_lineage(label, step) }
  } by {
    if label is :species(only) {
      lineages.life_is_continuous(history.graph, life, history.species[only].since)
    }
  }
}

proof fn species_are_distinct(history: History) {
  claim history.species.all_distinct(each => (each.name, each.since))
}

spec fn is_traced(species: Species, traced: Set<lineages.Id>) -> Bool {
  any id in species.lineages { traced.has(id) }
}

proof fn traced_species_fit(history: History, traced: Set<lineages.Id>, labels: [Meaning]) {
  require history.graph.is_unbroken(traced), is_pinned(history, traced, labels)
  claim every species in history.species {
    if is_traced(species, traced) {
      any life: List<lineages.Id> {
        fits(history, life, labels) and passes_through(life, species)
      }
    }
  } by {
    if species.lineages.first_where(id => traced.has(id)) is some(id) {
      traced_life_fits(history, traced, labels, id)
    }
  }
}

proof fn last_description_fits(
  history: History,
  traced: Set<lineages.Id>,
  labels: [Meaning],
  possible: [read Species],
  last: Stage,
) {
  require history.graph.is_unbroken(traced), is_pinned(history, traced, labels)
  require every species in possible { history.species.has(species) and is_traced(species, traced) }
  require every species in history.species {
    if is_traced(species, traced) { possible.has(species) }
  }

  require is_last_description(history, possible, last)
  claim every root: lineages.Id {
    if history.is_complete() and traced.has(root) and history.graph.parents_of(root).is_empty() {
      history.graph.since(root) <= last
    }
  } by {
    taxonomy.root_was_described(history, root)
  }

  claim if history.is_complete() {
    any life: List<lineages.Id> {
      fits(history, life, labels) and described_at(history, life) == last
    }
  }

  if not history.is_complete() { return }

  // Some animal fits, so there was a description.
  if traced.keys().first() is some(id) {
    traced_life_fits(history, traced, labels, id)
    taxonomy.root_was_described(history, history.graph.life_through(id, traced)[0])
  }

  prove last > 0
  described = possible.first_where(species => species.since == last) else return
  root = described.lineages[0]
  taxonomy.described_species_has_a_root(history, described)
  traced_life_fits(history, traced, labels, root)
}

spec fn is_last_description(history: History, possible: [read Species], last: Stage) -> Bool {
  (every species in possible {
    if history.is_kind_at(species.since, :describe) { species.since <= last }
  })
    and (last == 0
      or (history.is_kind_at(last, :describe)
        and any species in possible { species.since == last }))
}
