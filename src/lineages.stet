// A lineage is a group of animals that no decision has yet divided. A species is a set of lineages,
// so a merger only unites sets, and can be undone. A split is different: it draws a new boundary
// that no earlier label knew of, so any animal of the old lineages may be in any of the new ones.

pub type Id = index of Graph.lineages

data Links { parents: List<Id>, children: List<Id> }

pub type Graph { lineages: List<Links> = [] }

pub fn Graph.new() -> Graph { Graph {} }

// Adds one outcome of splitting `parents`. A newly described species has none.
pub fn Graph.add(edit self, parents: [Id]) -> Id {
  @lineages.push(Links { parents: copy parents, children: [] })
  added = Id.at(@lineages, @lineages.size - 1)
  for parent in parents { @lineages[parent].children.push(added) }
  added
}
