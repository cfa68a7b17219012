// A lineage is a group of animals that no decision has yet divided. A species is a set of lineages,
// so a merger only unites sets, and can be undone. A split is different: it draws a new boundary
// that no earlier label knew of, so any animal of the old lineages may be in any of the new ones.

pub type Id = index of Graph.lineages

data Links { parents: List<Id>, children: List<Id> }

pub type Graph { lineages: List<Links> = [] }

pub fn Graph.new() -> Graph { Graph {} }

// Adds one outcome of splitting `parents`. A newly described species has none.
pub fn Graph.add(edit self, parents: [Id]) -> Id {
  @lineages.push(Links { parents: copy parents, children: [] })
  added = Id.at(@lineages, @lineages.size - 1)
  for parent in parents { @lineages[parent].children.push(added) }
  added
}

// Every lineage that an animal in one of `seeds` could belong to, earlier or later. If `within` is
// given, the animal is known never to leave those.
pub fn Graph.through(self, seeds: [Id], within: Set<Id>?) -> Set<Id> {
  @reach(seeds, :earlier, within).union(@reach(seeds, :later, within))
}

type Direction = earlier | later

fn Graph.next(self, id: Id, direction: Direction) -> [Id] {
  match direction {
    :earlier => @lineages[id].parents
    :later => @lineages[id].children
  }
}

fn Graph.reach(self, seeds: [Id], direction: Direction, within: Set<Id>?) -> Set<Id> {
  var found = Set.of(seeds), visited = 0
  while visited < found.size {
    for next in @next(found.key_at(visited), direction) {
      if is_within(next, within) { found.add(next) }
    }

    visited += 1
  }

  found
}

pub fn is_within(id: Id, within: Set<Id>?) -> Bool {
  if within is some(allowed) { allowed.has(id) } else { true }
}
