// A lineage is a group of animals that no decision has yet divided. A species is a set of lineages,
// so a merger only unites sets, and can be undone. A split is different: it draws a new boundary
// that no earlier label knew of, so any animal of the old lineages may be in any of the new ones.

part lives

pub type Id = index of Graph.lineages

// `since` is the stage of the history at which the lineage begins.
data Links { parents: List<Id>, children: List<Id>, since: ProofOnly<Int> }

pub type Graph { lineages: List<Links> = [] }
  claim every parent: Id {
    every child: Id {
      @parents_of(child).has(parent) == @children_of(parent).has(child)
        and if @parents_of(child).has(parent) { parent < child }
    }
  }

pub spec fn Graph.has(self, id: Id) -> Bool { Int(id) < @lineages.size }

pub spec fn Graph.since(self, id: Id) -> Int {
  if @has(id) { @lineages[id].since } else { 0 }
}

pub spec fn Graph.parents_of(self, id: Id) -> [Id] {
  if @has(id) { @lineages[id].parents } else { [] }
}

pub spec fn Graph.children_of(self, id: Id) -> [Id] {
  if @has(id) { @lineages[id].children } else { [] }
}

// Whether a lineage has begun by `stage`, and hasn't been split.
pub spec fn Graph.is_current(self, id: Id, stage: Int) -> Bool {
  @has(id) and @since(id) <= stage and every child in @children_of(id) { stage < @since(child) }
}

// Whether each lineage lasts until the moment when all of its children begin.
pub spec fn Graph.is_dated(self) -> Bool {
  every child: Id {
    every parent in @parents_of(child) { @is_current(parent, @since(child) - 1) }
  }
}

pub fn Graph.new() -> Graph { Graph {} }

// Adds one outcome of splitting `parents`. A newly described species has none.
pub fn Graph.add(edit self, parents: [Id], since: Int) -> Id {
  proved require every parent in parents { @has(parent) }
  claim not (old self).has(result) and @has(result)
  claim @parents_of(result) == parents and @since(result) == since
  claim every other: Id {
    other == result
      or (@has(other) == (old self).has(other)
        and @parents_of(other) == (old self).parents_of(other)
        and @since(other) == (old self).since(other))
  }

  @lineages.push(Links { parents: copy parents, children: [], since: proof_only(since) })
  added = Id.at(@lineages, @lineages.size - 1)
  spec before = @lineages
  for done, parent in parents {
    invariant every id: Id {
      if Int(id) < before.size {
        @lineages[id].parents == before[Int(id)].parents
          and @lineages[id].since == before[Int(id)].since
          and every child: Id {
            @lineages[id].children.has(child)
              == (before[Int(id)].children.has(child)
                or (child == added and parents[..done].has(id)))
          }
      }
    }

    @lineages[parent].children.push(added)
  }

  added
}

// Whether one animal could be in each of these lineages in turn.
pub spec fn Graph.is_path(self, path: [Id]) -> Bool {
  (every id in path { Int(id) < @lineages.size }) and every i in 1..path.size {
    @lineages[path[i]].parents.has(path[i - 1]) and @lineages[path[i - 1]].children.has(path[i])
  }
}

// Every lineage that an animal in one of `seeds` could belong to, earlier or later. If `within` is
// given, the animal is known never to leave those.
pub fn Graph.through(self, seeds: [Id], within: Set<Id>?) -> Set<Id> {
  claim every path: List<Id> {
    if @is_path(path) and stays_within(path, within) and any id in path { seeds.has(id) } {
      every id in path { result.has(id) }
    }
  }

  // It adds nothing else. Each lineage in it leads on, both ways, and only through the seeds.
  claim every id in result { seeds.has(id) or (@has(id) and is_within(id, within)) }
  claim every seed in seeds { result.has(seed) }
  claim if @is_unbroken(within) and stays_within(seeds, within) { @is_unbroken(result) }
  claim every stage: Int {
    if @is_dated() and every seed in seeds { @is_current(seed, stage) } {
      @confines(result, seeds, stage)
    }
  }

  claim if @is_unbroken(within)
      and stays_within(seeds, within)
      and every seed in seeds { @has(seed) } {
    every id in result { @meets(id, seeds, within) }
  }

  (earlier, later) = (@reach(seeds, :earlier, within), @reach(seeds, :later, within))
  prove every stage: Int {
    every id: Id {
      if @is_dated() and every seed in seeds { @is_current(seed, stage) } {
        (if earlier.has(id) {
          @since(id) <= stage and (seeds.has(id) or not @is_current(id, stage))
        })
          and if later.has(id) {
            seeds.has(id) or (stage < @since(id) and @parents_of(id).size > 0)
          }
      }
    }
  } by {
    ancestors_are_past(self, seeds, within, earlier, stage, id)
    descendants_are_future(self, seeds, within, later, stage, id)
  }

  prove every path: List<Id> {
    every seed_at in 0..path.size {
      every at in 0..path.size {
        if @is_path(path) and stays_within(path, within) and seeds.has(path[seed_at]) {
          earlier.has(path[at]) or later.has(path[at])
        }
      }
    }
  } by {
    follow_path(self, path, within, earlier, later, seed_at, at)
  }

  prove every id: Id {
    if @is_unbroken(within)
        and stays_within(seeds, within)
        and (every seed in seeds { @has(seed) })
        and (earlier.has(id) or later.has(id)) {
      @meets(id, seeds, within)
    }
  } by {
    reached_lineage_meets_a_seed(self, seeds, within, earlier, later, id)
  }

  earlier.union(later)
}

type Direction = earlier | later

fn Graph.next(self, id: Id, direction: Direction) -> [Id] {
  match direction {
    :earlier => @lineages[id].parents
    :later => @lineages[id].children
  }
}

fn Graph.reach(self, seeds: [Id], direction: Direction, within: Set<Id>?) -> Set<Id> {
  claim every seed in seeds { result.has(seed) }
  claim every id: Id {
    if result.has(id) { @leads_into(id, direction, within, result) }
  }

  claim @is_reached(seeds, direction, within, result)

  var found = Set.of(seeds), pending = copy seeds
  while pending.pop() is some(current) {
    invariant every seed in seeds { found.has(seed) }
    invariant @is_reached(seeds, direction, within, found) and every id in pending { found.has(id) }
    invariant every id: Id {
      if found.has(id) and not pending.has(id) { @leads_into(id, direction, within, found) }
    }

    neighbors = @next(current, direction)
    for at, next in neighbors {
      invariant every seed in seeds { found.has(seed) }
      invariant @is_reached(seeds, direction, within, found)
        and found.has(current)
        and every id in pending { found.has(id) }
      invariant every id: Id {
        if found.has(id) and not pending.has(id) and id != current {
          @leads_into(id, direction, within, found)
        }
      }

      invariant every done in neighbors[..at] {
        if is_within(done, within) { found.has(done) }
      }

      if is_within(next, within) and found.add(next) { pending.push(next) }
    }
  }

  found
}

pub fn is_within(id: Id, within: Set<Id>?) -> Bool {
  if within is some(allowed) { allowed.has(id) } else { true }
}

pub spec fn stays_within(path: [Id], within: Set<Id>?) -> Bool {
  every id in path { is_within(id, within) }
}

// Whether `found` has every allowed lineage that's one step from `id`.
spec fn Graph.leads_into(
  self,
  id: Id,
  direction: Direction,
  within: Set<Id>?,
  found: Set<Id>,
) -> Bool {
  links = @lineages.get(Int(id)) else return true
  every next in if direction is :earlier { links.parents } else { links.children } {
    if is_within(next, within) { found.has(next) }
  }
}

// Whether all that's in `found` is a seed, or is allowed and one step from another that's there.
spec fn Graph.is_reached(
  self,
  seeds: [Id],
  direction: Direction,
  within: Set<Id>?,
  found: Set<Id>,
) -> Bool {
  every id: Id {
    if found.has(id) and not seeds.has(id) {
      is_within(id, within)
        and any previous in if direction is :earlier { @children_of(id) } else { @parents_of(id) } {
          found.has(previous)
        }
    }
  }
}

// Sets that no step leads out of have all of a path, on their side of its seed.
proof fn follow_path(
  graph: Graph,
  path: [Id],
  within: Set<Id>?,
  earlier: Set<Id>,
  later: Set<Id>,
  seed_at: Int,
  at: Int,
) {
  require graph.is_path(path), stays_within(path, within)
  require 0 <= seed_at < path.size, 0 <= at < path.size
  require earlier.has(path[seed_at]), later.has(path[seed_at])
  require every id: Id {
    if earlier.has(id) { graph.leads_into(id, :earlier, within, earlier) }
  }

  require every id: Id {
    if later.has(id) { graph.leads_into(id, :later, within, later) }
  }

  claim if at <= seed_at { earlier.has(path[at]) }
  claim if at >= seed_at { later.has(path[at]) }
  decreases (at - seed_at).abs()

  if at < seed_at {
    follow_path(graph, path, within, earlier, later, seed_at, at + 1)
  }

  if at > seed_at {
    follow_path(graph, path, within, earlier, later, seed_at, at - 1)
  }
}
