// Proofs that tracing lineages finds only those that some animal could really be in.
part of lineages

// Whether these are all the lineages of one animal, from its species' description until now.
pub spec fn Graph.is_life(self, path: [Id]) -> Bool {
  path.size >= 1
    and @is_path(path)
    and @parents_of(path[0]).is_empty()
    and @children_of(path[path.size - 1]).is_empty()
}

// Whether an animal in any of these lineages can stay within them, both earlier and later.
pub spec fn Graph.is_unbroken(self, within: Set<Id>?) -> Bool {
  every id: Id {
    if is_within(id, within) {
      (@parents_of(id).is_empty() or any parent in @parents_of(id) { is_within(parent, within) })
        and (@children_of(id).is_empty()
          or any child in @children_of(id) { is_within(child, within) })
    }
  }
}

// Whether an animal that stays within `traced` has to be in one of `allowed` at `stage`.
pub spec fn Graph.confines(self, traced: Set<Id>, allowed: [Id], stage: Int) -> Bool {
  every id: Id {
    if traced.has(id) {
      (if @is_current(id, stage) { allowed.has(id) })
        and if @parents_of(id).is_empty() { @since(id) <= stage }
    }
  }
}

// Whether some animal that's in `id` at one time is in a seed at one time, and stays within bounds.
pub spec fn Graph.meets(self, id: Id, seeds: [Id], within: Set<Id>?) -> Bool {
  any life: List<Id> {
    @is_life(life)
      and stays_within(life, within)
      and life.has(id)
      and any step in life { seeds.has(step) }
  }
}

proof fn ancestors_are_past(
  graph: Graph,
  seeds: [Id],
  within: Set<Id>?,
  found: Set<Id>,
  stage: Int,
  id: Id,
) {
  require graph.is_dated(), graph.is_reached(seeds, :earlier, within, found)
  require every seed in seeds { graph.is_current(seed, stage) }
  claim if found.has(id) {
    graph.since(id) <= stage and (seeds.has(id) or not graph.is_current(id, stage))
  }

  decreases graph.lineages.size - Int(id)

  if graph.children_of(id).first_where(child => found.has(child)) is some(child) {
    ancestors_are_past(graph, seeds, within, found, stage, child)
  }
}

proof fn descendants_are_future(
  graph: Graph,
  seeds: [Id],
  within: Set<Id>?,
  found: Set<Id>,
  stage: Int,
  id: Id,
) {
  require graph.is_dated(), graph.is_reached(seeds, :later, within, found)
  require every seed in seeds { graph.is_current(seed, stage) }
  claim if found.has(id) {
    seeds.has(id) or (stage < graph.since(id) and graph.parents_of(id).size > 0)
  }

  decreases Int(id)

  if graph.parents_of(id).first_where(parent => found.has(parent)) is some(parent) {
    descendants_are_future(graph, seeds, within, found, stage, parent)
  }
}

// One way to reach `id` from a description. It ends with `id`.
spec fn Graph.way_to(self, id: Id, within: Set<Id>?) -> [Id] {
  require @has(id)
  claim 1 <= result.size <= Int(id) + 1 and result[result.size - 1] == id and @is_path(result)
  claim if @is_unbroken(within) and is_within(id, within) {
    stays_within(result, within) and @parents_of(result[0]).is_empty()
  }

  decreases Int(id)

  parent = @parents_of(id).first_where(each => is_within(each, within)) else return [id]
  @way_to(parent, within) + [id]
}

// One way to carry `path` on until now.
pub spec fn Graph.carried_on(self, path: [Id], within: Set<Id>?) -> [Id] {
  require path.size >= 1, @is_path(path)
  claim path.is_prefix_of(result) and @is_path(result)
  claim result.size <= path.size + @lineages.size - Int(path[path.size - 1]) - 1
  claim if @is_unbroken(within) and stays_within(path, within) {
    stays_within(result, within) and @children_of(result[result.size - 1]).is_empty()
  }

  decreases @lineages.size - Int(path[path.size - 1])

  child =
    @children_of(path[path.size - 1]).first_where(each => is_within(each, within)) else return path
  @carried_on(path + [child], within)
}

// The life of one animal that's in `id` at some time.
pub spec fn Graph.life_through(self, id: Id, within: Set<Id>?) -> [Id] {
  require @has(id)
  claim result.has(id) and result.size <= 1 << 48
  claim if @is_unbroken(within) and is_within(id, within) {
    @is_life(result) and stays_within(result, within)
  }

  claim if @parents_of(id).is_empty() { result[0] == id }

  @carried_on(@way_to(id, within), within)
}

// One way to reach `id` from a description, by a seed that it descends from.
spec fn Graph.way_by_seed(self, id: Id, seeds: [Id], within: Set<Id>?, later: Set<Id>) -> [Id] {
  require @has(id)
  claim 1 <= result.size <= Int(id) + 1 and result[result.size - 1] == id and @is_path(result)
  claim if @is_unbroken(within)
      and stays_within(seeds, within)
      and @is_reached(seeds, :later, within, later)
      and later.has(id) {
    stays_within(result, within)
      and @parents_of(result[0]).is_empty()
      and any step in result { seeds.has(step) }
  }

  decreases Int(id)

  if seeds.has(id) { return @way_to(id, within) }
  parent = @parents_of(id).first_where(each => later.has(each)) else return [id]
  @way_by_seed(parent, seeds, within, later) + [id]
}

// One way to carry `path` on to a seed that descends from its end.
spec fn Graph.carried_to_seed(
  self,
  path: [Id],
  seeds: [Id],
  within: Set<Id>?,
  earlier: Set<Id>,
) -> [Id] {
  require path.size >= 1, @is_path(path)
  claim path.is_prefix_of(result) and @is_path(result)
  claim result.size <= path.size + Int(result[result.size - 1]) - Int(path[path.size - 1])
  claim if stays_within(path, within)
      and stays_within(seeds, within)
      and @is_reached(seeds, :earlier, within, earlier)
      and earlier.has(path[path.size - 1]) {
    stays_within(result, within) and seeds.has(result[result.size - 1])
  }

  decreases @lineages.size - Int(path[path.size - 1])

  last = path[path.size - 1]
  if seeds.has(last) { return path }
  child = @children_of(last).first_where(each => earlier.has(each)) else return path
  @carried_to_seed(path + [child], seeds, within, earlier)
}

proof fn reached_lineage_meets_a_seed(
  graph: Graph,
  seeds: [Id],
  within: Set<Id>?,
  earlier: Set<Id>,
  later: Set<Id>,
  id: Id,
) {
  require graph.is_unbroken(within),
    stays_within(seeds, within),
    every seed in seeds { graph.has(seed) }
  require graph.is_reached(seeds, :earlier, within, earlier),
    graph.is_reached(seeds, :later, within, later)
  require earlier.has(id) or later.has(id)
  claim graph.meets(id, seeds, within)

  prove graph.has(id) and is_within(id, within)

  way = if later.has(id) {
    graph.way_by_seed(id, seeds, within, later)
  } else {
    graph.carried_to_seed(graph.way_to(id, within), seeds, within, earlier)
  }

  prove way.has(id) and any step in way { seeds.has(step) }
  life = graph.carried_on(way, within)
  prove life.size <= 1 << 48 and graph.is_life(life) and stays_within(life, within)
  prove life.has(id) and any step in life { seeds.has(step) }
}

// From its description on, an animal is always in a current lineage.
pub proof fn life_is_continuous(graph: Graph, life: [Id], stage: Int) {
  require graph.is_dated(), graph.is_life(life), graph.since(life[0]) <= stage
  claim any id in life { graph.is_current(id, stage) }

  at = life.find_last_where(id => graph.since(id) <= stage) else return
  if at + 1 < life.size { prove graph.parents_of(life[at + 1]).has(life[at]) }
}

// It's in one at a time.
pub proof fn path_is_in_order(graph: Graph, path: [Id], earlier: Int, later: Int, stage: Int) {
  require graph.is_dated(), graph.is_path(path), 0 <= earlier <= later < path.size
  claim graph.since(path[earlier]) <= graph.since(path[later])
  claim if earlier < later and graph.is_current(path[earlier], stage) {
    stage < graph.since(path[later])
  }

  decreases later

  if earlier < later { path_is_in_order(graph, path, earlier, later - 1, stage) }
}

pub proof fn path_is_extended(graph: Graph, path: [Id], step: Int, child: Id) {
  require graph.is_path(path), 0 <= step < path.size, graph.parents_of(child).has(path[step])
  claim graph.is_path(path[..=step] + [child]) and step + 2 <= 1 << 48

  ids_grow(graph, path, step)
}

proof fn ids_grow(graph: Graph, path: [Id], step: Int) {
  require graph.is_path(path), 0 <= step < path.size
  claim step <= Int(path[step])
  decreases step

  if step > 0 { ids_grow(graph, path, step - 1) }
}
