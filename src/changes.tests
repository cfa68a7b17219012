import random
import tasks
import ./helpers { certain_names, history_in, meanings_in }
import ./model

test "each step of an explanation agrees with the model, forward and back" {
  for seed in 0..1500 {
    var rng = random.new(seed)
    world = model.random_world(edit rng, 2 + seed % 11)
    history = history_in(world)
    specimens = List.filled_by(seed % 6, _ => world.random_labels(edit rng))
    groups = specimens.map(labels => Group { labels: meanings_in(history, labels), specimens: 2 })
    (from, to) = (rng.below(world.lines.size + 1), rng.below(world.lines.size + 1))
    explained = explain(history, groups, from, to)
    expect explained.from_length == certain_names(translations(world, specimens, from)).size
    expect explained.to_length == certain_names(translations(world, specimens, to)).size

    var at = from, seen = 0
    while at != to {
      next = at + (to - at).sign()
      (before, after) = (translations(world, specimens, at), translations(world, specimens, next))
      if before != after {
        expect explained.steps[seen].decision.id == max(at, next)
        expect_step(explained.steps[seen], before, after)
        seen += 1
      }

      at = next
    }

    expect seen == explained.steps.size
  }
}

test "a report's memory doesn't grow with its groups times its decisions" {
  cycle: List<Str> = each(
    ["1960 rename S > T", "1960 rename T > S"],
    ["1960 split S > A B", "1960 merge A B > S"],
    ["1960 restore S > A B", "1960 merge A B > S"],
  )

  var lines: List<Str> = ["1950 describe > A B", "1950 merge A B > S"]
  for _ in 0..100 { lines.extend(cycle) }
  history = helpers.history_of(lines)
  label = history.meaning("S", 2) else panic("the merger made S")
  groups = List.filled(2000, Group { labels: [:species(label)], specimens: 1 })

  // Their possible species would take over 3 MB together.
  lengths = tasks.isolated(limits: tasks.Limits { memory: 1 << 20 }, () => {
    list = fauna.species_list(history, groups, lines.size)
    (list.length, explain(history, groups, 0, lines.size).to_length)
  })

  expect lengths == (1, 1)
}

fn translations(
  world: model.World,
  specimens: [List<model.Label>],
  stage: Int,
) -> List<List<Text>> {
  specimens.map(labels => world.translate(labels, stage))
}

fn expect_step(step: Step, before: [List<Text>], after: [List<Text>]) {
  (listed_before, listed_after) = (certain_names(before), certain_names(after))
  expect step.gained == listed_after.filter(name => not listed_before.has(name))
  expect step.lost == listed_before.filter(name => not listed_after.has(name))
  expect step.length == listed_after.size

  pairs = List.filled_by(before.size, at => (copy before[at], copy after[at]))
  expect step.specimens == 2 * pairs.count(((was, now)) => was != now)
  expect step.became_ambiguous == 2 * pairs.count(((was, now)) => was.size == 1 and now.size > 1)
  expect step.became_settled
    == 2 * pairs.count(((was, now)) => not is_settled(was) and is_settled(now))
}

fn is_settled(names: [Text]) -> Bool { names.size == 1 and names[0] != "?" }
