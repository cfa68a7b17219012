import random
import ./helpers { history_of, new_year }
import ./model

fn names_in(history: History, year: Int) -> Text {
  history.names_at(history.stage_on(new_year(year))).join(" ")
}

// What's wrong with adding `lines` to a history that has the species A, B and C.
fn problem_with(lines: [Str]) -> Problem? {
  _ = history_of(["1950 describe > A B C"] + lines) catch refused { return refused.problem }
  none
}

test "each decision takes effect on its date, whatever order it was recorded in" {
  history = history_of([
    "1990 restore N > B A",
    "1970 merge A B > M",
    "1950 describe > A B C",
    "1980 rename M > N",
    "1960 split C > C D",
  ])

  expect [1949, 1950, 1960, 1970, 1980, 1990].map(year => names_in(history, year))
    == ["", "A B C", "A B C D", "C D M", "C D N", "A B C D"]
}

test "decisions on one date take effect in the order that they were recorded" {
  expect problem_with(["1960 rename A > X", "1960 rename X > Y"]) is none
  expect problem_with(["1960 rename X > Y", "1960 rename A > X"]) == :unknown_name("X")
}

test "a name that's kept or used again has a new meaning" {
  history = history_of(["1950 describe > A B", "1960 merge A B > A", "1970 describe > B"])
  expect history.meaning("A", 0) is none and history.meaning("B", 2) is none
  expect history.meaning("A", 1) != history.meaning("A", 2)
  expect history.meaning("A", 2) == history.meaning("A", 3)
  expect history.meaning("B", 3) is not none and history.meaning("B", 3) != history.meaning("B", 1)
}

test "a decision has to have the shape of its kind" {
  line = each(
    "describe >",
    "describe A > X",
    "rename A > A",
    "rename A > X Y",
    "merge A > X",
    "merge A A > X",
    "merge A B > X Y",
    "split A > X",
    "split A > X X",
    "split A B > X Y",
    "restore A > X",
  )

  expect problem_with(["1960 {line}"]) == :wrong_shape
}

test "a decision retires names that are in use, and brings in names that aren't" {
  expect problem_with(["1940 rename A > X"]) == :unknown_name("A")
  expect problem_with(["1960 rename A > X", "1970 split A > Y Z"]) == :unknown_name("A")
  line = each("describe > C", "rename A > C", "merge A B > C", "split A > A C")
  expect problem_with(["1960 {line}"]) == :name_in_use("C")
}

test "a restoration reverses a species' latest merger, and no other" {
  nested: List<Str> = ["1960 merge A B > A", "1970 merge A C > A"]
  expect problem_with(nested + ["1980 restore A > A C", "1990 restore A > A B"]) is none
  expect problem_with(nested + ["1980 restore A > A B"]) == :other_parts(["A", "C"])
  expect problem_with(nested + ["1980 describe > C", "1990 restore A > A C"]) == :name_in_use("C")
  expect problem_with(nested + ["1980 split A > A X", "1990 restore A > A C"]) == :not_a_merger("A")
  expect problem_with(["1960 restore A > X Y"]) == :not_a_merger("A")
}

test "a genus's gaps are exactly the stages when it has no species" {
  for seed in 0..500 {
    var rng = random.new(seed)
    world = model.random_world(edit rng, 2 + seed % 13)
    history = helpers.history_in(world)
    for genus in ["A", "B", "Bg", "X"] {
      gaps = history.gaps_in(genus)
      expect gaps[0].since == 0 and gaps[1..].all(gap => gap.since > 0)
      for stage in 0..=world.lines.size {
        expect gaps.any(gap => gap.since <= stage < gap.until)
          != world.can_read(model.Label { stage, says: :genus(genus) })
      }
    }
  }
}

test "a species can unite 200 others, and no more" {
  names = List.filled_by(199, n => "S{n}").join(" ")
  lines: List<Text> = ["1960 describe > {names}", "1970 merge A {names} > A", "1980 merge A B > A"]
  expect problem_with(lines[..2].map(line => line[..])) is none
  expect problem_with(lines.map(line => line[..])) == :too_many_lineages
}
