import random
import ./helpers { evidence_of, history_in, history_of, meanings_in, new_year }
import ./model

// The candidates, with "?" for a species that hasn't been described.
fn Verdict.names(self) -> List<Text> {
  if @may_be_undescribed { [Text("?")] + @candidates } else { copy @candidates }
}

fn called(history: History, labels: [Str], year: Int) -> Text {
  evidence_of(history, labels).verdict_at(history.stage_on(new_year(year))).names().join(" ")
}

test "a label from before a split is ambiguous until the specimen is identified again" {
  history = history_of(["1950 describe > A", "1970 split A > A B"])
  expect called(history, ["1960 A"], 1965) == "A"
  expect called(history, ["1960 A"], 1980) == "A B"
  expect called(history, ["1960 A", "1969 A"], 1980) == "A B"
  expect called(history, ["1960 A", "1975 A"], 1980) == "A"
  expect called(history, ["1975 B"], 1965) == "A"
}

test "a restoration brings back only the distinctions that the labels support" {
  history = history_of([
    "1950 describe > A B C",
    "1970 merge A B > A",
    "1980 rename A > M",
    "1990 restore M > A B",
  ])

  expect [1960, 1975, 1985, 1995].map(year => called(history, ["1960 B"], year))
    == ["B", "A", "M", "B"]
  expect called(history, ["1995 B"], 1960) == "B"
  expect called(history, ["1975 A"], each(1960, 1995)) == "A B"
  expect called(history, ["1960 B", "1975 A"], 1995) == "B"
  expect called(history, ["1960 B", "1965 C", "1975 A"], 1995) == "A B"
  expect called(history, ["1960 B", "1975 A", "1995 A"], 1960) == "A"
}

test "a split that reuses the old names isn't a restoration" {
  history = history_of(["1950 describe > A B", "1970 merge A B > M", "1990 split M > A B"])
  expect called(history, ["1960 A"], 1995) == "A B"
}

test "an ambiguity is hidden by a merger of all its candidates, and returns with them" {
  history = history_of([
    "1950 describe > X",
    "1960 split X > A B",
    "1970 merge A B > M",
    "1980 restore M > A B",
  ])

  expect [1965, 1975, 1985].map(year => called(history, ["1955 X"], year)) == ["A B", "M", "A B"]
}

test "an overruled label doesn't settle a later ambiguity" {
  history = history_of(["1950 describe > A C", "1970 split C > C D", "1980 merge A D > A"])
  expect called(history, ["1955 A", "1960 C"], 1990) == "A C"
}

test "a specimen has no name before its species is described" {
  history = history_of(["1950 describe > A", "1970 describe > B", "1980 merge A B > A"])
  expect called(history, ["1975 B"], 1960) == "?"
  expect called(history, ["1985 A"], 1960) == "? A"
  expect called(history, ["1985 A"], 1940) == "?"
}

test "an uncertain label overrules older ones, and narrows a newer one or is overruled by it" {
  history = history_of(["1950 describe > A B C", "1970 merge A B C > M", "1990 restore M > A B C"])
  expect called(history, ["1955 A", "1960 A or B"], 1995) == "A B"
  expect called(history, ["1955 A or C", "1960 A or B"], 1995) == "A B"
  expect called(history, ["1955 A", "1960 A or B", "1980 M"], 1995) == "A B"
  expect called(history, ["1960 A or B"], 1980) == "M"
  expect evidence_of(history, ["1955 C", "1960 A or B", "1995 C"]).labels_used == 1
}

test "an uncertain label's ambiguity cites a decision only if it's settled on the way there" {
  history = history_of([
    "1950 describe > X",
    "1960 split X > A B",
    "1970 rename B > C",
    "1980 merge A C > M",
    "1990 restore M > A C",
  ])

  weighed = evidence_of(history, ["1975 A or C"])
  expect [2, 3, 4, 5].map(stage => weighed.unsettled_by(3, stage)) == [none, none, none, 5]
  expect [2, 3, 4, 5].map(stage => weighed.unsettled_by(5, stage)) == [4, 4, none, none]
}

test "a genus allows its species of the label's day, and later only those that are described" {
  history = history_of([
    "1900 describe > G G_a G_b Ga_c H_d H_e",
    "1910 rename G_b > H_b",
    "1930 rename G_a > H_a",
    "1940 rename H_d > G_d",
    "1950 split H_e > G_e H_e",
    "1960 describe > G_f H_g",
    "1970 rename G_f > H_f",
  ])

  label = each("1920 G sp.", "1920 cf. G_a", "1920 cf. G")
  expect called(history, [label], 1920) == "? G G a"
  expect called(history, [label], 1980) == "G H a H f"
  expect called(history, [label, "1980 H_f"], 1965) == "G f"
  expect evidence_of(history, [label, "1980 G_d"]).labels_used == 1
}

test "translations agree with a list of every possible animal" {
  set_time_limit(120s)
  for seed in 0..1500 {
    var rng = random.new(seed)
    world = model.random_world(edit rng, 2 + seed % 13)
    history = history_in(world)
    for _ in 0..10 {
      labels = world.random_labels(edit rng)
      weighed = weigh(history, meanings_in(history, labels))
      expect weighed.labels_used == world.standing(labels).size
      read_at = labels[labels.size - 1].stage
      for stage in 0..=world.lines.size {
        (verdict, expected) = (weighed.verdict_at(stage), world.translate(labels, stage))
        expect verdict.names() == expected
        expect (verdict.status is :ambiguous) == (expected.size > 1)
        expect (verdict.status is :undescribed) == (expected == ["?"])
        expect weighed.unsettled_by(read_at, stage) == world.blame(labels, stage)
      }
    }
  }
}
