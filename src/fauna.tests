import random
import ./helpers { certain_names, history_in, meanings_in }
import ./model

// The model's translations of these specimens, each of which stands for `at + 1` alike.
fn expected_at(world: model.World, specimens: [List<model.Label>], stage: Int) -> List<List<Text>> {
  var expected = List<List<Text>>()
  for at, labels in specimens { expected.grow_by(at + 1, world.translate(labels, stage)) }
  expected
}

test "species lists agree with the model, and count every specimen at every date" {
  for seed in 0..500 {
    var rng = random.new(seed)
    world = model.random_world(edit rng, 2 + seed % 11)
    history = history_in(world)
    specimens = List.filled_by(seed % 6, _ => world.random_labels(edit rng))
    groups = List.filled_by(specimens.size, at => Group {
      labels: meanings_in(history, specimens[at]),
      specimens: at + 1,
    })

    for stage in 0..=world.lines.size {
      (list, expected) =
        (species_list(history, groups, stage), expected_at(world, specimens, stage))
      certain = certain_names(expected)
      expect list.specimens == expected.size and list.length == certain.size
      expect list.species == certain.map(name => Listed {
        name,
        specimens: expected.count(names => names == [copy name]),
      })

      expect list.possible == world.names_at(stage).filter(name => {
        not certain.has(name) and expected.any(names => names.has(name))
      })

      expect list.undescribed == expected.count(names => names == ["?"])
      expect list.ambiguous.sum(each => each.specimens) == expected.count(names => names.size > 1)
      for each in list.ambiguous {
        unnamed: List<Text> = if each.may_be_undescribed { ["?"] } else { [] }
        expect each.specimens == expected.count(names => names == unnamed + each.candidates)
      }
    }
  }
}
