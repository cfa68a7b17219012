// The species list of a collection of specimens.
import json { Json }
import ./evidence { Status, Verdict, weigh }
import ./taxonomy { History, Meaning, Stage }

// Specimens whose labels mean the same. Their evidence can be as large as the history, so a report
// weighs one group at a time, and doesn't keep it.
pub data Group { labels: List<Meaning>, specimens: Size } where not labels.is_empty()

pub data Listed is Json { name: Text, specimens: Int }
pub data Unresolved is Json { candidates: List<Text>, may_be_undescribed: Bool, specimens: Int }

// Each specimen is counted in exactly one of `species`, `ambiguous` and `undescribed`.
pub data SpeciesList is Json {
  specimens: Int,
  length: Int,
  species: List<Listed>,  // Those that at least one specimen certainly belongs to.
  possible: List<Text>,   // Those that only ambiguous specimens might belong to.
  ambiguous: List<Unresolved>,
  undescribed: Int,
}

// How many of these specimens have `status` at `stage`.
spec fn count_with(history: History, groups: [Group], stage: Stage, status: Status) -> Int {
  groups.sum(group => {
    if weigh(history, group.labels).verdict_at(stage).status == status {
      group.specimens
    } else {
      0
    }
  })
}

// How many are settled as `name`.
spec fn count_as(history: History, groups: [Group], stage: Stage, name: Str) -> Int {
  groups.sum(group => {
    if weigh(history, group.labels).settles_as(name, stage) { group.specimens } else { 0 }
  })
}

data Tally { settled: Map<Text, Int>, ambiguous: Map<Verdict, Int>, undescribed: Int }

fn tally(history: History, groups: [Group], stage: Stage) -> Tally {
  claim result.settled.values().sum() + result.ambiguous.values().sum() + result.undescribed
    == groups.sum(group => group.specimens)
  claim every name: Text {
    result.settled.has(name)
      == any each in groups { weigh(history, each.labels).settles_as(name, stage) }
  }

  claim result.undescribed == count_with(history, groups, stage, :undescribed)
  claim every name: Text {
    (result.settled.get(name) else 0) == count_as(history, groups, stage, name)
  }

  var settled = Map<Text, Int>(), ambiguous = Map<Verdict, Int>(), undescribed = 0
  for at, group in groups {
    invariant settled.values().sum() + ambiguous.values().sum() + undescribed
      == groups[..at].sum(each => each.specimens)

    invariant undescribed == count_with(history, groups[..at], stage, :undescribed)

    // Only a settled specimen puts a name on the list.
    invariant every name: Text {
      settled.has(name)
        == any each in groups[..at] { weigh(history, each.labels).settles_as(name, stage) }
    }

    verdict = weigh(history, group.labels).verdict_at(stage)
    match verdict.status {
      :settled => settled.get_or_insert(verdict.candidates[0], 0) += group.specimens
      :ambiguous => ambiguous.get_or_insert(verdict, 0) += group.specimens
      :undescribed => undescribed += group.specimens
    }
  }

  Tally { settled, ambiguous, undescribed }
}

pub fn species_list(history: History, groups: [Group], stage: Stage) -> SpeciesList {
  // Whatever the classification, every specimen is counted once.
  claim result.specimens == groups.sum(group => group.specimens)
  claim result.specimens
    == result.species.sum(each => each.specimens)
      + result.ambiguous.sum(each => each.specimens)
      + result.undescribed

  // The list has a species if some specimen is settled as that, and never on a mere possibility.
  claim result.length == result.species.size and result.species.all_distinct(each => each.name)
  claim every name: Text {
    result.species.any(each => each.name == name)
      == any group in groups { weigh(history, group.labels).settles_as(name, stage) }
  }

  // Each is counted where its own verdict puts it.
  claim result.undescribed == count_with(history, groups, stage, :undescribed)
  claim every each in result.species {
    each.specimens == count_as(history, groups, stage, each.name)
  }

  counts = tally(history, groups, stage)
  species = counts.settled.map((name, specimens) => Listed { name, specimens })

  // Uncertain labels can give every specimen its own candidates, so these are moved and not copied.
  var ambiguous = List<Unresolved>(), mentioned = Set<Text>()
  entries = (take counts.ambiguous).into_list()
  spec listed = entries
  for at, (verdict, specimens) in take entries {
    invariant ambiguous.sum(each => each.specimens) == listed[..at].sum(entry => entry.1)

    Verdict { candidates, may_be_undescribed, .. } = take verdict
    mentioned.extend(candidates)
    ambiguous.push(Unresolved { candidates, may_be_undescribed, specimens })
  }

  ambiguous.sort_by(each => (each.candidates[..], each.may_be_undescribed))
  SpeciesList {
    specimens: groups.sum(group => Int(group.specimens)),
    length: species.size,
    species: species.sorted_by(each => each.name[..]),
    possible: mentioned.keys().filter(name => not counts.settled.has(name)).sorted(),
    ambiguous,
    undescribed: counts.undescribed,
  }
}
