// Explains, decision by decision, how a species list differs between two classifications.
import json { Json }
import ./evidence { Turn, Verdict, weigh }
import ./fauna { Group }
import ./taxonomy { History, Stage }
import ./translation { Cited, in_words }

pub data Step is Json {
  decision: Cited,
  gained: List<Text>,
  lost: List<Text>,
  length: Int,     // The list's, after this step.
  specimens: Int,  // How many have a different translation after it.
  became_ambiguous: Int,
  became_settled: Int,
  explanation: Text,
}

pub data Explanation is Json { from_length: Int, to_length: Int, steps: List<Step> }

// If `to` is earlier than `from`, each step undoes its decision, and the latest comes first.
pub fn explain(history: History, groups: [Group], from: Stage, to: Stage) -> Explanation {
  claim if fauna.species_list(history, groups, from) returns list {
    result.from_length == list.length
  }

  claim if fauna.species_list(history, groups, to) returns list { result.to_length == list.length }

  // This rests on the test at the end, so it's checked on every call.
  claim result.to_length - result.from_length
    == result.steps.sum(step => step.gained.size - step.lost.size)

  found = survey(history, groups, from, to)
  (from_length, to_length) = (found.listed_from.size, found.listed_to.size)
  proof is_list_length(history, groups, from, found.listed_from)
  proof is_list_length(history, groups, to, found.listed_to)
  var stages = found.effects.keys().sorted()
  if to < from { stages.reverse() }

  var steps = List<Step>(), length = from_length
  for stage in stages {
    invariant length - from_length == steps.sum(step => step.gained.size - step.lost.size)

    effect = found.effects[stage]
    if effect.specimens == 0 { continue }
    length += effect.listed_after.size - effect.listed_before.size
    steps.push(effect.as_step(translation.cite(history.decision_into(stage)), length, to < from))
  }

  if length != to_length { panic("the steps account for the whole change in length") }
  Explanation { from_length, to_length, steps }
}

// What one decision does to the specimens that might belong to its species. Those are the only ones
// that can put its species on the list, and it can't add or remove any other.
data Effect {
  listed_before: Set<Text> = Set(),
  listed_after: Set<Text> = Set(),
  specimens: Int = 0,
  became_ambiguous: Int = 0,
  became_settled: Int = 0,
}

// The lists at both ends, and each effect between them, under the stage that its decision leads to.
data Survey { listed_from: Set<Text>, listed_to: Set<Text>, effects: Map<Stage, Effect> }

// This finds all three in one pass, since weighing is most of the work.
fn survey(history: History, groups: [Group], from: Stage, to: Stage) -> Survey {
  claim every name: Text {
    result.listed_from.has(name)
      == any each in groups { weigh(history, each.labels).settles_as(name, from) }
  }

  claim every name: Text {
    result.listed_to.has(name)
      == any each in groups { weigh(history, each.labels).settles_as(name, to) }
  }

  var listed_from = Set<Text>(), listed_to = Set<Text>(), effects = Map<Stage, Effect>()
  for at, group in groups {
    invariant every name: Text {
      listed_from.has(name)
        == any each in groups[..at] { weigh(history, each.labels).settles_as(name, from) }
    }

    invariant every name: Text {
      listed_to.has(name)
        == any each in groups[..at] { weigh(history, each.labels).settles_as(name, to) }
    }

    weighed = weigh(history, group.labels)
    list_if_settled(edit listed_from, weighed.verdict_at(from))
    list_if_settled(edit listed_to, weighed.verdict_at(to))
    for turn in weighed.turns() {
      if min(from, to) < turn.stage <= max(from, to) {
        effects.get_or_insert_by(turn.stage, () => Effect {}).add(turn, to < from, group.specimens)
      }
    }
  }

  Survey { listed_from, listed_to, effects }
}

proof fn is_list_length(history: History, groups: [Group], stage: Stage, listed: Set<Text>) {
  require every name: Text {
    listed.has(name) == any each in groups { weigh(history, each.labels).settles_as(name, stage) }
  }

  claim if fauna.species_list(history, groups, stage) returns list { list.length == listed.size }

  if fauna.species_list(history, groups, stage) returns list {
    pigeonhole(list.species, each => each.name, listed.keys())
    pigeonhole(listed.keys(), name => name, list.species.map(each => each.name))
  }
}

fn list_if_settled(edit listed: Set<Text>, verdict: Verdict) {
  if verdict.status is :settled { listed.add(verdict.candidates[0]) }
}

fn Effect.add(edit self, turn: Turn, is_undone: Bool, specimens: Int) {
  (before, after) = if is_undone { (turn.after, turn.before) } else { (turn.before, turn.after) }
  if before.settled_name is some(name) { @listed_before.add(name) }
  if after.settled_name is some(name) { @listed_after.add(name) }
  if turn.changes_verdict { @specimens += specimens }
  if before.status == after.status { return }
  if after.status is :ambiguous { @became_ambiguous += specimens }
  if after.status is :settled { @became_settled += specimens }
}

fn Effect.as_step(self, take decision: Cited, length: Int, is_undone: Bool) -> Step {
  claim result.gained.size - result.lost.size == @listed_after.size - @listed_before.size

  gained = @listed_after.difference(@listed_before).keys().sorted()
  lost = @listed_before.difference(@listed_after).keys().sorted()
  var outcomes = List<Text>()
  if not lost.is_empty() { outcomes.push("the list loses {in_words(lost)}") }
  if not gained.is_empty() { outcomes.push("the list gains {in_words(gained)}") }
  if outcomes.is_empty() { outcomes.push("the list stays the same") }
  if @became_ambiguous > 0 {
    outcomes.push("{specimens_become(@became_ambiguous)} ambiguous")
  }

  if @became_settled > 0 { outcomes.push("{specimens_become(@became_settled)} settled") }
  lead = if is_undone { "With that undone" } else { "As a result" }
  explanation = "{decision.summary} {lead}, {outcomes.join("; ")}."
  Step {
    decision,
    gained,
    lost,
    length,
    specimens: @specimens,
    became_ambiguous: @became_ambiguous,
    became_settled: @became_settled,
    explanation,
  }
}

fn specimens_become(count: Int) -> Text { count.with_noun("specimen becomes", "specimens become") }
