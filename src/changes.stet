// Explains, decision by decision, how a species list differs between two classifications.
import json { Json }
import ./evidence { Turn }
import ./fauna { Group }
import ./taxonomy { History, Stage }
import ./translation { Cited, in_words }

pub data Step is Json {
  decision: Cited,
  gained: List<Text>,
  lost: List<Text>,
  length: Int,     // The list's, after this step.
  specimens: Int,  // How many have a different translation after it.
  became_ambiguous: Int,
  became_settled: Int,
  explanation: Text,
}

pub data Explanation is Json { from_length: Int, to_length: Int, steps: List<Step> }

// If `to` is earlier than `from`, each step undoes its decision, and the latest comes first.
pub fn explain(history: History, groups: [Group], from: Stage, to: Stage) -> Explanation {
  claim result.from_length == fauna.species_list(groups, from).length
  claim result.to_length == fauna.species_list(groups, to).length

  // This rests on the test at the end, so it's checked on every call.
  claim result.to_length - result.from_length
    == result.steps.sum(step => step.gained.size - step.lost.size)

  from_length = fauna.species_list(groups, from).length
  effects = effects_between(groups, from, to)
  var stages = effects.keys().sorted()
  if to < from { stages.reverse() }

  var steps = List<Step>(), length = from_length
  for stage in stages {
    effect = effects[stage]
    if effect.specimens == 0 { continue }
    length += effect.listed_after.size - effect.listed_before.size
    steps.push(effect.as_step(translation.cite(history.decision_into(stage)), length, to < from))
  }

  to_length = fauna.species_list(groups, to).length
  if length != to_length { panic("the steps account for the whole change in length") }
  Explanation { from_length, to_length, steps }
}

// What one decision does to the specimens that might belong to its species. Those are the only ones
// that can put its species on the list, and it can't add or remove any other.
data Effect {
  listed_before: Set<Text> = Set(),
  listed_after: Set<Text> = Set(),
  specimens: Int = 0,
  became_ambiguous: Int = 0,
  became_settled: Int = 0,
}

// Each is under the stage that its decision leads to.
fn effects_between(groups: [Group], from: Stage, to: Stage) -> Map<Stage, Effect> {
  var effects = Map<Stage, Effect>()
  for group in groups {
    for turn in group.evidence.turns() {
      if min(from, to) < turn.stage <= max(from, to) {
        effects.get_or_insert_by(turn.stage, () => Effect {}).add(turn, to < from, group.specimens)
      }
    }
  }

  effects
}

fn Effect.add(edit self, turn: Turn, is_undone: Bool, specimens: Int) {
  (before, after) = if is_undone { (turn.after, turn.before) } else { (turn.before, turn.after) }
  if before.settled_name is some(name) { @listed_before.add(name) }
  if after.settled_name is some(name) { @listed_after.add(name) }
  if turn.changes_verdict { @specimens += specimens }
  if before.status == after.status { return }
  if after.status is :ambiguous { @became_ambiguous += specimens }
  if after.status is :settled { @became_settled += specimens }
}

fn Effect.as_step(self, take decision: Cited, length: Int, is_undone: Bool) -> Step {
  claim result.gained.size - result.lost.size == @listed_after.size - @listed_before.size

  gained = @listed_after.difference(@listed_before).keys().sorted()
  lost = @listed_before.difference(@listed_after).keys().sorted()
  var outcomes = List<Text>()
  if not lost.is_empty() { outcomes.push("the list loses {in_words(lost)}") }
  if not gained.is_empty() { outcomes.push("the list gains {in_words(gained)}") }
  if outcomes.is_empty() { outcomes.push("the list stays the same") }
  if @became_ambiguous > 0 {
    outcomes.push("{specimens_become(@became_ambiguous)} ambiguous")
  }

  if @became_settled > 0 { outcomes.push("{specimens_become(@became_settled)} settled") }
  lead = if is_undone { "With that undone" } else { "As a result" }
  explanation = "{decision.summary} {lead}, {outcomes.join("; ")}."
  Step {
    decision,
    gained,
    lost,
    length,
    specimens: @specimens,
    became_ambiguous: @became_ambiguous,
    became_settled: @became_settled,
    explanation,
  }
}

fn specimens_become(count: Int) -> Text { count.with_noun("specimen becomes", "specimens become") }
