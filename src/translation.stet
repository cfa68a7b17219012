// A verdict as callers see it, with the decision that makes it ambiguous.
import format { Flat }
import json { Json }
import time { Date }
import ./evidence { Evidence, Verdict }
import ./taxonomy { Decision, History, Kind, Stage }

pub data Translation is Json { verdict: Flat<Verdict>, ambiguous_because: Cited? }

pub fn translate(history: History, weighed: Evidence, stage: Stage) -> Translation {
  claim result.verdict.value == weighed.verdict_at(stage)
  claim (result.ambiguous_because is not none) == (result.verdict.value.status is :ambiguous)

  Translation {
    verdict: Flat(weighed.verdict_at(stage)),
    ambiguous_because: weighed.unsettled_by(stage).map(cause => cite(history.decision_into(cause))),
  }
}

pub data Cited is Json { id: Int, date: Date, kind: Kind, summary: Text }

pub fn cite(decision: Decision) -> Cited {
  (from, to) = (in_words(decision.from), in_words(decision.to))
  summary = match decision.kind {
    :describe => "{to} {if decision.to.size == 1 { "was" } else { "were" }} described."
    :rename => "{from} was renamed {to}."
    :merge => "{from} were merged as {to}."
    :split => "{from} was split into {to}."
    :restore => "{to} were restored from {from}."
  }

  Cited { id: decision.id, date: decision.date, kind: decision.kind, summary }
}

pub fn in_words(names: [Text]) -> Text {
  if names.size <= 2 { return names.join(" and ") }
  "{names[..names.size - 1].join(", ")} and {names[names.size - 1]}"
}

expect in_words(["A"]) == "A" and in_words(["A", "B", "C"]) == "A, B and C"
