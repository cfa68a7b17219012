// A verdict as callers see it, with the decision that makes it ambiguous.
import format { Flat }
import json { Json }
import time { Date }
import ./evidence { Evidence, Verdict }
import ./taxonomy { Decision, History, Kind, Stage }

// `uncertain_label` is true or left out.
pub data Translation is Json {
  verdict: Flat<Verdict>,
  ambiguous_because: Cited?,
  uncertain_label: Bool?,
}

// `read_at` is the classification that the specimen's newest label is read under.
pub fn translate(history: History, weighed: Evidence, read_at: Stage, stage: Stage) -> Translation {
  claim result.verdict.value == weighed.verdict_at(stage)

  // An ambiguous verdict gives exactly one reason, and no other gives any.
  claim (result.ambiguous_because is not none or result.uncertain_label == true)
    == (result.verdict.value.status is :ambiguous)
  claim result.uncertain_label is none
    or (result.uncertain_label == true and result.ambiguous_because is none)

  (verdict, cause) = (weighed.verdict_at(stage), weighed.unsettled_by(read_at, stage))
  is_label_to_blame = verdict.status is :ambiguous and cause is none
  Translation {
    verdict: Flat(verdict),
    ambiguous_because: cause.map(turn => cite(history.decision_into(turn))),
    uncertain_label: if is_label_to_blame { true } else { none },
  }
}

pub data Cited is Json { id: Int, date: Date, kind: Kind, summary: Text }

pub fn cite(decision: Decision) -> Cited {
  (from, to) = (in_words(decision.from), in_words(decision.to))
  summary = match decision.kind {
    :describe => "{to} {if decision.to.size == 1 { "was" } else { "were" }} described."
    :rename => "{from} was renamed {to}."
    :merge => "{from} were merged as {to}."
    :split => "{from} was split into {to}."
    :restore => "{to} were restored from {from}."
  }

  Cited { id: decision.id, date: decision.date, kind: decision.kind, summary }
}

pub fn in_words(names: [Text]) -> Text {
  if names.size <= 2 { return names.join(" and ") }
  "{names[..names.size - 1].join(", ")} and {names[names.size - 1]}"
}

expect in_words(["A"]) == "A" and in_words(["A", "B", "C"]) == "A, B and C"
