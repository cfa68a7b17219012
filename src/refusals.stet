// Refusals that quote what people wrote, such as a species' name, which is kept out of the log.
import error
import json
import time { Date }
import server/http
import ./taxonomy { Kind, OutOfUse, Refused, Wording }

fn explained(refusal: error.Error, why: Str) -> error.Error {
  error.with_sentence(refusal, `{why}`, [("why", why)])
}

pub fn unknown_name(unknown: OutOfUse, date: Date) -> error.Error {
  why = "{unknown.name} isn't a {unknown.rank.noun} in use on {date}"
  explained(error.new(422, code: "unknown_name"), why)
}

// For a decision that the request added or corrected.
pub fn makes_no_sense(refused: Refused) -> error.Error {
  (refusal, why) = explain(refused)
  explained(refusal, why)
}

// For any other decision, which made sense until now.
pub fn breaks_decision(refused: Refused) -> error.Error {
  (_, why) = explain(refused)
  explained(
    error.conflict(code: "breaks_decision"),
    "that would break decision {refused.decision.id}: {why}",
  )
}

pub fn breaks_label(label: Wording, lost: OutOfUse) -> error.Error {
  when = label.follows.map(day => "on {day}") else "then"
  why = "which would no longer be a {lost.rank.noun} in use {when}"
  explained(error.conflict(code: "breaks_label"), "a label of {label.date} says {lost.name}, {why}")
}

fn explain(refused: Refused) -> (error.Error, Text) {
  date = refused.decision.date
  match refused.problem {
    :wrong_shape => (error.new(422, code: "wrong_shape"), copy shape_of(refused.decision.kind))
    :unknown_name(name) =>
      (error.new(422, code: "unknown_name"), "{name} isn't a name in use on {date}")
    :name_in_use(name) =>
      (error.new(422, code: "name_in_use"), "{name} is already in use on {date}")
    :not_a_merger(name) =>
      (error.new(422, code: "not_a_merger"), "on {date}, {name} has no merger to reverse")
    :other_parts(names) => (
      error.new(422, code: "other_parts"),
      "the latest merger by {date} united exactly these: {names.join(", ")}",
    )
    :too_many_lineages => (
      error.new(422, code: "merger_too_large"),
      "one species can't unite more than {taxonomy.max_lineages_per_species} others",
    )
  }
}

table shape_of(kind: Kind) -> Str {
  :describe => "a description goes from no names to one or more different ones"
  :rename   => "a renaming goes from one name to another"
  :merge    => "a merger goes from two or more different names to one"
  :split    => "a split goes from one name to two or more different ones"
  :restore  => "a restoration goes from one name to the names that were merged into it"
}

// Makes the response to every failure.
pub fn respond(request: http.Request, failure: error.Error) -> http.Response {
  (_, values) = failure.sentence() else return http.json_errors(request, failure)
  [(_, why)] = values else return http.json_errors(request, failure)
  body = json.object().put("error", why).put("code", failure.client_code()).finish()
  http.json(failure.status, body)
}
