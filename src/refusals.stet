// Refusals that quote what people wrote, such as a species' name, which is kept out of the log.
import error
import json
import time { Date }
import server/http
import ./taxonomy { OutOfUse }

pub fn explained(refusal: error.Error, why: Str) -> error.Error {
  error.with_sentence(refusal, `{why}`, [("why", why)])
}

pub fn unknown_name(unknown: OutOfUse, date: Date) -> error.Error {
  why = "{unknown.name} isn't a {unknown.rank.noun} in use on {date}"
  explained(error.new(422, code: "unknown_name"), why)
}

// Makes the response to every failure.
pub fn respond(request: http.Request, failure: error.Error) -> http.Response {
  (_, values) = failure.sentence() else return http.json_errors(request, failure)
  [(_, why)] = values else return http.json_errors(request, failure)
  body = json.object().put("error", why).put("code", failure.client_code()).finish()
  http.json(failure.status, body)
}
