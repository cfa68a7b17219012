// Refusals that quote what people wrote, such as a species' name, which is kept out of the log.
import error
import json
import time { Date }
import server/http

pub fn explained(refusal: error.Error, why: Str) -> error.Error {
  error.with_sentence(refusal, `{why}`, [("why", why)])
}

pub fn unknown_name(name: Str, date: Date) -> error.Error {
  explained(error.new(422, code: "unknown_name"), "{name} isn't a name in use on {date}")
}

// Makes the response to every failure.
pub fn respond(request: http.Request, failure: error.Error) -> http.Response {
  (_, values) = failure.sentence() else return http.json_errors(request, failure)
  [(_, why)] = values else return http.json_errors(request, failure)
  body = json.object().put("error", why).put("code", failure.client_code()).finish()
  http.json(failure.status, body)
}
