// What every route does: its body's limit, its audit line and its query (rule 12).
import codec
import sha256
import server/scenarios { Reply, anonymous }
import server/test_db
import ./api {
  add_account, admin, audited, curator, every_decision, every_other_record, is_refused,
  set_up_two_species, with_layer, with_token,
}
import ../main { with_server }

with main

fn path_for(pattern: Str) -> Text { pattern.replace(":id", "1").replace(":label_id", "2") }

// ## Writes

fn routes_that_write() -> List<(Text, Text)> {
  routes = scenarios.served_routes().filter(((method, _)) => method is "POST" | "PATCH" | "DELETE")
  expect routes.has(("DELETE", "/specimens/:id"))
  routes
}

test "every write refuses a body that's too large with 413" {
  with_server(() => {
    for (method, pattern) in routes_that_write() {
      limit = if pattern == "/decisions/batch" { 20 * 65_536 } else { 65_536 }
      expect admin().call(method, path_for(pattern), " ".repeat(limit + 1)).status() == 413
    }
  })
}

test "every write's audit line gives the ids in its path" {
  with_server(() => {
    for (method, pattern) in routes_that_write() {
      since = scenarios.checkpoint()
      _ = admin().call(method, path_for(pattern), "")
      ids = ["", " on 1", " on 1 2"][pattern.count(":")]
      expect audited(since) == "{method} {pattern} caller ADMIN_TOKEN{ids}"
    }
  })
}

test "an audit line gives any other caller as the start of their token's SHA-256" {
  with_server(() => {
    _ = add_account("bo", "curator")
    for name in ["bo", "bo again"] {
      token = admin().post("/accounts/2/token", "").text_at("token")
      since = scenarios.checkpoint()
      _ = with_token(name, token).delete("/decisions/7")
      sum = codec.hex(sha256.sha256(token.bytes))
      expect audited(since) == "DELETE /decisions/:id caller sum:{sum[..16]} on 7"
    }
  })
}

// ## Queries

fn blames(reply: Reply, parameter: Str) -> Bool {
  reply.status() == 400 and reply.text_at("error").replace(":", "").starts_with("{parameter} ")
}

test "a mistyped query is refused, and doesn't answer another question" {
  with_layer(() => {
    set_up_two_species()
    for (path, named) in [
      ("/layers/1/review?date=2000-01-01", "date"),
      ("/layers/1/review?on=", "on"),
      ("/species?On=2000-01-01", "On"),
      ("/translation?name=A&from=1960-01-01&on=2000-01-01", "on"),
      ("/layers/1/changes?from=1960-01-01&to=", "to"),
      ("/layers/1/species?limit=1", "limit"),
      ("/decisions?on=2000-01-01", "on"),
      ("/species?2000-01-01", "2000-01-01"),
      ("/species??on=2000-01-01", "?on"),
      ("/species?on+=2000-01-01", "on "),
      ("/species?ann%C3%A9e=2000", "année"),
    ] {
      expect blames(curator().get(path), named)
    }

    for query in ["=2000-01-01", "%ff=1", "%zz", "%00", "x".repeat(3000)] {
      expect curator().get("/species?{query}").status() == 400
    }

    expect blames(curator().delete("/specimens/1?label_id=2"), "label_id")
    for path in [
      "/specimens/1",
      "/species?",
      "/layers/1/review?on=2000-01-01&limit=5&after=1",
      "/healthz?probe=1",
    ] {
      expect curator().get(path).status() == 200
    }

    expect curator().get("/species?&%6fn=2000-01-01&").text_at("on") == "2000-01-01"
    expect anonymous().get("/species?date=2000-01-01").status() == 401
  })
}

test "a repeated parameter is refused, and an unknown parameter or field has its own code" {
  with_server(() => {
    expect curator().get("/species?on=1960-01-01&on=2000-01-01").status() == 400
    expect is_refused(curator().get("/species?date=2000-01-01"), 400, "unknown_parameter")
    expect is_refused(curator().post("/layers", `{"name":"Q","depth":1}`), 400, "unknown_name")
  })
}

table needed_by(pattern: Str) -> List<Text> {
  "/translation"        => ["name=A", "from=1960-01-01"]
  "/layers/:id/changes" => ["from=1960-01-01"]
  else                  => []
}

// No parameter can be a line break. So a route has to refuse it whether or not it takes that
// parameter, and any other answer means that it was ignored.
test "no route ignores any part of a query" {
  with_layer(() => {
    set_up_two_species()
    before = (test_db.rows(every_decision), test_db.rows(every_other_record))
    names = ["on", "from", "to", "name", "after", "limit", "id", "label_id", "date", "ON"]
    for (method, pattern) in scenarios.served_routes() {
      if pattern == "/healthz" { continue }
      for part in names.map(name => "{name}=%0A") + ["on=", "from=", "to=", "on"] {
        name = part.cut('=').0
        others = needed_by(pattern).filter(other => other.cut('=').0 != name)
        path = "{path_for(pattern)}?{(others + [copy part]).join("&")}"
        expect blames(admin().call(method, path, ""), name)
        expect anonymous().call(method, path, "").status() == 401
      }
    }

    expect (test_db.rows(every_decision), test_db.rows(every_other_record)) == before
  })
}
