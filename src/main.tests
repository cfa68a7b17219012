// These tests run the real server beside an empty database, on a simulated network and clock.
import json
import sql
import tasks
import server/db { Schema }
import server/scenarios { Reply, anonymous }
import server/test_db
import ./scenes/api {
  add_label, add_layer, add_researcher, add_specimen, adding, admin, batch, correct, curator,
  decide, decide_all, decision_json, every_decision, every_other_record, is_refused, move, plain,
  set_up_two_species, settled, translation_at, translation_of, with_layer,
}

with main

pub fn with_server(scene: fn()) { test_db.run(main, database.Migrations.steps, scene) }

// Starts the server on what an older build left: its first `migrated` migrations, and its `rows`.
pub fn with_old_database(rows: Sql, migrated: Int, scene: fn()) {
  test_db.run(main, database.Migrations.steps[..migrated], inserts: [copy rows], scene)
}

// ## Accounts and layers

test "curators add layers, each with a name of its own" {
  with_server(() => {
    ann = add_researcher("ann")
    id = add_layer("Bat Ledge").int_at("id")
    expect is_refused(curator().post("/layers", `{"name":"Bat Ledge"}`), 409, "layer_exists")
    expect curator().post("/layers", `{"name":" "}`).status() == 400
    expect ann.post("/layers", `{"name":"Low Lime"}`).status() == 403
    expect ann.get("/layers").json_at("items") == "[\{\"id\":{id},\"name\":\"Bat Ledge\"}]"
  })
}

// ## Specimens

test "a specimen needs a layer, a number of its own and a name of its label's day" {
  with_layer(() => {
    decide_all(["1950 describe > A", "1970 rename A > B"])
    expect is_refused(add_specimen("F1", plain("1980 A")), 422, "unknown_name")
    expect is_refused(add_specimen("F1", plain("1960 B")), 422, "unknown_name")
    expect is_refused(add_specimen("F1", plain("2028 B")), 422, "future_date")
    expect is_refused(add_specimen("F1", plain("1980 B"), layer: 2), 422, "unknown_layer")
    id = add_specimen("F1", plain("1980 B")).int_at("id")
    expect is_refused(add_specimen("F1", plain("1980 B")), 409, "specimen_exists")
    expect add_label(id + 1, plain("1980 B")).status() == 404
    expect curator().get("/specimens/{id + 1}").status() == 404
    for _ in 1..20 { expect add_label(id, plain("1980 B")).status() == 201 }
    expect is_refused(add_label(id, plain("1980 B")), 409, "over_quota")
  })
}

test "a retry doesn't add a label twice, even if a reply is lost" {
  with_layer(() => {
    decide_all(["1950 describe > A"])
    id = add_specimen("F1", plain("1960 A")).int_at("id")
    ann = add_researcher("ann").with_header("idempotency-key", "k")
    _ = simulate(only: [:lost_reply], () => add_label(id, plain("1970 A"), ann))
    expect add_label(id, plain("1970 A"), ann).status() == 201
    expect curator().get("/specimens/{id}").int_at("labels.size") == 2
  })
}

test "only curators withdraw labels and specimens, and a specimen always keeps a label" {
  with_layer(() => {
    ann = add_researcher("ann")
    decide_all(["1950 describe > A B"])
    id = add_specimen("F1", plain("1960 A"), ann).int_at("id")
    other = add_specimen("F2", plain("1960 A"), ann).int_at("id")
    mistake = add_label(id, plain("1990 B"), ann).int_at("id")
    expect ann.delete("/specimens/{id}/labels/{mistake}").status() == 403
    expect curator().delete("/specimens/{other}/labels/{mistake}").status() == 404
    expect curator().delete("/specimens/{id}/labels/{mistake}").status() == 204
    expect translation_of(id, 2000) == settled("A")

    only = ann.get("/specimens/{id}").int_at("labels.0.id")
    expect is_refused(curator().delete("/specimens/{id}/labels/{only}"), 409, "last_label")
    expect ann.delete("/specimens/{id}").status() == 403
    expect curator().delete("/specimens/{id}").status() == 200
    expect ann.get("/specimens/{id}").status() == 404
      and translation_of(other, 2000) == settled("A")
  })
}

test "when both of a specimen's labels are withdrawn at once, one stays" {
  with_layer(() => {
    decide_all(["1950 describe > A"])
    id = add_specimen("F1", plain("1960 A")).int_at("id")
    _ = add_label(id, plain("1970 A"))
    statuses = tasks.map_index(2, i => curator().delete("/specimens/{id}/labels/{i + 1}").status())
    expect statuses.sorted() == [204, 409] and translation_of(id, 2000) == settled("A")
  })
}

// ## Names that look alike

test "pasted characters can't make a new name or number that looks like another" {
  with_layer(() => {
    set_up_two_species()
    for name in ["Wamboo\u{a0}major", "Wamboo__major", "Wamboo_ma\u{ad}jor"] {
      line = "1950 describe > {name}"
      expect decide(line).status() == 400 and batch(adding([line])).status() == 400
    }

    for number in ["F1\u{200b}", "\u{200b}"] {
      expect add_specimen(number, plain("1980 A")).status() == 400
    }

    expect add_layer("Bat\u{202f}Ledge").status() == 400

    expect add_layer("Côte 2").status() == 201
      and add_specimen("f1", plain("1980 A")).status() == 201
    expect correct(1, `{"citation":"Quill\u00a01950"}`).status() == 200
    label = `{"name":"A","date":"1990-01-01","identified_by":"A.\u00a0Quill"}`
    expect add_label(1, label).status() == 201
    expect admin().post("/accounts", `{"name":"A.\u00a0Quill","role":"curator"}`).status() == 201
  })
}

// From Unicode's tables: White_Space without U+0020, and then Default_Ignorable_Code_Point.
const unseen_ranges: [(u32, u32)] = [
  (0x9, 0xd),
  (0x85, 0x85),
  (0xa0, 0xa0),
  (0x1680, 0x1680),
  (0x2000, 0x200a),
  (0x2028, 0x2029),
  (0x202f, 0x202f),
  (0x205f, 0x205f),
  (0x3000, 0x3000),
  (0xad, 0xad),
  (0x34f, 0x34f),
  (0x61c, 0x61c),
  (0x115f, 0x1160),
  (0x17b4, 0x17b5),
  (0x180b, 0x180f),
  (0x200b, 0x200f),
  (0x202a, 0x202e),
  (0x2060, 0x206f),
  (0x3164, 0x3164),
  (0xfe00, 0xfe0f),
  (0xfeff, 0xfeff),
  (0xffa0, 0xffa0),
  (0xfff0, 0xfff8),
  (0x1bca0, 0x1bca3),
  (0x1d173, 0x1d17a),
  (0xe0000, 0xe0fff),
]

// Tries each way that there is to put a name on file.
fn statuses_of_new_name(name: Str) -> List<Int> {
  var replies: List<Reply> = [add_layer(name), add_specimen(name, plain("1980 A"))]
  for line in ["describe > C ?", "rename A > ?", "merge A B > ?", "split A > A ?"] {
    body = decision_json("2010 {line}").replace(`"?"`, json.quote(name))
    replies.push(curator().post("/decisions", body))
    replies.push(batch("\{\"add\":[{body}]}"))
  }

  replies.map(reply => reply.status())
}

test "no new name or number has white space but single spaces, or anything invisible" {
  (first, last) = unseen_ranges[each(0..unseen_ranges.size)]
  with_layer(() => {
    set_up_two_species()
    for code in Set.of([first, (first + last) / 2, last]) {
      char = Char.of(code) else panic("the ranges have only characters")
      for name in ["{char}", "{char}G a", "G{char}a", "G {char}a", "G a{char}"] {
        expect statuses_of_new_name(name) == List.filled(10, 400)
      }
    }
  })
}

// What a build that took a no-break space in a name could have saved.
const old_names: Sql = """
  insert into layer (name) values ('Bat  Ledge');
  insert into decision (date, kind, from_names, to_names, recorded_by) values
    ('1950-01-01', 'describe', array[]::text[], array['Wamboo minor', 'Wamboo\u{a0}major'], 1),
    ('1975-01-01', 'merge', array['Wamboo minor', 'Wamboo\u{a0}major'], array['Wamboo minor'], 1)
  """

test "a look-alike name that's on file can still be used, restored and renamed" {
  test_db.run(main, database.Migrations.steps, inserts: [old_names], () => {
    pasted: Text = "Wamboo\u{a0}major"
    expect curator().get("/layers").text_at("items.0.name") == "Bat  Ledge"
    id = add_specimen("F2", plain("1961 {pasted}")).int_at("id")
    choice = `{"one_of":["Wamboo minor","Wamboo\u00a0major"],"date":"1960-01-01"}`
    expect add_label(id, choice).status() == 201

    // The whole of it is still its genus.
    other = add_specimen("F3", `{"genus":"Wamboo\u00a0major","date":"1960-01-01"}`).int_at("id")
    expect translation_of(other, 1960) == settled(pasted) and move(1, "1949-01-01").status() == 200

    expect decide("1992 restore Wamboo_minor > Wamboo_minor {pasted}").status() == 201
    expect decide("1993 split Wamboo\u{a0}major > Wamboo\u{a0}major X").status() == 400
    expect decide("1993 rename {pasted} > Wamboo_major").status() == 201
    asked = curator().get("/translation?name={pasted.percent_encode()}&from=1961-01-01")
    expect translation_of(id) == settled("Wamboo major")
      and translation_at(asked, "translation") == settled("Wamboo major")
  })
}

// ## What a withdrawal leaves

// The end of the one audit line since then, such as "DELETE /decisions/:id caller 2 on 7".
fn audited(since: scenarios.Checkpoint) -> Text {
  attempts = since.log_lines().filter_map(line => copy line.cut_text("audit: attempt ").1)
  expect attempts.size == 1
  attempts[0].words().list()[1..].join(" ")
}

test "withdrawing a specimen shows all that was lost, and the audit line says which it was" {
  with_layer(() => {
    set_up_two_species()
    newer = add_label(
      1,
      `{"one_of":["A","B"],"date":"1990-01-01","follows":"1985-01-01","identified_by":"Quill"}`,
    )

    older = `{"id":1,"name":"A","date":"1980-01-01","recorded_by":1}`
    (since, keyed) = (scenarios.checkpoint(), curator().with_header("idempotency-key", "k"))
    withdrawn = keyed.delete("/specimens/1")
    expect withdrawn.status() == 200
    expect withdrawn.body
      == "\{\"id\":1,\"number\":\"F1\",\"layer_id\":1,\"labels\":[{newer.body},{older}]}"
    expect audited(since) == "DELETE /specimens/:id caller ADMIN_TOKEN on 1"
    expect curator().delete("/specimens/1").status() == 404

    // A curator who missed the reply has no other way to see it.
    expect keyed.delete("/specimens/1").body == withdrawn.body

    _ = add_researcher("ann")
    later = scenarios.checkpoint()
    expect admin().delete("/accounts/2/token").status() == 204
    expect audited(later) == "DELETE /accounts/:id/token caller ADMIN_TOKEN on 2"
  })
}

// ## What every route does

fn routes_that_write() -> List<(Text, Text)> {
  routes = scenarios.served_routes().filter(((method, _)) => method is "POST" | "PATCH" | "DELETE")
  expect routes.has(("DELETE", "/specimens/:id"))
  routes
}

fn path_for(pattern: Str) -> Text { pattern.replace(":id", "1").replace(":label_id", "2") }

test "every write refuses a body that's too large with 413" {
  with_server(() => {
    for (method, pattern) in routes_that_write() {
      limit = if pattern == "/decisions/batch" { 20 * 65_536 } else { 65_536 }
      expect admin().call(method, path_for(pattern), " ".repeat(limit + 1)).status() == 413
    }
  })
}

test "every write's audit line gives the ids in its path" {
  with_server(() => {
    for (method, pattern) in routes_that_write() {
      since = scenarios.checkpoint()
      _ = admin().call(method, path_for(pattern), "")
      ids = ["", " on 1", " on 1 2"][pattern.count(":")]
      expect audited(since) == "{method} {pattern} caller ADMIN_TOKEN{ids}"
    }
  })
}

test "a mistyped query is refused, and doesn't answer another question" {
  with_layer(() => {
    set_up_two_species()
    for (path, named) in [
      ("/layers/1/review?date=2000-01-01", "date"),
      ("/layers/1/review?on=", "on"),
      ("/species?On=2000-01-01", "On"),
      ("/translation?name=A&from=1960-01-01&on=2000-01-01", "on"),
      ("/layers/1/changes?from=1960-01-01&to=", "to"),
      ("/layers/1/species?limit=1", "limit"),
      ("/decisions?on=2000-01-01", "on"),
      ("/species?2000-01-01", "2000-01-01"),
      ("/species??on=2000-01-01", "?on"),
      ("/species?on+=2000-01-01", "on "),
      ("/species?ann%C3%A9e=2000", "année"),
    ] {
      expect blames(curator().get(path), named)
    }

    for query in ["=2000-01-01", "%ff=1", "%zz", "%00", "x".repeat(3000)] {
      expect curator().get("/species?{query}").status() == 400
    }

    expect blames(curator().delete("/specimens/1?label_id=2"), "label_id")
    for path in [
      "/specimens/1",
      "/species?",
      "/layers/1/review?on=2000-01-01&limit=5&after=1",
      "/healthz?probe=1",
    ] {
      expect curator().get(path).status() == 200
    }

    expect curator().get("/species?&%6fn=2000-01-01&").text_at("on") == "2000-01-01"
    expect anonymous().get("/species?date=2000-01-01").status() == 401
  })
}

fn blames(reply: Reply, parameter: Str) -> Bool {
  reply.status() == 400 and reply.text_at("error").replace(":", "").starts_with("{parameter} ")
}

// No parameter can be a line break. So a route has to refuse it whether or not it takes that
// parameter, and any other answer means that it was ignored.
test "no route ignores any part of a query" {
  with_layer(() => {
    set_up_two_species()
    before = (test_db.rows(every_decision), test_db.rows(every_other_record))
    names = ["on", "from", "to", "name", "after", "limit", "id", "label_id", "date", "ON"]
    for (method, pattern) in scenarios.served_routes() {
      if pattern == "/healthz" { continue }
      for part in names.map(name => "{name}=%0A") + ["on=", "from=", "to=", "on"] {
        name = part.cut('=').0
        others = needed_by(pattern).filter(other => other.cut('=').0 != name)
        path = "{path_for(pattern)}?{(others + [copy part]).join("&")}"
        expect blames(admin().call(method, path, ""), name)
        expect anonymous().call(method, path, "").status() == 401
      }
    }

    expect (test_db.rows(every_decision), test_db.rows(every_other_record)) == before
  })
}

table needed_by(pattern: Str) -> List<Text> {
  "/translation"        => ["name=A", "from=1960-01-01"]
  "/layers/:id/changes" => ["from=1960-01-01"]
  else                  => []
}
