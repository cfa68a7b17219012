// Recording decisions, correcting them, and changing several at once (rules 6, 7 and 11).
// consistency.tests has the changes that are refused for another record's sake.
import json
import tasks
import server/scenarios { wait }
import server/test_db
import ./api {
  add_account, add_researcher, add_specimen, adding, ambiguous, batch, correct, curator, decide,
  decide_all, every_decision, every_other_record, ids_at, is_refused, names_on, numbers_in, plain,
  set_up_two_species, settled, the_pair, translation_of, with_layer,
}
import ../main { with_server }

with main

// ## Recording

test "curators record decisions, which take effect on their dates" {
  with_server(() => {
    decide_all(["1950 describe > A B C", "1980 merge A B > A", "1960 rename C > D"])
    expect names_on("1949-12-31") == `[]` and names_on("1950-01-01") == `["A","B","C"]`
    expect names_on("1979-12-31") == `["A","B","D"]` and names_on("1980-01-01") == `["A","D"]`
    expect curator().get("/species").body == `{"on":"2027-03-01","species":["A","D"]}`

    ann = add_researcher("ann")
    expect ann.get("/decisions").text_at("items.1.kind") == "rename"
    expect decide("1990 rename D > E", ann).status() == 403
    expect ann.delete("/decisions/2").status() == 403
    expect ann.get("/decisions").int_at("items.size") == 3
  })
}

test "a decision that makes no sense on its day is refused, with the reason" {
  with_server(() => {
    decide_all(["1950 describe > A B"])
    refused = decide("1940 rename A > X")
    expect is_refused(refused, 422, "unknown_name")
    expect refused.text_at("error") == "A isn't a name in use on 1940-01-01"
    expect is_refused(decide("1960 rename A > B"), 422, "name_in_use")
    expect is_refused(decide("1960 merge A > X"), 422, "wrong_shape")
    expect is_refused(decide("1960 restore A > X Y"), 422, "not_a_merger")
    expect is_refused(decide("2028 rename A > X"), 422, "future_date")
    expect decide("0 describe > X").status() == 400
    expect curator().get("/decisions").int_at("items.size") == 1
  })
}

test "mergers can unite 200 species in one, and no more" {
  with_server(() => {
    groups = List.filled_by(10, n => "G{n}")
    for group in groups {
      members = List.filled_by(20, n => "{group}_{n}").join(" ")
      decide_all(["1950 describe > {members}", "1960 merge {members} > {group}"])
    }

    decide_all(["1970 merge {groups.join(" ")} > M", "1975 describe > X"])
    expect is_refused(decide("1980 merge M X > M"), 422, "merger_too_large")
    expect is_refused(batch(adding(["1980 merge M X > M"])), 422, "merger_too_large")
    expect curator().get("/decisions").int_at("items.size") == 22
  })
}

test "today is the site's, which is ahead of UTC" {
  with_server(() => {
    body = `{"date":"2027-03-02","kind":"describe","to":["A"],"citation":"Quill 2027"}`
    expect is_refused(curator().post("/decisions", body), 422, "future_date")
    wait(4h)
    expect curator().post("/decisions", body).text_at("citation") == "Quill 2027"
    expect curator().get("/species").json_at("species") == `["A"]`
  })
}

// ## Corrections

test "any curator can correct a citation, within a new one's limits" {
  with_server(() => {
    (bo, ann) = (add_account("bo", "curator"), add_researcher("ann"))
    decide_all(["1950 describe > A", "1960 rename A > B"])
    untouched = ann.get("/decisions").json_at("items.1")
    longest = json.object().put("citation", "é".repeat(1000)).finish()
    expect correct(1, longest, bo).status() == 200

    corrected = correct(1, `{"citation":"Quill 1950"}`, bo)
    expect corrected.text_at("citation") == "Quill 1950" and corrected.int_at("recorded_by") == 1
    for citation in ["", " Quill", "Qu\nill", "é".repeat(1001)] {
      expect correct(1, json.object().put("citation", citation).finish()).status() == 400
    }

    expect correct(1, longest, ann).status() == 403 and correct(3, longest).status() == 404
    expect ann.get("/decisions").json_at("items") == "[{corrected.body},{untouched}]"
  })
}

test "corrections of a date and of a citation that are sent at once are both kept" {
  with_server(() => {
    decide_all(["1950 describe > A"])
    date_turn = each(0, 1)
    statuses = tasks.map_index(2, i => {
      body = if i == date_turn { `{"date":"1949-12-15"}` } else { `{"citation":"Quill 1949"}` }
      correct(1, body).status()
    })

    shown = curator().get("/decisions")
    expect statuses == [200, 200] and shown.text_at("items.0.date") == "1949-12-15"
    expect shown.text_at("items.0.citation") == "Quill 1949"
  })
}

// ## Batches

test "a merger and its restoration are added together, and withdrawn together" {
  with_layer(() => {
    set_up_two_species()
    keyed = curator().with_header("idempotency-key", "k")
    saved = batch(adding(the_pair), keyed)
    expect saved.status() == 200 and saved.json_at("corrected") == "[]"
    expect ids_at(saved, "added") == [2, 3]
    expect translation_of(1) == ambiguous(["A", "B"], 3) and translation_of(2) == settled("B")
    expect numbers_in(curator().get("/layers/1/review")) == "F1"

    expect batch(adding(the_pair), keyed).body == saved.body
    expect is_refused(batch(`{"withdraw":[2]}`), 409, "breaks_decision")
    expect is_refused(batch(`{"withdraw":[3]}`), 409, "breaks_label")
    listed = curator().get("/decisions")
    expect ids_at(listed, "items") == [1, 2, 3]
    expect listed.json_at("items.2") == saved.json_at("added.1")

    withdrawn = batch(`{"withdraw":[2,3]}`)
    expect withdrawn.status() == 200 and withdrawn.body == `{"added":[],"corrected":[]}`
    expect translation_of(1) == settled("A")
  })
}

test "two decisions from one paper are redated together, and keep their order" {
  with_layer(() => {
    decide_all([
      "1950 describe > A B C",
      "1975 merge A B C > M",
      "1992 restore M > A B C",
      "1992 merge A B > M",
    ])

    _ = add_specimen("F1", plain("1991 M"))
    expect translation_of(1) == ambiguous(["C", "M"], 3)
    saved = batch(`{"correct":[{"id":4,"date":"1990-01-01"},{"id":3,"date":"1990-01-01"}]}`)
    expect saved.status() == 200 and ids_at(saved, "corrected") == [4, 3]
    expect translation_of(1) == settled("M")
  })
}

fn expect_malformed_batches() {
  lines = List.filled_by(21, n => "2001 describe > S{n}")
  descriptions = lines.map(line => line[..])
  for body in [adding(descriptions), adding(descriptions[1..], withdraw: [1]), adding([])] {
    expect batch(body).status() == 400
  }

  for body in [
    `{}`,
    `{"correct":[{"id":1,"date":"1949-01-01"}],"withdraw":[1]}`,
    `{"correct":[{"id":1,"date":"1949-01-01"},{"id":1,"citation":"Quill"}]}`,
    `{"withdraw":[1,1]}`,
    `{"correct":[{"id":1}]}`,
    `{"correct":[{"id":1,"date":null}]}`,
    `{"correct":[{"date":"1949-01-01"}]}`,
    `{"correct":[{"id":1,"date":"1949-01-01","kind":"split"}]}`,
    `{"correct":[{"id":1,"citation":""}]}`,
    `{"withdraw":[1],"remove":[2]}`,
  ] {
    expect batch(body).status() == 400
  }
}

test "a batch that's refused changes nothing" {
  with_layer(() => {
    set_up_two_species()
    before = test_db.rows(every_decision)
    expect is_refused(batch(adding([the_pair[0], "1992 restore A > A C"])), 422, "other_parts")
    expect is_refused(batch(adding([the_pair[0], "2999 restore A > A B"])), 422, "future_date")
    expect is_refused(batch(`{"correct":[{"id":1,"date":"2999-01-01"}]}`), 422, "future_date")
    expect batch(adding(the_pair, withdraw: [999])).status() == 404
    expect batch(`{"correct":[{"id":1,"citation":"Q"},{"id":999,"citation":"Q"}]}`).status() == 404
    expect batch(adding(the_pair), add_researcher("ann")).status() == 403
    expect_malformed_batches()

    (renaming, description) = ("2001 rename C > D", "2001 describe > C")
    expect is_refused(batch(adding([renaming, description])), 422, "unknown_name")
    expect test_db.rows(every_decision) == before
    expect batch(adding([description, renaming])).status() == 200
  })
}

test "of a batch's faults, the first is reported: its body, an id, a date, a decision, a label" {
  with_layer(() => {
    decide_all(["1950 describe > A B"])
    expect add_specimen("F1", plain("2000 B")).status() == 201
    lines = ["1970 rename B > C", "1990 rename X > Y", "2999 describe > Z"]
    expect batch(adding(lines, withdraw: [999, 999])).status() == 400
    expect batch(adding(lines, withdraw: [999])).status() == 404
    expect is_refused(batch(adding(lines)), 422, "future_date")

    senseless = batch(adding(lines[..2]))
    expect is_refused(senseless, 422, "unknown_name")
    expect senseless.text_at("error") == "X isn't a name in use on 1990-01-01"

    breaking = batch(adding(lines[..1]))
    expect is_refused(breaking, 409, "breaks_label")
    expect breaking.text_at("error")
      == "a label of 2000-01-01 says B, which would no longer be a name in use then"
  })
}

test "a batch can't withdraw what it adds, but can replace a decision that labels need" {
  with_layer(() => {
    set_up_two_species()
    expect batch(adding(["2001 describe > C"], withdraw: [2])).status() == 404
    expect ids_at(batch(adding(["1950 describe > A B C"], withdraw: [1])), "added") == [2]
    expect names_on("1950-01-01") == `["A","B","C"]`
  })
}

test "whatever fails, a batch is saved whole or not at all, and edits no other record" {
  with_layer(() => {
    set_up_two_species()
    bo = add_account("bo", "curator").with_header("idempotency-key", "k")
    before = test_db.rows(every_other_record)
    _ = simulate(() => batch(adding(the_pair), bo))
    expect test_db.rows(every_decision).size is 1 | 3
    expect batch(adding(the_pair), bo).int_at("added.1.recorded_by") == 2
    expect test_db.rows(every_decision).size == 3 and test_db.rows(every_other_record) == before
  })
}
