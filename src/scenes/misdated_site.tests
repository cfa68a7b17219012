// A worked example: one site, whose decisions were misdated or cited wrongly (rules 6 and 11).
import server/scenarios { TestClient, anonymous }
import server/test_db
import ./api {
  add_account, add_researcher, add_specimen, ambiguous, correct, curator, decide,
  every_other_record, ids_at, is_refused, list_in, move, names_on, plain, settled, translation_of,
  with_layer,
}
import ../main

with main

const major: Text = "Wamboo major"
const minor: Text = "Wamboo minor"
const gracilis: Text = "Wamboo gracilis"
const robustus: Text = "Wamboo robustus"

// The ids of the site's decisions.
const description = 1
const merger = 2
const restoration = 3
const minor_split = 4
const major_split = 5

// Each scene starts from these decisions and these four specimens, where F1 has the id 1. It's
// given a second curator and a researcher, and has to leave all but the decisions as they were.
fn with_site(scene: fn(TestClient, TestClient)) {
  with_layer(() => {
    described = decide("1950-06-01 describe > Wamboo_major Wamboo_minor", citation: "Field Notes 1")
    expect described.int_at("id") == description
    for (id, line) in [
      (merger, "1975-01-10 merge Wamboo_major Wamboo_minor > Wamboo_major"),
      (restoration, "1992-04-01 restore Wamboo_major > Wamboo_major Wamboo_minor"),
      (minor_split, "2004-11-30 split Wamboo_minor > Wamboo_minor Wamboo_gracilis"),
    ] {
      expect decide(line).int_at("id") == id
    }

    for at, label in [
      "1961-03-02 Wamboo major",
      "1964-08-19 Wamboo minor",
      "1990-07-01 Wamboo major",
      "2003-02-02 Wamboo minor",
    ] {
      expect add_specimen("F{at + 1}", plain(label)).int_at("id") == at + 1
    }

    late = decide("2010 split Wamboo_major > Wamboo_major Wamboo_robustus")
    expect late.int_at("id") == major_split

    (colleague, researcher) = (add_account("bo", "curator"), add_researcher("ann"))
    before = test_db.rows(every_other_record)
    scene(colleague, researcher)
    expect test_db.rows(every_other_record) == before
  })
}

test "a colleague redates the description, and then its citation is corrected alone" {
  with_site((colleague, _) => {
    expect names_on("1950-01-01") == `[]` and list_in(1950).int_at("undescribed") == 4
    moved = correct(description, `{"date":"1949-12-15"}`, colleague)
    expect moved.status() == 200 and moved.text_at("date") == "1949-12-15"
    expect moved.int_at("id") == description and moved.int_at("recorded_by") == 1
    expect moved.text_at("citation") == "Field Notes 1"
    expect list_in(1950).json_at("species")
      == `[{"name":"Wamboo major","specimens":1},{"name":"Wamboo minor","specimens":2}]`
    expect list_in(1950).json_at("ambiguous")
      == `[{"candidates":["Wamboo major","Wamboo minor"],"may_be_undescribed":false,"specimens":1}]`

    for _ in 0..2 {
      cited = correct(description, `{"citation":"Field Notes 7","date":null}`)
      expect cited.status() == 200 and cited.body == moved.body.replace("Notes 1", "Notes 7")
      expect curator().get("/decisions").json_at("items.0") == cited.body
    }
  })
}

test "once the merger is redated, the list keeps both species until its new date" {
  with_site((_, _) => {
    expect list_in(1976).int_at("length") == 1
    moved = correct(merger, `{"date":"1978-03-01","citation":"Field Notes 12"}`)
    expect moved.text_at("citation") == "Field Notes 12" and list_in(1976).int_at("length") == 2
    expect correct(merger, `{"date":"1978-03-01","citation":null}`).body == moved.body

    explained = curator().get("/layers/1/changes?from=1976-01-01&to=1980-01-01")
    expect explained.int_at("steps.size") == 1 and explained.int_at("steps.0.decision.id") == merger
    expect explained.text_at("steps.0.decision.date") == "1978-03-01"
    expect explained.json_at("steps.0.lost") == `["Wamboo minor"]`
  })
}

test "moving the restoration to before F3's label settles it, though the label stays as it was" {
  with_site((_, _) => {
    labels = curator().get("/specimens/3").json_at("labels")
    expect translation_of(3, 2000) == ambiguous([major, minor], restoration)
    expect move(restoration, "1989-05-01").status() == 200
    expect translation_of(3, 2000) == settled(major)
    expect curator().get("/specimens/3").json_at("labels") == labels
  })
}

test "a split that was recorded before F4's label comes before it, when it's moved to that day" {
  with_site((_, _) => {
    unsettled = ambiguous([gracilis, minor], minor_split)
    expect translation_of(4) == unsettled
    expect move(minor_split, "2003-02-02").status() == 200 and translation_of(4) == settled(minor)
    expect move(minor_split, "2003-02-03").status() == 200 and translation_of(4) == unsettled
    shown = curator().get("/specimens/4")
    expect shown.text_at("translation.ambiguous_because.date") == "2003-02-03"
  })
}

test "a split that was recorded after F3's label comes after it, when it's moved to that day" {
  with_site((_, _) => {
    // A merger can't be restored after a split, so the restoration has to move first.
    expect move(restoration, "1989-05-01").status() == 200
    expect move(major_split, "1990-07-01").status() == 200
    expect translation_of(3) == ambiguous([major, robustus], major_split)
    expect ids_at(curator().get("/decisions"), "items")
      == [description, merger, restoration, major_split, minor_split]
    expect move(major_split, "1990-06-30").status() == 200 and translation_of(3) == settled(major)
  })
}

test "a correction with a bad body, a future date or the wrong caller changes nothing" {
  with_site((_, researcher) => {
    before = curator().get("/decisions").body
    early = correct(merger, `{"date":"2999-01-01","citation":"Field Notes 99"}`)
    expect is_refused(early, 422, "future_date")
    for body in [
      `{}`,
      `{"date":null}`,
      `{"date":null,"citation":null}`,
      `{"date":"1978-02-30"}`,
      `{"citation":""}`,
      `{"date":"1979-01-01","kind":"split"}`,
      `{"date":"1979-01-01","recorded_by":null}`,
    ] {
      expect correct(merger, body).status() == 400
    }

    body = `{"date":"1979-01-01"}`
    expect correct(999, body).status() == 404
    expect correct(merger, body, researcher).status() == 403
    expect correct(merger, body, anonymous()).status() == 401
    expect curator().get("/decisions").body == before
  })
}
