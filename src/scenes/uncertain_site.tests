// A worked example: one site, with a specimen for each form of label (rules 1, 2 and 4).
import json
import ./api {
  add_label, add_specimen, ambiguous, curator, decide, decide_all, is_refused, list_in, numbers_in,
  overruled, plain, settled, translation_of, with_layer,
}
import ../changes
import ../fauna
import ../main

with main

const major: Text = "Wamboo major"
const medius: Text = "Wamboo medius"
const minor: Text = "Wamboo minor"
const gracilis: Text = "Wamboo gracilis"

// The ids of the site's decisions.
const merger = 2
const restoration = 3
const split = 4

// Each scene starts from these decisions and these four specimens, where F1 has the id 1.
fn with_site(scene: fn()) {
  with_layer(() => {
    wamboo = "Wamboo_major Wamboo_medius Wamboo_minor"
    decide_all([
      "1950-06-01 describe > {wamboo} Yalka_prima",
      "1975-01-10 merge {wamboo} > Wamboo_major",
      "1992-04-01 restore Wamboo_major > {wamboo}",
      "2004-11-30 split Wamboo_minor > Wamboo_minor Wamboo_gracilis",
    ])

    for at, label in [
      `{"name":"Wamboo minor","date":"1977-05-05","follows":"1974-12-31"}`,
      `{"one_of":["Wamboo minor","Wamboo major"],"date":"1961-03-02"}`,
      `{"genus":"Yalka","date":"1961-03-02"}`,
      `{"name":"Wamboo medius","date":"1961-03-02"}`,
    ] {
      expect add_specimen("F{at + 1}", label).int_at("id") == at + 1
    }

    scene()
  })
}

test "F1 can have a name that was out of use, since its label follows an earlier classification" {
  with_site(() => {
    expect is_refused(add_specimen("F5", plain("1977-05-05 Wamboo minor")), 422, "unknown_name")
    expect curator().get("/specimens/1").text_at("labels.0.follows") == "1974-12-31"
    expect translation_of(1, 1980) == settled(major) and translation_of(1, 2000) == settled(minor)
    expect translation_of(1) == ambiguous([gracilis, minor], split)
  })
}

test "F2 has either of two names, and a label from while they were merged doesn't say which" {
  with_site(() => {
    expect translation_of(2, 1970) == ambiguous([major, minor], none)
    expect translation_of(2, 1980) == settled(major)
    expect translation_of(2, 2000) == ambiguous([major, minor], restoration)

    expect add_label(2, plain("1980-02-02 Wamboo major")).status() == 201
    expect overruled(2) == [false, false]
    expect translation_of(2, 2000) == ambiguous([major, minor], restoration)
    expect translation_of(2, 1970) == ambiguous([major, minor], merger)
  })
}

test "F3 has only a genus, which takes in a later description and has to stay in use" {
  with_site(() => {
    expect translation_of(3) == settled("Yalka prima")
    decide_all(["1985-03-01 describe > Yalka_nova"])
    expect translation_of(3) == ambiguous(["Yalka nova", "Yalka prima"], none)
    expect translation_of(3, 1970) == ambiguous(["?", "Yalka prima"], none)

    expect is_refused(decide("1960 rename Yalka_prima > Kurra_prima"), 409, "breaks_label")
    expect decide("1960 rename Yalka_prima > Yalka_antiqua").status() == 201
    expect translation_of(3) == ambiguous(["Yalka antiqua", "Yalka nova"], none)
  })
}

const doubt: Str = `{"name":"Wamboo medius","cf":true,"date":"2010-05-05"}`

test "F4's name is doubted, so it may be any of its genus until it's identified again" {
  with_site(() => {
    expect add_label(4, doubt).status() == 201 and overruled(4) == [false, true]
    expect translation_of(4) == ambiguous([gracilis, major, medius, minor], none)
    expect translation_of(4, 1980) == settled(major)
    expect translation_of(4, 1970) == ambiguous([major, medius, minor], merger)
    review = curator().get("/layers/1/review")
    expect numbers_in(review) == "F1 F2 F4" and review.json_at("items.2.label") == doubt

    expect add_label(4, plain("2015 Wamboo medius")).status() == 201
    expect translation_of(4) == settled(medius) and overruled(4) == [false, false, true]
  })
}

test "the site's lists count all four specimens, and its explanation has every change to them" {
  with_site(() => {
    expect add_label(2, plain("1980-02-02 Wamboo major")).status() == 201
    description = decide("1985-03-01 describe > Yalka_nova").int_at("id")
    expect add_label(4, doubt).status() == 201

    lists = [1940, 1970, 1980, 2000, 2020].map(list_in)
    expect lists.all(list => list.int_at("specimens") == 4)
    expect lists[2].json_at("species") == `[{"name":"Wamboo major","specimens":3}]`
    expect lists[2].json_at("possible") == `["Yalka prima"]`
    expect lists[3].json_at("species") == `[{"name":"Wamboo minor","specimens":1}]`
    groups = json.decode<List<fauna.Unresolved>>(lists[3].json_at("ambiguous"))
    expect groups.map(group => group.specimens) == [1, 1, 1]
    expect numbers_in(curator().get("/layers/1/review")) == "F1 F2 F3 F4"

    explained = curator().get("/layers/1/changes?from=1980-01-01&to=2000-01-01")
    steps = json.decode<List<changes.Step>>(explained.json_at("steps"))
    expect steps.map(step => (step.decision.id, step.specimens, step.became_ambiguous))
      == [(description, 1, 0), (restoration, 3, 2)]
    expect steps[0].gained.is_empty() and steps[0].lost.is_empty()
    expect steps[1].gained == [minor] and steps[1].lost == [major]
  })
}

test "a label is refused if it says what wasn't in use on its day, or has a wrong mix of fields" {
  with_site(() => {
    for (status, fields) in [
      (422, `"one_of":["Wamboo major","Wamboo minor"]`),
      (422, `"name":"Wamboo minor","cf":true`),
      (422, `"genus":"Wam"`),
      (422, `"genus":"Wamboo","follows":"1940-01-01"`),
      (422, `"name":"Wamboo minor","follows":"1975-01-10"`),
      (400, `"identified_by":"Quill"`),
      (400, `"name":"Wamboo major","genus":"Wamboo"`),
      (400, `"genus":"Wamboo","cf":true`),
      (400, `"one_of":["Wamboo major","Yalka prima"],"cf":true`),
      (400, `"one_of":["Wamboo major","Yalka prima"],"genus":"Wamboo"`),
      (400, `"genus":"Wamboo sp."`),
      (400, `"genus":""`),
      (400, `"one_of":["Wamboo major"]`),
      (400, `"one_of":["Wamboo major","Wamboo major"]`),
      (400, `"name":"Wamboo major","follows":"1980-02-02"`),
    ] {
      label = "\{{fields},\"date\":\"1980-02-02\"}"
      for reply in [add_label(1, label), add_specimen("F5", label)] {
        expect reply.status() == status
          and (status == 400 or reply.text_at("code") == "unknown_name")
      }
    }

    expect overruled(1) == [false] and curator().get("/layers/1/species").int_at("specimens") == 4
  })
}
