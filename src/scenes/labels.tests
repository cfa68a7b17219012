// What each form of label means, and which of a specimen's labels stand (rules 1 and 2).
import json
import sql
import server/scenarios { kill, start }
import ./api {
  add_label, add_researcher, add_specimen, ambiguous, curator, decide, decide_all, is_refused,
  overruled, plain, settled, translation_at, translation_of, with_layer,
}
import ../main { with_old_database }

with main

// ## Identifying a specimen again

test "a specimen is ambiguous after a split, until a researcher identifies it again" {
  with_layer(() => {
    ann = add_researcher("ann")
    decide_all(["1950 describe > A", "1970 split A > A B"])
    id = add_specimen("F1", plain("1960 A"), ann).int_at("id")
    expect translation_of(id, 1965) == settled("A")
      and translation_of(id, 1980) == ambiguous(["A", "B"], 2)
    expect ann.get("/specimens/{id}").text_at("translation.status") == "ambiguous"

    expect add_label(id, plain("1990 B"), ann).status() == 201
    kill()
    start([])
    expect translation_of(id, 1965) == settled("A") and translation_of(id, 1995) == settled("B")
    shown = ann.get("/specimens/{id}")
    expect shown.text_at("translation.status") == "settled" and shown.int_at("labels.size") == 2
    expect shown.text_at("labels.1.name") == "A" and shown.int_at("labels.1.recorded_by") == 2
  })
}

test "the label with the latest date overrules others, whenever it was recorded" {
  with_layer(() => {
    decide_all(["1950 describe > A B C"])
    id = add_specimen("F1", plain("1980 A")).int_at("id")
    expect add_label(id, plain("1960 B")).status() == 201
      and translation_of(id, 1970) == settled("A")
    expect add_label(id, plain("1980 C")).status() == 201
      and translation_of(id, 1970) == settled("C")
    shown = curator().get("/specimens/{id}")
    expect [0, 1, 2].map(at => shown.json_at("labels.{at}.is_overruled"))
      == ["false", "true", "true"]
  })
}

// ## The classification that a label is read under

test "a split later on a label's own day leaves it ambiguous" {
  with_layer(() => {
    decide_all(["1950 describe > A"])
    earlier = add_specimen("F1", plain("1970 A")).int_at("id")
    decide_all(["1970 split A > A B"])
    later = add_specimen("F2", plain("1970 A")).int_at("id")
    expect translation_of(earlier, 1970) == ambiguous(["A", "B"], 2)
      and translation_of(later, 1970) == settled("A")
  })
}

test "a label follows every decision of its own day that was on file, even a backdated one" {
  with_layer(() => {
    decide_all(["1950 describe > A C", "1990 rename C > D", "1970 split A > A B"])
    kept = add_specimen("F1", plain("1970 A")).int_at("id")
    new = add_specimen("F2", plain("1970 B")).int_at("id")
    expect translation_of(kept, 1970) == settled("A") and translation_of(new, 1970) == settled("B")
  })
}

test "a label is read after all the decisions of the date that it follows, whenever recorded" {
  with_layer(() => {
    decide_all(["1950 describe > A", "1980 rename A > M"])
    label = `{"name":"A","date":"1990-01-01","follows":"1970-01-01"}`
    id = add_specimen("F1", label).int_at("id")
    expect curator().get("/layers/1/specimens").json_at("items.0.label") == label

    // A label that was written that day would be ambiguous.
    decide_all(["1970 split A > A B"])
    expect translation_of(id, 2000) == settled("M")
    expect is_refused(decide("1970 merge A B > B"), 409, "breaks_decision")
    expect curator().delete("/decisions/2").status() == 204
    expect is_refused(decide("1970 merge A B > B"), 409, "breaks_label")
    expect decide("1971 merge A B > B").status() == 201
  })
}

test "a label's own date decides which is newer, and the date that it follows what it can break" {
  with_layer(() => {
    decide_all(["1950 describe > A B"])
    id = add_specimen("F1", `{"name":"B","date":"1980-01-01"}`).int_at("id")
    expect add_label(id, `{"name":"A","date":"1990-01-01","follows":"1960-01-01"}`).status() == 201
    expect translation_of(id, 2000) == settled("A")
    expect add_label(id, `{"name":"B","date":"1995-01-01","follows":"1960-01-01"}`).status() == 201
    expect is_refused(decide("1970 rename B > C"), 409, "breaks_label")
    expect decide("1970 rename A > C").status() == 201

    refused = add_label(id, `{"name":"C","date":"1990-01-01","follows":"1969-12-31"}`)
    expect is_refused(refused, 422, "unknown_name")
    expect refused.text_at("error") == "C isn't a name in use on 1969-12-31"
    for follows in ["1990-01-01", "1990-01-02", "0000-01-01"] {
      body = json.object().put("name", "C").put("date", "1990-01-01").put("follows", follows)
      expect add_label(id, body.finish()).status() == 400
    }
  })
}

const old_labels: Sql = """
  insert into layer (name) values ('Ledge');
  insert into decision (date, kind, from_names, to_names, recorded_by) values
    ('1950-01-01', 'describe', array[]::text[], array['A'], 1),
    ('1970-01-01', 'split', array['A'], array['A', 'B'], 1);
  insert into specimen (number, layer_id) values ('F1', 1);
  insert into label (specimen_id, name, date, last_decision_id, recorded_by)
  values (1, 'A', '1970-01-01', 1, 1)
  """

test "a label that an older build saved is shown, read and protected as it was" {
  with_old_database(old_labels, migrated: 7, () => {
    shown = curator().get("/specimens/1")
    expect shown.json_at("labels")
      == `[{"id":1,"name":"A","date":"1970-01-01","recorded_by":1,"is_overruled":false}]`
    expect translation_at(shown, "translation") == ambiguous(["A", "B"], 2)
    expect curator().delete("/decisions/2").status() == 204
    expect is_refused(decide("1960 rename A > C"), 409, "breaks_label")
  })
}

// ## Uncertain labels

test "`one_of` has 2 to 20 different names, which are shown in the order given" {
  with_layer(() => {
    names = List.filled_by(21, n => "S{n}").reversed()
    decide_all(["1950 describe > {names[1..].sorted().join(" ")}", "1950 describe > {names[0]}"])
    id = add_specimen("F1", plain("1955 S1")).int_at("id")
    for count in [0, 1, 2, 20, 21] {
      label = json.object().put("one_of", names[..count]).put("date", "1960-01-01").finish()
      added = add_label(id, label)
      expect added.status() == if count is 2 | 20 { 201 } else { 400 }
      if count is 2 | 20 {
        expect added.json_at("one_of") == json.encode(names[..count])
        expect curator().get("/layers/1/review").json_at("items.0.label") == label
      }
    }

    expect add_label(id, `{"one_of":["S1","S2","S1"],"date":"1960-01-01"}`).status() == 400
    expect add_label(id, `{"one_of":["S1"," S2"],"date":"1960-01-01"}`).status() == 400
    expect add_label(id, `{"name":"S1","one_of":["S1","S2"],"date":"1960-01-01"}`).status() == 400
    refused = add_label(id, `{"one_of":["S1","X"],"date":"1960-01-01"}`)
    expect is_refused(refused, 422, "unknown_name")
    expect refused.text_at("error") == "X isn't a name in use on 1960-01-01"
  })
}

test "a genus or a choice can have any name that a species can" {
  with_layer(() => {
    names: List<Text> = ["NULL", `{a,"b"} c\`, "%_'é d"]
    described = json.object().put("date", "1950-01-01").put("kind", "describe").put("to", names)
    expect curator().post("/decisions", described.finish()).status() == 201
    choice = json.object().put("one_of", names).put("date", "1960-01-01").finish()
    id = add_specimen("F1", choice).int_at("id")
    expect curator().get("/layers/1/review").json_at("items.0.label") == choice
    expect is_refused(decide("1955 rename NULL > X"), 409, "breaks_label")
    for at, genus in ["NULL", `{a,"b"}`, "%_'é"] {
      label = json.object().put("genus", genus).put("date", "1970-01-01").finish()
      expect add_label(id, label).status() == 201
      expect translation_of(id, 1980) == settled(names[at])
    }
  })
}

test "a false `cf` is the same as none" {
  with_layer(() => {
    decide_all(["1950 describe > G_a G_b"])
    id = add_specimen("F1", `{"genus":"G","cf":false,"date":"1960-01-01"}`).int_at("id")
    added = add_label(id, `{"name":"G a","cf":false,"date":"1970-01-01"}`)
    expect added.body == `{"id":2,"name":"G a","date":"1970-01-01","recorded_by":1}`
    expect translation_of(id) == settled("G a") and overruled(id) == [false, false]
    expect not curator().get("/specimens/{id}").body.contains("cf")
  })
}
