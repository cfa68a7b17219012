// Translations, a layer's lists, and the explanations of their changes (rules 2 to 5).
import tasks
import server/scenarios { Reply }
import ./api {
  add_label, add_layer, add_specimen, curator, decide_all, is_refused, list_in, numbers_in, plain,
  settled, translation_of, with_layer,
}
import ../main

with main

// Puts four specimens in layer 1, and a fifth in another layer.
fn set_up_site() {
  decide_all([
    "1950 describe > A B C D",
    "1970 merge A B > A",
    "1975 rename D > E",
    "1980 split C > C F",
    "1990 restore A > A B",
  ])

  for at, label in ["1960 A", "1960 B", "1960 C", "1975 A"] {
    expect add_specimen("F{at + 1}", plain(label)).status() == 201
  }

  other = add_layer("Lime").int_at("id")
  expect add_specimen("F5", plain("1960 D"), layer: other).status() == 201
}

test "a name is translated forward or back, with the decision that makes it ambiguous" {
  with_layer(() => {
    set_up_site()
    forward = curator().get("/translation?name=C&from=1960-01-01")
    expect forward.json_at("translation.candidates") == `["C","F"]`
    expect forward.text_at("translation.ambiguous_because.summary") == "C was split into C and F."

    back = curator().get("/translation?name=A&from=1975-01-01&to=1960-01-01")
    expect back.json_at("translation.candidates") == `["A","B"]`
    expect back.text_at("translation.ambiguous_because.summary") == "A and B were merged as A."

    expect curator().get("/translation?name=D&from=1960-01-01").json_at("translation")
      == `{"status":"settled","candidates":["E"],"may_be_undescribed":false}`
    expect is_refused(curator().get("/translation?name=E&from=1960-01-01"), 422, "unknown_name")
  })
}

test "a layer's list has only the species that are certain, and counts every specimen" {
  with_layer(() => {
    set_up_site()
    lists = [1940, 1965, 1975, 1985, 1995].map(list_in)

    expect lists.map(list => list.int_at("length")) == [0, 3, 2, 1, 2]
    expect lists.all(list => list.int_at("specimens") == 4) and lists[0].int_at("undescribed") == 4
    expect lists[3].json_at("species") == `[{"name":"A","specimens":3}]`
    expect lists[4].json_at("species") == `[{"name":"A","specimens":1},{"name":"B","specimens":1}]`
    expect lists[4].json_at("possible") == `["C","F"]`
    expect lists[4].json_at("ambiguous.0")
      == `{"candidates":["A","B"],"may_be_undescribed":false,"specimens":1}`

    bare = add_layer("Bare").int_at("id")
    expect curator().get("/layers/{bare}/species").int_at("specimens") == 0
    expect curator().get("/layers/99/species").status() == 404
    expect curator().get("/layers/1/species?on=1990-02-30").status() == 400
  })
}

test "specimens with the same labels are each counted" {
  with_layer(() => {
    decide_all(["1950 describe > A B"])
    ids = tasks.map_index(3, i => add_specimen("F{i}", plain("196{i} A")).int_at("id"))
    expect add_label(ids[0], plain("1955 B")).status() == 201
    expect curator().get("/layers/1/species").json_at("species") == `[{"name":"A","specimens":3}]`
  })
}

test "of two labels on one day, a layer's reports follow the second, as the specimen's page does" {
  with_layer(() => {
    decide_all(["1950 describe > A B"])
    id = add_specimen("F1", plain("1980 A")).int_at("id")
    expect add_label(id, plain("1980 B")).status() == 201
      and translation_of(id, 1990) == settled("B")
    expect curator().get("/layers/1/species").json_at("species") == `[{"name":"B","specimens":1}]`
    expect curator().get("/layers/1/specimens").text_at("items.0.label.name") == "B"
  })
}

test "the ambiguous specimens are listed for another look, until they're identified again" {
  with_layer(() => {
    set_up_site()
    review = "/layers/1/review"
    expect [1940, 1960, 1975, 1985, 1995].map(
      year => numbers_in(curator().get("{review}?on={year}-01-01"))
    ) == ["", "F4", "", "F3", "F3 F4"]

    first = curator().get("{review}?limit=1")
    expect first.json_at("items.0.label") == `{"name":"C","date":"1960-01-01"}`
    second = curator().get("{review}?limit=1&after={first.text_at("next")}")
    expect numbers_in(second) == "F4" and not second.body.contains(`"next":"`)
    expect second.text_at("items.0.translation.ambiguous_because.summary")
      == "A and B were restored from A."

    expect add_label(first.int_at("items.0.id"), plain("2000 F")).status() == 201
    expect numbers_in(curator().get(review)) == "F4"
    expect numbers_in(curator().get("/layers/1/specimens?on={each(1940, 1995)}-01-01"))
      == "F1 F2 F3 F4"
    expect curator().get("/layers/99/review").status() == 404
  })
}

fn each_list() -> Str {
  each("/accounts", "/layers", "/decisions", "/layers/1/specimens", "/layers/1/review")
}

test "every list takes a `limit` of 1 to 100, and refuses a malformed `after`" {
  list = each_list()
  with_layer(() => {
    for query in ["limit=1", "limit=100"] { expect curator().get("{list}?{query}").status() == 200 }

    for query in ["limit=0", "limit=101", "limit=", "after=x"] {
      expect curator().get("{list}?{query}").status() == 400
    }
  })
}

test "every list takes an empty `after` as its first page" {
  list = each_list()
  with_layer(() => {
    set_up_site()
    page = curator().get("{list}?after=")
    expect page.status() == 200 and page.body == curator().get(list).body
  })
}

fn explanations_in(reply: Reply) -> List<Text> {
  List.filled_by(reply.int_at("steps.size"), at => reply.text_at("steps.{at}.explanation"))
}

test "a change in a list's length is explained by the decisions that touch its layer" {
  with_layer(() => {
    set_up_site()
    forward = curator().get("/layers/1/changes?from=1965-01-01")
    expect forward.int_at("from_length") == 3 and forward.int_at("to_length") == 2
    expect explanations_in(forward) == [
      "A and B were merged as A. As a result, the list loses B; 1 specimen becomes settled.",
      "C was split into C and F. As a result, the list loses C; 1 specimen becomes ambiguous.",
      "A and B were restored from A. As a result, the list gains B; 1 specimen becomes ambiguous.",
    ]

    back = curator().get("/layers/1/changes?from=1985-01-01&to=1970-01-01")
    expect explanations_in(back) == [
      "C was split into C and F. With that undone, the list gains C; 1 specimen becomes settled.",
    ]

    expect curator().get("/layers/1/changes?from=1990-01-01").int_at("steps.size") == 0
    expect curator().get("/layers/1/changes").status() == 400
  })
}

test "an explanation says what each decision did, even one that leaves the list as it was" {
  with_layer(() => {
    decide_all([
      "1950 describe > A B",
      "1970 split A > A C",
      "1980 rename C > D",
      "1990 rename B > E",
    ])
    for at, label in ["1960 A", "1960 A", "1960 B"] {
      expect add_specimen("F{at + 1}", plain(label)).status() == 201
    }

    explained = curator().get("/layers/1/changes?from=1940-01-01")
    expect [0, 1, 2, 3].map(at => explained.int_at("steps.{at}.length")) == [2, 1, 1, 1]
    expect explanations_in(explained) == [
      "A and B were described. As a result, the list gains A and B; 3 specimens become settled.",
      "A was split into A and C. As a result, the list loses A; 2 specimens become ambiguous.",
      "C was renamed D. As a result, the list stays the same.",
      "B was renamed E. As a result, the list loses B; the list gains E.",
    ]
  })
}
