// No change to the decisions leaves a decision or a label without a meaning (rule 6).
import tasks
import server/test_db
import ./api {
  add_label, add_researcher, add_specimen, adding, batch, correct, curator, decide, decide_all,
  every_decision, ids_at, is_refused, move, names_on, plain, set_up_two_species, settled, the_pair,
  translation_of, with_layer,
}
import ../main { with_server }

with main

// ## Adding or withdrawing a decision

test "a decision can't be backdated or withdrawn if that would break a later one" {
  with_server(() => {
    decide_all(["1950 describe > A B", "1980 merge A B > M"])
    expect is_refused(decide("1960 rename A > X"), 409, "breaks_decision")
    expect is_refused(curator().delete("/decisions/1"), 409, "breaks_decision")
    expect names_on("1970-01-01") == `["A","B"]`
    expect curator().delete("/decisions/2").status() == 204
    expect curator().delete("/decisions/2").status() == 404
    expect decide("1960 rename A > X").status() == 201
    expect names_on("1990-01-01") == `["B","X"]`
  })
}

test "a decision can't be backdated or withdrawn if a label would lose its meaning" {
  with_layer(() => {
    decide_all(["1950 describe > A", "1955 describe > B"])
    id = add_specimen("F1", plain("1980 B")).int_at("id")
    expect is_refused(decide("1970 merge A B > A"), 409, "breaks_label")
    expect is_refused(curator().delete("/decisions/2"), 409, "breaks_label")

    // This keeps the name, so the label is read in the sense that it had in 1980.
    decide_all(["1970 split B > B C"])
    expect translation_of(id, 1990) == settled("B")
  })
}

test "a decision can't be withdrawn from under a label of its own day" {
  with_layer(() => {
    decide_all(["1950 describe > A", "1970 rename A > B"])
    id = add_specimen("F1", plain("1970 B")).int_at("id")
    expect is_refused(curator().delete("/decisions/2"), 409, "breaks_label")
    expect translation_of(id, 1970) == settled("B")
  })
}

test "one label that would lose its meaning is enough, among others with its name that wouldn't" {
  with_layer(() => {
    decide_all(["1950 describe > A"])
    id = add_specimen("F1", plain("1970 A")).int_at("id")
    decide_all(["1970 rename A > B", "1970 describe > A"])
    needy = add_label(id, plain("{each(1970, 1980)} A")).int_at("id")
    decide_all(["1990 describe > C"])
    expect add_label(id, plain("1960 A")).status() == 201
    expect is_refused(curator().delete("/decisions/3"), 409, "breaks_label")
    expect curator().delete("/specimens/{id}/labels/{needy}").status() == 204
    expect curator().delete("/decisions/3").status() == 204
  })
}

test "every name in a `one_of` has to stay in use, even if a later label has the others" {
  with_layer(() => {
    decide_all(["1950 describe > A C", "1955 describe > B"])
    id = add_specimen("F1", `{"one_of":["A","B"],"date":"1970-01-01"}`).int_at("id")
    expect add_label(id, `{"one_of":["A","C"],"date":"1980-01-01"}`).status() == 201
    expect is_refused(decide("1960 merge A B > A"), 409, "breaks_label")
    expect is_refused(curator().delete("/decisions/2"), 409, "breaks_label")
    expect decide("1970 merge A B > A").status() == 201
  })
}

test "a genus has to stay in use for each of its labels, though it lapses and comes back" {
  with_layer(() => {
    decide_all([
      "1900 describe > G_a",
      "1920 describe > G_b",
      "1930 rename G_b > H_b",
      "1950 describe > G_c",
    ])

    id = add_specimen("F1", `{"genus":"G","date":"1925-01-01"}`).int_at("id")
    expect add_label(id, `{"genus":"G","date":"1960-01-01"}`).status() == 201

    // Without G a, the genus would be out of use before 1920, and from 1930 to 1950.
    needy = add_label(
      id,
      each(
        `{"genus":"G","date":"1915-01-01"}`,
        `{"genus":"G","date":"1930-01-01"}`,
        `{"genus":"G","date":"1949-12-31"}`,
        `{"genus":"G","date":"1970-01-01","follows":"1930-01-01"}`,
      ),
    ).int_at("id")

    refused = decide("1910 rename G_a > H_a")
    expect is_refused(refused, 409, "breaks_label")
    expect refused.text_at("error").contains("says G, which would no longer be a genus in use")
    expect is_refused(curator().delete("/decisions/1"), 409, "breaks_label")
    expect curator().delete("/specimens/{id}/labels/{needy}").status() == 204
    expect decide("1910 rename G_a > H_a").status() == 201
  })
}

// ## Correcting a date

test "a decision can pass others, unless that leaves one of them or itself without a meaning" {
  with_server(() => {
    decide_all([
      "1950 describe > A B",
      "1960 merge A B > M",
      "1970 describe > A",
      "1980 describe > C",
    ])
    before = test_db.rows(every_decision)
    refused = correct(2, `{"date":"1949-12-31","citation":"Quill 1949"}`)
    expect is_refused(refused, 422, "unknown_name")
    expect refused.text_at("error") == "A isn't a name in use on 1949-12-31"
    expect is_refused(move(3, "1959-12-31"), 422, "name_in_use")
    expect is_refused(move(1, "1960-01-02"), 409, "breaks_decision")
    expect is_refused(move(2, "1970-01-02"), 409, "breaks_decision")
    expect move(1, "0000-01-01").status() == 400 and test_db.rows(every_decision) == before

    expect move(4, "0001-01-01").status() == 200 and names_on("1900-01-01") == `["C"]`
    for id in [4, 3, 1] { expect move(id, "1960-01-01").status() == 200 }
    expect ids_at(curator().get("/decisions"), "items") == [1, 2, 3, 4]
    expect names_on("1959-12-31") == `[]` and names_on("1960-01-01") == `["A","C","M"]`
  })
}

// Labels specimen 1 in 1990 and in 1960, in each form that needs "G a" or its genus. Returns the id
// of the earlier label.
fn add_needy_label() -> Int {
  form = each(`"name":"G a"`, `"name":"G a","cf":true`, `"one_of":["X","G a"]`, `"genus":"G"`)
  expect add_label(1, "\{{form},\"date\":\"1990-01-01\"}").status() == 201
  add_label(1, "\{{form},\"date\":\"1960-01-01\"}").int_at("id")
}

test "a description can't move past a label that needs it, though a later one has the same name" {
  with_layer(() => {
    decide_all(["1940 describe > X", "1950 describe > G_a"])
    _ = add_specimen("F1", plain("1945 X"))
    needy = add_needy_label()
    expect is_refused(move(2, "1960-01-02"), 409, "breaks_label")
    expect names_on("1950-01-01") == `["G a","X"]`
    expect move(2, "1960-01-01").status() == 200  // It was recorded before the label.
    expect curator().delete("/specimens/1/labels/{needy}").status() == 204
    expect move(2, "1980-01-01").status() == 200
  })
}

test "a name can't be retired before a label that needs it, though it comes back for a later one" {
  with_layer(() => {
    decide_all(["1940 describe > X G_a", "1970 rename G_a > H_a", "1980 describe > G_a"])
    _ = add_specimen("F1", plain("1945 X"))
    needy = add_needy_label()
    expect is_refused(move(2, "1960-01-01"), 409, "breaks_label")
    expect move(2, "1960-01-02").status() == 200
    expect curator().delete("/specimens/1/labels/{needy}").status() == 204
    expect move(2, "1950-01-01").status() == 200
  })
}

test "on a corrected decision's day, a label that follows that day comes after it" {
  with_layer(() => {
    decide_all(["1950 describe > A"])
    _ = add_specimen("F1", plain("1960 A"))
    expect add_label(1, `{"name":"A","date":"1990-01-01","follows":"1965-01-01"}`).status() == 201
    decide_all(["1970 rename A > B"])
    expect is_refused(move(2, "1965-01-01"), 409, "breaks_label")
    expect curator().delete("/specimens/1/labels/2").status() == 204
    expect move(2, "1960-01-01").status() == 200  // It was recorded after the other label.
    expect is_refused(move(2, "1959-12-31"), 409, "breaks_label")
  })
}

// ## Batches

test "a batch can't take a name out of use under any form of label, though it brings it back" {
  label = each(
    `{"name":"B","date":"1980-01-01"}`,
    `{"one_of":["A","B"],"date":"1980-01-01"}`,
    `{"genus":"B","date":"1980-01-01"}`,
    `{"name":"B","cf":true,"date":"1980-01-01"}`,
    `{"name":"B","date":"2005-01-01","follows":"1980-01-01"}`,
  )

  with_layer(() => {
    set_up_two_species()
    expect add_specimen("F3", label).status() == 201
    expect add_label(2, label.replace("1980", "2001")).status() == 201
    expect is_refused(batch(adding(the_pair)), 409, "breaks_label")
    expect ids_at(curator().get("/decisions"), "items") == [1]
  })
}

test "each name that a batch takes out of use is checked until its own return" {
  with_layer(() => {
    decide_all(["1950 describe > A B X"])
    _ = add_specimen("F1", `{"one_of":["A","X"],"date":"1965-01-01"}`)
    expect add_label(1, `{"one_of":["A","X"],"date":"1975-01-01"}`).status() == 201
    body = adding(["1960 merge A B > M", "1970 describe > A", "1980 describe > B"])
    expect is_refused(batch(body), 409, "breaks_label")
    expect curator().delete("/specimens/1/labels/1").status() == 204
    expect batch(body).status() == 200
  })
}

test "a genus is checked from the first place where a batch takes a species out of it" {
  with_layer(() => {
    decide_all(["1950 describe > G_a", "1970 describe > G_b"])
    expect add_specimen("F1", `{"genus":"G","date":"1960-01-01"}`).status() == 201
    for body in [`{"withdraw":[1,2]}`, `{"withdraw":[2,1]}`] {
      expect is_refused(batch(body), 409, "breaks_label")
    }
  })
}

// ## Writers who race

test "of several decisions that retire one species at once, only one is recorded" {
  with_server(() => {
    decide_all(["1950 describe > A"])
    statuses = tasks.map_index(4, i => decide("1960 rename A > X{i}").status())
    expect statuses.sorted() == [201, 422, 422, 422]
  })
}

test "when a label races a decision that retires its name, just one of them is recorded" {
  with_layer(() => {
    ann = add_researcher("ann")
    decide_all(["1950 describe > A"])
    label_turn = each(0, 1)
    replies = tasks.map_index(2, i => {
      if i == label_turn {
        add_specimen("F1", plain("1980 A"), ann)
      } else {
        decide("1970 rename A > B")
      }
    })

    statuses = (replies[label_turn].status(), replies[1 - label_turn].status())
    expect statuses == (201, 409) or statuses == (422, 201)
  })
}
