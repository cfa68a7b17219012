// Putting layers, specimens and labels on file, and withdrawing them.
import tasks
import server/scenarios
import ./api {
  add_label, add_layer, add_researcher, add_specimen, admin, ambiguous, audited, curator, decide,
  decide_all, is_refused, plain, set_up_two_species, settled, translation_of, with_layer,
}
import ../main { with_server }

with main

// ## Adding

test "curators add layers, each with a name of its own" {
  with_server(() => {
    ann = add_researcher("ann")
    id = add_layer("Bat Ledge").int_at("id")
    expect is_refused(curator().post("/layers", `{"name":"Bat Ledge"}`), 409, "layer_exists")
    expect curator().post("/layers", `{"name":" "}`).status() == 400
    expect ann.post("/layers", `{"name":"Low Lime"}`).status() == 403
    expect ann.get("/layers").json_at("items") == "[\{\"id\":{id},\"name\":\"Bat Ledge\"}]"
  })
}

test "a specimen needs a layer, a number of its own and a name of its label's day" {
  with_layer(() => {
    decide_all(["1950 describe > A", "1970 rename A > B"])
    expect is_refused(add_specimen("F1", plain("1980 A")), 422, "unknown_name")
    expect is_refused(add_specimen("F1", plain("1960 B")), 422, "unknown_name")
    expect is_refused(add_specimen("F1", plain("2028 B")), 422, "future_date")
    expect is_refused(add_specimen("F1", plain("1980 B"), layer: 2), 422, "unknown_layer")
    id = add_specimen("F1", plain("1980 B")).int_at("id")
    expect is_refused(add_specimen("F1", plain("1980 B")), 409, "specimen_exists")
    expect add_label(id + 1, plain("1980 B")).status() == 404
    expect curator().get("/specimens/{id + 1}").status() == 404
    for _ in 1..20 { expect add_label(id, plain("1980 B")).status() == 201 }
    expect is_refused(add_label(id, plain("1980 B")), 409, "over_quota")
  })
}

test "a retry doesn't add a label twice, even if a reply is lost" {
  with_layer(() => {
    decide_all(["1950 describe > A"])
    id = add_specimen("F1", plain("1960 A")).int_at("id")
    ann = add_researcher("ann").with_header("idempotency-key", "k")
    _ = simulate(only: [:lost_reply], () => add_label(id, plain("1970 A"), ann))
    expect add_label(id, plain("1970 A"), ann).status() == 201
    expect curator().get("/specimens/{id}").int_at("labels.size") == 2
  })
}

// ## Withdrawing

test "only curators withdraw labels and specimens, and a specimen always keeps a label" {
  with_layer(() => {
    ann = add_researcher("ann")
    decide_all(["1950 describe > A B"])
    id = add_specimen("F1", plain("1960 A"), ann).int_at("id")
    other = add_specimen("F2", plain("1960 A"), ann).int_at("id")
    mistake = add_label(id, plain("1990 B"), ann).int_at("id")
    expect ann.delete("/specimens/{id}/labels/{mistake}").status() == 403
    expect curator().delete("/specimens/{other}/labels/{mistake}").status() == 404
    expect curator().delete("/specimens/{id}/labels/{mistake}").status() == 204
    expect translation_of(id, 2000) == settled("A")

    only = ann.get("/specimens/{id}").int_at("labels.0.id")
    expect is_refused(curator().delete("/specimens/{id}/labels/{only}"), 409, "last_label")
    expect ann.delete("/specimens/{id}").status() == 403
    expect curator().delete("/specimens/{id}").status() == 200
    expect ann.get("/specimens/{id}").status() == 404
      and translation_of(other, 2000) == settled("A")
  })
}

test "a label that's typed back in is read after its day's decisions, unless it has `follows`" {
  with_layer(() => {
    decide_all(["1950 describe > A"])
    first = add_specimen("F1", plain("1970 A")).int_at("id")
    split = decide("1970 split A > A B").int_at("id")
    expect translation_of(first) == ambiguous(["A", "B"], split)

    expect curator().delete("/specimens/{first}").status() == 200
    second = add_specimen("F1", plain("1970 A")).int_at("id")
    expect translation_of(second) == settled("A")

    expect curator().delete("/specimens/{second}").status() == 200
    label = `{"name":"A","date":"1970-01-01","follows":"1969-12-31"}`
    expect translation_of(add_specimen("F1", label).int_at("id")) == ambiguous(["A", "B"], split)
  })
}

test "when both of a specimen's labels are withdrawn at once, one stays" {
  with_layer(() => {
    decide_all(["1950 describe > A"])
    id = add_specimen("F1", plain("1960 A")).int_at("id")
    _ = add_label(id, plain("1970 A"))
    statuses = tasks.map_index(2, i => curator().delete("/specimens/{id}/labels/{i + 1}").status())
    expect statuses.sorted() == [204, 409] and translation_of(id, 2000) == settled("A")
  })
}

test "withdrawing a specimen shows all that was lost, and the audit line says which it was" {
  with_layer(() => {
    set_up_two_species()
    newer = add_label(
      1,
      `{"one_of":["A","B"],"date":"1990-01-01","follows":"1985-01-01","identified_by":"Quill"}`,
    )

    older = `{"id":1,"name":"A","date":"1980-01-01","recorded_by":1}`
    (since, keyed) = (scenarios.checkpoint(), curator().with_header("idempotency-key", "k"))
    withdrawn = keyed.delete("/specimens/1")
    expect withdrawn.status() == 200
    expect withdrawn.body
      == "\{\"id\":1,\"number\":\"F1\",\"layer_id\":1,\"labels\":[{newer.body},{older}]}"
    expect audited(since) == "DELETE /specimens/:id caller ADMIN_TOKEN on 1"
    expect curator().delete("/specimens/1").status() == 404

    // A curator who missed the reply has no other way to see it.
    expect keyed.delete("/specimens/1").body == withdrawn.body

    _ = add_researcher("ann")
    later = scenarios.checkpoint()
    expect admin().delete("/accounts/2/token").status() == 204
    expect audited(later) == "DELETE /accounts/:id/token caller ADMIN_TOKEN on 2"
  })
}
