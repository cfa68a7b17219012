#!/usr/bin/env python3
"""Has the built server read the uncertain labels that take the most memory or time."""
from harness import DECISIONS, LABELS, SPECIMENS, batch, call, day, decide, move, refill, sql, with_server


def longest_choices():
    """These labels wouldn't all fit in a request's memory."""
    names = [chr(0x1F980 + n) * 200 for n in range(20)]
    decide("1950-01-01", "describe", [], names)
    sql("insert into specimen (number, layer_id) select n, 1 from generate_series(1, 500) n")
    sql(f"""insert into label (specimen_id, one_of, date, last_decision_id, recorded_by)
            select 1 + n % 500, to_names, date + n, 1, 1 from decision, generate_series(1, {500 * LABELS}) n""")
    label = {"one_of": names, "date": "2000-01-01", "follows": "1960-01-01"}
    call("POST", "/specimens", {"number": "Last", "layer_id": 1, "label": label}, 201)

    assert call("GET", "/layers/1/species")["ambiguous"] == [{"candidates": names, "may_be_undescribed": False, "specimens": 501}]
    assert [each["label"]["one_of"] for each in call("GET", "/layers/1/review")["items"]] == [names] * 100
    assert len(call("GET", "/specimens/1")["labels"]) == LABELS
    assert decide("1951-01-01", "merge", names, ["M"], 409)["code"] == "breaks_label"
    merger = decide("2001-01-01", "merge", names, ["M"])["id"]
    assert move(merger, "1951-01-01", 409)["code"] == move(1, "2000-01-01", 409)["code"] == "breaks_label"
    move(merger, "1999-01-01")
    assert call("GET", "/layers/1/species")["species"] == [{"name": "M", "specimens": 501}]
    largest_batch(names)


def largest_batch(names):
    """Merges and restores the names ten times. With every character escaped, that's 1.2 MB."""
    merged = ["\U0001F998" * 200]
    cited = {"date": "1960-01-01", "citation": "\U0001F998" * 1000}
    entries = [{**cited, "kind": "merge", "from": names, "to": merged}, {**cited, "kind": "restore", "from": merged, "to": names}] * 10
    assert batch(409, add=entries[:-1] + [{**entries[-1], "date": "1960-01-02"}])["code"] == "breaks_label"
    batch(withdraw=[each["id"] for each in batch(add=entries)["added"]])


def label_as_genus(decisions, numbers):
    """Labels the specimens "G sp.", on the days of the decisions with those numbers."""
    picks = iter(numbers * SPECIMENS)
    refill(decisions, lambda: [next(picks)])
    sql("update label set name = null, genus = 'G'; analyze label")


def growing_genus():
    """Every decision describes one more species, and there are labels from each of their days."""
    names = [f"G {n:04}" for n in range(DECISIONS)]
    label_as_genus([("describe", [], [name]) for name in names], list(range(DECISIONS)))
    assert call("GET", "/layers/1/species")["ambiguous"] == [{"candidates": names, "may_be_undescribed": False, "specimens": SPECIMENS}]
    assert [step["specimens"] for step in call("GET", "/layers/1/changes?from=1900-01-01")["steps"]] == [SPECIMENS] * DECISIONS
    assert call("GET", "/layers/1/review?on=1900-01-01")["items"] == []
    assert [each["translation"]["uncertain_label"] for each in call("GET", "/layers/1/review")["items"]] == [True] * 100


def lapsing_genus():
    """Each 20 species of the genus are merged out of it before the next are described, but G 0 stays."""
    decisions = [("describe", [], ["G 0"])]
    for cycle in range(DECISIONS // 2 - 1):
        names = [f"G {cycle} {n}" for n in range(20)]
        decisions += [("describe", [], names), ("merge", names, [f"H {cycle}"])]
    label_as_genus(decisions, list(range(1, len(decisions), 2)))

    label = {"genus": "G", "date": str(day(len(decisions) - 3))}
    needy = call("POST", "/specimens/1/labels", label, 201)["id"]
    assert decide(day(0), "rename", ["G 0"], ["H"], 409)["code"] == "breaks_label"
    renamed = decide(day(len(decisions)), "rename", ["G 0"], ["H"])["id"]
    assert move(renamed, day(0), 409)["code"] == "breaks_label"
    call("DELETE", f"/specimens/1/labels/{needy}", status=204)
    move(renamed, day(0))
    call("DELETE", f"/decisions/{renamed}", status=204)
    decide(day(0), "rename", ["G 0"], ["H"])
    assert len(call("GET", "/specimens/1")["translation"]["candidates"]) == DECISIONS // 2 - 1


def check():
    call("POST", "/layers", {"name": "Deep"}, 201)
    longest_choices()
    growing_genus()
    lapsing_genus()


with_server(check)
