#!/usr/bin/env python3
"""Fills the built server to its quotas, and calls each route that has to read that much."""
import random
from harness import DECISIONS, GENERA, LABELS, SPECIMENS, batch, call, make_history, move, sql, with_server


def fill(layer):
    rng = random.Random(1)
    decisions, periods = make_history(rng)
    sql("copy decision (date, kind, from_names, to_names, recorded_by) from stdin", decisions)
    sql("copy specimen (number, layer_id) from stdin", ((f"F{n}", layer) for n in range(SPECIMENS - 1)))
    labels = ((specimen, rng.choice(names), date, len(decisions), 1)
              for specimen in range(1, SPECIMENS)
              for date, names in rng.choices(periods[specimen % GENERA][:rng.randint(1, DECISIONS // GENERA)], k=LABELS))
    sql("copy label (specimen_id, name, date, last_decision_id, recorded_by) from stdin", labels)
    sql("analyze decision, specimen, label")


def check():
    layer = call("POST", "/layers", {"name": "Deep"}, 201)["id"]
    fill(layer)
    today = call("GET", "/species")["species"]
    split = {"date": "2020-01-01", "kind": "split", "from": today[:1], "to": [f"{n:0200}" for n in range(20)]}
    last = call("POST", "/decisions", split, 201)["id"]
    assert call("POST", "/decisions", split, 409)["code"] == "over_quota"
    specimen = {"number": "Last", "layer_id": layer, "label": {"name": today[0], "date": "2019-01-01"}}
    added = call("POST", "/specimens", specimen, 201)["id"]
    assert call("POST", "/specimens", specimen, 409)["code"] == "over_quota"
    assert call("GET", f"/specimens/{added}")["translation"]["candidates"] == split["to"]
    assert len(call("GET", "/specimens/1")["labels"]) == LABELS

    lengths = []
    for date in ["1955-01-01", "2021-01-01"]:
        listed = call("GET", f"/layers/{layer}/species?on={date}")
        counted = sum(each["specimens"] for each in listed["species"] + listed["ambiguous"])
        assert listed["specimens"] == counted + listed["undescribed"] == SPECIMENS
        lengths.append(listed["length"])

    steps = call("GET", f"/layers/{layer}/changes?from=1955-01-01&to=2021-01-01")["steps"]
    assert lengths[0] + sum(len(step["gained"]) - len(step["lost"]) for step in steps) == lengths[1]
    assert len(call("GET", f"/layers/{layer}/review")["items"]) == 100
    assert call("GET", f"/layers/{layer}/review?on=1900-01-01")["items"] == []  # This reads them all.
    assert len(call("GET", f"/layers/{layer}/specimens")["items"]) == 100

    # The catalog is full, and the first decision describes names that have labels of its own day.
    longest = {"date": "0001-01-01", "citation": "\U0001F998" * 1000}
    corrected = call("PATCH", "/decisions/1", longest)
    assert longest.items() <= corrected.items() and call("GET", "/decisions")["items"][0] == corrected
    assert move(1, "1950-01-02", 409)["code"] == "breaks_label"
    assert move(1, "2021-01-01", 409)["code"] == "breaks_decision"
    assert move(last, "2019-01-01", 409)["code"] == "breaks_label"  # It was recorded before that day's label.
    move(last, "2019-01-02")
    call("DELETE", f"/decisions/{last}", status=204)
    check_batches()


def check_batches():
    """There's room for one more decision."""
    spare = [{"date": "2020-01-01", "kind": "describe", "to": [f"Spare {n}"]} for n in range(3)]
    unused = call("POST", "/decisions", spare[0], 201)["id"]
    assert batch(409, withdraw=[unused], add=spare[1:])["code"] == "over_quota"
    batch(withdraw=[unused], add=spare[1:2])
    batch(correct=[{"id": n, "date": "1900-01-01"} for n in range(1, 21)])
    assert batch(409, correct=[{"id": n, "date": "1951-01-01"} for n in range(1, 21)])["code"] == "breaks_label"


with_server(check)
