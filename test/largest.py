#!/usr/bin/env python3
"""Fills the built server to its quotas, and calls each route that has to read that much."""
import random
from harness import (DECISIONS, GENERA, LABELS, SPECIMENS, batch, call, check_totals, day, decide, load_history,
                     load_specimens, make_history, move, with_server)


def fill():
    """Leaves room for one decision and one specimen."""
    rng = random.Random(1)
    decisions, periods = make_history(rng)
    load_history(decisions)
    labels = ((specimen, date, rng.choice(names))
              for specimen in range(1, SPECIMENS)
              for date, names in rng.choices(periods[specimen % GENERA][:rng.randint(1, DECISIONS // GENERA)], k=LABELS))
    load_specimens(decisions, SPECIMENS - 1, labels)


def check():
    call("POST", "/layers", {"name": "Deep"}, 201)
    fill()
    today = call("GET", "/species")["species"]
    outcomes = [f"{n:0200}" for n in range(20)]
    last = decide("2020-01-01", "split", today[:1], outcomes)["id"]
    assert decide("2020-01-01", "split", today[:1], outcomes, 409)["code"] == "over_quota"
    specimen = {"number": "Last", "layer_id": 1, "label": {"name": today[0], "date": "2019-01-01"}}
    added = call("POST", "/specimens", specimen, 201)["id"]
    assert call("POST", "/specimens", specimen, 409)["code"] == "over_quota"
    assert call("GET", f"/specimens/{added}")["translation"]["candidates"] == outcomes
    assert len(call("GET", "/specimens/1")["labels"]) == LABELS

    check_totals()
    assert len(call("GET", "/layers/1/review")["items"]) == 100

    # The catalog is full, and the first decision describes names that have labels of its own day.
    longest = {"date": "0001-01-01", "citation": "\U0001F998" * 1000}
    corrected = call("PATCH", "/decisions/1", longest)
    assert longest.items() <= corrected.items() and call("GET", "/decisions")["items"][0] == corrected
    assert move(1, "1950-01-02", 409)["code"] == "breaks_label"
    assert move(1, "2021-01-01", 409)["code"] == "breaks_decision"
    assert move(last, "2019-01-01", 409)["code"] == "breaks_label"  # It was recorded before that day's label.
    move(last, "2019-01-02")
    call("DELETE", f"/decisions/{last}", status=204)
    check_batches()


def check_batches():
    """There's room for one more decision."""
    spare = [{"date": "2020-01-01", "kind": "describe", "to": [f"Spare {n}"]} for n in range(3)]
    unused = call("POST", "/decisions", spare[0], 201)["id"]
    assert batch(409, withdraw=[unused], add=spare[1:])["code"] == "over_quota"
    batch(withdraw=[unused], add=spare[1:2])

    # On the day of the first revision, the descriptions still come before it, but after their first labels.
    descriptions = range(1, min(20, GENERA) + 1)
    batch(correct=[{"id": n, "date": "1900-01-01"} for n in descriptions])
    assert batch(409, correct=[{"id": n, "date": str(day(GENERA))} for n in descriptions])["code"] == "breaks_label"


with_server(check)
