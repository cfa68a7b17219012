#!/usr/bin/env python3
"""Calls each route that replays the history, when one species has been revised as much as the quotas allow."""
from harness import LABELS, batch, call, decide, move, refill, with_server


def parts_of(genus, count=20, length=0):
    return [f"{genus} {n}".ljust(length, "\U0001F998") for n in range(count)]


def resplit(cycles, parts=parts_of("A")):
    return [("describe", [], ["A"])] + [("split", ["A"], parts), ("merge", parts, ["A"])] * cycles


def fanned_out():
    """Divides A into 200 species and unites them again, over and over."""
    groups = parts_of("A", 10)
    splits = [("split", ["A"], groups)] + [("split", [group], parts_of(group)) for group in groups]
    return [("describe", [], ["A"])] + (splits + [("merge", new, old) for _, old, new in reversed(splits)]) * 227


def label_evenly(decisions):
    """Gives one specimen 20 labels that say A, from all through the history."""
    days = [n for n, (_, _, new) in enumerate(decisions) if new[0] == "A"]
    refill(decisions, lambda: [days[n * (len(days) - 1) // (LABELS - 1)] for n in range(LABELS)], specimens=1)


def check_page():
    shown = call("GET", "/specimens/1")
    assert shown["translation"] == {"status": "settled", "candidates": ["A"], "may_be_undescribed": False}
    assert [label["is_overruled"] for label in shown["labels"]] == [False] * LABELS


def check_other_routes():
    assert call("GET", "/species")["species"] == ["A"]
    assert call("GET", "/translation?name=A&from=1950-01-01")["translation"]["candidates"] == ["A"]
    assert call("GET", "/layers/1/species")["species"] == [{"name": "A", "specimens": 1}]
    assert call("GET", "/layers/1/review")["items"] == []
    label = {"genus": "A", "date": "2020-01-01"}
    call("POST", "/specimens", {"number": "New", "layer_id": 1, "label": label}, 201)
    call("POST", "/specimens/2/labels", label, 201)
    added = decide("1950-01-01", "describe", [], ["B"])["id"]
    move(added, "2020-01-01")
    batch(withdraw=[added])


def check():
    call("POST", "/layers", {"name": "Deep"}, 201)
    for decisions in [resplit(2000), resplit(2499), resplit(2499, parts_of("A", length=200)), fanned_out()]:
        label_evenly(decisions)
        check_page()
        check_other_routes()


with_server(check)
