#!/usr/bin/env python3
"""Shows a specimen whose species has been revised as much as the quotas allow."""
from harness import LABELS, call, refill, with_server

PARTS = [f"A {n}" for n in range(20)]


def resplit(cycles):
    return [("describe", [], ["A"])] + [("split", ["A"], PARTS), ("merge", PARTS, ["A"])] * cycles


def label_evenly(decisions):
    """Gives one specimen 20 labels that say A, from all through the history."""
    days = [n for n, (_, _, new) in enumerate(decisions) if new[0] == "A"]
    refill(decisions, lambda: [days[n * (len(days) - 1) // (LABELS - 1)] for n in range(LABELS)], specimens=1)


def check_page():
    shown = call("GET", "/specimens/1")
    assert shown["translation"] == {"status": "settled", "candidates": ["A"], "may_be_undescribed": False}
    assert [label["is_overruled"] for label in shown["labels"]] == [False] * LABELS


def check():
    call("POST", "/layers", {"name": "Deep"}, 201)
    for decisions in [resplit(2000), resplit(2499)]:
        label_evenly(decisions)
        check_page()


with_server(check)
