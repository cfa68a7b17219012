#!/usr/bin/env python3
"""Asks for reports on a full layer, where every decision touches every specimen.

This takes too long for the gate. After `stet build`, run:

    PROGRAM=tmp/main PORT=8090 URL=http://127.0.0.1:8090 DATA=$(mktemp -d) kit/bin/with-database slow/tangled.py
"""
import os, random, sys

sys.path.append(os.path.join(os.path.dirname(__file__), "../test"))
from harness import call, check_reports, refill, with_server


def renamings(count):
    return [("describe", [], ["S0"])] + [("rename", [f"S{n}"], [f"S{n + 1}"]) for n in range(count)]


def reversals(count, kind):
    """Divides S and unites it again, over and over."""
    cycle = [(kind, ["S"], ["A", "B"]), ("merge", ["A", "B"], ["S"])]
    return [("describe", [], ["A", "B"]), cycle[1]] + cycle * (count // 2)


def check():
    call("POST", "/layers", {"name": "Deep"}, 201)
    rng = random.Random(1)

    # Few specimens have the same labels, and their possible species wouldn't fit in memory together.
    for decisions in [renamings(1000), reversals(700, "split"), reversals(700, "restore")]:
        refill(decisions, lambda: rng.sample(range(len(decisions)), 2))
        check_reports(decisions)


with_server(check)
