#!/usr/bin/env python3
"""Asks for reports on a full layer, where every decision touches every specimen.

This takes too long for the gate. After `stet build`, run:

    PROGRAM=tmp/main PORT=8090 URL=http://127.0.0.1:8090 DATA=$(mktemp -d) kit/bin/with-database slow/tangled.py
"""
import os, random, sys

sys.path.append(os.path.join(os.path.dirname(__file__), "../test"))
from harness import call, day, sql, with_server

SPECIMENS = 50000


def renamings(count):
    return [("describe", [], ["S0"])] + [("rename", [f"S{n}"], [f"S{n + 1}"]) for n in range(count)]


def reversals(count, kind):
    """Divides S and unites it again, over and over."""
    cycle = [(kind, ["S"], ["A", "B"]), ("merge", ["A", "B"], ["S"])]
    return [("describe", [], ["A", "B"]), cycle[1]] + cycle * (count // 2)


def fill(decisions, pick_days):
    """Labels each specimen on the days that `pick_days` returns, with a name from that day's decision."""
    sql("truncate decision, specimen, label restart identity")
    sql("copy decision (date, kind, from_names, to_names, recorded_by) from stdin",
        ((day(n), kind, "{%s}" % ",".join(old), "{%s}" % ",".join(new), 1) for n, (kind, old, new) in enumerate(decisions)))
    sql("copy specimen (number, layer_id) from stdin", ((f"F{n}", 1) for n in range(SPECIMENS)))
    sql("copy label (specimen_id, name, date, last_decision_id, recorded_by) from stdin",
        ((specimen, decisions[n][2][0], day(n), len(decisions), 1) for specimen in range(1, SPECIMENS + 1) for n in pick_days()))
    sql("analyze decision, specimen, label")


def check_reports(decisions):
    """Each history ends with one species, so every specimen is settled as that."""
    [name] = decisions[-1][2]
    assert call("GET", "/layers/1/species")["species"] == [{"name": name, "specimens": SPECIMENS}]
    steps = call("GET", "/layers/1/changes?from=1900-01-01")["steps"]
    assert [step["specimens"] for step in steps] == [SPECIMENS] * len(decisions) and steps[-1]["length"] == 1
    assert call("GET", "/layers/1/review")["items"] == []
    listed = call("GET", "/layers/1/specimens")["items"]
    assert [each["translation"]["candidates"] for each in listed] == [[name]] * 100


def check():
    call("POST", "/layers", {"name": "Deep"}, 201)
    rng = random.Random(1)

    # Few specimens have the same labels, and their possible species wouldn't fit in memory together.
    for decisions in [renamings(1000), reversals(700, "split"), reversals(700, "restore")]:
        fill(decisions, lambda: rng.sample(range(len(decisions)), 2))
        check_reports(decisions)


with_server(check)
