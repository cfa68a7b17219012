#!/usr/bin/env python3
"""Asks for reports on a full layer, where every decision touches every specimen."""
import random
from harness import call, day, sql, with_server

SPECIMENS = 50000


def renamings(count):
    return [("describe", [], ["S0"])] + [("rename", [f"S{n}"], [f"S{n + 1}"]) for n in range(count)]


def fill(decisions, pick_days):
    """Labels each specimen on the days that `pick_days` returns, with a name from that day's decision."""
    sql("truncate decision, specimen, label restart identity")
    sql("copy decision (date, kind, from_names, to_names, recorded_by) from stdin",
        ((day(n), kind, "{%s}" % ",".join(old), "{%s}" % ",".join(new), 1) for n, (kind, old, new) in enumerate(decisions)))
    sql("copy specimen (number, layer_id) from stdin", ((f"F{n}", 1) for n in range(SPECIMENS)))
    sql("copy label (specimen_id, name, date, last_decision_id, recorded_by) from stdin",
        ((specimen, decisions[n][2][0], day(n), len(decisions), 1) for specimen in range(1, SPECIMENS + 1) for n in pick_days()))
    sql("analyze decision, specimen, label")


def check():
    call("POST", "/layers", {"name": "Deep"}, 201)
    rng = random.Random(1)
    fill(renamings(1000), lambda: rng.sample(range(1000), 2))
    assert call("GET", "/layers/1/species")["species"] == [{"name": "S1000", "specimens": SPECIMENS}]


with_server(check)
