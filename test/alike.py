#!/usr/bin/env python3
"""Asks for reports on a full layer whose specimens are labeled alike, and are slow to weigh."""
from harness import call, refill, with_server


def largest_merger():
    """Unites 200 species as S0, and then renames that 2,000 times."""
    genera = {f"G{genus}": [f"G{genus} {n}" for n in range(20)] for genus in range(10)}
    return ([("describe", [], names) for names in genera.values()]
            + [("merge", names, [genus]) for genus, names in genera.items()]
            + [("merge", list(genera), ["S0"])]
            + [("rename", [f"S{n}"], [f"S{n + 1}"]) for n in range(2000)])


def check():
    call("POST", "/layers", {"name": "Deep"}, 201)
    refill(largest_merger(), lambda: [20])
    assert call("GET", "/layers/1/review")["items"] == []


with_server(check)
