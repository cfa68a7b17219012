#!/usr/bin/env python3
"""Asks for reports on a full layer whose specimens are labeled alike, and are slow to weigh."""
import random
from harness import call, check_reports, refill, with_server


def largest_merger():
    """Unites 200 species as S0, and then renames that 2,000 times."""
    genera = {f"G{genus}": [f"G{genus} {n}" for n in range(20)] for genus in range(10)}
    return ([("describe", [], names) for names in genera.values()]
            + [("merge", names, [genus]) for genus, names in genera.items()]
            + [("merge", list(genera), ["S0"])]
            + [("rename", [f"S{n}"], [f"S{n + 1}"]) for n in range(2000)])


def check():
    call("POST", "/layers", {"name": "Deep"}, 201)
    decisions, rng = largest_merger(), random.Random(1)
    kinds = [rng.sample(range(20, len(decisions)), rng.randint(1, 3)) for _ in range(50)]
    refill(decisions, lambda: rng.choice(kinds))
    check_reports(decisions)


with_server(check)
