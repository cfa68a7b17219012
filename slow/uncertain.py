#!/usr/bin/env python3
"""Asks for reports on a full layer, where each of a million labels is uncertain.

This takes too long for the gate. After `stet build`, run:

    PROGRAM=tmp/main PORT=8090 URL=http://127.0.0.1:8090 DATA=$(mktemp -d) kit/bin/with-database slow/uncertain.py

To try just some forms, name them. GENERA=10 makes the genera larger.
"""
import bisect, os, random, sys

sys.path.append(os.path.join(os.path.dirname(__file__), "../test"))
from harness import (GENERA, LABELS, SPECIMENS, batch, call, check_totals, day, decide, load_history, load_specimens,
                     make_history, move, sql_array, with_server)

NULL = r"\N"
rng = random.Random(1)
decisions, periods = make_history(rng)
# Labels are from when every genus has been described, and they have the names of their day.
days = [day(number) for number in range(GENERA, len(decisions))]
in_use = {date: [name for genus in periods for name in genus[bisect.bisect(genus, date, key=lambda period: period[0]) - 1][1]]
          for date in days}


def one_of(names, count):
    return NULL, NULL, sql_array(rng.sample(names, min(count, len(names)))), NULL


# Each gives a label's name, cf, one_of and genus.
FORMS = {
    "genus": lambda date: (NULL, NULL, NULL, f"Genus{rng.randrange(GENERA)}"),
    "cf": lambda date: (rng.choice(in_use[date]), "t", NULL, NULL),
    "two names": lambda date: one_of(in_use[date], 2),
    "twenty names": lambda date: one_of(in_use[date], 20),
}


def fill(form):
    labels = ((specimen, date, *form(date))
              for specimen in range(1, SPECIMENS + 1) for date in rng.choices(days[:rng.randint(1, len(days))], k=LABELS))
    load_specimens(decisions, SPECIMENS, labels, wording="name, cf, one_of, genus")


def check_form():
    check_totals()
    assert [label["is_overruled"] for label in call("GET", "/specimens/1")["labels"]] == [False] + [True] * (LABELS - 1)

    name = call("GET", "/species")["species"][0]
    renamed = decide("2020-01-01", "rename", [name], ["Other"])
    move(renamed["id"], "2010-01-01")
    move(1, day(1))
    move(1, day(0))
    call("DELETE", f"/decisions/{renamed['id']}", status=204)
    batch(correct=[{"id": n + 1, "date": "1900-01-01"} for n in range(min(20, GENERA))])
    batch(correct=[{"id": n + 1, "date": str(day(n))} for n in range(min(20, GENERA))])


def check():
    call("POST", "/layers", {"name": "Deep"}, 201)
    load_history(decisions)
    for title in sys.argv[1:] or FORMS:
        print(title, flush=True)
        fill(FORMS[title])
        check_form()


with_server(check)
