#!/usr/bin/env python3
"""Asks for reports on a full layer, where each of a million labels is uncertain.

This takes too long for the gate. After `stet build`, run:

    PROGRAM=tmp/main PORT=8090 URL=http://127.0.0.1:8090 DATA=$(mktemp -d) kit/bin/with-database slow/uncertain.py

To try just some forms, name them. GENERA=10 makes the genera larger.
"""
import bisect, os, random, sys

sys.path.append(os.path.join(os.path.dirname(__file__), "../test"))
from harness import GENERA, LABELS, SPECIMENS, batch, call, day, make_history, move, sql, with_server

NULL = r"\N"
rng = random.Random(1)
decisions, periods = make_history(rng)
# Labels are from when every genus has been described, and they have the names of their day.
days = [day(number) for number in range(GENERA, len(decisions))]
in_use = {date: [name for genus in periods for name in genus[bisect.bisect(genus, date, key=lambda period: period[0]) - 1][1]]
          for date in days}


def one_of(names, count):
    return NULL, NULL, "{%s}" % ",".join(rng.sample(names, min(count, len(names)))), NULL


# Each gives a label's name, cf, one_of and genus.
FORMS = {
    "genus": lambda date: (NULL, NULL, NULL, f"Genus{rng.randrange(GENERA)}"),
    "cf": lambda date: (rng.choice(in_use[date]), "t", NULL, NULL),
    "two names": lambda date: one_of(in_use[date], 2),
    "twenty names": lambda date: one_of(in_use[date], 20),
}


def fill(form):
    sql("truncate specimen, label restart identity")
    sql("copy specimen (number, layer_id) from stdin", ((f"F{n}", 1) for n in range(SPECIMENS)))
    sql("copy label (specimen_id, name, cf, one_of, genus, date, last_decision_id, recorded_by) from stdin",
        ((specimen, *form(date), date, len(decisions), 1)
         for specimen in range(1, SPECIMENS + 1) for date in rng.choices(days[:rng.randint(1, len(days))], k=LABELS)))
    sql("analyze decision, specimen, label")


def check_form():
    lengths = []
    for date in ["1955-01-01", "2021-01-01"]:
        listed = call("GET", f"/layers/1/species?on={date}")
        counted = sum(each["specimens"] for each in listed["species"] + listed["ambiguous"])
        assert listed["specimens"] == counted + listed["undescribed"] == SPECIMENS
        lengths.append(listed["length"])

    steps = call("GET", "/layers/1/changes?from=1955-01-01&to=2021-01-01")["steps"]
    assert lengths[0] + sum(len(step["gained"]) - len(step["lost"]) for step in steps) == lengths[1]
    assert call("GET", "/layers/1/review?on=1900-01-01")["items"] == []  # This reads them all.
    assert len(call("GET", "/layers/1/specimens")["items"]) == 100
    assert [label["is_overruled"] for label in call("GET", "/specimens/1")["labels"]] == [False] + [True] * (LABELS - 1)

    name = call("GET", "/species")["species"][0]
    renamed = call("POST", "/decisions", {"date": "2020-01-01", "kind": "rename", "from": [name], "to": ["Other"]}, 201)
    move(renamed["id"], "2010-01-01")
    move(1, day(1))
    move(1, day(0))
    call("DELETE", f"/decisions/{renamed['id']}", status=204)
    batch(correct=[{"id": n + 1, "date": "1900-01-01"} for n in range(min(20, GENERA))])
    batch(correct=[{"id": n + 1, "date": str(day(n))} for n in range(min(20, GENERA))])


def check():
    call("POST", "/layers", {"name": "Deep"}, 201)
    sql("copy decision (date, kind, from_names, to_names, recorded_by) from stdin", decisions)
    for title in sys.argv[1:] or FORMS:
        print(title, flush=True)
        fill(FORMS[title])
        check_form()


with_server(check)
