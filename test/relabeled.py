#!/usr/bin/env python3
"""Revises a species whose labels wouldn't all fit in a request's memory."""
from harness import call, decide, move, sql, with_server

NAME = "\U0001F998" * 200  # The longest that's allowed, so that fewer labels will do.


def check():
    call("POST", "/layers", {"name": "Deep"}, 201)
    decide("1000-01-01", "describe", [], [NAME])
    sql("insert into specimen (number, layer_id) select n, 1 from generate_series(1, 17000) n")
    sql("""insert into label (specimen_id, name, date, last_decision_id, recorded_by)
           select 1 + n % 17000, to_names[1], date + n, 1, 1 from decision, generate_series(1, 340000) n""")
    sql("analyze label")

    # A decision is added or withdrawn exactly if that leaves the name in use.
    split = decide("1000-01-01", "split", [NAME], [NAME, "B"])["id"]
    call("DELETE", f"/decisions/{split}", status=204)
    assert decide("1000-01-01", "rename", [NAME], ["B"], 409)["code"] == "breaks_label"
    assert call("DELETE", "/decisions/1", status=409)["code"] == "breaks_label"

    # The description can move as far as the first label, however many come after that.
    move(1, "1000-01-02")
    for date in ["1000-01-03", "2000-01-01"]:
        assert move(1, date, 409)["code"] == "breaks_label"


with_server(check)
