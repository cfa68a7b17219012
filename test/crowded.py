#!/usr/bin/env python3
"""Has one researcher ask for many slow reports or specimens at once, and sees that others are still served."""
import contextlib, os, subprocess, time
from concurrent.futures import ThreadPoolExecutor
from harness import call, decide, with_server

CROWD = 40  # The server has 16 connections to the database.


@contextlib.contextmanager
def slow_labels():
    """Any read of the labels lasts until this ends, however fast the machine is."""
    command = ["psql", os.environ["DATABASE_URL"], "-qAt", "-v", "ON_ERROR_STOP=1"]
    with subprocess.Popen(command, stdin=subprocess.PIPE, stdout=subprocess.PIPE, text=True) as psql:
        print("begin; lock table label; select 'locked';", file=psql.stdin, flush=True)
        assert psql.stdout.readline() == "locked\n"
        yield


def check():
    call("POST", "/layers", {"name": "Deep"}, 201)
    decide("1950-01-01", "describe", [], ["A"])
    call("POST", "/specimens", {"number": "F1", "layer_id": 1, "label": {"name": "A", "date": "1960-01-01"}}, 201)
    account = call("POST", "/accounts", {"name": "ann", "role": "researcher"}, 201)["id"]
    ann = call("POST", f"/accounts/{account}/token", status=201)["token"]
    reports = ["species", "changes?from=1900-01-01", "review", "specimens"]
    for path, report in [(f"/layers/1/{report}", report) for report in reports] + [("/specimens/1", "species")]:
        with ThreadPoolExecutor(CROWD) as pool, slow_labels():
            crowd = [pool.submit(call, "GET", path, token=ann) for _ in range(CROWD)]
            time.sleep(1)
            assert call("GET", "/species")["species"] == ["A"]
            bare = call("POST", "/layers", {"name": path}, 201)["id"]
            call("GET", f"/layers/{bare}/{report}")
            assert not any(each.done() for each in crowd)

        # The crowd only had to wait.
        assert [each.result() for each in crowd] == [call("GET", path)] * CROWD


with_server(check)
