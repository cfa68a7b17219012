"""What the scripts here and in slow/ share.

A history is a list of decisions, each a (kind, old names, new names). Decision n is dated day(n), and has the id n + 1.
"""
import datetime, json, os, subprocess, time, urllib.error, urllib.request

DECISIONS, SPECIMENS, LABELS = 5000, 50000, 20
# Decisions stay within a genus, so fewer genera make a more tangled history.
GENERA = int(os.environ.get("GENERA", 250))
TOKEN = "a token for this script alone"


def call(method, path, body=None, status=200, token=TOKEN):
    headers = {"authorization": f"Bearer {token}", "content-type": "application/json"}
    data = json.dumps(body).encode() if body else None
    began = time.time()
    try:
        reply = urllib.request.urlopen(urllib.request.Request(os.environ["URL"] + path, data, headers, method=method))
    except urllib.error.HTTPError as refusal:
        reply = refusal
    text = reply.read()
    print(f"{time.time() - began:5.2f} s {len(text):9} bytes  {reply.status} {method} {path}", flush=True)
    assert reply.status == status, text
    return json.loads(text) if text else None


def decide(date, kind, old, new, status=201):
    return call("POST", "/decisions", {"date": str(date), "kind": kind, "from": old, "to": new}, status)


def move(decision_id, date, status=200):
    return call("PATCH", f"/decisions/{decision_id}", {"date": str(date)}, status)


def batch(status=200, **lists):
    return call("POST", "/decisions/batch", lists, status)


def sql(statement, rows=()):
    lines = "".join("\t".join(map(str, row)) + "\n" for row in rows)
    command = ["psql", os.environ["DATABASE_URL"], "-q", "-v", "ON_ERROR_STOP=1", "-c", statement]
    subprocess.run(command, input=lines, text=True, check=True)


def day(number):
    return datetime.date(1950, 1, 1) + datetime.timedelta(days=4 * number)


def make_history(rng):
    """Returns a history, and for each genus the names that were in use after each of its own decisions.

    The first GENERA decisions are its only descriptions, one for each genus.
    """
    decisions, periods = [], [[] for _ in range(GENERA)]
    in_use = [{} for _ in range(GENERA)]  # Each name has the species that were merged into it.
    for number in range(DECISIONS - 1):
        genus = number % GENERA
        names = in_use[genus]
        fresh = [f"Genus{genus} species{number}{letter}" for letter in "abc"]
        kind, old = rng.choice(["rename", "merge", "merge", "split", "restore"]), rng.sample(list(names), min(2, len(names)))
        if not names:
            kind, new = "describe", dict.fromkeys(fresh)
        elif kind == "restore" and names[old[0]]:
            old, new = old[:1], names[old[0]]
        elif kind == "merge" and len(old) == 2:
            new = {fresh[0]: {name: names[name] for name in old}}
        elif kind == "rename":
            old, new = old[:1], {fresh[0]: names[old[0]]}
        else:
            kind, old, new = "split", old[:1], dict.fromkeys(fresh[:2])
        for name in old:
            del names[name]
        names.update(new)
        decisions.append((kind, old, list(new)))
        periods[genus].append((day(number), list(names)))
    return decisions, periods


def sql_array(names):
    return "{%s}" % ",".join(names)


def load_history(decisions):
    """Replaces the decisions on file."""
    sql("truncate decision restart identity")
    sql("copy decision (date, kind, from_names, to_names, recorded_by) from stdin",
        ((day(n), kind, sql_array(old), sql_array(new), 1) for n, (kind, old, new) in enumerate(decisions)))


def load_specimens(decisions, count, labels, wording="name"):
    """Replaces the specimens with `count` in layer 1, whose labels were recorded after all of `decisions`.

    Each label is its specimen's id, its date, and a value for each column in `wording`.
    """
    sql("truncate specimen, label restart identity")
    sql("copy specimen (number, layer_id) from stdin", ((f"F{n}", 1) for n in range(count)))
    sql(f"copy label (specimen_id, date, {wording}, last_decision_id, recorded_by) from stdin",
        ((*label, len(decisions), 1) for label in labels))
    sql("analyze decision, specimen, label")


def refill(decisions, pick_days, specimens=SPECIMENS):
    """Labels each specimen on the days that `pick_days` returns, with a name from that day's decision."""
    load_history(decisions)
    labels = ((specimen, day(n), decisions[n][2][0]) for specimen in range(1, specimens + 1) for n in pick_days())
    load_specimens(decisions, specimens, labels)


def check_totals():
    """In any full layer, the lists count every specimen, and the explanation has the whole change in their length."""
    lengths = []
    for date in ["1955-01-01", "2021-01-01"]:
        listed = call("GET", f"/layers/1/species?on={date}")
        counted = sum(each["specimens"] for each in listed["species"] + listed["ambiguous"])
        assert listed["specimens"] == counted + listed["undescribed"] == SPECIMENS
        lengths.append(listed["length"])

    steps = call("GET", "/layers/1/changes?from=1955-01-01&to=2021-01-01")["steps"]
    assert lengths[0] + sum(len(step["gained"]) - len(step["lost"]) for step in steps) == lengths[1]
    assert call("GET", "/layers/1/review?on=1900-01-01")["items"] == []  # This reads them all.
    assert len(call("GET", "/layers/1/specimens")["items"]) == 100


def check_reports(decisions):
    """Each history ends with one species, so every specimen is settled as that."""
    [name] = decisions[-1][2]
    assert call("GET", "/layers/1/species")["species"] == [{"name": name, "specimens": SPECIMENS}]
    steps = call("GET", "/layers/1/changes?from=1900-01-01")["steps"]
    assert [step["specimens"] for step in steps] == [SPECIMENS] * len(decisions) and steps[-1]["length"] == 1
    assert call("GET", "/layers/1/review")["items"] == []
    listed = call("GET", "/layers/1/specimens")["items"]
    assert [each["translation"]["candidates"] for each in listed] == [[name]] * 100


def with_server(check):
    server = subprocess.Popen([os.environ["PROGRAM"]], env={**os.environ, "ADMIN_TOKEN": TOKEN})
    try:
        for _ in range(300):
            try:
                urllib.request.urlopen(os.environ["URL"] + "/healthz")
                break
            except OSError:
                time.sleep(0.1)
        check()
    finally:
        server.terminate()
        server.wait()
