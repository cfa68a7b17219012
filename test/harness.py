"""What the scripts here share."""
import datetime, json, os, subprocess, time, urllib.error, urllib.request

TOKEN = "a token for this script alone"


def call(method, path, body=None, status=200):
    headers = {"authorization": f"Bearer {TOKEN}", "content-type": "application/json"}
    data = json.dumps(body).encode() if body else None
    began = time.time()
    try:
        reply = urllib.request.urlopen(urllib.request.Request(os.environ["URL"] + path, data, headers, method=method))
    except urllib.error.HTTPError as refusal:
        reply = refusal
    text = reply.read()
    print(f"{time.time() - began:5.2f} s {len(text):9} bytes  {reply.status} {method} {path}", flush=True)
    assert reply.status == status, text
    return json.loads(text) if text else None


def sql(statement, rows=()):
    lines = "".join("\t".join(map(str, row)) + "\n" for row in rows)
    command = ["psql", os.environ["DATABASE_URL"], "-q", "-v", "ON_ERROR_STOP=1", "-c", statement]
    subprocess.run(command, input=lines, text=True, check=True)


def day(number):
    return datetime.date(1950, 1, 1) + datetime.timedelta(days=4 * number)


def with_server(check):
    server = subprocess.Popen([os.environ["PROGRAM"]], env={**os.environ, "ADMIN_TOKEN": TOKEN})
    try:
        for _ in range(300):
            try:
                urllib.request.urlopen(os.environ["URL"] + "/healthz")
                break
            except OSError:
                time.sleep(0.1)
        check()
    finally:
        server.terminate()
        server.wait()
