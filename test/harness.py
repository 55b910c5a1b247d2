"""What the scripts share: the built program, and the parts of the registry that's slowest to check."""
import json, os, shutil, subprocess, sys, time, urllib.error, urllib.request

SCREENS, LOOKUPS, LINKS = 1000, 1000, 5000
TOKEN = "the admin's token for scripts"

if not shutil.which("psql"):
    with open(os.environ["SKIP_FILE"], "w") as reason:
        reason.write("psql isn't installed")
    sys.exit(0)


def call(method, path, body=None):
    request = urllib.request.Request(
        os.environ["URL"] + path, None if body is None else json.dumps(body).encode(),
        {"authorization": "Bearer " + TOKEN, "content-type": "application/json"}, method=method)
    try:
        reply = urllib.request.urlopen(request, timeout=60)
    except urllib.error.HTTPError as refusal:
        reply = refusal
    is_json = reply.headers.get_content_type() == "application/json"
    return reply.status, json.loads(reply.read()) if is_json else None


def expect(status, method, path, body=None):
    began = time.monotonic()
    got, reply = call(method, path, body)
    print(f"{time.monotonic() - began:6.3f}s {got} {method} {path.replace('_', '')[:60]}")
    assert got == status, str(reply)[:300]
    return reply


def name(kind, number):
    return f"{kind}{number:04}".rjust(64, "_")


def screen(n):
    # Its first parents are already on the trail, so all ten are looked at.
    circles = [name("s", later) for later in range(n + 1, min(n + 10, SCREENS))]
    return {"is_private": False, "requires": [name("p", n + k) for k in range(-4, 6)],
            "parents": circles + [name("s", n - 1) if n > 1 else "home"]}


def lookup(n):
    return {"needs": [name("p", n + k) for k in range(5)], "gives": name("p", n + 5)}


def link(n):
    given = [name("p", k) for k in range(-3, 5)] + [name(f"own{k}-", n) for k in range(12)]
    return {"screen": name("s", SCREENS - 1), "parameters": given}


def psql(statement):
    subprocess.run(["psql", "-q", "-v", "ON_ERROR_STOP=1", os.environ["DATABASE_URL"]],
                   input=statement, text=True, check=True)


def insert(table, rows):
    """Rows go straight into the database, since thousands of requests would take minutes."""
    columns = ", ".join(["team_id", *rows[0]])
    rows = json.dumps([{"team_id": 1, **row} for row in rows])
    psql(f"insert into {table} ({columns}) "
         f"select {columns} from json_populate_recordset(null::{table}, '{rows}')")


def wait_until_ready():
    for _ in range(300):
        try:
            return urllib.request.urlopen(os.environ["URL"] + "/healthz", timeout=5)
        except OSError:
            time.sleep(0.1)
    sys.exit("the server didn't start")


def run(check):
    server = subprocess.Popen([os.environ["PROGRAM"]], env={**os.environ, "ADMIN_TOKEN": TOKEN})
    try:
        wait_until_ready()
        check()
    finally:
        server.terminate()
        server.wait()
