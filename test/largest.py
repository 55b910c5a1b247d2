#!/usr/bin/env python3
"""Runs the built program with every quota full and the longest names. Every link's trail has every
screen on it and needs every lookup, and the change strands every link."""
import json, os, shutil, subprocess, sys, time, urllib.error, urllib.request

SCREENS, LOOKUPS, LINKS = 1000, 1000, 5000
TOKEN = "a token for the largest test"

if not shutil.which("psql"):
    with open(os.environ["SKIP_FILE"], "w") as reason:
        reason.write("psql isn't installed")
    sys.exit(0)


def call(method, path, body=None):
    request = urllib.request.Request(
        os.environ["URL"] + path, None if body is None else json.dumps(body).encode(),
        {"authorization": "Bearer " + TOKEN, "content-type": "application/json"}, method=method)
    try:
        reply = urllib.request.urlopen(request, timeout=60)
    except urllib.error.HTTPError as refusal:
        reply = refusal
    return reply.status, json.loads(reply.read() or "null")


def expect(status, method, path, body=None):
    began = time.monotonic()
    got, reply = call(method, path, body)
    print(f"{time.monotonic() - began:6.3f}s {got} {method} {path.replace('_', '')[:60]}")
    assert got == status, str(reply)[:300]
    return reply


def name(kind, number):
    return f"{kind}{number:04}".rjust(64, "_")


def screen(n):
    # Its first parents are already on the trail, so all ten are looked at.
    circles = [name("s", later) for later in range(n + 1, min(n + 10, SCREENS))]
    return {"is_private": False, "requires": [name("p", n + k) for k in range(-4, 6)],
            "parents": circles + [name("s", n - 1) if n > 1 else "home"]}


def lookup(n):
    return {"needs": [name("p", n + k) for k in range(5)], "gives": name("p", n + 5)}


def link(n):
    given = [name("p", k) for k in range(-3, 5)] + [name(f"own{k}-", n) for k in range(12)]
    return {"screen": name("s", SCREENS - 1), "parameters": given}


def insert(table, rows):
    """Rows go straight into the database, since thousands of requests would take minutes."""
    rows = json.dumps([{"team_id": 1, **row} for row in rows])
    statement = f"insert into {table} select * from json_populate_recordset(null::{table}, '{rows}')"
    subprocess.run(["psql", "-q", "-v", "ON_ERROR_STOP=1", os.environ["DATABASE_URL"]],
                   input=statement, text=True, check=True)


def fill(table, count, make):
    """Adds rows up to the quota, the last by a request, and checks that no more fit."""
    first = 1 if table == "screen" else 0  # Home is the first screen.
    rows = [{"name": name(table[0], n), **make(n)} for n in range(first, count)]
    insert(table, rows[:-1])
    expect(201, "POST", f"/{table}s", rows[-1])
    assert expect(409, "POST", f"/{table}s", {**rows[-1], "name": "more"})["code"] == "full"
    assert len(expect(200, "GET", f"/{table}s")["items"]) == 100


def wait_until_ready():
    for _ in range(300):
        try:
            return urllib.request.urlopen(os.environ["URL"] + "/healthz", timeout=5)
        except OSError:
            time.sleep(0.1)
    sys.exit("the server didn't start")


def check():
    fill("screen", SCREENS, screen)
    fill("lookup", LOOKUPS, lookup)
    fill("link", LINKS, link)

    trail_path = f"/links/{name('l', 0)}/trail?visitor=signed_out"
    trail = expect(200, "GET", trail_path)
    assert len(trail["steps"]) == SCREENS and trail["steps"][-1]["screen"] == "home"
    assert sum(len(step["lookups"]) for step in trail["steps"]) == LOOKUPS
    has = "".join("&has=" + parameter for parameter in link(0)["parameters"])
    assert expect(200, "GET", f"/trail?screen={link(0)['screen']}&visitor=signed_in{has}") == trail

    assert len(expect(409, "DELETE", f"/lookups/{name('l', LOOKUPS - 1)}")["stranded"]) == 2 * LINKS

    change = {**screen(1), "action": "replace", "requires": ["unheard_of"]}
    proposal = expect(201, "POST", "/proposals", {"screen": name("s", 1), "change": change})["id"]
    stranded = expect(200, "GET", f"/proposals/{proposal}/impact")["stranded"]
    assert len(stranded) == 2 * LINKS
    expect(204, "POST", f"/proposals/{proposal}/apply", {"strand": [each["link"] for each in stranded]})
    assert expect(200, "GET", trail_path)["reason"] == "no_way_home"


server = subprocess.Popen([os.environ["PROGRAM"]], env={**os.environ, "ADMIN_TOKEN": TOKEN})
try:
    wait_until_ready()
    check()
finally:
    server.terminate()
    server.wait()
