#!/usr/bin/env python3
"""One team's edits, all sent at once and slow to check, don't keep visitors waiting for trails. A
wait is counted in the checks that end during it, so that the machine's speed doesn't matter."""
import time
from concurrent.futures import ThreadPoolExecutor
from harness import LOOKUPS, SCREENS, call, expect, insert, link, lookup, name, psql, run, screen

EDITS, VISITORS, LINKS = 40, 3, 800

# A trail takes several statements, and on a single core each may come back to find a check running.
MOST_CHECKS_WAITED_FOR = 6


def expect_trails_get_through(method, path, body=None):
    def send_edit():
        """Returns when its check ended, or None if it was turned away unchecked."""
        status, reply = call(method, path, body)
        assert (status, reply.get("code")) in [(409, "would_strand"), (429, "busy")], reply
        return time.monotonic() if status == 409 else None

    def visit():
        waits = []
        while not all(edit.done() for edit in edits):
            began = time.monotonic()
            status, reply = call("GET", "/trail?screen=home&visitor=signed_out")
            assert status == 200, reply
            waits.append((began, time.monotonic()))
            time.sleep(0.05)
        return waits

    with ThreadPoolExecutor(EDITS + VISITORS) as pool:
        edits = [pool.submit(send_edit) for _ in range(EDITS)]
        visitors = [pool.submit(visit) for _ in range(VISITORS)]

    checks = [edit.result() for edit in edits if edit.result() is not None]
    waits = [wait for visitor in visitors for wait in visitor.result()]
    most = max(sum(began < check < ended for check in checks) for began, ended in waits)
    print(f"{method}: {len(checks)} edits were checked, and a trail waited for up to {most}")
    assert checks and most <= MOST_CHECKS_WAITED_FOR, f"a trail waited for {most} checks"


def check():
    insert("screen", [{"name": name("s", n), **screen(n)} for n in range(1, SCREENS)])
    insert("lookup", [{"name": name("l", n), **lookup(n)} for n in range(LOOKUPS)])
    insert("link", [{"name": name("l", n), **link(n)} for n in range(LINKS)])
    expect_trails_get_through("DELETE", f"/lookups/{name('l', LOOKUPS - 1)}")

    removal = {"screen": name("s", 1), "change": {"action": "remove"}}
    proposal = expect(201, "POST", "/proposals", removal)
    expect_trails_get_through("POST", f"/proposals/{proposal['id']}/apply", {})

    # Now the links' screen needs signing in for one lookup, and so does the only way home. The same
    # lookup, but public, would strand signed-out visitors. A full quota would be refused unchecked.
    last = name("l", LOOKUPS - 1)
    psql(f"update lookup set is_private = true where name = '{last}';"
         f"update screen set is_private = true where name = '{name('s', 1)}';"
         f"delete from lookup where name = '{name('l', 0)}';"
         f"update link set parameters[20] = '{lookup(0)['gives']}'")
    expect_trails_get_through("POST", "/lookups", {"name": "public", **lookup(LOOKUPS - 1)})


run(check)
