#!/usr/bin/env python3
"""An edit that takes seconds is saved, though links keep being published meanwhile. A trigger makes
each try at it slow, as a large registry does on a busy machine."""
import time
from concurrent.futures import ThreadPoolExecutor
from harness import call, expect, psql, run

SLOW_DOWN = """
    create function dawdle() returns trigger language plpgsql
      as 'begin perform pg_sleep(2.5); return null; end';
    create trigger dawdle before update or delete on screen execute function dawdle();
    create trigger dawdle before insert or delete on lookup execute function dawdle()
    """


def expect_saved_among_links(status, method, path, body=None):
    with ThreadPoolExecutor() as pool:
        edit = pool.submit(expect, status, method, path, body)
        while not edit.done():
            got, reply = call("POST", "/links", {"name": str(time.time_ns()), "screen": "home"})
            assert got == 201, reply
            time.sleep(0.5)
        edit.result()


def check():
    psql(SLOW_DOWN)
    expect(201, "POST", "/screens", {"name": "shop", "is_private": False, "parents": ["home"]})
    proposal = expect(201, "POST", "/proposals", {"screen": "shop", "change": {"action": "remove"}})
    expect_saved_among_links(204, "POST", f"/proposals/{proposal['id']}/apply", {})

    lookup = {"name": "shop_of_order", "needs": ["order"], "gives": "shop"}
    expect_saved_among_links(201, "POST", "/lookups", lookup)
    expect_saved_among_links(204, "DELETE", "/lookups/shop_of_order")


run(check)
