#!/usr/bin/env python3
"""Runs the built program with every quota full and the longest names and ids. Every link's trail has
every screen on it and needs every lookup, and the change strands every link."""
from harness import LINKS, LOOKUPS, SCREENS, expect, insert, link, lookup, name, psql, run, screen


def fill(table, count, make):
    """Adds rows up to the quota, the last by a request, and checks that no more fit."""
    first = 1 if table == "screen" else 0  # Home is the first screen.
    rows = [{"name": name(table[0], n), **make(n)} for n in range(first, count)]
    insert(table, rows[:-1])
    expect(201, "POST", f"/{table}s", rows[-1])
    assert expect(409, "POST", f"/{table}s", {**rows[-1], "name": "more"})["code"] == "full"
    assert len(expect(200, "GET", f"/{table}s")["items"]) == 100


def approval(rows):
    return {"strand": [{field: row[field] for field in ["link_id", "visitor", "after"]} for row in rows]}


def change_lookup(lookup_name, change, row_count):
    """Proposes it, and approves all that it strands."""
    proposal = expect(201, "POST", "/proposals", {"lookup": lookup_name, "change": change})["id"]
    stranded = expect(200, "GET", f"/proposals/{proposal}/impact")["stranded"]
    assert len(stranded) == row_count
    expect(204, "POST", f"/proposals/{proposal}/apply", approval(stranded))


def check():
    fill("screen", SCREENS, screen)
    fill("lookup", LOOKUPS, lookup)
    psql(f"alter sequence link_id_seq restart with {2**63 - 2 * LINKS}")
    fill("link", LINKS, link)

    trail_path = f"/links/{name('l', 0)}/trail?visitor=signed_out"
    trail = expect(200, "GET", trail_path)
    assert len(trail["steps"]) == SCREENS and trail["steps"][-1]["screen"] == "home"
    assert sum(len(step["lookups"]) for step in trail["steps"]) == LOOKUPS
    carried = link(0)["parameters"] + [name("extra", n) for n in range(40)] + ["%FC" * 64] * 40
    has = "".join("&has=" + parameter for parameter in carried)
    assert expect(200, "GET", f"/trail?screen={link(0)['screen']}&visitor=signed_in{has}") == trail

    assert len(expect(409, "DELETE", f"/lookups/{name('l', LOOKUPS - 1)}")["stranded"]) == 2 * LINKS

    # The links' own screen needs this lookup. It's removed, registered, and made private and public.
    last = {"name": name("l", LOOKUPS - 1), **lookup(LOOKUPS - 1)}
    change_lookup(last["name"], {"action": "remove"}, 2 * LINKS)
    expect(201, "POST", "/lookups", last)
    assert expect(200, "GET", trail_path) == trail
    replacement = {"action": "replace", **lookup(LOOKUPS - 1)}
    change_lookup(last["name"], {**replacement, "is_private": True}, LINKS)
    own, parent, *rest = trail["steps"]
    back = [{**parent, "lookups": own["lookups"][:-1]}, *rest]
    assert expect(200, "GET", trail_path) == {"outcome": "sign_in_first", "back": back}
    change_lookup(last["name"], {**replacement, "is_private": False}, 0)

    change = {**screen(1), "action": "replace", "requires": ["unheard_of"]}
    proposal = expect(201, "POST", "/proposals", {"screen": name("s", 1), "change": change})["id"]
    stranded = expect(200, "GET", f"/proposals/{proposal}/impact")["stranded"]
    assert len(stranded) == 2 * LINKS
    expect(204, "POST", f"/proposals/{proposal}/apply", approval(stranded))
    assert expect(200, "GET", trail_path)["reason"] == "no_way_home"

    # A removed screen's name is kept, but takes up none of the quota.
    removal = expect(201, "POST", "/proposals", {"screen": name("s", 1), "change": {"action": "remove"}})
    expect(204, "POST", f"/proposals/{removal['id']}/apply", {})
    expect(201, "POST", "/screens", {"name": "more", "is_private": False, "parents": ["home"]})

    # The same goes for a deleted link's.
    expect(204, "DELETE", f"/links/{name('l', 0)}")
    expect(201, "POST", "/links", {"name": "more", "screen": "home"})


run(check)
