#!/usr/bin/env python3
"""Runs the built program with every quota full and the longest names and ids. Every link's trail has
every screen on it and needs every lookup, and the change strands every link."""
from harness import LINKS, LOOKUPS, SCREENS, expect, insert, link, lookup, name, psql, run, screen

TRAIL_PATH = f"/links/{name('l', 0)}/trail?visitor=signed_out"
LAST_LOOKUP = name("l", LOOKUPS - 1)  # The links' own screen needs it.
TOP_SCREEN = name("s", 1)  # The only way home is through it.


def fill(table, count, make):
    """Adds rows up to the quota, the last by a request, and checks that no more fit."""
    first = 1 if table == "screen" else 0  # Home is the first screen.
    rows = [{"name": name(table[0], n), **make(n)} for n in range(first, count)]
    insert(table, rows[:-1])
    expect(201, "POST", f"/{table}s", rows[-1])
    assert expect(409, "POST", f"/{table}s", {**rows[-1], "name": "more"})["code"] == "full"
    assert len(expect(200, "GET", f"/{table}s")["items"]) == 100


def approve_change(subject, change, row_count):
    """Proposes it for a screen or a lookup, and approves all that it strands."""
    proposal = expect(201, "POST", "/proposals", {**subject, "change": change})["id"]
    stranded = expect(200, "GET", f"/proposals/{proposal}/impact")["stranded"]
    assert len(stranded) == row_count
    strand = [{field: row[field] for field in ["link_id", "visitor", "after"]} for row in stranded]
    expect(204, "POST", f"/proposals/{proposal}/apply", {"strand": strand})


def fill_quotas():
    fill("screen", SCREENS, screen)
    fill("lookup", LOOKUPS, lookup)
    psql(f"alter sequence link_id_seq restart with {2**63 - 2 * LINKS}")
    fill("link", LINKS, link)


def check_longest_trail(trail):
    assert len(trail["steps"]) == SCREENS and trail["steps"][-1]["screen"] == "home"
    assert sum(len(step["lookups"]) for step in trail["steps"]) == LOOKUPS
    carried = link(0)["parameters"] + [name("extra", n) for n in range(40)] + ["%FC" * 64] * 40
    has = "".join("&has=" + parameter for parameter in carried)
    assert expect(200, "GET", f"/trail?screen={link(0)['screen']}&visitor=signed_in{has}") == trail


def check_removing_a_lookup(trail):
    """It's registered again afterward."""
    assert len(expect(409, "DELETE", f"/lookups/{LAST_LOOKUP}")["stranded"]) == 2 * LINKS
    approve_change({"lookup": LAST_LOOKUP}, {"action": "remove"}, 2 * LINKS)
    expect(201, "POST", "/lookups", {"name": LAST_LOOKUP, **lookup(LOOKUPS - 1)})
    assert expect(200, "GET", TRAIL_PATH) == trail


def check_making_a_lookup_private(trail):
    """It's made public again afterward."""
    replacement = {"action": "replace", **lookup(LOOKUPS - 1)}
    approve_change({"lookup": LAST_LOOKUP}, {**replacement, "is_private": True}, LINKS)
    own, parent, *rest = trail["steps"]
    back = [{**parent, "lookups": own["lookups"][:-1]}, *rest]
    assert expect(200, "GET", TRAIL_PATH) == {"outcome": "sign_in_first", "back": back}
    approve_change({"lookup": LAST_LOOKUP}, {**replacement, "is_private": False}, 0)


def check_replacing_a_screen():
    """This leaves every link stranded."""
    replacement = {**screen(1), "action": "replace", "requires": ["unheard_of"]}
    approve_change({"screen": TOP_SCREEN}, replacement, 2 * LINKS)
    assert expect(200, "GET", TRAIL_PATH)["reason"] == "no_way_home"


def check_reserved_names_take_no_room():
    approve_change({"screen": TOP_SCREEN}, {"action": "remove"}, 0)
    expect(201, "POST", "/screens", {"name": "more", "is_private": False, "parents": ["home"]})

    expect(204, "DELETE", f"/links/{name('l', 0)}")
    expect(201, "POST", "/links", {"name": "more", "screen": "home"})


def check():
    fill_quotas()
    trail = expect(200, "GET", TRAIL_PATH)
    check_longest_trail(trail)
    check_removing_a_lookup(trail)
    check_making_a_lookup_private(trail)
    check_replacing_a_screen()
    check_reserved_names_take_no_room()


run(check)
