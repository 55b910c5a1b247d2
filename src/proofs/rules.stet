// Why a way home is still one after more has been registered, or after signing in.
part of rules

// Whether the second visitor has the same link, and may run every lookup that the first may.
spec fn runs_no_less(first: Visit, second: Visit) -> Bool {
  first.link == second.link and every lookup in first.app.lookups {
    if first.may_run(lookup) { second.app.lookups.has(lookup) and second.may_run(lookup) }
  }
}

proof fn gets_no_less_within(first: Visit, second: Visit, parameter: Text, depth: Int) {
  require runs_no_less(first, second), first.can_get_within(parameter, depth)
  claim second.can_get_within(parameter, depth)
  decreases depth

  if depth > 0 {
    prove every lookup in first.app.lookups {
      every need in lookup.needs {
        if first.can_get_within(need, depth - 1) { second.can_get_within(need, depth - 1) }
      }
    } by {
      gets_no_less_within(first, second, need, depth - 1)
    }
  }
}

proof fn gets_no_less(first: Visit, second: Visit) {
  require runs_no_less(first, second)
  claim every parameter: Text {
    if first.can_get(parameter) { second.can_get(parameter) }
  }

  prove every parameter: Text {
    every depth: Size {
      if first.can_get_within(parameter, depth) { second.can_get_within(parameter, depth) }
    }
  } by {
    gets_no_less_within(first, second, parameter, depth)
  }
}

proof fn adding_keeps_trail(current: Registry, changed: Registry, link: Link, visitor: Visitor) {
  spec before = Visit { app: current, link, visitor }
  spec after = Visit { app: changed, link, visitor }

  require only_adds(current, changed)

  claim if before.has_trail() { after.has_trail() }

  gets_no_less(before, after)
  prove every way: Way {
    if before.is_way_home(link.screen, way.screens) { after.is_way_home(link.screen, way.screens) }
  }
}

proof fn signing_in_keeps_way(app: Registry, link: Link, start: Text, way: [Text]) {
  spec signed_in = Visit { app, link, visitor: :signed_in }
  spec signed_out = Visit { app, link, visitor: :signed_out }

  require signed_out.is_way_home(start, way)

  claim signed_in.is_way_home(start, way)

  gets_no_less(signed_out, signed_in)
}

// Each screen of a way home is workable for a trail that has come along it from `own`.
proof fn goes_on_from(visit: Visit, own: Text, way: [Text], at: Int) {
  require 0 <= at < way.size, visit.is_way_home(way[0], way), not way.has(own)
  claim visit.is_workable(way[at], [own] + way[..at])

  rest = Way { screens: way[at..] }
  prove visit.is_way_home(way[at], rest.screens)
}

// Each visitor's next screen is workable for the other, so neither can have preferred another.
proof fn agrees_so_far(app: Registry, link: Link, trail: [Text], back: [Text], count: Int) {
  spec signed_in = Visit { app, link, visitor: :signed_in }
  spec signed_out = Visit { app, link, visitor: :signed_out }

  require signed_in.is_trail(trail), signed_out.is_back(back)
  require every at in 1..trail.size { signed_out.is_allowed(trail[at]) }
  require 0 <= count < trail.size, count <= back.size

  claim trail[..count + 1] == [link.screen] + back[..count]

  decreases count

  if count > 0 {
    (at, rest) = (count - 1, trail[1..])
    agrees_so_far(app, link, trail, back, at)
    goes_on_from(signed_out, link.screen, rest, at)
    signing_in_keeps_way(app, link, back[0], back)
    goes_on_from(signed_in, link.screen, back, at)
  }
}
