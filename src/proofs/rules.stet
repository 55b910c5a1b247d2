// Why a way home is still one after more has been registered.
part of rules

// Whether the second visitor has the same link, and may run every lookup that the first may.
spec fn runs_no_less(first: Visit, second: Visit) -> Bool {
  first.link == second.link and every lookup in first.app.lookups {
    if first.may_run(lookup) { second.app.lookups.has(lookup) and second.may_run(lookup) }
  }
}

proof fn gets_no_less_within(first: Visit, second: Visit, parameter: Text, depth: Int) {
  require runs_no_less(first, second), first.can_get_within(parameter, depth)
  claim second.can_get_within(parameter, depth)
  decreases depth

  if depth > 0 {
    prove every lookup in first.app.lookups {
      every need in lookup.needs {
        if first.can_get_within(need, depth - 1) { second.can_get_within(need, depth - 1) }
      }
    } by {
      gets_no_less_within(first, second, need, depth - 1)
    }
  }
}

proof fn gets_no_less(first: Visit, second: Visit) {
  require runs_no_less(first, second)
  claim every parameter: Text {
    if first.can_get(parameter) { second.can_get(parameter) }
  }

  prove every parameter: Text {
    every depth: Size {
      if first.can_get_within(parameter, depth) { second.can_get_within(parameter, depth) }
    }
  } by {
    gets_no_less_within(first, second, parameter, depth)
  }
}

proof fn adding_keeps_trail(current: Registry, changed: Registry, link: Link, visitor: Visitor) {
  spec before = Visit { app: current, link, visitor }
  spec after = Visit { app: changed, link, visitor }

  require only_adds(current, changed)

  claim if before.has_trail() { after.has_trail() }

  gets_no_less(before, after)
  prove every way: Way {
    if before.is_way_home(link.screen, way.screens) { after.is_way_home(link.screen, way.screens) }
  }
}
