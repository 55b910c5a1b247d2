// Why a way home is still one after more has been registered.
part of rules

proof fn adding_gets_no_less(
  current: Registry,
  changed: Registry,
  link: Link,
  visitor: Visitor,
  parameter: Text,
  depth: Int,
) {
  spec before = Visit { app: current, link, visitor }
  spec after = Visit { app: changed, link, visitor }

  require only_adds(current, changed), before.can_get_within(parameter, depth)

  claim after.can_get_within(parameter, depth)

  decreases depth

  if depth > 0 {
    prove every lookup in current.lookups {
      every need in lookup.needs {
        if before.can_get_within(need, depth - 1) { after.can_get_within(need, depth - 1) }
      }
    } by {
      adding_gets_no_less(current, changed, link, visitor, need, depth - 1)
    }
  }
}

proof fn adding_keeps_trail(current: Registry, changed: Registry, link: Link, visitor: Visitor) {
  spec before = Visit { app: current, link, visitor }
  spec after = Visit { app: changed, link, visitor }

  require only_adds(current, changed)

  claim if before.has_trail() { after.has_trail() }

  prove every parameter: Text {
    every depth: Size {
      if before.can_get_within(parameter, depth) { after.can_get_within(parameter, depth) }
    }
  } by {
    adding_gets_no_less(current, changed, link, visitor, parameter, depth)
  }

  prove every way: Way {
    if before.is_way_home(link.screen, way.screens) { after.is_way_home(link.screen, way.screens) }
  }
}
