// Why the search in `Lookups.supply` finds every parameter that can be had, and no other.
part of supply

spec fn is_found(sources: [Source?], parameter: Parameter) -> Bool {
  parameter < sources.size and sources[parameter] is not none
}

spec fn is_ready(sources: [Source?], visitor: Visitor, lookup: Lookup) -> Bool {
  lookup.is_open_to(visitor) and every need in lookup.needs { is_found(sources, need) }
}

spec fn is_queued(queue: [(Parameter, Source)], parameter: Parameter) -> Bool {
  any entry in queue { entry.0 == parameter }
}

proof fn deeper_gets_no_less(
  all: [Lookup],
  visitor: Visitor,
  given: [Parameter],
  parameter: Parameter,
  depth: Int,
  deeper: Int,
) {
  require can_get_within(all, visitor, given, parameter, depth), depth <= deeper
  claim can_get_within(all, visitor, given, parameter, deeper)
  decreases depth

  if depth > 0 {
    prove every lookup in all {
      every need in lookup.needs {
        if can_get_within(all, visitor, given, need, depth - 1) {
          can_get_within(all, visitor, given, need, deeper - 1)
        }
      }
    } by {
      deeper_gets_no_less(all, visitor, given, need, depth - 1, deeper - 1)
    }
  }
}

proof fn nothing_is_missed(
  all: [Lookup],
  visitor: Visitor,
  given: [Parameter],
  sources: [Source?],
  parameter: Parameter,
  depth: Int,
) {
  require every each in given { is_found(sources, each) }
  require every lookup in all {
    if is_ready(sources, visitor, lookup) { is_found(sources, lookup.gives) }
  }

  claim if can_get_within(all, visitor, given, parameter, depth) { is_found(sources, parameter) }
  decreases depth

  if depth > 0 {
    prove every lookup in all {
      every need in lookup.needs {
        if can_get_within(all, visitor, given, need, depth - 1) { is_found(sources, need) }
      }
    } by {
      nothing_is_missed(all, visitor, given, sources, need, depth - 1)
    }
  }
}

proof fn public_gets_the_same(
  all: [Lookup],
  visitor: Visitor,
  given: [Parameter],
  parameter: Parameter,
  depth: Int,
) {
  require every lookup in all { not lookup.is_private }
  claim can_get_within(all, :signed_out, given, parameter, depth)
    == can_get_within(all, visitor, given, parameter, depth)
  decreases depth

  if depth > 0 {
    prove every lookup in all {
      every need in lookup.needs {
        can_get_within(all, :signed_out, given, need, depth - 1)
          == can_get_within(all, visitor, given, need, depth - 1)
      }
    } by {
      public_gets_the_same(all, visitor, given, need, depth - 1)
    }
  }
}
