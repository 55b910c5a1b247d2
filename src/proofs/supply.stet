// Why the search in `Lookups.supply` finds every parameter that can be had, and no other.
part of supply

spec fn is_found(sources: [Source?], parameter: Parameter) -> Bool {
  parameter < sources.size and sources[parameter] is not none
}

spec fn is_ready(sources: [Source?], lookup: Lookup) -> Bool {
  every need in lookup.needs { is_found(sources, need) }
}

spec fn is_queued(queue: [(Parameter, Source)], parameter: Parameter) -> Bool {
  any entry in queue { entry.0 == parameter }
}

proof fn deeper_gets_no_less(
  all: [Lookup],
  given: [Parameter],
  parameter: Parameter,
  depth: Int,
  deeper: Int,
) {
  require can_get_within(all, given, parameter, depth), depth <= deeper
  claim can_get_within(all, given, parameter, deeper)
  decreases depth

  if depth > 0 {
    prove every lookup in all {
      every need in lookup.needs {
        if can_get_within(all, given, need, depth - 1) {
          can_get_within(all, given, need, deeper - 1)
        }
      }
    } by {
      deeper_gets_no_less(all, given, need, depth - 1, deeper - 1)
    }
  }
}

proof fn nothing_is_missed(
  all: [Lookup],
  given: [Parameter],
  sources: [Source?],
  parameter: Parameter,
  depth: Int,
) {
  require every each in given { is_found(sources, each) }
  require every lookup in all {
    if is_ready(sources, lookup) { is_found(sources, lookup.gives) }
  }

  claim if can_get_within(all, given, parameter, depth) { is_found(sources, parameter) }
  decreases depth

  if depth > 0 {
    prove every lookup in all {
      every need in lookup.needs {
        if can_get_within(all, given, need, depth - 1) { is_found(sources, need) }
      }
    } by {
      nothing_is_missed(all, given, sources, need, depth - 1)
    }
  }
}
