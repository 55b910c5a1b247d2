// Why the search in `Lookups.supply` finds just the parameters that can be had, each by the first
// of its shallowest lookups.
part of supply

spec fn is_found(sources: [Source?], parameter: Parameter) -> Bool {
  parameter < sources.size and sources[parameter] is not none
}

spec fn is_ready(sources: [Source?], visitor: Visitor, lookup: Lookup) -> Bool {
  lookup.is_open_to(visitor) and every need in lookup.needs { is_found(sources, need) }
}

spec fn is_useful(sources: [Source?], visitor: Visitor, lookup: Lookup) -> Bool {
  is_ready(sources, visitor, lookup) and not is_found(sources, lookup.gives)
}

// Whether each parameter that's given by one of `ready` now comes from the first of those, and
// nothing else has changed.
spec fn are_first_of(
  all: [Lookup],
  ready: [LookupId],
  before: [Source?],
  after: [Source?],
) -> Bool {
  after.size == before.size
    and every id in ready {
      id < all.size
        and all[id].gives < after.size
        and after[all[id].gives] is some(:lookup(first))
        and first <= id
    }
    and every parameter, source in after {
      source == before[parameter]
        or (source is some(:lookup(id))
          and ready.has(id)
          and id < all.size
          and all[id].gives == parameter)
    }
}

proof fn goes_one_deeper(
  all: [Lookup],
  visitor: Visitor,
  given: [Parameter],
  depth: Size,
  before: [Source?],
  ready: [LookupId],
  after: [Source?],
) {
  require every parameter: Parameter {
    is_found(before, parameter) == can_get_within(all, visitor, given, parameter, depth)
  }

  require every id in ready { id < all.size and is_useful(before, visitor, all[id]) }
  require every id, lookup in all {
    if is_useful(before, visitor, lookup) { ready.has(id) }
  }

  require are_first_of(all, ready, before, after)

  claim every parameter: Parameter {
    is_found(after, parameter) == can_get_within(all, visitor, given, parameter, depth + 1)
  }

  claim every parameter, source in after {
    if source != before[parameter] and source is some(it) {
      is_source(all, visitor, given, parameter, it)
    }
  }

  prove every parameter: Parameter {
    if is_found(before, parameter) { can_get_within(all, visitor, given, parameter, depth + 1) }
  } by {
    deeper_gets_no_less(all, visitor, given, parameter, depth, depth + 1)
  }
}

proof fn deeper_gets_no_less(
  all: [Lookup],
  visitor: Visitor,
  given: [Parameter],
  parameter: Parameter,
  depth: Int,
  deeper: Int,
) {
  require can_get_within(all, visitor, given, parameter, depth), depth <= deeper
  claim can_get_within(all, visitor, given, parameter, deeper)
  decreases depth

  if depth > 0 {
    prove every lookup in all {
      every need in lookup.needs {
        if can_get_within(all, visitor, given, need, depth - 1) {
          can_get_within(all, visitor, given, need, deeper - 1)
        }
      }
    } by {
      deeper_gets_no_less(all, visitor, given, need, depth - 1, deeper - 1)
    }
  }
}

proof fn nothing_is_missed(
  all: [Lookup],
  visitor: Visitor,
  given: [Parameter],
  sources: [Source?],
  parameter: Parameter,
  depth: Int,
) {
  require every each in given { is_found(sources, each) }
  require every lookup in all {
    if is_ready(sources, visitor, lookup) { is_found(sources, lookup.gives) }
  }

  claim if can_get_within(all, visitor, given, parameter, depth) { is_found(sources, parameter) }
  decreases depth

  if depth > 0 {
    prove every lookup in all {
      every need in lookup.needs {
        if can_get_within(all, visitor, given, need, depth - 1) { is_found(sources, need) }
      }
    } by {
      nothing_is_missed(all, visitor, given, sources, need, depth - 1)
    }
  }
}

proof fn public_gets_the_same(
  all: [Lookup],
  visitor: Visitor,
  given: [Parameter],
  parameter: Parameter,
  depth: Int,
) {
  require every lookup in all { not lookup.is_private }
  claim can_get_within(all, :signed_out, given, parameter, depth)
    == can_get_within(all, visitor, given, parameter, depth)
  decreases depth

  if depth > 0 {
    prove every lookup in all {
      every need in lookup.needs {
        can_get_within(all, :signed_out, given, need, depth - 1)
          == can_get_within(all, visitor, given, need, depth - 1)
      }
    } by {
      public_gets_the_same(all, visitor, given, need, depth - 1)
    }
  }
}
