// Which parameters a link can supply, by itself or through chains of lookups. Their values don't
// matter here: the app has those, and runs the lookups. graph.stet gives everything its number.

part proofs/supply

import ./trails { Visitor }

pub type Parameter = Size
pub type LookupId = Size  // A position in `Lookups.all`.

pub data Lookup { needs: List<Parameter>, gives: Parameter, is_private: Bool }

pub fn Lookup.is_open_to(self, visitor: Visitor) -> Bool {
  visitor is :signed_in or not @is_private
}

// Whether the link gives the parameter, or lookups do that are chained at most `depth` deep.
pub spec fn can_get_within(
  all: [Lookup],
  visitor: Visitor,
  given: [Parameter],
  parameter: Parameter,
  depth: Int,
) -> Bool {
  decreases depth

  given.has(parameter)
    or (depth > 0 and any lookup in all {
      lookup.gives == parameter
        and lookup.is_open_to(visitor)
        and every need in lookup.needs { can_get_within(all, visitor, given, need, depth - 1) }
    })
}

pub spec fn can_get(
  all: [Lookup],
  visitor: Visitor,
  given: [Parameter],
  parameter: Parameter,
) -> Bool {
  any depth: Size { can_get_within(all, visitor, given, parameter, depth) }
}

pub type Lookups {
  pub readonly all: List<Lookup>,
  by_need: List<List<LookupId>>,  // For each parameter, the lookups that need it.
}
  claim every id, lookup in @all {
    not lookup.needs.is_empty()
      and every need in lookup.needs { need < @by_need.size and @by_need[need].has(id) }
  }

pub fn Lookups.new(take all: List<Lookup>, parameter_count: Size) -> Lookups {
  require every lookup in all { not lookup.needs.is_empty() }
  claim result.all == old all

  var by_need = List.filled(parameter_count, List<LookupId>())
  for id, lookup in all {
    for need in lookup.needs { by_need[need].push(id) }
  }

  Lookups { all, by_need }
}

type Source = link | lookup(LookupId)

// Every parameter that one kind of visitor can get from one link.
pub type Supply {
  pub readonly lookups: [Lookup],
  pub readonly visitor: Visitor,
  pub readonly given: List<Parameter>,
  sources: List<Source?>,  // For each parameter.
}
  claim every parameter, source in @sources {
    (source is not none) == can_get(@lookups, @visitor, @given, parameter)
  }
  claim every parameter, source in @sources {
    if source is some(known) { is_source(@lookups, @visitor, @given, parameter, known) }
  }

spec fn is_source(
  all: [Lookup],
  visitor: Visitor,
  given: [Parameter],
  parameter: Parameter,
  source: Source,
) -> Bool {
  match source {
    :link => given.has(parameter)
    :lookup(id) => id < all.size and all[id].gives == parameter and all[id].is_open_to(visitor)
  }
}

// Searches breadth first, so each parameter gets a chain that's as shallow as it can be.
pub fn Lookups.supply(self, visitor: Visitor, take given: List<Parameter>) -> Supply {
  claim result.lookups == @all and result.visitor == visitor and result.given == old given

  var sources = List<Source?>.filled(@by_need.size, none)
  var queue = given.map(parameter => (parameter, Source.link))
  var next = 0
  while next < queue.size {
    invariant every at, entry in queue {
      is_source(@all, visitor, given, entry.0, entry.1)
        and can_get_within(@all, visitor, given, entry.0, at)
    }

    invariant every each, known in sources {
      if known is some(it) {
        is_source(@all, visitor, given, each, it)
          and can_get_within(@all, visitor, given, each, next - 1)
      }
    }

    invariant every entry in queue[..next] { is_found(sources, entry.0) }
    invariant every lookup in @all {
      if is_ready(sources, visitor, lookup) { is_queued(queue, lookup.gives) }
    }

    prove every each, known in sources {
      if known is not none { can_get_within(@all, visitor, given, each, next) }
    } by {
      deeper_gets_no_less(@all, visitor, given, each, next - 1, next)
    }

    (parameter, source) = queue[next]
    next += 1
    if sources[parameter] is not none { continue }

    sources[parameter] = source
    for done, id in @by_need[parameter] {
      invariant every other, each in @all {
        if is_ready(sources, visitor, each) {
          is_queued(queue, each.gives) or @by_need[parameter][done..].has(other)
        }
      }

      lookup = @all[id]
      if lookup.is_open_to(visitor) and lookup.needs.all(need => sources[need] is not none) {
        prove can_get_within(@all, visitor, given, lookup.gives, queue.size) by {
          prove every need in lookup.needs {
            can_get_within(@all, visitor, given, need, queue.size - 1)
          } by {
            deeper_gets_no_less(@all, visitor, given, need, next - 1, queue.size - 1)
          }
        }

        queue.push((lookup.gives, :lookup(id)))
      }
    }
  }

  prove every each, known in sources {
    if known is none { not can_get(@all, visitor, given, each) }
  } by {
    prove every depth: Size { not can_get_within(@all, visitor, given, each, depth) } by {
      nothing_is_missed(@all, visitor, given, sources, each, depth)
    }
  }

  Supply { lookups: @all, visitor, given, sources }
}

// Returns the same link's supply for a signed-out visitor. Checking a change asks this for every
// link, so it only searches again if some lookup is private.
pub fn Lookups.when_signed_out(self, take known: Supply) -> Supply {
  proved require known.lookups == @all
  claim result.lookups == @all and result.visitor is :signed_out and result.given == old known.given

  if @all.any(lookup => lookup.is_private) { return @supply(:signed_out, known.given) }

  prove every parameter: Parameter {
    every depth: Size {
      can_get_within(@all, :signed_out, known.given, parameter, depth)
        == can_get_within(@all, known.visitor, known.given, parameter, depth)
    }
  } by {
    public_gets_the_same(@all, known.visitor, known.given, parameter, depth)
  }

  Supply { lookups: @all, visitor: :signed_out, given: known.given, sources: known.sources }
}

pub fn Supply.has(self, parameter: Parameter) -> Bool {
  claim result == can_get(@lookups, @visitor, @given, parameter)

  @sources[parameter] is not none
}

// Whether an app that has run `chain` holds the parameter.
pub spec fn Supply.is_held(self, chain: [LookupId], parameter: Parameter) -> Bool {
  @given.has(parameter)
    or any id in chain { id < @lookups.size and @lookups[id].gives == parameter }
}

// Whether each lookup is registered, is open to the visitor, and has what it needs by its turn.
pub spec fn Supply.can_run(self, chain: [LookupId]) -> Bool {
  every at, id in chain {
    id < @lookups.size
      and @lookups[id].is_open_to(@visitor)
      and every need in @lookups[id].needs { @is_held(chain[..at], need) }
  }
}

// Adds to `chain` the lookups that it still lacks for getting `parameter`, in an order that works.
pub fn Supply.extend_chain(self, edit chain: List<LookupId>, parameter: Parameter) {
  claim (old chain).is_prefix_of(chain) and @is_held(chain, parameter)
  claim if @can_run(old chain) { @can_run(chain) }

  source = @sources[parameter] else panic("a screen is only shown if its parameters can be had")
  :lookup(id) = source else return
  if chain.has(id) { return }

  for need in @lookups[id].needs {
    invariant if @can_run(old chain) { @can_run(chain) }

    // allow(may-not-terminate): `supply` found each need before the parameter that it leads to.
    @extend_chain(edit chain, need)
  }

  chain.push(id)
}
