// Which parameters a link can supply, by itself or through chains of lookups. Their values don't
// matter here: the app has those, and runs the lookups. graph.stet gives everything its number.

part proofs/supply

import ./visitors { Visitor }

pub type Parameter = Size
pub type LookupId = Size  // A position in `Lookups.all`.

pub data Lookup { needs: List<Parameter>, gives: Parameter, is_private: Bool }

pub fn Lookup.is_open_to(self, visitor: Visitor) -> Bool {
  visitor is :signed_in or not @is_private
}

// Whether the link gives the parameter, or lookups do that are chained at most `depth` deep.
pub spec fn can_get_within(
  all: [Lookup],
  visitor: Visitor,
  given: [Parameter],
  parameter: Parameter,
  depth: Int,
) -> Bool {
  decreases depth

  given.has(parameter)
    or (depth > 0 and any lookup in all {
      lookup.gives == parameter
        and lookup.is_open_to(visitor)
        and every need in lookup.needs { can_get_within(all, visitor, given, need, depth - 1) }
    })
}

pub spec fn can_get(
  all: [Lookup],
  visitor: Visitor,
  given: [Parameter],
  parameter: Parameter,
) -> Bool {
  any depth: Size { can_get_within(all, visitor, given, parameter, depth) }
}

// Whether the visitor may run the lookup, and none of its needs is deeper than `depth`.
pub spec fn is_ready_at(
  all: [Lookup],
  visitor: Visitor,
  given: [Parameter],
  lookup: Lookup,
  depth: Int,
) -> Bool {
  lookup.is_open_to(visitor)
    and every need in lookup.needs { can_get_within(all, visitor, given, need, depth) }
}

// Whether there's no shallower way to get what this lookup gives, and no earlier lookup as shallow.
pub spec fn is_first_shallowest(
  all: [Lookup],
  visitor: Visitor,
  given: [Parameter],
  id: LookupId,
) -> Bool {
  id < all.size and any depth: Size {
    is_ready_at(all, visitor, given, all[id], depth)
      and not can_get_within(all, visitor, given, all[id].gives, depth)
      and every earlier in all[..id] {
        earlier.gives != all[id].gives or not is_ready_at(all, visitor, given, earlier, depth)
      }
  }
}

pub type Lookups {
  pub readonly all: List<Lookup>,
  by_need: List<List<LookupId>>,  // For each parameter, the lookups that need it.
}
  claim every id, lookup in @all {
    not lookup.needs.is_empty()
      and every need in lookup.needs { need < @by_need.size and @by_need[need].has(id) }
  }

pub fn Lookups.new(take all: List<Lookup>, parameter_count: Size) -> Lookups {
  require every lookup in all { not lookup.needs.is_empty() }
  claim result.all == old all

  var by_need = List.filled(parameter_count, List<LookupId>())
  for id, lookup in all {
    for need in lookup.needs { by_need[need].push(id) }
  }

  Lookups { all, by_need }
}

type Source = link | lookup(LookupId)

// Every parameter that one kind of visitor can get from one link.
pub type Supply {
  pub readonly lookups: [Lookup],
  pub readonly visitor: Visitor,
  pub readonly given: List<Parameter>,
  sources: List<Source?>,  // For each parameter.
}
  claim every parameter, source in @sources {
    (source is not none) == can_get(@lookups, @visitor, @given, parameter)
  }
  claim every parameter, source in @sources {
    if source is some(known) { is_source(@lookups, @visitor, @given, parameter, known) }
  }

spec fn is_source(
  all: [Lookup],
  visitor: Visitor,
  given: [Parameter],
  parameter: Parameter,
  source: Source,
) -> Bool {
  match source {
    :link => given.has(parameter)
    :lookup(id) => is_first_shallowest(all, visitor, given, id) and all[id].gives == parameter
  }
}

// Searches one depth at a time, so each parameter comes from the first of its shallowest lookups.
pub fn Lookups.supply(self, visitor: Visitor, take given: List<Parameter>) -> Supply {
  claim result.lookups == @all and result.visitor == visitor and result.given == old given

  var sources = List<Source?>.filled(@by_need.size, none)
  for parameter in given { sources[parameter] = :link }

  // These two lists are used again at each depth, since there may be 1,000 for every link.
  var newest = copy given, ready = List<LookupId>()
  var depth: Size = 0
  while not newest.is_empty() {
    // What has been found is just what's no deeper than `depth`.
    invariant every parameter: Parameter {
      is_found(sources, parameter) == can_get_within(@all, visitor, given, parameter, depth)
    }

    // A lookup that needs none of the newest parameters has had its turn.
    invariant every lookup in @all {
      if is_useful(sources, visitor, lookup) {
        any need in lookup.needs { newest.has(need) }
      }
    }

    spec before = sources
    @list_ready(visitor, sources, newest, edit ready)
    @choose_first(ready, edit sources, edit newest)
    proof goes_one_deeper(@all, visitor, given, depth, before, ready, sources)
    depth += 1
  }

  prove every each, known in sources {
    if known is none { not can_get(@all, visitor, given, each) }
  } by {
    prove every limit: Size { not can_get_within(@all, visitor, given, each, limit) } by {
      nothing_is_missed(@all, visitor, given, sources, each, limit)
    }
  }

  Supply { lookups: @all, visitor, given, sources }
}

// Sets `ready` to the lookups that the newest parameters let the visitor run, for something new.
fn Lookups.list_ready(
  self,
  visitor: Visitor,
  sources: [Source?],
  newest: [Parameter],
  edit ready: List<LookupId>,
) {
  claim every id in ready { id < @all.size and is_useful(sources, visitor, @all[id]) }
  claim every id, lookup in @all {
    if is_useful(sources, visitor, lookup) and any need in lookup.needs { newest.has(need) } {
      ready.has(id)
    }
  }

  ready.clear()
  for at, parameter in newest {
    invariant every other, each in @all {
      if is_useful(sources, visitor, each) and any need in each.needs { newest[..at].has(need) } {
        ready.has(other)
      }
    }

    for done, id in @by_need[parameter] {
      invariant every other in @by_need[parameter][..done] {
        if other < @all.size and is_useful(sources, visitor, @all[other]) { ready.has(other) }
      }

      lookup = @all[id]
      if sources[lookup.gives] is not none or not lookup.is_open_to(visitor) { continue }
      if lookup.needs.all(need => sources[need] is not none) { ready.push(id) }
    }
  }
}

// Has each parameter that these lookups give come from the one that was registered first, and sets
// `newest` to those parameters.
fn Lookups.choose_first(
  self,
  ready: [LookupId],
  edit sources: List<Source?>,
  edit newest: List<Parameter>,
) {
  proved require every id in ready { id < @all.size and not is_found(sources, @all[id].gives) }
  claim are_first_of(@all, ready, old sources, sources)
  claim every parameter, source in sources {
    if source != (old sources)[parameter] { newest.has(parameter) }
  }

  newest.clear()
  for id in ready {
    parameter = @all[id].gives
    if sources[parameter] is some(:lookup(rival)) {
      sources[parameter] = :lookup(min(id, rival))
    } else {
      sources[parameter] = :lookup(id)
      newest.push(parameter)
    }
  }
}

// Returns the same link's supply for a signed-out visitor. Checking a change asks this for every
// link, so it only searches again if some lookup is private.
pub fn Lookups.when_signed_out(self, take known: Supply) -> Supply {
  proved require known.lookups == @all
  claim result.lookups == @all and result.visitor is :signed_out and result.given == old known.given

  if @all.any(lookup => lookup.is_private) { return @supply(:signed_out, known.given) }

  prove every parameter: Parameter {
    every depth: Size {
      can_get_within(@all, :signed_out, known.given, parameter, depth)
        == can_get_within(@all, known.visitor, known.given, parameter, depth)
    }
  } by {
    public_gets_the_same(@all, known.visitor, known.given, parameter, depth)
  }

  Supply { lookups: @all, visitor: :signed_out, given: known.given, sources: known.sources }
}

pub fn Supply.has(self, parameter: Parameter) -> Bool {
  claim result == can_get(@lookups, @visitor, @given, parameter)

  @sources[parameter] is not none
}

// Whether an app that has run `chain` holds the parameter.
pub spec fn Supply.is_held(self, chain: [LookupId], parameter: Parameter) -> Bool {
  @given.has(parameter)
    or any id in chain { id < @lookups.size and @lookups[id].gives == parameter }
}

// Whether each lookup is registered, is open to the visitor, and has what it needs by its turn.
pub spec fn Supply.can_run(self, chain: [LookupId]) -> Bool {
  every at, id in chain {
    id < @lookups.size
      and @lookups[id].is_open_to(@visitor)
      and every need in @lookups[id].needs { @is_held(chain[..at], need) }
  }
}

pub spec fn Supply.are_chosen(self, chain: [LookupId]) -> Bool {
  every id in chain { is_first_shallowest(@lookups, @visitor, @given, id) }
}

// Adds to `chain` the lookups that it still lacks for getting `parameter`, in an order that works.
pub fn Supply.extend_chain(self, edit chain: List<LookupId>, parameter: Parameter) {
  claim (old chain).is_prefix_of(chain) and @is_held(chain, parameter)
  claim if @can_run(old chain) { @can_run(chain) }
  claim if @are_chosen(old chain) { @are_chosen(chain) }

  source = @sources[parameter] else panic("a screen is only shown if its parameters can be had")
  :lookup(id) = source else return
  if chain.has(id) { return }

  for need in @lookups[id].needs {
    invariant if @can_run(old chain) { @can_run(chain) }

    // allow(may-not-terminate): `supply` found each need before the parameter that it leads to.
    @extend_chain(edit chain, need)
  }

  chain.push(id)
}
