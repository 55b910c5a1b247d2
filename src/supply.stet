// Which parameters a link can supply, by itself or through chains of lookups. Their values don't
// matter here: the app has those, and runs the lookups. graph.stet gives everything its number.

pub type Parameter = Size
pub type LookupId = Size  // A position in `Lookups.all`.

pub data Lookup { needs: List<Parameter>, gives: Parameter }

pub type Lookups {
  pub readonly all: List<Lookup>,
  by_need: List<List<LookupId>>,  // For each parameter, the lookups that need it.
}

pub fn Lookups.new(take all: List<Lookup>, parameter_count: Size) -> Lookups {
  require every lookup in all { not lookup.needs.is_empty() }

  var by_need = List.filled(parameter_count, List<LookupId>())
  for id, lookup in all {
    for need in lookup.needs { by_need[need].push(id) }
  }

  Lookups { all, by_need }
}

type Source = link | lookup(LookupId)

// Every parameter that can be had from one link.
pub type Supply {
  pub readonly lookups: [Lookup],
  pub readonly given: List<Parameter>,
  sources: List<Source?>,  // For each parameter.
}

// Searches breadth first, so each parameter gets a chain that's as shallow as it can be.
pub fn Lookups.supply(self, take given: List<Parameter>) -> Supply {
  var sources = List<Source?>.filled(@by_need.size, none)
  var queue = given.map(parameter => (parameter, Source.link))
  var next = 0
  while next < queue.size {
    (parameter, source) = queue[next]
    next += 1
    if sources[parameter] is not none { continue }

    sources[parameter] = source
    for id in @by_need[parameter] {
      lookup = @all[id]
      if lookup.needs.all(need => sources[need] is not none) {
        queue.push((lookup.gives, :lookup(id)))
      }
    }
  }

  Supply { lookups: @all, given, sources }
}

pub fn Supply.has(self, parameter: Parameter) -> Bool { @sources[parameter] is not none }

// Adds to `chain` the lookups that it still lacks for getting `parameter`, in an order that works.
pub fn Supply.extend_chain(self, edit chain: List<LookupId>, parameter: Parameter) {
  source = @sources[parameter] else panic("a screen is only shown if its parameters can be had")
  :lookup(id) = source else return
  if chain.has(id) { return }

  for need in @lookups[id].needs { @extend_chain(edit chain, need) }
  chain.push(id)
}
