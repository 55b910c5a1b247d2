// Which parameters a link can supply, by itself or through chains of lookups. Only their names
// matter here: the app has the values, and runs the lookups.
import json { Json }
import sql { Row }

// Gets one parameter from others, as a shop from an order.
pub data Lookup is Json, Row { name: Text, needs: List<Text>, gives: Text }

// The registered lookups. Each needs at least one parameter.
pub type Lookups {
  pub readonly all: List<Lookup>,
  by_need: Map<Text, List<Size>>,  // The positions in `all` of those that need a parameter.
}

pub fn Lookups.new(take all: List<Lookup>) -> Lookups {
  require every lookup in all { not lookup.needs.is_empty() }

  var by_need = Map<Text, List<Size>>()
  for at, lookup in all {
    for need in lookup.needs { by_need.get_or_insert(need, []).push(at) }
  }

  Lookups { all, by_need }
}

type Source = link | lookup(Size)

// Every parameter that can be had from one link.
pub type Supply {
  pub readonly lookups: [Lookup],
  pub readonly given: [Text],
  sources: Map<Text, Source>,  // A parameter comes after those that its lookup needs.
}

// Searches breadth first, so each parameter gets a chain that's as shallow as it can be.
pub fn Lookups.supply(self, given: [Text]) -> Supply {
  var sources = Map<Text, Source>()
  for parameter in given { sources[parameter] = :link }

  var next = 0
  while next < sources.size {
    if @by_need.get(sources.key_at(next)) is some(users) {
      for at in users {
        lookup = @all[at]
        if sources.has(lookup.gives) { continue }
        if lookup.needs.all(need => sources.position(need) is some(found) and found <= next) {
          sources[lookup.gives] = :lookup(at)
        }
      }
    }

    next += 1
  }

  Supply { lookups: @all, given, sources }
}

pub fn Supply.has(self, parameter: Str) -> Bool { @sources.has(parameter) }

// Adds to `chain` the lookups that it still lacks for getting `parameter`, in an order that works.
pub fn Supply.extend_chain(self, edit chain: List<Lookup>, parameter: Str) {
  :lookup(at) = @sources[parameter] else return
  if chain.any(earlier => earlier.gives == parameter) { return }

  lookup = @lookups[at]
  for need in lookup.needs { @extend_chain(edit chain, need) }
  chain.push(lookup)
}
