type Letter = a | b | c | d | e

fn numbers(letters: [Letter]) -> List<Parameter> { letters.map(letter => Parameter(Int(letter))) }

fn lookup(needs: [Letter], gives: Letter, is_private: Bool = false) -> Lookup {
  Lookup { needs: numbers(needs), gives: Int(gives), is_private }
}

// Returns the lookups that get all of `wanted`, or none if something can't be had.
fn chain_for(
  all: List<Lookup>,
  given: [Letter],
  wanted: [Letter],
  visitor: Visitor = :signed_in,
) -> List<LookupId>? {
  lookups = Lookups(all, Letter.all.size)
  supply = lookups.supply(visitor, numbers(given))
  var chain = List<LookupId>()
  for parameter in numbers(wanted) {
    if not supply.has(parameter) { return none }
    supply.extend_chain(edit chain, parameter)
  }

  chain
}

test "a parameter of the link needs no lookup" {
  expect chain_for([lookup([:a], :b)], [:a, :b], [:b]) == []
}

test "lookups are chained, whichever was registered first, and each is run once" {
  all: List<Lookup> = [lookup([:b], :c), lookup([:a], :b)]
  expect chain_for(all, [:a], [:c, :b, :c]) == [1, 0]
  expect chain_for(all, [:c], [:b]) is none
}

test "a lookup needs all of its parameters" {
  all: List<Lookup> = [lookup([:b, :c], :d), lookup([:a], :b)]
  expect chain_for(all, [:a], [:d]) is none
  expect chain_for(all, [:c, :a], [:d]) == [1, 0]
}

test "lookups in a circle don't supply each other" {
  all: List<Lookup> = [lookup([:a], :b), lookup([:b], :a), lookup([:c], :c)]
  expect chain_for(all, [:d], [each(Letter.a, Letter.b, Letter.c)]) is none
  expect chain_for(all, [:a], [:a, :b]) == [0]
}

test "the shallower of two chains is used" {
  all: List<Lookup> = [lookup([:a], :b), lookup([:a, :b], :c), lookup([:a], :c)]
  expect chain_for(all, [:a], [:c]) == [2]
}

test "a signed-out visitor's chain has no private lookup, however deep" {
  all: List<Lookup> = [lookup([:a], :b, is_private: true), lookup([:b], :c)]
  expect chain_for(all, [:a], [:c], :signed_in) == [0, 1]
  expect chain_for(all, [:a], [:c], :signed_out) is none
  expect chain_for(all + [lookup([:a], :d), lookup([:d], :b)], [:a], [:c], :signed_out) == [2, 3, 1]
}

data Drawn { first: Letter, second: Letter?, gives: Letter, is_private: Bool }

test "a supply is what rounds of running every lookup that's open to the visitor would get" (
  drawn: List<Drawn>,
  letters: List<Letter>,
  visitor: Visitor,
) {
  all = drawn.map(each => {
    var needs: List<Letter> = [each.first]
    if each.second is some(second) { needs.push(second) }
    lookup(needs, each.gives, each.is_private)
  })

  given = letters.first_items(2)
  open = all.filter(each => visitor is :signed_in or not each.is_private)

  // The round in which each parameter is first held.
  var rounds = Map.of(numbers(given), parameter => (parameter, 0))
  for round in 1..=Letter.all.size {
    ready = open.filter(each => each.needs.all(need => rounds.has(need)))
    for each in ready { _ = rounds.get_or_insert(each.gives, round) }
  }

  for letter in Letter.all {
    found = chain_for(all, given, [letter], visitor)
    expect (found is not none) == rounds.has(Int(letter))
    chain = found else continue

    var depths = Map.of(numbers(given), parameter => (parameter, 0))
    for id in chain {
      expect open.has(all[id]) and not depths.has(all[id].gives)
      depths[all[id].gives] = 1 + (all[id].needs.map(need => depths[need]).max() else 0)
    }

    expect depths[Int(letter)] == rounds[Int(letter)]
  }
}
