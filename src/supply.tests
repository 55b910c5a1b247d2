fn lookup(needs: List<Text>, gives: Str) -> Lookup {
  Lookup { name: "{needs.join("+")}>{gives}", needs, gives }
}

// Returns the names of the lookups that get all of `wanted`, or none if something can't be had.
fn chain_for(all: List<Lookup>, given: List<Text>, wanted: List<Text>) -> Text? {
  lookups = Lookups(all)
  supply = lookups.supply(given)
  var chain = List<Lookup>()
  for parameter in wanted {
    if not supply.has(parameter) { return none }
    supply.extend_chain(edit chain, parameter)
  }

  chain.map(each => copy each.name).join(" ")
}

test "a parameter of the link needs no lookup" {
  expect chain_for([lookup(["order"], "shop")], ["order", "shop"], ["shop"]) == ""
}

test "lookups are chained, whichever was registered first, and each is run once" {
  all: List<Lookup> = [lookup(["shop"], "mall"), lookup(["order"], "shop")]
  expect chain_for(all, ["order"], ["mall", "shop", "mall"]) == "order>shop shop>mall"
  expect chain_for(all, ["mall"], ["shop"]) is none
}

test "a lookup needs all of its parameters" {
  all: List<Lookup> = [lookup(["shop", "sku"], "product"), lookup(["order"], "shop")]
  expect chain_for(all, ["order"], ["product"]) is none
  expect chain_for(all, ["sku", "order"], ["product"]) == "order>shop shop+sku>product"
}

test "lookups in a circle don't supply each other" {
  all: List<Lookup> = [lookup(["a"], "b"), lookup(["b"], "a"), lookup(["c"], "c")]
  expect chain_for(all, ["d"], [each("a", "b", "c")]) is none
  expect chain_for(all, ["a"], ["a", "b"]) == "a>b"
}

test "the shallower of two chains is used" {
  all: List<Lookup> = [lookup(["a"], "b"), lookup(["a", "b"], "c"), lookup(["a"], "c")]
  expect chain_for(all, ["a"], ["c"]) == "a>c"
}

type Letter = a | b | c | d | e
data Drawn { first: Letter, second: Letter?, gives: Letter }

test "a supply is what rounds of running every lookup would get" (
  drawn: List<Drawn>,
  letters: List<Letter>,
) {
  all = drawn.map(each => {
    var needs: List<Text> = [each.first.name]
    if each.second is some(second) { needs.push(second.name) }
    lookup(needs, each.gives.name)
  })

  given: List<Text> = letters.first_items(2).map(letter => "{letter.name}")

  // The round in which each parameter is first held.
  var rounds = Map.of(given, parameter => (copy parameter, 0))
  for round in 1..=Letter.all.size {
    ready = all.filter(each => each.needs.all(need => rounds.has(need)))
    for each in ready { _ = rounds.get_or_insert(each.gives, round) }
  }

  lookups = Lookups(all)
  supply = lookups.supply(given)
  for letter in Letter.all {
    expect supply.has(letter.name) == rounds.has(letter.name)
    if not supply.has(letter.name) { continue }

    var chain = List<Lookup>(), depths = Map.of(given, parameter => (copy parameter, 0))
    supply.extend_chain(edit chain, letter.name)
    for each in chain {
      expect all.has(each) and not depths.has(each.gives)
      depths[each.gives] = 1 + (each.needs.map(need => depths[need]).max() else 0)
    }

    expect depths[letter.name] == rounds[letter.name]
  }
}
