import ./answers
import ./mall
import ./registry { Link, Lookup, Registry }
import ./visitors { Visitor }

// The link gives `order`, and a lookup gets `shop` from that.
fn trail_of(
  take pairs: List<(Text, registry.Screen)>,
  start: Str,
  visitor: Visitor = :signed_in,
) -> Text? {
  var screens = Map.of_pairs(pairs)
  screens["home"] = mall.screen([])
  app = Registry {
    screens,
    lookups: [Lookup { name: "shop_of_order", needs: ["order"], gives: "shop" }],
  }

  link = Link { screen: start, parameters: ["order"] }
  :trail(trail) = answers.answer(app, link, visitor) else return none
  trail.steps.map(step => copy step.screen).join(" ")
}

expect trail_of([], "home") == "home"
expect trail_of([], "nowhere") is none
expect trail_of([("a", mall.screen([]))], "a") is none

test "the first parent is chosen, even if a later one is nearer home" {
  expect trail_of([("a", mall.screen(["b", "home"])), ("b", mall.screen(["home"]))], "a")
    == "a b home"
}

test "a parent is passed over if it's unknown, or lacks a parameter" {
  screens: List<(Text, registry.Screen)> = [
    ("a", mall.screen(["gone", "b", "c"])),
    ("b", mall.screen(["home"], ["shop", "coupon"])),
    ("c", mall.screen(["home"], ["shop", "order"])),
  ]
  expect trail_of(screens, "a") == "a c home"
  expect trail_of(screens, "b") is none
}

test "a signed-out visitor goes round a private screen, however far up it is" {
  screens: List<(Text, registry.Screen)> = [
    ("a", mall.screen(["b", "home"])),
    ("b", mall.screen(["c"])),
    ("c", mall.screen(["home"], is_private: true)),
  ]
  expect trail_of(screens, "a") == "a b c home"
  expect trail_of(screens, "a", :signed_out) == "a home"
  expect trail_of(screens, each("b", "c"), :signed_out) is none
}

test "screens that prefer each other are each shown once" {
  screens: List<(Text, registry.Screen)> = [
    ("a", mall.screen(["a", "b", "home"])),
    ("b", mall.screen(["a", "home"])),
  ]
  expect trail_of(screens, "a") == "a b home"
  expect trail_of(screens, "b") == "b a home"
  expect trail_of([("a", mall.screen(["b", "home"])), ("b", mall.screen(["a"]))], "a") == "a home"
}

test "a maze with 2^100 dead ends is searched at once" {
  var screens: List<(Text, registry.Screen)> = [("a", mall.screen(["left0", "home"]))]
  for level in 0..100 {
    for side in ["left", "right"] {
      screens.push(("{side}{level}", mall.screen(["left{level + 1}", "right{level + 1}"])))
    }
  }

  expect trail_of(screens, "a") == "a home"
}

// ## A plain version, which tries every path

type Place = a | b | c | d | e | home
type Needed = order | shop | coupon
data Drawn { is_private: Bool, requires: Needed?, parents: List<Place> }

fn plain_trail(
  drawn: [Drawn; 5],
  behind: List<Place>,
  at: Place,
  visitor: Visitor,
) -> List<Place>? {
  path = behind + [at]
  if at is :home { return path }

  screen = drawn[Int(at)]
  if behind.has(at) or screen.requires == :coupon { return none }
  if screen.is_private and visitor is :signed_out { return none }
  for parent in screen.parents.first_items(4) {
    if plain_trail(drawn, path, parent, visitor) is some(found) { return found }
  }

  none
}

test "the search agrees with trying every path" (drawn: [Drawn; 5]) {
  var screens = List<(Text, registry.Screen)>()
  for at, each in drawn {
    var screen = mall.screen(each.parents.first_items(4).map(parent => "{parent.name}"))
    screen.is_private = each.is_private
    if each.requires is some(parameter) { screen.requires.push(parameter.name) }
    screens.push((Place.all[at].name, screen))
  }

  for start in Place.all {
    for visitor in Visitor.all {
      plain = plain_trail(drawn, [], start, visitor)
      expected = plain.map(places => places.map(place => "{place.name}").join(" "))
      expect trail_of(screens, start.name, visitor) == expected
    }
  }
}
