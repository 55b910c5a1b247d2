// The proofs are about numbers. These tests check the whole path from names to names, against a
// plain version that's written from the spec.
import ./answers
import ./impact { Published }
import ./registry { Lookup, Screen }

type Place = a | b | c | d | home
type Letter = w | x | y | z

data DrawnScreen { is_private: Bool, requires: Letter?, parents: [Place; 2] }
data DrawnLookup { needs: [Letter; 2], gives: Letter }
data Drawn { screens: [DrawnScreen?; 4], lookups: List<DrawnLookup> }

fn Drawn.build(self) -> Registry {
  var screens = Map<Text, Screen>()
  for at, drawn in @screens {
    screen = drawn else continue
    var requires = List<Text>()
    if screen.requires is some(letter) { requires.push(letter.name) }
    parents = screen.parents.map(parent => "{parent.name}")
    screens[Place.all[at].name] = Screen { is_private: screen.is_private, requires, parents }
  }

  screens["home"] = Screen { is_private: false, requires: [], parents: [] }
  lookups = List.filled_by(min(@lookups.size, 6), at => Lookup {
    name: "lookup{at}",
    needs: Set.of(@lookups[at].needs).map(need => "{need.name}"),
    gives: @lookups[at].gives.name,
  })

  Registry { screens, lookups }
}

fn links_with(letter: Letter) -> List<Link> {
  Place.all.map(place => Link { screen: place.name, parameters: ["unused", letter.name] })
}

fn plain_trail(
  app: Registry,
  link: Link,
  visitor: Visitor,
  behind: List<Text> = [],
) -> List<Text>? {
  var held = Set.of(link.parameters)
  for _ in app.lookups {
    for lookup in app.lookups {
      if lookup.needs.all(need => held.has(need)) { held.add(lookup.gives) }
    }
  }

  screen = try app.screens.get(link.screen)
  if behind.has(link.screen) or screen.requires.any(parameter => not held.has(parameter)) {
    return none
  }

  if screen.is_private and visitor is :signed_out { return none }

  path = behind + [copy link.screen]
  if link.screen == "home" { return path }
  for parent in screen.parents {
    if plain_trail(app, Link { ..link, screen: parent }, visitor, path) is some(found) {
      return found
    }
  }

  none
}

// 2 for a trail, 1 for a private screen that signing in would open, and 0 for a dead end.
fn plain_rank(app: Registry, link: Link, visitor: Visitor) -> Int {
  if plain_trail(app, link, visitor) is not none { return 2 }
  if plain_trail(app, link, :signed_in) is not none and app.screens[link.screen].is_private {
    1
  } else {
    0
  }
}

test "an app that follows an answer takes the plain trail, and never lacks a parameter" (
  drawn: Drawn,
  letter: Letter,
) {
  app = drawn.build()
  for link in links_with(letter) {
    for visitor in Visitor.all {
      match answers.answer(app, link, visitor) {
        :stranded(_) => expect plain_rank(app, link, visitor) == 0
        :sign_in_first => expect plain_rank(app, link, visitor) == 1
        :trail(trail) => {
          expect plain_trail(app, link, visitor) == trail.steps.map(step => copy step.screen)
          var held = Set.of(link.parameters)
          for step in trail.steps {
            for lookup in step.lookups {
              expect app.lookups.has(lookup) and lookup.needs.all(need => held.has(need))
              expect held.add(lookup.gives)  // No lookup is run for what's already held.
            }

            expect step.requires == app.screens[step.screen].requires
            expect step.requires.all(parameter => held.has(parameter))
          }
        }
      }
    }
  }
}

test "a report lists just the visitors who'd be worse off" (
  before: Drawn,
  after: Drawn,
  letter: Letter,
) {
  (current, changed) = (before.build(), after.build())
  links = links_with(letter).map(link => Published { name: link.screen, team: "team", link })

  var expected = List<(Text, Visitor)>()
  for published in links {
    for visitor in Visitor.all {
      if plain_rank(changed, published.link, visitor)
          < plain_rank(current, published.link, visitor) {
        expected.push((published.name, visitor))
      }
    }
  }

  expect impact.strandings(current, changed, links).map(each => (copy each.link, each.visitor))
    == expected
}
