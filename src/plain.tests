// Drawn registries, and a plain version that's written from the spec and tries every path. It
// shares nothing with the search or with rules.stet, so it would notice a mistake in either.
import ./registry { Link, Lookup, Registry, Screen }
import ./visitors { Visitor }

// With so few names, screens and lookups often refer to each other.
pub type Place = a | b | c | d | home
pub type Letter = v | w | x | y | z
pub type Letters = [Letter?; 3]

pub fn names_in(letters: Letters) -> List<Text> {
  Set.of(letters.filter_map(letter => letter)).map(letter => "{letter.name}")
}

pub data DrawnScreen { is_private: Bool, requires: Letters, parents: [Place; 3] }

pub fn DrawnScreen.build(self) -> Screen {
  parents = Set.of(@parents).map(parent => "{parent.name}")
  Screen { is_private: @is_private, requires: names_in(@requires), parents }
}

pub data DrawnLookup { needs: [Letter; 2], gives: Letter, is_private: Bool }

pub fn DrawnLookup.build(self, name: Str) -> Lookup {
  needs = Set.of(@needs).map(need => "{need.name}")
  Lookup { name, needs, gives: @gives.name, is_private: @is_private }
}

pub data DrawnRegistry { screens: [DrawnScreen?; 4], lookups: List<DrawnLookup> }

// Home comes last, as it may from the database.
pub fn DrawnRegistry.build(self) -> Registry {
  var screens = Map<Text, Screen>()
  for at, drawn in @screens {
    if drawn is some(screen) { screens[Place.all[at].name] = screen.build() }
  }

  screens["home"] = Screen { is_private: false, requires: [], parents: [] }
  lookups = List.filled_by(min(@lookups.size, 6), at => @lookups[at].build("lookup{at}"))
  Registry { screens, lookups }
}

// A link to each screen with each first part of `letters`, and with every letter.
pub fn links_with(letters: Letters) -> List<Link> {
  drawn = names_in(letters)
  var choices = List.filled_by(drawn.size + 1, count => copy drawn[..count])
  choices.push(Letter.all.map(letter => "{letter.name}"))
  choices.flat_map(names => {
    Place.all.map(place => Link { screen: place.name, parameters: ["unused"] + names })
  })
}

pub fn without_private_lookups(app: Registry) -> Registry {
  Registry { screens: app.screens, lookups: app.lookups.filter(lookup => not lookup.is_private) }
}

// What the link's screen requires and can't get.
pub fn missing(app: Registry, link: Link) -> List<Text> {
  var held = Set.of(link.parameters)
  for _ in app.lookups {
    for lookup in app.lookups {
      if lookup.needs.all(need => held.has(need)) { held.add(lookup.gives) }
    }
  }

  screen = app.screens.get(link.screen) else return []
  screen.requires.filter(parameter => not held.has(parameter))
}

// The name of the lookup for each parameter that the link lacks. Each round goes one deeper.
pub fn chosen_lookups(app: Registry, link: Link, visitor: Visitor) -> Map<Text, Text> {
  open = app.lookups.filter(lookup => visitor is :signed_in or not lookup.is_private)
  var held = Set.of(link.parameters), chosen = Map<Text, Text>()
  for _ in open {
    ready = open.filter(lookup => lookup.needs.all(need => held.has(need)))
    for lookup in ready {
      if held.add(lookup.gives) { chosen[lookup.gives] = lookup.name }
    }
  }

  chosen
}

fn can_show(app: Registry, link: Link, visitor: Visitor) -> Bool {
  screen = app.screens.get(link.screen) else return false
  if visitor is :signed_in { return missing(app, link).is_empty() }
  not screen.is_private and missing(without_private_lookups(app), link).is_empty()
}

pub fn trail(app: Registry, link: Link, visitor: Visitor, behind: List<Text> = []) -> List<Text>? {
  screen = try app.screens.get(link.screen)
  if behind.has(link.screen) or not can_show(app, link, visitor) { return none }

  path = behind + [copy link.screen]
  if link.screen == "home" { return path }
  for parent in screen.parents {
    if trail(app, Link { ..link, screen: parent }, visitor, path) is some(found) { return found }
  }

  none
}

// The rest of the signed-in trail, unless that can't be shown to a visitor who's still signed out.
pub fn back(app: Registry, link: Link) -> List<Text>? {
  rest = copy (try trail(app, link, :signed_in))[1..]
  if rest.all(screen => can_show(app, Link { ..link, screen }, :signed_out)) { return rest }

  for parent in app.screens[link.screen].parents {
    if trail(app, Link { ..link, screen: parent }, :signed_out) is some(found) { return found }
  }

  ["home"]
}

pub fn outcome(app: Registry, link: Link, visitor: Visitor) -> Str {
  if trail(app, link, visitor) is not none { return "trail" }
  can_open = trail(app, link, :signed_in) is not none
  if can_open and not can_show(app, link, visitor) { "sign_in_first" } else { "stranded" }
}

pub fn reason(app: Registry, link: Link) -> Str {
  if not app.screens.has(link.screen) { return "unknown_screen" }
  if missing(app, link).is_empty() { "no_way_home" } else { "missing_parameters" }
}

pub fn is_worse_off(current: Registry, changed: Registry, link: Link, visitor: Visitor) -> Bool {
  (before, after) = (outcome(current, link, visitor), outcome(changed, link, visitor))
  before != after and before != "stranded" and after != "trail"
}
