// A registry with a number in place of each name. Checking a change searches it up to six times for
// every published link, which would take 20 times as long by name.
part proofs/graph

import ./registry { Link, Registry }
import ./rules
import ./supply { Lookups, Supply }
import ./trails { ScreenId, Visit }
import ./visitors { Visitor }

// A name's number is its position in its set. Lookups keep the positions that they had.
pub type Graph {
  pub readonly named: read Registry,
  pub readonly screen_names: Set<Text>,
  pub readonly parameter_names: Set<Text>,
  pub readonly screens: List<trails.Screen>,
  pub readonly lookups: Lookups,
}
  // The same screens have numbers, and home's is the one that the search stops at.
  claim every name: Text { @screen_names.has(name) == @named.screens.has(name) }
  claim @screen_names.position(registry.home) == trails.home

  // Each screen and each lookup says by number just what it says by name.
  claim @screens.size == @screen_names.size and every id, screen in @screens {
    @named.screens.get(@screen_names.key_at(id)) is some(named)
      and screen.is_private == named.is_private
      and are_numbers_of(screen.requires, named.requires, @parameter_names)
      and screen.parents == named.parents.filter_map(name => @screen_names.position(name))
  }

  claim @lookups.all.size == @named.lookups.size and every id, lookup in @lookups.all {
    are_numbers_of(lookup.needs, @named.lookups[id].needs, @parameter_names)
      and @parameter_names.position(@named.lookups[id].gives) == lookup.gives
      and @named.lookups[id].is_private == lookup.is_private
  }

pub spec fn are_numbers_of(numbers: [Size], names: [Text], numbered: Set<Text>) -> Bool {
  numbers.size == names.size and every at, name in names { numbered.position(name) == numbers[at] }
}

pub fn Graph.new(named: Registry) -> Graph {
  claim identical(result.named, named)

  var screen_names = Set<Text>(), parameter_names = Set<Text>()
  screen_names.add(registry.home)
  for name, screen in named.screens {
    screen_names.add(name)
    parameter_names.extend(screen.requires)
  }

  for lookup in named.lookups {
    parameter_names.extend(lookup.needs)
    parameter_names.add(lookup.gives)
  }

  screens = screen_names.map(name => {
    screen = named.screens[name]
    trails.Screen {
      is_private: screen.is_private,
      requires: screen.requires.map(parameter => number_of(parameter, parameter_names)),
      parents: known_numbers(screen.parents, screen_names),
    }
  })

  lookups = named.lookups.map(lookup => supply.Lookup {
    needs: lookup.needs.map(need => number_of(need, parameter_names)),
    gives: number_of(lookup.gives, parameter_names),
    is_private: lookup.is_private,
  })

  Graph {
    named,
    lookups: Lookups(lookups, parameter_names.size),
    screen_names,
    parameter_names,
    screens,
  }
}

fn number_of(name: Str, numbered: Set<Text>) -> Size {
  numbered.position(name) else panic("every name was numbered first")
}

// Leaves out a parent that has been removed, or a link's parameter that nothing has a use for.
fn known_numbers(names: [Text], numbered: Set<Text>) -> List<Size> {
  names.filter_map(name => numbered.position(name))
}

// A link, with what each kind of visitor can get from it. `start` is none if its screen isn't
// registered.
pub type OpenLink {
  pub readonly graph: read Graph,
  pub readonly link: read Link,
  pub readonly start: ScreenId?,
  pub readonly signed_in: Supply,
  pub readonly signed_out: Supply,
}
  claim @start == @graph.screen_names.position(@link.screen)
  claim @signed_in.visitor is :signed_in and @signed_out.visitor is :signed_out
  claim @signed_in.lookups == @graph.lookups.all and @signed_out.lookups == @graph.lookups.all
  claim @signed_out.given == @signed_in.given
  claim every number: Size {
    @signed_in.given.has(number)
      == any name in @link.parameters { @graph.parameter_names.position(name) == number }
  }

pub fn Graph.open(self, link: Link) -> OpenLink {
  claim identical(result.graph, self) and result.link == link

  signed_in = @lookups.supply(:signed_in, known_numbers(link.parameters, @parameter_names))
  signed_out = @lookups.when_signed_out(signed_in)
  OpenLink { graph: self, link, start: @screen_names.position(link.screen), signed_in, signed_out }
}

pub fn OpenLink.visit(self, visitor: Visitor) -> Visit {
  match visitor {
    :signed_in => Visit { screens: @graph.screens, supply: @signed_in }
    :signed_out => Visit { screens: @graph.screens, supply: @signed_out }
  }
}

// Returns the screens from the link's own to home, or none if there's no way there.
pub fn OpenLink.trail(self, visitor: Visitor) -> List<ScreenId>? {
  claim (result is not none) == @by_name(visitor).has_trail()
  claim if result is some(found) { @by_name(visitor).is_trail(@graph.names_of(found)) }

  proof works_the_same(self, visitor, @link.screen, [], [])
  found = try @visit(visitor).trail(try @start)
  proof is_the_same_trail(self, visitor, found)
  found
}

// A visitor is asked to sign in if the link's own screen needs that, but only if it does any good.
pub fn OpenLink.needs_sign_in(self, visitor: Visitor) -> Bool {
  claim result == @by_name(visitor).can_sign_in()

  start = @start else return false
  proof allows_the_same(self, visitor, @link.screen, start)
  visitor is :signed_out and not @visit(visitor).can_show(start) and @trail(:signed_in) is not none
}

// Returns where back leads from the sign-in screen. Whoever presses it is still signed out, so it's
// only the rest of the signed-in trail if they may be shown all of that.
pub fn OpenLink.back(self) -> List<ScreenId> {
  proved require @by_name(:signed_out).can_sign_in()
  claim @by_name(:signed_out).is_back(@graph.names_of(result))

  start = @start else panic("only a registered screen asks anyone to sign in")
  proof allows_the_same(self, :signed_out, @link.screen, start)
  found = @visit(:signed_out).back_from(start)
  proof is_the_same_back(self, :signed_out, start, found)
  found
}

// For a parameter that some screen or lookup names. This counts every lookup.
pub fn OpenLink.can_get(self, parameter: Text) -> Bool {
  claim result == @by_name(:signed_in).can_get(parameter)

  number = number_of(parameter, @graph.parameter_names)
  proof gets_the_same(self, :signed_in, parameter, number)
  @signed_in.has(number)
}

// The same visit, in the rules' terms.
pub spec fn OpenLink.by_name(self, visitor: Visitor) -> rules.Visit {
  rules.Visit { app: @graph.named, link: @link, visitor }
}

pub spec fn Graph.names_of(self, way: [ScreenId]) -> [Text] {
  way.map(id => if id < @screen_names.size { @screen_names.key_at(id) } else { "" })
}
