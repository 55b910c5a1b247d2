// The spec's rules, stated by name. Nothing here runs: these are the terms of the claims on what
// the routes call, so they mustn't depend on the search or its numbers.
part proofs/rules

import ./registry { Link, Lookup, Registry, home }
import ./visitors { Visitor }

// One visitor following one link.
pub spec data Visit { app: Registry, link: Link, visitor: Visitor }

pub spec fn Visit.may_run(self, lookup: Lookup) -> Bool {
  @visitor is :signed_in or not lookup.is_private
}

// Whether the link gives the parameter, or lookups do that are chained at most `depth` deep.
pub spec fn Visit.can_get_within(self, parameter: Text, depth: Int) -> Bool {
  decreases depth

  @link.parameters.has(parameter)
    or (depth > 0 and any lookup in @app.lookups {
      lookup.gives == parameter
        and @may_run(lookup)
        and every need in lookup.needs { @can_get_within(need, depth - 1) }
    })
}

pub spec fn Visit.can_get(self, parameter: Text) -> Bool {
  any depth: Size { @can_get_within(parameter, depth) }
}

// Whether the visitor may run the lookup, and none of its needs is deeper than `depth`.
pub spec fn Visit.is_ready_at(self, lookup: Lookup, depth: Int) -> Bool {
  @may_run(lookup) and every need in lookup.needs { @can_get_within(need, depth) }
}

// Whether there's no shallower way to get what this lookup gives, and no lookup as shallow that was
// registered before it.
pub spec fn Visit.is_first_shallowest(self, lookup: Lookup) -> Bool {
  any rank, registered in @app.lookups {
    registered == lookup and any depth: Size {
      @is_ready_at(lookup, depth)
        and not @can_get_within(lookup.gives, depth)
        and every earlier in @app.lookups[..rank] {
          earlier.gives != lookup.gives or not @is_ready_at(earlier, depth)
        }
    }
  }
}

// Whether an app that has run these lookups holds the parameter.
pub spec fn is_held(link: Link, run: [Lookup], parameter: Text) -> Bool {
  link.parameters.has(parameter) or any lookup in run { lookup.gives == parameter }
}

// Whether each lookup is registered, is open to the visitor, and has what it needs by its turn.
pub spec fn Visit.can_run(self, run: [Lookup]) -> Bool {
  every at, lookup in run {
    @app.lookups.has(lookup)
      and @may_run(lookup)
      and every need in lookup.needs { is_held(@link, run[..at], need) }
  }
}

pub spec fn Visit.is_allowed(self, name: Text) -> Bool {
  @app.screens.get(name) is some(screen)
    and (@visitor is :signed_in or not screen.is_private)
    and every parameter in screen.requires { @can_get(parameter) }
}

pub spec fn is_parent(app: Registry, child: Text, parent: Text) -> Bool {
  app.screens.get(child) is some(screen) and screen.parents.has(parent)
}

// Whether `way` goes from `start` to home, parent by parent, with no screen twice.
pub spec fn Visit.is_way_home(self, start: Text, way: [Text]) -> Bool {
  opaque
  way.size > 0
    and way[0] == start
    and way[way.size - 1] == home
    and every name in way { @is_allowed(name) }
    and every at in 1..way.size { is_parent(@app, way[at - 1], way[at]) }
    and every at in 0..way.size {
      every earlier in 0..at { way[earlier] != way[at] }
    }
}

pub spec data Way { screens: List<Text> }

// Whether a trail that has come through `behind` could go on to home by way of this screen.
pub spec fn Visit.is_workable(self, name: Text, behind: [Text]) -> Bool {
  any way: Way {
    @is_way_home(name, way.screens) and every each in way.screens { not behind.has(each) }
  }
}

// Whether `chosen` is among the parents of the last screen of `behind`, and none before it is
// workable.
pub spec fn Visit.is_first_choice(self, behind: [Text], chosen: Text) -> Bool {
  child = behind.last() else return false
  @app.screens.get(child) is some(screen) and any rank, parent in screen.parents {
    parent == chosen
      and every preferred in screen.parents[..rank] { not @is_workable(preferred, behind) }
  }
}

// Whether these screens are the trail that the spec asks for.
pub spec fn Visit.is_trail(self, screens: [Text]) -> Bool {
  @is_way_home(@link.screen, screens)
    and every at in 1..screens.size { @is_first_choice(screens[..at], screens[at]) }
}

pub spec fn Visit.has_trail(self) -> Bool { @is_workable(@link.screen, []) }

// Whether the link's screen can't be shown to this visitor, and signing in would get them a trail.
pub spec fn Visit.can_sign_in(self) -> Bool {
  @visitor is :signed_out
    and not @is_allowed(@link.screen)
    and Visit { ..self, visitor: :signed_in }.has_trail()
}

// Whether these screens are where back leads from the sign-in screen. They go on from the link's
// own screen as a trail would, or are home alone if none of its parents is workable.
pub spec fn Visit.is_back(self, back: [Text]) -> Bool {
  own = @app.screens.get(@link.screen) else return false
  back.size > 0
    and @is_way_home(back[0], back)
    and not back.has(@link.screen)
    and if any parent in own.parents { @is_workable(parent, [@link.screen]) } {
      every at, name in back { @is_first_choice([@link.screen] + back[..at], name) }
    } else {
      back.size == 1
    }
}

pub spec fn Visit.leads_somewhere(self) -> Bool { @has_trail() or @can_sign_in() }

// Whether the visitor loses their trail, or could have signed in for one and now meets a dead end.
pub spec fn is_stranded(
  current: Registry,
  changed: Registry,
  link: Link,
  visitor: Visitor,
) -> Bool {
  opaque
  before = Visit { app: current, link, visitor }
  after = Visit { app: changed, link, visitor }
  not after.has_trail()
    and (before.has_trail() or (before.can_sign_in() and not after.can_sign_in()))
}

// Registering screens and private lookups strands nobody, so guard.stet checks no links for that.
// This holds even if a new screen takes the name of one that was removed.
pub proof fn adding_strands_nobody(
  current: Registry,
  changed: Registry,
  link: Link,
  visitor: Visitor,
) {
  require only_adds(current, changed)
  require every lookup in changed.lookups { lookup.is_private or current.lookups.has(lookup) }
  claim not is_stranded(current, changed, link, visitor)

  adding_keeps_trail(current, changed, link, visitor)

  // A visitor who could have signed in for a trail still can.
  adding_keeps_trail(current, changed, link, :signed_in)

  // And they're still asked to, since they can get nothing new without it.
  gets_no_less(
    Visit { app: changed, link, visitor: :signed_out },
    Visit { app: current, link, visitor: :signed_out },
  )
}

pub spec fn only_adds(current: Registry, changed: Registry) -> Bool {
  every name, screen in current.screens { changed.screens.get(name) == screen }
    and every lookup in current.lookups { changed.lookups.has(lookup) }
}

// Back is the rest of the signed-in trail, whenever a signed-out visitor may be shown all of that.
pub proof fn back_is_rest_of_trail(app: Registry, link: Link, trail: [Text], back: [Text]) {
  spec signed_in = Visit { app, link, visitor: :signed_in }
  spec signed_out = Visit { app, link, visitor: :signed_out }

  require signed_in.is_trail(trail), signed_out.is_back(back)
  require every at in 1..trail.size { signed_out.is_allowed(trail[at]) }

  claim trail == [link.screen] + back

  agrees_so_far(app, link, trail, back, min(trail.size - 1, back.size))
}

// Until some lookup is private, both kinds of visitor get the same parameters, and only a private
// screen has anyone sign in.
pub proof fn public_lookups_ask_nothing(app: Registry, link: Link) {
  spec signed_in = Visit { app, link, visitor: :signed_in }
  spec signed_out = Visit { app, link, visitor: :signed_out }

  require every lookup in app.lookups { not lookup.is_private }

  claim every parameter: Text {
    signed_out.can_get(parameter) == signed_in.can_get(parameter)
  }

  claim signed_out.can_sign_in()
    == (signed_in.has_trail()
      and app.screens.get(link.screen) is some(screen)
      and screen.is_private)

  gets_no_less(signed_in, signed_out)
}
