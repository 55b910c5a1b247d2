// Finds the trail of screens that the back button follows, from a link's screen to home.
// graph.stet gives everything its number.
part proofs/trails

import ./supply { Parameter, Supply, can_get }

pub type ScreenId = Size  // A position in `Visit.screens`.
pub const home: ScreenId = 0

// Its parents are in order of preference.
pub data Screen { is_private: Bool, requires: List<Parameter>, parents: List<ScreenId> }

// One visitor following one link. The supply says which visitor.
pub data Visit { screens: [Screen], supply: read Supply }

// ## What a trail is

pub spec fn Visit.is_allowed(self, id: ScreenId) -> Bool {
  id < @screens.size
    and (@supply.visitor is :signed_in or not @screens[id].is_private)
    and every parameter in @screens[id].requires {
      can_get(@supply.lookups, @supply.visitor, @supply.given, parameter)
    }
}

// Whether `way` goes from `start` to home, parent by parent, with no screen twice.
pub spec fn Visit.is_way_home(self, start: ScreenId, way: [ScreenId]) -> Bool {
  opaque
  way.size > 0
    and way[0] == start
    and way[way.size - 1] == home
    and every id in way { @is_allowed(id) }
    and every at in 1..way.size {
      way[at - 1] < @screens.size and @screens[way[at - 1]].parents.has(way[at])
    }
    and every at in 0..way.size {
      every earlier in 0..at { way[earlier] != way[at] }
    }
}

pub spec fn avoids(way: [ScreenId], behind: [ScreenId]) -> Bool {
  every id in way { not behind.has(id) }
}

pub spec data Way { screens: List<ScreenId> }

// Whether a trail that has come through `behind` could go on to home by way of this screen.
pub spec fn Visit.is_workable(self, id: ScreenId, behind: [ScreenId]) -> Bool {
  any way: Way {
    @is_way_home(id, way.screens) and avoids(way.screens, behind)
  }
}

// Whether `chosen` is among the parents of the last screen of `behind`, and none before it is
// workable.
pub spec fn Visit.is_first_choice(self, behind: [ScreenId], chosen: ScreenId) -> Bool {
  child = behind.last() else return false
  child < @screens.size and any rank, parent in @screens[child].parents {
    parent == chosen
      and every preferred in @screens[child].parents[..rank] { not @is_workable(preferred, behind) }
  }
}

// Whether `back` goes on from `start` as a trail would, or is home alone if no parent is workable.
pub spec fn Visit.is_back(self, start: ScreenId, back: [ScreenId]) -> Bool {
  start < @screens.size
    and back.size > 0
    and @is_way_home(back[0], back)
    and not back.has(start)
    and if any parent in @screens[start].parents { @is_workable(parent, [start]) } {
      every at, id in back { @is_first_choice([start] + back[..at], id) }
    } else {
      back.size == 1
    }
}

// ## Finding it

pub fn Visit.can_show(self, id: ScreenId) -> Bool {
  claim result == @is_allowed(id)

  screen = @screens[id]
  if screen.is_private and @supply.visitor is :signed_out { return false }
  screen.requires.all(parameter => @supply.has(parameter))
}

// Returns the screens from `start` to home, or none if there's no way there.
pub fn Visit.trail(self, start: ScreenId) -> List<ScreenId>? {
  claim (result is not none) == @is_workable(start, [])
  claim if result is some(found) { @is_way_home(start, found) }
  claim if result is some(found) {
    every at in 1..found.size { @is_first_choice(found[..at], found[at]) }
  }

  // Nobody who's signed out is shown a private screen.
  claim if result is some(found) and @supply.visitor is :signed_out {
    every id in found { id < @screens.size and not @screens[id].is_private }
  }

  var trail = List<ScreenId>(), tried = List.filled(@screens.size, false)
  if @walk_home(start, edit trail, edit tried) { trail } else { none }
}

// Returns where back leads from the sign-in screen, which stands in for `start`: the way home by
// its first workable parent, or else straight there.
pub fn Visit.back_from(self, start: ScreenId) -> List<ScreenId> {
  require @can_show(home)  // The database keeps it public, and free of requirements.
  proved require not @is_allowed(start)
  claim @is_back(start, result)

  var trail: List<ScreenId> = [start], tried = List.filled(@screens.size, false)
  tried[start] = true
  for rank, parent in @screens[start].parents {
    invariant trail == [start] and @are_dead_ends(tried, trail)
    invariant every preferred in @screens[start].parents[..rank] {
      not @is_workable(preferred, trail)
    }

    if @walk_home(parent, edit trail, edit tried) { return trail[1..] }
  }

  [home]
}

// Extends `trail` from `id` to home, or returns false and leaves it as it was.
//
// No screen is tried twice, which keeps this linear. That loses nothing: a screen that was given
// up on can only reach home through one that's still on the trail, which would then be repeated.
fn Visit.walk_home(self, id: ScreenId, edit trail: List<ScreenId>, edit tried: List<Bool>) -> Bool {
  proved require every each in trail { each < tried.size and tried[each] }
  proved require @are_dead_ends(tried, trail)
  claim terminates
  claim tried.size == (old tried).size and every each, was_tried in old tried {
    if was_tried { tried[each] }
  }

  claim tried.count_of(false) <= (old tried).count_of(false)
  claim if not result {
    trail == old trail and @are_dead_ends(tried, trail) and not @is_workable(id, trail)
  }

  claim if result {
    (old trail).is_prefix_of(trail) and @is_way_home(id, trail[(old trail).size..])
  }

  claim if result {
    every each in trail[(old trail).size..] { not (old trail).has(each) }
  }

  claim if result {
    every at in (old trail).size + 1..trail.size { @is_first_choice(trail[..at], trail[at]) }
  }

  decreases tried.count_of(false)

  if tried[id] or not @can_show(id) { return false }

  tried[id] = true
  trail.push(id)
  if id == home { return true }
  for rank, parent in @screens[id].parents {
    invariant trail == old trail + [id] and @are_dead_ends(tried, trail)

    // This is why the parent that's chosen is the first workable one.
    invariant every preferred in @screens[id].parents[..rank] { not @is_workable(preferred, trail) }

    // allow(deep-input): each level has a different screen, and there are at most 1,000.
    if @walk_home(parent, edit trail, edit tried) { return true }
  }

  proof backing_out_opens_nothing(self, tried, old trail, id)
  _ = trail.pop()
  false
}
