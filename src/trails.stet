// Finds the trail of screens that the back button follows, from a link's screen to home.
// graph.stet gives everything its number.
import json { Json }
import ./supply { Parameter, Supply }

pub type ScreenId = Size  // A position in `Visit.screens`.
pub const home: ScreenId = 0

// Its parents are in order of preference.
pub data Screen { is_private: Bool, requires: List<Parameter>, parents: List<ScreenId> }

pub type Visitor = signed_in | signed_out
pub Visitor is Json

// One visitor following one link.
pub data Visit { screens: [Screen], supply: read Supply, visitor: Visitor }

fn Visit.can_show(self, id: ScreenId) -> Bool {
  screen = @screens[id]
  if screen.is_private and @visitor is :signed_out { return false }
  screen.requires.all(parameter => @supply.has(parameter))
}

// Returns the screens from `start` to home, or none if there's no way there.
pub fn Visit.trail(self, start: ScreenId) -> List<ScreenId>? {
  var trail = List<ScreenId>(), tried = List.filled(@screens.size, false)
  if @walk_home(start, edit trail, edit tried) { trail } else { none }
}

// Extends `trail` from `id` to home, or returns false and leaves it as it was.
//
// No screen is tried twice, which keeps this linear. That loses nothing: a screen that was given
// up on can only reach home through one that's still on the trail, which would then be repeated.
fn Visit.walk_home(self, id: ScreenId, edit trail: List<ScreenId>, edit tried: List<Bool>) -> Bool {
  if tried[id] or not @can_show(id) { return false }

  tried[id] = true
  trail.push(id)
  if id == home { return true }
  for parent in @screens[id].parents {
    if @walk_home(parent, edit trail, edit tried) { return true }
  }

  _ = trail.pop()
  false
}

// A signed-out visitor is asked to sign in for a private screen, but only if that will do any good.
pub fn Visit.needs_sign_in(self, start: ScreenId) -> Bool {
  if not @screens[start].is_private or @visitor is :signed_in { return false }
  Visit { ..self, visitor: :signed_in }.trail(start) is not none
}
