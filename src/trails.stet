// Finds the trail of screens that the back button follows, from a link's screen to home.
import json { Json }
import sql { Row }
import ./supply { Supply }

pub const home: Str = "home"

// Its parents are in order of preference.
pub data Screen is Json, Row { is_private: Bool, requires: List<Text>, parents: List<Text> }

pub type Visitor = signed_in | signed_out
pub Visitor is Json

// One visitor following one link.
pub data Visit { screens: read Map<Text, Screen>, supply: read Supply, visitor: Visitor }

fn Visit.can_show(self, name: Str) -> Bool {
  screen = @screens.get(name) else return false
  if screen.is_private and @visitor is :signed_out { return false }
  screen.requires.all(parameter => @supply.has(parameter))
}

// Returns the screens from `start` to home, or none if there's no way there.
pub fn Visit.trail(self, start: Str) -> List<Text>? {
  var trail = List<Text>(), tried = Set<Text>()
  if @walk_home(start, edit trail, edit tried) { trail } else { none }
}

// Extends `trail` from `name` to home, or returns false and leaves it as it was.
//
// No screen is tried twice, which keeps this linear. That loses nothing: a screen that was given
// up on can only reach home through one that's still on the trail, which would then be repeated.
fn Visit.walk_home(self, name: Str, edit trail: List<Text>, edit tried: Set<Text>) -> Bool {
  if not tried.add(name) or not @can_show(name) { return false }

  trail.push(name)
  if name == home { return true }
  for parent in @screens[name].parents {
    if @walk_home(parent, edit trail, edit tried) { return true }
  }

  _ = trail.pop()
  false
}

// A signed-out visitor is asked to sign in for a private screen, but only if that will do any good.
pub fn Visit.needs_sign_in(self, start: Str) -> Bool {
  screen = @screens.get(start) else return false
  if not screen.is_private or @visitor is :signed_in { return false }
  Visit { ..self, visitor: :signed_in }.trail(start) is not none
}
