// What the teams have registered, by name, as plain values.
import json { Json }
import sql { Row }

pub const home: Str = "home"

// Its parents are in order of preference. One of them may since have been removed.
pub data Screen is Row { is_private: Bool, requires: List<Text>, parents: List<Text> }

// Gets one parameter from others, as a shop from an order. A private one needs signing in.
pub data Lookup is Row { name: Text, needs: List<Text>, gives: Text, is_private: Bool = false }

// As it's shown in a trail's step.
pub Lookup is Json { skip is_private }

// Its lookups are in the order they were registered, which settles ties between them.
pub data Registry { screens: Map<Text, Screen>, lookups: List<Lookup> }

// The screen that a link opens, and the names of the parameters that it carries.
pub data Link is Row { screen: Text, parameters: List<Text> }

// A change that could strand a link. The same value is previewed and saved.
pub type Edit =
  | replace_screen(name: Text, screen: Screen)
  | remove_screen(name: Text)
  | add_lookup(Lookup)
  | replace_lookup(Lookup)
  | remove_lookup(name: Text)

pub fn Edit.applied_to(self, take changed: Registry) -> Registry {
  match self {
    :replace_screen(name, screen) => changed.screens[name] = screen
    :remove_screen(name) => changed.screens.swap_remove(name)
    :add_lookup(new) => changed.lookups.push(new)
    :replace_lookup(new) => for edit lookup in changed.lookups {
      if lookup.name == new.name { lookup = new }
    }
    :remove_lookup(name) => changed.lookups.retain(lookup => lookup.name != name)
  }

  changed
}
