// What the teams have registered, by name, as plain values.
import json { Json }
import sql { Row }

pub const home: Str = "home"

// Its parents are in order of preference. One of them may since have been removed.
pub data Screen is Row { is_private: Bool, requires: List<Text>, parents: List<Text> }

// Gets one parameter from others, as a shop from an order.
pub data Lookup is Json, Row { name: Text, needs: List<Text>, gives: Text }

pub data Registry { screens: Map<Text, Screen>, lookups: List<Lookup> }

// The screen that a link opens, and the names of the parameters that it carries.
pub data Link is Row { screen: Text, parameters: List<Text> }
