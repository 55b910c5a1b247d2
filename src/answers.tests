import ./mall
import ./plain { DrawnLookup, DrawnRegistry, DrawnScreen, Letter, Letters }
import ./registry { Screen }

// Each screen, with its lookups in brackets.
fn shown(steps: [Step]) -> Text {
  steps
    .map(step => "{step.screen}[{step.lookups.map(lookup => copy lookup.name).join(" ")}]")
    .join(" ")
}

fn told(link: Link, visitor: Visitor) -> Text {
  match answer(mall.registry(), link, visitor) {
    :trail(trail) => shown(trail.steps)
    :sign_in_first(sign_in) => "sign in, or {shown(sign_in.back)}"
    :stranded(why) => "{why.reason.name}[{why.missing.join(" ")}]"
  }
}

test "each lookup is run once, just before the first screen that needs it" {
  expect told(mall.link("tracking", ["order_id"]), :signed_in)
    == "tracking[] order[] shop[shop_of_order] mall[mall_of_shop] home[]"
  expect told(mall.link("mall", ["order_id"]), :signed_in)
    == "mall[shop_of_order mall_of_shop] home[]"
  expect told(mall.link("shop", ["shop_id", "mall_id"]), :signed_in) == "shop[] mall[] home[]"
}

test "a signed-out visitor's trail leaves out the private screen" {
  expect told(mall.link("tracking", ["order_id"]), :signed_out)
    == "tracking[] shop[shop_of_order] mall[mall_of_shop] home[]"
}

test "a visitor is only asked to sign in for a private screen that would then open" {
  expect told(mall.link("order", ["order_id"]), :signed_out)
    == "sign in, or shop[shop_of_order] mall[mall_of_shop] home[]"
  expect told(mall.link("order"), each(Visitor.all)) == "missing_parameters[order_id]"
}

test "a stranded visitor is told why" {
  expect told(mall.link("gone"), each(Visitor.all)) == "unknown_screen[]"
  expect told(mall.link("shop", ["mall_id"]), :signed_in) == "missing_parameters[shop_id]"
  expect told(mall.link("help"), :signed_out) == "no_way_home[]"
}

// ## Against the plain version
//
// These check the whole path from names to names. They also show that it doesn't panic, which the
// claims don't.

// Does what an app would with these steps.
fn follow(app: Registry, link: Link, visitor: Visitor, steps: [Step]) {
  chosen = plain.chosen_lookups(app, link, visitor)
  var held = Set.of(link.parameters)
  for step in steps {
    for lookup in step.lookups {
      expect app.lookups.has(lookup) and lookup.needs.all(need => held.has(need))
      expect visitor is :signed_in or not lookup.is_private
      expect held.add(lookup.gives)  // No lookup is run for what's already held.
      expect lookup.name == chosen[lookup.gives]
    }

    expect step.requires == app.screens[step.screen].requires
    expect step.requires.all(parameter => held.has(parameter))
  }
}

test "an app that follows an answer takes the plain trail, and never lacks a parameter" (
  drawn: DrawnRegistry,
  letters: Letters,
) {
  app = drawn.build()
  for link in plain.links_with(letters) {
    for visitor in Visitor.all {
      match answer(app, link, visitor) {
        :stranded(why) => {
          expect plain.outcome(app, link, visitor) == "stranded"
          expect why.reason.name == plain.reason(app, link)
          expect why.missing == plain.missing(app, link)
        }
        :sign_in_first(sign_in) => {
          expect plain.outcome(app, link, visitor) == "sign_in_first"
          expect plain.back(app, link) == sign_in.back.map(step => copy step.screen)
          follow(app, link, visitor, sign_in.back)
        }
        :trail(trail) => {
          expect plain.trail(app, link, visitor) == trail.steps.map(step => copy step.screen)
          follow(app, link, visitor, trail.steps)
        }
      }
    }
  }
}

// With this many lookups, most parameters have several that tie.
test "an answer runs the plain lookups, in whatever order the link has its parameters" (
  lookups: [DrawnLookup; 14],
  letters: Letters,
  is_private: Bool,
) {
  var app = Registry {
    screens: Map.of_pairs<Text, Screen>([("home", mall.screen([]))]),
    lookups: List.filled_by(lookups.size, at => lookups[at].build("lookup{at}")),
  }

  for wanted in Letter.all {
    app.screens["parent"] = mall.screen(["home"], [wanted.name])
    app.screens["own"] = mall.screen(["parent"], [], is_private)
    link = mall.link("own", plain.names_in(letters))
    for visitor in Visitor.all {
      found = answer(app, link, visitor)
      if found is :trail(trail) { follow(app, link, visitor, trail.steps) }
      if found is :sign_in_first(sign_in) { follow(app, link, visitor, sign_in.back) }

      // These are all the orders of up to three.
      for at in 0..link.parameters.size {
        turned = link.parameters[at..] + link.parameters[..at]
        for parameters in [turned, turned.reversed()] {
          expect answer(app, Link { ..link, parameters }, visitor) == found
        }
      }
    }
  }
}

// Ties between chains are settled the same way too.
test "a trail is what it would be if the lookups that its visitor may run were all, and public" (
  drawn: DrawnRegistry,
  letters: Letters,
) {
  app = drawn.build()
  var all_public = copy app
  for edit lookup in all_public.lookups { lookup.is_private = false }
  only_public = plain.without_private_lookups(app)
  for link in plain.links_with(letters) {
    expect trail_sent(app, link, :signed_in) == trail_sent(all_public, link, :signed_in)
    expect trail_sent(app, link, :signed_out) == trail_sent(only_public, link, :signed_out)
  }
}

fn trail_sent(app: Registry, link: Link, visitor: Visitor) -> Text? {
  found = answer(app, link, visitor)
  if found is :trail(_) { json.encode(found) } else { none }
}

// The link's own screen requires nothing, so none of its lookups have to move to a later step.
test "back is the rest of the signed-in trail, step for step, if nothing there is private" (
  drawn: DrawnRegistry,
  letters: Letters,
  own: DrawnScreen,
) {
  var app = drawn.build()
  app.screens["own"] = Screen { ..own.build(), is_private: true, requires: [] }
  link = Link { screen: "own", parameters: plain.names_in(letters) }
  :trail(signed_in) = answer(app, link, :signed_in) else return
  rest = signed_in.steps[1..]
  if rest.any(step => app.screens[step.screen].is_private) { return }
  if rest.any(step => step.lookups.any(lookup => lookup.is_private)) { return }

  expect answer(app, link, :signed_out) == :sign_in_first(SignIn { back: rest })
}
