// These check the whole path from names to names against the plain version. They also show that it
// doesn't panic, which the claims don't.
import json
import ./answers
import ./impact { Published }
import ./mall
import ./plain { DrawnLookup, DrawnScreen, Letter, Letters, Place }
import ./registry { Screen }

data Drawn { screens: [DrawnScreen?; 4], lookups: List<DrawnLookup> }

// Home comes last, as it may from the database.
fn Drawn.build(self) -> Registry {
  var screens = Map<Text, Screen>()
  for at, drawn in @screens {
    if drawn is some(screen) { screens[Place.all[at].name] = screen.build() }
  }

  screens["home"] = Screen { is_private: false, requires: [], parents: [] }
  lookups = List.filled_by(min(@lookups.size, 6), at => @lookups[at].build("lookup{at}"))
  Registry { screens, lookups }
}

// A link to each screen with each first part of `letters`, and with every letter.
fn links_with(letters: Letters) -> List<Link> {
  drawn = plain.names_in(letters)
  var choices = List.filled_by(drawn.size + 1, count => copy drawn[..count])
  choices.push(Letter.all.map(letter => "{letter.name}"))
  choices.flat_map(names => {
    Place.all.map(place => Link { screen: place.name, parameters: ["unused"] + names })
  })
}

// Does what an app would with these steps.
fn follow(app: Registry, link: Link, visitor: Visitor, steps: [answers.Step]) {
  chosen = plain.chosen_lookups(app, link, visitor)
  var held = Set.of(link.parameters)
  for step in steps {
    for lookup in step.lookups {
      expect app.lookups.has(lookup) and lookup.needs.all(need => held.has(need))
      expect visitor is :signed_in or not lookup.is_private
      expect held.add(lookup.gives)  // No lookup is run for what's already held.
      expect lookup.name == chosen[lookup.gives]
    }

    expect step.requires == app.screens[step.screen].requires
    expect step.requires.all(parameter => held.has(parameter))
  }
}

test "an app that follows an answer takes the plain trail, and never lacks a parameter" (
  drawn: Drawn,
  letters: Letters,
) {
  app = drawn.build()
  for link in links_with(letters) {
    for visitor in Visitor.all {
      match answers.answer(app, link, visitor) {
        :stranded(why) => {
          expect plain.outcome(app, link, visitor) == "stranded"
          expect why.reason.name == plain.reason(app, link)
          expect why.missing == plain.missing(app, link)
        }
        :sign_in_first(sign_in) => {
          expect plain.outcome(app, link, visitor) == "sign_in_first"
          expect plain.back(app, link) == sign_in.back.map(step => copy step.screen)
          follow(app, link, visitor, sign_in.back)
        }
        :trail(trail) => {
          expect plain.trail(app, link, visitor) == trail.steps.map(step => copy step.screen)
          follow(app, link, visitor, trail.steps)
        }
      }
    }
  }
}

// With this many lookups, most parameters have several that tie.
test "an answer runs the plain lookups, in whatever order the link has its parameters" (
  lookups: [DrawnLookup; 14],
  letters: Letters,
  is_private: Bool,
) {
  var app = Registry {
    screens: Map.of_pairs<Text, Screen>([("home", mall.screen([]))]),
    lookups: List.filled_by(lookups.size, at => lookups[at].build("lookup{at}")),
  }

  for wanted in Letter.all {
    app.screens["parent"] = mall.screen(["home"], [wanted.name])
    app.screens["own"] = mall.screen(["parent"], [], is_private)
    link = mall.link("own", plain.names_in(letters))
    for visitor in Visitor.all {
      answer = answers.answer(app, link, visitor)
      if answer is :trail(trail) { follow(app, link, visitor, trail.steps) }
      if answer is :sign_in_first(sign_in) { follow(app, link, visitor, sign_in.back) }

      // These are all the orders of up to three.
      for at in 0..link.parameters.size {
        turned = link.parameters[at..] + link.parameters[..at]
        for parameters in [turned, turned.reversed()] {
          expect answers.answer(app, Link { ..link, parameters }, visitor) == answer
        }
      }
    }
  }
}

// Ties between chains are settled the same way too.
test "a trail is what it would be if the lookups that its visitor may run were all, and public" (
  drawn: Drawn,
  letters: Letters,
) {
  app = drawn.build()
  var all_public = copy app
  for edit lookup in all_public.lookups { lookup.is_private = false }
  only_public = plain.without_private_lookups(app)
  for link in links_with(letters) {
    expect trail_sent(app, link, :signed_in) == trail_sent(all_public, link, :signed_in)
    expect trail_sent(app, link, :signed_out) == trail_sent(only_public, link, :signed_out)
  }
}

fn trail_sent(app: Registry, link: Link, visitor: Visitor) -> Text? {
  answer = answers.answer(app, link, visitor)
  if answer is :trail(_) { json.encode(answer) } else { none }
}

// The link's own screen requires nothing, so none of its lookups have to move to a later step.
test "back is the rest of the signed-in trail, step for step, if nothing there is private" (
  drawn: Drawn,
  letters: Letters,
  own: DrawnScreen,
) {
  var app = drawn.build()
  app.screens["own"] = Screen { ..own.build(), is_private: true, requires: [] }
  link = Link { screen: "own", parameters: plain.names_in(letters) }
  :trail(signed_in) = answers.answer(app, link, :signed_in) else return
  rest = signed_in.steps[1..]
  if rest.any(step => app.screens[step.screen].is_private) { return }
  if rest.any(step => step.lookups.any(lookup => lookup.is_private)) { return }

  expect answers.answer(app, link, :signed_out) == :sign_in_first(answers.SignIn { back: rest })
}

test "a report lists just the visitors who'd be worse off" (
  before: Drawn,
  after: Drawn,
  letters: Letters,
) {
  (current, changed) = (before.build(), after.build())
  drawn = links_with(letters)
  links = List.filled_by(drawn.size, at => Published {
    id: at,
    name: "link{at}",
    team: "team{at}",
    link: drawn[at],
  })

  var expected = List<Text>()
  for published in links {
    link = published.link
    for visitor in Visitor.all {
      if not plain.is_worse_off(current, changed, link, visitor) { continue }

      (was, now) = (plain.outcome(current, link, visitor), plain.outcome(changed, link, visitor))
      var row = "{published.name} {published.id} {published.team} {visitor.name} {was} {now}"
      if now == "stranded" {
        row += " {plain.reason(changed, link)} {plain.missing(changed, link)}"
      }

      expected.push(row)
    }
  }

  rows = impact.strandings(current, changed, links).map(each => {
    why = each.why.map(why => " {why.reason.name} {why.missing}") else ""
    "{each.link} {each.link_id} {each.team} {each.visitor.name} "
      + "{each.before.name} {each.after.name}{why}"
  })

  expect rows == expected
}
