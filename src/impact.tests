import ./mall { screen }
import ./plain { DrawnRegistry, Letters }

fn mall_links() -> List<Published> {
  [
    Published { id: 1, name: "parcel", team: "orders", link: mall.link("tracking", ["order_id"]) },
    Published { id: 2, name: "receipt", team: "orders", link: mall.link("order", ["order_id"]) },
    // Stranded if signed out.
    Published { id: 3, name: "faq", team: "support", link: mall.link("help") },
  ]
}

fn stranded_by(change: fn(edit Registry)) -> List<Text> {
  var changed = mall.registry()
  change(edit changed)
  strandings(mall.registry(), changed, mall_links())
    .map(each => "{each.link} {each.visitor.name}: {each.before.name} to {each.after.name}")
}

test "a link that's only rerouted, or was stranded already, isn't listed" {
  expect stranded_by(_ => {}).is_empty()
  expect stranded_by(app => app.screens["shop"] = screen(["home"])).is_empty()
}

test "a new requirement far up the trail strands only those with no other way home" {
  expect stranded_by(app => app.screens["mall"] = screen(["home"], ["region"]))
    == ["parcel signed_out: trail to stranded"]
}

test "so does the loss of a lookup" {
  expect stranded_by(app => app.lookups = []) == ["parcel signed_out: trail to stranded"]
}

test "removing a private screen strands those who would have signed in" {
  expect stranded_by(app => app.screens.swap_remove("order"))
    == ["receipt signed_in: trail to stranded", "receipt signed_out: sign_in_first to stranded"]
}

test "making a screen private takes the trail from signed-out visitors" {
  expect stranded_by(app => app.screens["tracking"].is_private = true)
    == ["parcel signed_out: trail to sign_in_first"]
}

test "making a screen public strands signed-out visitors if its parents are private" {
  expect stranded_by(app => app.screens["order"] = screen(["account"]))
    == ["receipt signed_out: sign_in_first to stranded"]
}

test "a circle of parents strands a link" {
  expect stranded_by(app => app.screens["account"].parents = ["help"])
    == ["faq signed_in: trail to stranded"]
}

// ## Against the plain version

test "a report lists just the visitors who'd be worse off" (
  before: DrawnRegistry,
  after: DrawnRegistry,
  letters: Letters,
) {
  (current, changed) = (before.build(), after.build())
  drawn = plain.links_with(letters)
  links = List.filled_by(drawn.size, at => Published {
    id: at,
    name: "link{at}",
    team: "team{at}",
    link: drawn[at],
  })

  var expected = List<Text>()
  for published in links {
    link = published.link
    for visitor in Visitor.all {
      if not plain.is_worse_off(current, changed, link, visitor) { continue }

      (was, now) = (plain.outcome(current, link, visitor), plain.outcome(changed, link, visitor))
      var row = "{published.name} {published.id} {published.team} {visitor.name} {was} {now}"
      if now == "stranded" {
        row += " {plain.reason(changed, link)} {plain.missing(changed, link)}"
      }

      expected.push(row)
    }
  }

  rows = strandings(current, changed, links).map(each => {
    why = each.why.map(why => " {why.reason.name} {why.missing}") else ""
    "{each.link} {each.link_id} {each.team} {each.visitor.name} "
      + "{each.before.name} {each.after.name}{why}"
  })

  expect rows == expected
}
