import ./mall { link, screen }

fn published() -> List<Published> {
  [
    Published { id: 1, name: "parcel", team: "orders", link: link("tracking", ["order_id"]) },
    Published { id: 2, name: "receipt", team: "orders", link: link("order", ["order_id"]) },
    // Stranded if signed out.
    Published { id: 3, name: "faq", team: "support", link: link("help") },
  ]
}

fn stranded_by(change: fn(edit Registry)) -> List<Text> {
  var changed = mall.registry()
  change(edit changed)
  strandings(mall.registry(), changed, published())
    .map(each => "{each.link} {each.visitor.name}: {each.before.name} to {each.after.name}")
}

test "a link that's only rerouted, or was stranded already, isn't listed" {
  expect stranded_by(_ => {}).is_empty()
  expect stranded_by(app => app.screens["shop"] = screen(["home"])).is_empty()
}

test "a new requirement far up the trail strands only those with no other way home" {
  expect stranded_by(app => app.screens["mall"] = screen(["home"], ["region"]))
    == ["parcel signed_out: trail to stranded"]
}

test "so does the loss of a lookup" {
  expect stranded_by(app => app.lookups = []) == ["parcel signed_out: trail to stranded"]
}

test "removing a private screen strands those who would have signed in" {
  expect stranded_by(app => app.screens.swap_remove("order"))
    == ["receipt signed_in: trail to stranded", "receipt signed_out: sign_in_first to stranded"]
}

test "making a screen private takes the trail from signed-out visitors" {
  expect stranded_by(app => app.screens["tracking"].is_private = true)
    == ["parcel signed_out: trail to sign_in_first"]
}

test "making a screen public strands signed-out visitors if its parents are private" {
  expect stranded_by(app => app.screens["order"] = screen(["account"]))
    == ["receipt signed_out: sign_in_first to stranded"]
}

test "a circle of parents strands a link" {
  expect stranded_by(app => app.screens["account"].parents = ["help"])
    == ["faq signed_in: trail to stranded"]
}
