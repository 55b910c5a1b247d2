// Which refusal a request gets if several apply, and how that's worded.
import json
import sql
import server/scenarios { Reply }
import ../main { with_rows, with_server }
import ./requests {
  add_lookup, add_screen, add_team, apply, lookup_replacement, propose, propose_for_lookup, publish,
  removal, remove_screen, replacement,
}

with main

// A reply's status, and then whichever of `code` and `field` it has.
fn refusal_in(reply: Reply) -> Text {
  body = json.parse(reply.body.bytes)
  details = ["code", "field"].filter_map(name => body.at(name).opt_text())
  "{reply.status()} {details.join(" ")}".trim()
}

test "a taken name comes before an unknown parent, and a malformed change before a 403 or a 404" {
  with_server(() => {
    (shops, ads) = (add_team("shops"), add_team("ads"))
    for name in ["sale", "gone"] { expect add_screen(shops, name, ["home"]).status() == 201 }
    expect add_lookup(shops, "k", ["sku"], "price").status() == 201
    expect remove_screen(shops, "gone").status() == 204

    (reserved, in_use) = (add_screen(ads, "gone", ["nope"]), add_screen(ads, "sale", ["nope"]))
    expect refusal_in(reserved) == "409 name_taken" and refusal_in(in_use) == "409 name_taken"
    expect reserved.text_at("error") == "another team's screen had that name"
    expect in_use.text_at("error") == "a screen has that name"
    expect refusal_in(add_screen(shops, "gone", ["nope"])) == "422 unknown_parent parents[0]"

    expect refusal_in(propose(ads, "sale", replacement(["nope"]))) == "403"
    circular = lookup_replacement(["price"], "price", false)
    for name in ["k", "nope"] {
      expect refusal_in(propose_for_lookup(ads, name, circular)) == "400 change.gives"
    }
  })
}

test "a closed proposal is refused as that, even to a team that doesn't own it" {
  with_server(() => {
    (shops, ads) = (add_team("shops"), add_team("ads"))
    expect add_screen(shops, "sale", ["home"]).status() == 201
    id = propose(shops, "sale", removal).int_at("id")
    expect shops.post("/proposals/{id}/withdraw", "").status() == 204

    path = "/proposals/{id}"
    for refused in [apply(ads, id), ads.post("{path}/withdraw", ""), ads.get("{path}/impact")] {
      expect refusal_in(refused) == "409 closed"
      expect refused.text_at("error") == "that proposal has been withdrawn"
    }

    expect refusal_in(ads.get("/proposals?status=closed")) == "400 status"
  })
}

test "a proposal is read as a lookup's if `lookup` has a value, and otherwise as a screen's" {
  with_server(() => {
    shops = add_team("shops")
    expect add_screen(shops, "sale", ["home"]).status() == 201
    expect add_lookup(shops, "k", ["sku"], "price").status() == 201
    cases = [
      (`"screen":"sale","lookup":"k"`, "screen"),
      (`"screen":"sale","lookup":null`, "lookup"),
      (`"lookup":"k","screen":null`, "screen"),
    ]
    for (names, field) in cases {
      refused = shops.post("/proposals", "\{{names},\"change\":{removal}}")
      expect refusal_in(refused) == "400 unknown_name {field}"
    }

    neither = shops.post("/proposals", "\{\"change\":{removal}}")
    expect neither.status() == 400 and neither.text_at("error") == "screen: is needed"
  })
}

// With `home`, these leave room for one more link, and no more screens or lookups.
const nearly_full: Sql = """
  insert into screen (name, team_id, is_private, requires, parents)
  select 's' || n, 1, false, array[]::text[], array['home'] from generate_series(1, 999) n;
  insert into lookup (name, team_id, needs, gives)
  select 'k' || n, 1, array['sku'], 'price' from generate_series(1, 1000) n;
  insert into link (name, team_id, screen, parameters)
  select 'l' || n, 1, 'home', array[]::text[] from generate_series(1, 4999) n
  """

test "a full quota comes after a taken name and an unknown parent, and before a stranded link" {
  with_rows(nearly_full, () => {
    (orders, ads) = (add_team("orders"), add_team("ads"))
    expect publish(orders, "old", "home").status() == 201
    expect orders.delete("/links/old").status() == 204
    expect publish(orders, "last", "home").status() == 201

    expect refusal_in(add_screen(ads, "s1", ["home"])) == "409 name_taken"
    expect refusal_in(add_screen(ads, "new", ["nope"])) == "422 unknown_parent parents[0]"
    expect refusal_in(add_screen(ads, "new", ["home"])) == "409 full"
    for is_private in [false, true] {
      expect refusal_in(add_lookup(ads, "k1", ["sku"], "price", is_private)) == "409 name_taken"
      expect refusal_in(add_lookup(ads, "new", ["sku"], "price", is_private)) == "409 full"
    }

    expect refusal_in(publish(ads, "l1", "home")) == "409 name_taken"
    expect refusal_in(publish(ads, "new", "nope")) == "409 full"
    expect refusal_in(publish(ads, "old", "home")) == "409 name_taken"
    expect refusal_in(publish(orders, "old", "home")) == "409 full"
  })
}
