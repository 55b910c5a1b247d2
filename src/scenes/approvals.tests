// Proposals that would strand published links: their impacts, and the platform team's approvals.
import json
import server/scenarios { TestClient }
import ../main { with_server }
import ./replies { harm_in, listed_lookups, rows_in, trail_of, unknown_screen }
import ./requests {
  Approval, add_lookup, add_screen, add_team, any_harm_to, apply, ask_for_link, lookup_replacement,
  platform, propose, propose_for_lookup, publish, removal, replacement, seen_in_impact,
}
import ./set_ups { set_up_delivery, set_up_shop }

with main

// ## Changing a screen

test "the platform team sees which links a proposal would strand, as things now are" {
  with_server(() => {
    (orders, shops) = set_up_shop()
    expect publish(shops, "sale", "shop", ["shop_id"]).status() == 201
    expect publish(shops, "mall-sale", "shop", ["shop_id", "mall_id"]).status() == 201
    id = propose(shops, "shop", replacement(["home"], ["shop_id", "mall_id"])).int_at("id")

    impact = platform().get("/proposals/{id}/impact")
    expect impact.int_at("stranded.size") == 2
    expect impact.json_at("stranded.1")
      == `{"link":"sale","link_id":1,"team":"shops","visitor":"signed_out","before":"trail",`
        + `"after":"stranded","why":{"reason":"missing_parameters","missing":["mall_id"]}}`
    expect trail_of("sale") == "shop home"

    expect publish(orders, "parcel", "tracking", ["order_id"]).status() == 201
    expect platform().get("/proposals/{id}/impact").text_at("stranded.0.link") == "parcel"
    expect add_lookup(shops, "mall_of_shop", ["shop_id"], "mall_id").status() == 201
    expect platform().get("/proposals/{id}/impact").body == `{"stranded":[]}`
  })
}

test "a screen that's made private leaves signed-out trails, as its impact said it would" {
  with_server(() => {
    (orders, shops) = set_up_shop()
    expect publish(shops, "sale", "shop", ["shop_id"]).status() == 201
    expect publish(orders, "parcel", "tracking", ["order_id"]).status() == 201
    id = propose(shops, "shop", replacement(["home"], ["shop_id"], is_private: true)).int_at("id")

    stranded = platform().get("/proposals/{id}/impact").json_at("stranded")
    expect stranded
      == `[{"link":"parcel","link_id":2,"team":"orders","visitor":"signed_out","before":"trail",`
        + `"after":"stranded","why":{"reason":"no_way_home","missing":[]}},`
        + `{"link":"sale","link_id":1,"team":"shops","visitor":"signed_out","before":"trail",`
        + `"after":"sign_in_first"}]`
    expect apply(shops, id).json_at("stranded") == stranded
    expect trail_of("parcel", :signed_out) == "tracking shop home"

    expect apply(platform(), id, seen_in_impact(id)).status() == 204
    expect trail_of("parcel", :signed_out) == "stranded"
    expect trail_of("sale", :signed_out) == "sign_in_first"
    expect trail_of("parcel") == "tracking order shop home"
  })
}

test "a link is only stranded if the platform team approves it" {
  with_server(() => {
    (orders, shops) = set_up_shop()
    sale = publish(shops, "sale", "shop", ["shop_id"]).int_at("id")
    id = propose(shops, "shop", removal).int_at("id")
    expect apply(shops, id).json_at("stranded")
      == platform().get("/proposals/{id}/impact").json_at("stranded")
    expect apply(shops, id, any_harm_to([sale])).status() == 403

    // This one is published after the platform team has looked.
    parcel = publish(orders, "parcel", "tracking", ["order_id"]).int_at("id")
    refused = apply(platform(), id, any_harm_to([sale]))
    expect refused.status() == 409 and refused.text_at("stranded.0.link") == "parcel"
    expect trail_of("sale") == "shop home"

    expect apply(platform(), id, any_harm_to([sale, parcel])).status() == 204
    expect trail_of("sale") == "stranded" and trail_of("parcel") == "stranded"
    expect shops.get("/screens/shop").status() == 404

    expect add_screen(shops, "shop", ["home"]).status() == 201
    expect trail_of("parcel") == "tracking order shop home"
  })
}

// ## Changing a lookup

test "a lookup is only made private if the platform team approves each link that it strands" {
  with_server(() => {
    (orders, _) = set_up_delivery(is_private: false)
    expect publish(orders, "parcel", "delivery", ["order_id"]).status() == 201
    print = publish(orders, "print", "label", ["order_id"]).int_at("id")
    reorder = publish(orders, "reorder", "shop", ["order_id"]).int_at("id")
    private = lookup_replacement(["order_id"], "shop_id", true)
    id = propose_for_lookup(orders, "shop_of_order", private).int_at("id")
    rows: List<Text> = [
      "print signed_out: trail to stranded, no_way_home []",
      "reorder signed_out: trail to sign_in_first",
    ]
    expect harm_in(orders.get("/proposals/{id}/impact")) == rows

    refused = apply(orders, id)
    expect refused.status() == 409 and refused.text_at("code") == "would_strand"
    expect apply(orders, id, any_harm_to([print, reorder])).status() == 403
    half = apply(platform(), id, any_harm_to([print]))
    expect half.status() == 409 and harm_in(half) == rows[1..]
    expect listed_lookups() == ["shop_of_order orders false"]

    expect apply(platform(), id, any_harm_to([print, reorder])).status() == 204
    expect listed_lookups() == ["shop_of_order orders true"]
    expect trail_of("parcel", :signed_out) == "delivery home"
  })
}

test "the platform team can approve removing a lookup that links depend on, which frees its name" {
  with_server(() => {
    (orders, shops) = set_up_delivery()
    reorder = publish(orders, "reorder", "shop", ["order_id"]).int_at("id")
    expect propose_for_lookup(shops, "shop_of_order", removal).status() == 403
    proposed = propose_for_lookup(platform(), "shop_of_order", removal)
    expect proposed.status() == 201 and proposed.body == `{"id":1}`
    expect shops.get("/proposals/1").body
      == `{"id":1,"lookup":"shop_of_order","team":"orders","status":"open",`
        + `"change":{"action":"remove"}}`
    again = propose_for_lookup(orders, "shop_of_order", removal)
    expect again.status() == 409 and again.text_at("code") == "already_proposed"
    expect again.text_at("error") == "that lookup has an open proposal"
    expect shops.delete("/lookups/shop_of_order").status() == 403
    deleted = orders.delete("/lookups/shop_of_order")
    expect deleted.status() == 409 and deleted.text_at("code") == "already_proposed"

    expect harm_in(shops.get("/proposals/1/impact")) == [
      "reorder signed_in: trail to stranded, missing_parameters [shop_id]",
      "reorder signed_out: sign_in_first to stranded, missing_parameters [shop_id]",
    ]
    expect apply(platform(), 1, any_harm_to([reorder])).status() == 204
    expect add_lookup(shops, "shop_of_order", ["order_id"], "shop_id").status() == 201
    expect listed_lookups() == ["shop_of_order shops false"]
  })
}

// ## What an approval covers

test "approving a link doesn't approve the next one to have its name" {
  with_server(() => {
    (shops, ops) = (add_team("shops"), add_team("ops", "platform"))
    expect add_screen(shops, "sale", ["home"]).status() == 201
    first = publish(shops, "promo", "sale").int_at("id")
    id = propose(shops, "sale", removal).int_at("id")
    expect rows_in(platform().get("/proposals/{id}/impact"))
        .map(row => "{row.link} {row.link_id} {row.team}")
      == ["promo {first} shops"; 2]
    seen = seen_in_impact(id)

    expect shops.delete("/links/promo").status() == 204
    publisher = [ops, shops][each(0, 1)]
    second = publish(publisher, "promo", "sale").int_at("id")
    expect second != first

    refused = apply(platform(), id, seen)
    expect refused.status() == 409 and refused.text_at("code") == "would_strand"
    expect rows_in(refused).map(row => "{row.link} {row.link_id} {row.team}")
      == ["promo {second} {publisher.name}"; 2]
    expect trail_of("promo") == "sale home"

    // A link's name may be all digits, and is still not an id.
    for name in ["promo", "{second}"] {
      by_name = json.object().put("strand", [copy name]).finish()
      expect platform().post("/proposals/{id}/apply", by_name).status() == 400
    }

    expect apply(platform(), id, any_harm_to([first, second, 0, -1])).status() == 204
    expect ask_for_link("promo", :signed_in).body == unknown_screen
  })
}

// Returns the shops and orders teams, and the id of a proposal that would have signed-out visitors
// sign in for `promo`, whose id is 1.
fn set_up_private_sale() -> (TestClient, TestClient, Int) {
  (shops, orders) = (add_team("shops"), add_team("orders"))
  expect add_screen(shops, "sale", ["home"]).status() == 201
  expect publish(shops, "promo", "sale").int_at("id") == 1
  expect add_screen(orders, "hub", ["home"]).status() == 201
  id = propose(shops, "sale", replacement(["hub"], is_private: true)).int_at("id")
  expect harm_in(shops.get("/proposals/{id}/impact"))
    == ["promo signed_out: trail to sign_in_first"]
  (shops, orders, id)
}

test "an approval doesn't cover harm that has grown since the impact was read" {
  with_server(() => {
    (shops, orders, id) = set_up_private_sale()
    seen = seen_in_impact(id)
    between = propose(orders, "hub", replacement(["home"], ["region"])).int_at("id")
    expect apply(orders, between).status() == 204

    rows: List<Text> = [
      "promo signed_in: trail to stranded, no_way_home []",
      "promo signed_out: trail to stranded, no_way_home []",
    ]
    refused = apply(platform(), id, seen)
    expect refused.status() == 409 and refused.text_at("code") == "would_strand"
    expect harm_in(refused) == rows
    expect shops.get("/proposals/{id}").text_at("status") == "open"
    expect trail_of("promo") == "sale home"

    half = apply(platform(), id, [Approval { link_id: 1, visitor: :signed_out, after: "stranded" }])
    expect half.status() == 409 and harm_in(half) == rows[..1]
    expect apply(platform(), id, any_harm_to([1])).status() == 204
  })
}

test "approving a dead end covers having to sign in, but only for the same visitor" {
  with_server(() => {
    (shops, _, id) = set_up_private_sale()
    signed_in = Approval { link_id: 1, visitor: :signed_in, after: "stranded" }
    signed_out = Approval { ..signed_in, visitor: :signed_out }
    expect apply(shops, id, seen_in_impact(id)).status() == 403
    expect apply(shops, id, [signed_in]).status() == 403

    refused = apply(platform(), id, [signed_in])
    expect refused.status() == 409
    expect harm_in(refused) == ["promo signed_out: trail to sign_in_first"]
    expect apply(platform(), id, [signed_in, signed_out, signed_out]).status() == 204
    expect trail_of("promo") == "sale hub home"
    expect trail_of("promo", :signed_out) == "sign_in_first"
  })
}

test "an entry of `strand` is exactly a row's `link_id`, `visitor` and `after`" {
  with_server(() => {
    (_, _, id) = set_up_private_sale()
    entries = [
      `1`,
      `null`,
      `[1,"signed_out","stranded"]`,
      `{"link_id":1,"visitor":"signed_out"}`,
      `{"link_id":1,"after":"stranded"}`,
      `{"visitor":"signed_out","after":"stranded"}`,
      `{"link_id":"1","visitor":"signed_out","after":"stranded"}`,
      `{"link_id":1,"visitor":"anyone","after":"stranded"}`,
      `{"link_id":1,"visitor":"signed_out","after":"trail"}`,
      `{"link_id":1,"visitor":"signed_out","after":{"stranded":[]}}`,
      `{"link_id":1,"visitor":"signed_out","after":"stranded","link":"promo"}`,
      `{"link_id":1,"visitor":"signed_out","after":"sign_in_first","after":"stranded"}`,
    ]
    for entry in entries {
      expect platform().post("/proposals/{id}/apply", "\{\"strand\":[{entry}]}").status() == 400
    }

    expect apply(platform(), id, seen_in_impact(id)).status() == 204
  })
}
