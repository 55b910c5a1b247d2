// Making, listing, withdrawing and applying proposals. approvals.tests has those that would strand
// a link.
import ../main { with_server }
import ./replies { listed_lookups, screens_in, trail_of }
import ./requests {
  add_lookup, add_screen, add_team, any_harm_to, apply, lookup_replacement, platform, propose,
  propose_for_lookup, publish, removal, remove_screen, replacement,
}
import ./set_ups { set_up_delivery, set_up_shop }

with main

// ## For a screen

test "a screen has one open proposal, which changes nothing and can be withdrawn" {
  with_server(() => {
    (orders, shops) = set_up_shop()
    id = propose(shops, "shop", replacement(["home"], ["mall_id"])).int_at("id")
    again = propose(shops, "shop", removal)
    expect again.text_at("code") == "already_proposed"
    expect again.text_at("error") == "that screen has an open proposal"
    expect orders.get("/proposals/{id}").text_at("change.requires.0") == "mall_id"
    expect platform().get("/proposals").text_at("items.0.team") == "shops"
    expect orders.get("/screens/shop").text_at("requires.0") == "shop_id"

    expect orders.post("/proposals/{id}/withdraw", "").status() == 403
    expect shops.post("/proposals/{id}/withdraw", "").status() == 204
    expect shops.post("/proposals/{id}/withdraw", "").text_at("code") == "closed"
    expect platform().get("/proposals").int_at("items.size") == 0
    expect platform().get("/proposals?status=withdrawn").int_at("items.0.id") == id
    expect propose(platform(), "shop", removal).status() == 201
  })
}

test "a proposal is for a team's own screen, with registered parents, and never for home" {
  with_server(() => {
    (orders, _) = set_up_shop()
    expect propose(orders, "shop", removal).status() == 403
    expect propose(orders, "nowhere", removal).status() == 404
    expect propose(orders, "order", replacement(["typo"])).text_at("field") == "change.parents[0]"
    expect propose(orders, "order", replacement([])).status() == 400
    expect propose(platform(), "home", removal).text_at("code") == "home_is_fixed"
  })
}

test "a team applies its own proposal if that strands nothing" {
  with_server(() => {
    (orders, shops) = set_up_shop()
    expect publish(orders, "parcel", "tracking", ["order_id"]).status() == 201
    id = propose(orders, "tracking", replacement(["shop", "order"], ["order_id"])).int_at("id")
    expect apply(shops, id).status() == 403
    expect apply(orders, id).status() == 204
    expect trail_of("parcel") == "tracking shop home"
    expect orders.get("/proposals/{id}").text_at("status") == "applied"
    expect apply(orders, id).text_at("code") == "closed"
    expect orders.get("/proposals/{id}/impact").text_at("code") == "closed"
  })
}

test "applying a proposal saves each of its fields, and leaves other screens alone" {
  with_server(() => {
    (orders, _) = set_up_shop()
    tracking = orders.get("/screens/tracking").body
    id = propose(orders, "order", replacement(["home", "shop"], ["shop_id", "sku"])).int_at("id")
    expect apply(orders, id).status() == 204
    expect orders.get("/screens/order").body
      == `{"name":"order","team":"orders","is_private":false,"requires":["shop_id","sku"],`
        + `"parents":["home","shop"]}`
    expect orders.get("/screens/tracking").body == tracking
    expect screens_in(orders.get("/trail?screen=order&has=order_id&has=sku&visitor=signed_out"))
      == "order home"
  })
}

test "a proposal isn't applied while a parent that it names has been removed" {
  with_server(() => {
    (shops, orders, ads) = (add_team("shops"), add_team("orders"), add_team("ads"))
    expect add_screen(shops, "shop", ["home"]).status() == 201
    expect add_screen(orders, "order", ["home"]).status() == 201
    id = propose(orders, "order", replacement(["home", "shop"])).int_at("id")
    expect remove_screen(shops, "shop").status() == 204
    expect orders.get("/proposals/{id}/impact").body == `{"stranded":[]}`
    expect apply(ads, id).status() == 403 and apply(orders, id, any_harm_to([1])).status() == 403

    refused = apply(orders, id)
    expect refused.status() == 422 and refused.text_at("code") == "unknown_parent"
    expect refused.text_at("field") == "change.parents[1]"
    expect orders.get("/proposals/{id}").text_at("status") == "open"
    expect orders.get("/screens/order").json_at("parents") == `["home"]`

    expect add_screen(shops, "shop", ["home"]).status() == 201
    expect apply(orders, id).status() == 204
  })
}

// ## For a lookup

test "a proposal for a lookup is listed with the others, and is withdrawn or applied in full" {
  with_server(() => {
    (orders, shops) = set_up_delivery()
    change = lookup_replacement(["sku", "order_id"], "coupon", false)
    expect propose(shops, "offer", replacement(["home"])).int_at("id") == 1
    expect propose_for_lookup(orders, "shop_of_order", change).int_at("id") == 2
    expect shops.get("/proposals").json_at("items")
      == `[{"id":1,"screen":"offer","team":"shops","status":"open","change":`
        + `{"action":"replace","is_private":false,"requires":[],"parents":["home"]}},`
        + `{"id":2,"lookup":"shop_of_order","team":"orders","status":"open","change":`
        + "{change}}]"

    expect shops.post("/proposals/2/withdraw", "").status() == 403
    expect apply(shops, 2).status() == 403
    expect orders.post("/proposals/2/withdraw", "").status() == 204
    id = propose_for_lookup(orders, "shop_of_order", change).int_at("id")
    expect apply(orders, id).status() == 204
    expect shops.get("/lookups").json_at("items")
      == `[{"name":"shop_of_order","team":"orders","is_private":false,"needs":["sku","order_id"],`
        + `"gives":"coupon"}]`
  })
}

test "a proposal for a lookup has no bearing on a screen with the same name" {
  with_server(() => {
    (orders, shops) = set_up_delivery()
    expect remove_screen(shops, "offer").status() == 204
    expect add_lookup(orders, "offer", ["order_id"], "coupon").status() == 201
    expect apply(orders, propose_for_lookup(orders, "offer", removal).int_at("id")).status() == 204
    refused = add_screen(orders, "offer", ["home"])
    expect refused.status() == 409 and refused.text_at("code") == "name_taken"
    expect add_screen(shops, "offer", ["home"]).status() == 201

    expect add_lookup(orders, "delivery", ["order_id"], "parcel_id").status() == 201
    first = propose_for_lookup(orders, "delivery", removal)
    second = propose(orders, "delivery", removal)
    expect first.status() == 201 and second.status() == 201
    expect apply(orders, first.int_at("id")).status() == 204
    expect listed_lookups() == ["shop_of_order orders true"]
    expect orders.get("/screens/delivery").status() == 200
    expect orders.get("/proposals/{second.int_at("id")}").text_at("status") == "open"

    expect add_lookup(orders, "home", ["order_id"], "parcel_id").status() == 201
    expect apply(orders, propose_for_lookup(orders, "home", removal).int_at("id")).status() == 204
  })
}

test "a proposal names a screen or a lookup, and has just the fields of that kind" {
  with_server(() => {
    (orders, _) = set_up_delivery()
    both = `{"screen":"delivery","lookup":"shop_of_order","change":{"action":"remove"}}`
    for body in [both, `{"change":{"action":"remove"}}`, `{"lookup":"shop_of_order"}`, `[]`, `{`] {
      expect orders.post("/proposals", body).status() == 400
    }

    changes: List<Text> = [
      `{"action":"replace","needs":["order_id"],"gives":"shop_id"}`,
      `{"action":"replace","is_private":true,"gives":"shop_id"}`,
      `{"action":"replace","is_private":true,"needs":["order_id"]}`,
      `{"action":"replace","is_private":true,"needs":["a"],"gives":"b","parents":["home"]}`,
      `{"action":"remove","requires":[]}`,
      replacement(["home"]),
      lookup_replacement(["shop_id"], "shop_id", true),
      lookup_replacement([], "shop_id", true),
      lookup_replacement(["a", "a"], "shop_id", true),
      lookup_replacement(["a", "b", "c", "d", "e", "f"], "shop_id", true),
      lookup_replacement(["a"], "Shop", true),
    ]
    for change in changes {
      expect propose_for_lookup(orders, "shop_of_order", change).status() == 400
    }

    expect propose(orders, "delivery", lookup_replacement(["a"], "b", true)).status() == 400
    for name in ["nope", "delivery"] {
      expect propose_for_lookup(orders, name, removal).status() == 404
    }

    expect propose(orders, "shop_of_order", removal).status() == 404
    expect orders.get("/proposals").int_at("items.size") == 0
  })
}
