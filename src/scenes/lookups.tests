// Registering and deleting lookups.
import ../main { with_server }
import ./replies { harm_in, listed_lookups, trail_of }
import ./requests {
  add_lookup, add_team, apply, lookup_replacement, platform, propose, propose_for_lookup, publish,
  removal, replacement, seen_in_impact,
}
import ./set_ups { set_up_delivery, set_up_shop }

with main

// ## Registering

test "a team registers a lookup, which gets one parameter from others" {
  with_server(() => {
    team = add_team("orders")
    expect add_lookup(team, "shop_of_order", ["order_id"], "shop_id").status() == 201
    expect add_lookup(team, "shop_of_order", ["sku"], "shop_id").text_at("code") == "name_taken"
    expect add_lookup(team, "from_nothing", [], "shop_id").status() == 400
    expect add_lookup(team, "from_itself", ["shop_id"], "shop_id").status() == 400
    expect platform().get("/lookups").json_at("items")
      == `[{"name":"shop_of_order","team":"orders","is_private":false,"needs":["order_id"],`
        + `"gives":"shop_id"}]`
  })
}

// A public lookup is only saved if the registry reads back as it was checked, with that one last.
test "a new lookup is read back after the older ones, wherever its name would sort" {
  with_server(() => {
    for name in ["ab", "a_b", "a-c", "a0", "_z", "b", "a"] {
      expect add_lookup(platform(), name, ["sku"], "price").status() == 201
    }
  })
}

const claim_is_stranded: Str = "claim signed_out: sign_in_first to stranded, no_way_home []"

test "a public lookup isn't registered if a visitor who could have signed in would be stranded" {
  with_server(() => {
    (orders, shops) = set_up_delivery()
    expect publish(orders, "claim", "refund", ["order_id"]).status() == 201
    expect trail_of("claim", :signed_out) == "sign_in_first"
    for team in [shops, platform()] {
      refused = add_lookup(team, "shop_by_order", ["order_id"], "shop_id", each(none, false))
      expect refused.status() == 409 and refused.text_at("code") == "would_strand"
      expect harm_in(refused) == [claim_is_stranded]
    }

    expect listed_lookups() == ["shop_of_order orders true"]
    expect add_lookup(shops, "shop_of_order", ["order_id"], "shop_id").text_at("code")
      == "name_taken"
    expect add_lookup(shops, "shop_by_order", ["order_id"], "shop_id", true).status() == 201
    expect trail_of("claim", :signed_out) == "sign_in_first"

    public = lookup_replacement(["order_id"], "shop_id", false)
    id = propose_for_lookup(shops, "shop_by_order", public).int_at("id")
    expect harm_in(shops.get("/proposals/{id}/impact")) == [claim_is_stranded]
    expect apply(platform(), id, seen_in_impact(id)).status() == 204
    expect trail_of("claim", :signed_out) == "stranded"
  })
}

test "a public lookup may be registered for a link that was stranded already" {
  with_server(() => {
    (orders, shops) = set_up_delivery()
    expect publish(orders, "claim", "refund", ["order_id"]).status() == 201
    id = propose(orders, "refund", replacement(["account"], ["sku"])).int_at("id")
    expect apply(platform(), id, seen_in_impact(id)).status() == 204
    expect add_lookup(shops, "sku_of_order", ["order_id"], "sku").status() == 201
    expect trail_of("claim") == "refund account home"
      and trail_of("claim", :signed_out) == "stranded"
  })
}

// ## Deleting

test "a lookup is removed by its own team, once no published link depends on it" {
  with_server(() => {
    (orders, shops) = set_up_shop()
    expect publish(orders, "receipt", "order", ["order_id"]).status() == 201
    expect shops.delete("/lookups/shop_of_order").status() == 403
    refused = orders.delete("/lookups/shop_of_order")
    expect refused.status() == 409 and refused.text_at("stranded.0.link") == "receipt"
    expect platform().delete("/lookups/shop_of_order").status() == 409
    expect trail_of("receipt") == "order shop home"

    expect add_lookup(shops, "seller_of_order", ["order_id"], "shop_id").status() == 201
    expect orders.delete("/lookups/shop_of_order").status() == 204
    expect orders.delete("/lookups/shop_of_order").status() == 404
    expect trail_of("receipt") == "order shop home"
  })
}

test "only a lookup's own open proposal keeps it from being deleted" {
  with_server(() => {
    (orders, _) = set_up_delivery()
    expect add_lookup(orders, "delivery", ["order_id"], "parcel_id").status() == 201
    expect propose(orders, "delivery", removal).status() == 201
    id = propose_for_lookup(orders, "delivery", removal).int_at("id")
    expect platform().delete("/lookups/delivery").text_at("code") == "already_proposed"
    expect orders.post("/proposals/{id}/withdraw", "").status() == 204
    expect orders.delete("/lookups/delivery").status() == 204
  })
}
