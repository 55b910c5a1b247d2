// What an app is told about a link. back.tests has where back leads from the sign-in screen.
import server/scenarios { anonymous }
import ../main { with_server }
import ../visitors { Visitor }
import ./replies {
  answer_in, back_in, back_to_shop, listed_lookups, screens_in, steps_of, trail_of,
}
import ./requests {
  add_lookup, add_screen, add_team, apply, ask, lookup_replacement, platform, propose_for_lookup,
  publish, seen_in_impact,
}
import ./set_ups { set_up_delivery, set_up_shop }

with main

test "an app gets the trail for each kind of visitor" {
  with_server(() => {
    _ = set_up_shop()
    app = add_team("ios", "app")
    tracking = "/trail?screen=tracking&has=order_id&has=campaign"
    expect screens_in(app.get("{tracking}&visitor=signed_in")) == "tracking order shop home"

    signed_out = app.get("{tracking}&visitor=signed_out")
    expect screens_in(signed_out) == "tracking shop home"
    expect signed_out.json_at("steps.1.lookups")
      == `[{"name":"shop_of_order","needs":["order_id"],"gives":"shop_id"}]`

    expect app.get(tracking).status() == 400
    expect anonymous().get("{tracking}&visitor=signed_out").status() == 401
  })
}

test "an app is told why a link has no trail" {
  with_server(() => {
    _ = set_up_shop()
    app = add_team("ios", "app")
    expect app.get("/trail?screen=order&has=order_id&visitor=signed_out").body == back_to_shop
    expect app.get("/trail?screen=order&visitor=signed_in").body
      == `{"outcome":"stranded","reason":"missing_parameters","missing":["order_id"]}`
  })
}

test "a step's lookups, and what's missing, follow the order of `requires` and of `needs`" {
  with_server(() => {
    shops = add_team("shops")
    expect add_screen(shops, "quote", ["home"], ["price", "coupon"]).status() == 201
    expect add_lookup(shops, "coupon_of_user", ["user_id"], "coupon").status() == 201
    expect add_lookup(shops, "region_of_user", ["user_id"], "region").status() == 201
    expect add_lookup(shops, "sku_of_order", ["order_id"], "sku").status() == 201
    expect add_lookup(shops, "price_of_sku", ["sku", "region"], "price").status() == 201
    for visitor in Visitor.all {
      expect answer_in(ask("quote", ["user_id", "order_id"], visitor))
        == "quote[sku_of_order region_of_user price_of_sku coupon_of_user] home[]"
      expect answer_in(ask("quote", [], visitor)) == `missing_parameters ["price","coupon"]`
      expect answer_in(ask("quote", ["user_id"], visitor)) == `missing_parameters ["price"]`
    }
  })
}

// ## What a link carries

test "an app may pass on up to 100 parameters, whatever they're called" {
  with_server(() => {
    shops = add_team("shops")
    expect add_screen(shops, "product", ["home"], ["product_id"]).status() == 201
    for visitor in Visitor.all {
      mixed = ask("product", ["utm.source", "product_id", "", "product_id", "tags%5B%5D"], visitor)
      expect mixed.status() == 200 and screens_in(mixed) == "product home"

      hundred = List.filled_by(99, at => "x{at + 1}") + ["product_id"]
      expect screens_in(ask("product", hundred, visitor)) == "product home"
      for one_more in ["x100", "product_id", "utm.source", ""] {
        expect ask("product", hundred + [copy one_more], visitor).status() == 400
      }

      for misspelled in ["Product_id", "+product_id", "product_id%00", "product_id%FF"] {
        expect ask("product", [copy misspelled], visitor).body
          == `{"outcome":"stranded","reason":"missing_parameters","missing":["product_id"]}`
      }

      for malformed in ["%", "%4", "%zz"] {
        expect ask("product", ["product_id", copy malformed], visitor).status() == 400
      }
    }
  })
}

// No route takes over 32 KB of address and headers, and a test's headers take a little of that.
const longest_target = 32_500

// A parameter's name in a real link is any bytes, which needn't be text.
type Carried = List<List<u8>> where it.size <= 49

test "a parameter that no screen or lookup uses never changes a trail" (carried: Carried) {
  set_time_limit(5m)
  with_server(() => {
    _ = set_up_shop()
    unused = carried
      .map(bytes => bytes.percent_encode())
      .filter(name => name != "order_id" and name != "shop_id")
      .map(name => "&has={name}")
      .join("")
    for used in ["", "&has=order_id", "&has=shop_id"] {
      for visitor in Visitor.all {
        asked = "/trail?screen=tracking&visitor={visitor.name}"
        target = "{asked}{unused}{used}{unused}{used}"
        reply = platform().get(target)
        if reply.status() is 414 | 431 {
          expect target.size > longest_target
        } else {
          expect reply.status() == 200 and reply.body == platform().get("{asked}{used}").body
        }
      }
    }
  })
}

test "an unused parameter may be as long as fits in a request" {
  with_server(() => {
    asked = "/trail?screen=home&visitor=signed_out&has="
    expect screens_in(platform().get(asked.pad_end(longest_target, 'a'))) == "home"
    expect platform().get(asked.pad_end(32_740, 'a')).status() == 431  // With its headers.
    expect platform().get(asked.pad_end(32_768, 'a')).status() == 414
  })
}

// ## Private lookups

test "only a signed-in trail runs a private lookup, which is shown like any other" {
  with_server(() => {
    _ = set_up_delivery()
    expect answer_in(ask("delivery", ["order_id"], :signed_in))
      == "delivery[] shop[shop_of_order] home[]"
    expect answer_in(ask("delivery", ["order_id"], :signed_out)) == "delivery[] home[]"
    expect answer_in(ask("delivery", ["order_id", "shop_id"], :signed_out))
      == "delivery[] shop[] home[]"
    signed_in = ask("delivery", ["order_id"], :signed_in)
    expect signed_in.json_at("steps.1.lookups")
      == `[{"name":"shop_of_order","needs":["order_id"],"gives":"shop_id"}]`
  })
}

test "a signed-out trail takes a deeper chain if that one is public" {
  with_server(() => {
    (orders, _) = set_up_delivery()
    expect add_lookup(orders, "parcel_of_order", ["order_id"], "parcel_id").status() == 201
    expect add_lookup(orders, "shop_of_parcel", ["parcel_id"], "shop_id").status() == 201
    expect listed_lookups() == [
      "parcel_of_order orders false",
      "shop_of_order orders true",
      "shop_of_parcel orders false",
    ]
    expect answer_in(ask("delivery", ["order_id"], :signed_in))
      == "delivery[] shop[shop_of_order] home[]"
    expect answer_in(ask("delivery", ["order_id"], :signed_out))
      == "delivery[] shop[parcel_of_order shop_of_parcel] home[]"

    private = lookup_replacement(["order_id"], "parcel_id", true)
    id = propose_for_lookup(orders, "parcel_of_order", private).int_at("id")
    expect apply(orders, id).status() == 204
    expect answer_in(ask("delivery", ["order_id"], :signed_out)) == "delivery[] home[]"
  })
}

test "a visitor is asked to sign in for a private lookup only if the link's own screen needs it" {
  with_server(() => {
    (orders, _) = set_up_delivery()
    expect publish(orders, "reorder", "shop", ["order_id"]).status() == 201
    expect trail_of("reorder") == "shop home"
      and trail_of("reorder", :signed_out) == "sign_in_first"

    expect answer_in(ask("label", ["order_id"], :signed_in)) == "label[] shop[shop_of_order] home[]"
    expect answer_in(ask("label", ["order_id"], :signed_out)) == "no_way_home []"
    refused = publish(orders, "print", "label", ["order_id"])
    expect refused.status() == 422 and refused.text_at("code") == "stranded"

    for visitor in Visitor.all {
      expect answer_in(ask("offer", ["order_id"], visitor)) == `missing_parameters ["coupon"]`
    }

    // Signing in would show this screen, but lead nowhere.
    expect add_screen(orders, "voucher", ["offer"], ["shop_id"]).status() == 201
    for visitor in Visitor.all {
      expect answer_in(ask("voucher", ["order_id"], visitor)) == "no_way_home []"
    }
  })
}

// ## Ties between lookups

test "a link keeps its lookup when another is registered that's no shallower" {
  with_server(() => {
    (shops, orders) = (add_team("shops"), add_team("orders"))
    expect add_screen(shops, "shop", ["home"], ["shop_id"]).status() == 201
    expect add_lookup(orders, "shop_of_order", ["order_id"], "shop_id").status() == 201
    expect publish(orders, "reorder", "shop", ["order_id"]).status() == 201
    expect add_lookup(shops, "a_shop", ["order_id"], "shop_id").status() == 201
    expect steps_of("reorder") == ["shop[shop_of_order] home[]"; 2]

    private = lookup_replacement(["order_id"], "shop_id", true)
    id = propose_for_lookup(orders, "shop_of_order", private).int_at("id")
    expect seen_in_impact(id).is_empty() and apply(orders, id).status() == 204
    expect steps_of("reorder") == ["shop[shop_of_order] home[]", "shop[a_shop] home[]"]

    expect orders.delete("/lookups/shop_of_order").status() == 204
    expect add_lookup(orders, "shop_of_order", ["order_id"], "shop_id").status() == 201
    expect steps_of("reorder") == ["shop[a_shop] home[]"; 2]
  })
}

test "each parameter comes from the first of its shallowest lookups, in a trail and in `back`" {
  with_server(() => {
    shops = add_team("shops")
    expect add_screen(shops, "shop", ["home"], ["shop_id"]).status() == 201
    expect add_screen(shops, "order", ["shop"], is_private: true).status() == 201
    for need in ["product", "order", "parcel", "basket"] {
      expect add_lookup(shops, "shop_of_{need}", ["{need}_id"], "shop_id").status() == 201
    }

    for given in ["basket", "parcel"] {
      expect add_lookup(shops, "{given}_of_user", ["user_id"], "{given}_id").status() == 201
    }

    for (first, second) in [("order_id", "product_id"), ("product_id", "order_id")] {
      expect answer_in(ask("shop", [first, second], :signed_out)) == "shop[shop_of_product] home[]"
      expect back_in(ask("order", [first, second], :signed_out)) == "shop[shop_of_product] home[]"
    }

    expect answer_in(ask("shop", ["user_id"], :signed_out))
      == "shop[parcel_of_user shop_of_parcel] home[]"
    expect add_lookup(shops, "shop_of_user", ["user_id"], "shop_id").status() == 201
    expect answer_in(ask("shop", ["user_id"], :signed_out)) == "shop[shop_of_user] home[]"
  })
}
