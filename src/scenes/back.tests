// Where back leads from the sign-in screen.
import ../main { with_server }
import ../visitors { Visitor }
import ./replies { answer_in, back_in, back_to_shop, screens_in, unknown_screen }
import ./requests {
  add_lookup, add_screen, add_team, any_harm_to, apply, ask, platform, propose, publish, removal,
  replacement,
}
import ./set_ups { set_up_basket }

with main

test "back from the sign-in screen leads where it would have from the link's own screen" {
  with_server(() => {
    _ = set_up_basket()
    expect ask("invoice", ["order_id"], :signed_out).body == back_to_shop
    expect back_in(ask("invoice", ["order_id", "shop_id"], :signed_out)) == "shop[] home[]"
    expect back_in(ask("account", [], :signed_out)) == "home[]"
    expect back_in(ask("parcel", ["order_id"], :signed_out)) == "help[] home[]"
  })
}

test "back from the sign-in screen takes the first workable parent" {
  with_server(() => {
    _ = set_up_basket()
    expect back_in(ask("basket", [], :signed_out)) == "help[] home[]"
    expect back_in(ask("basket", ["coupon"], :signed_out)) == "help[] home[]"
    expect back_in(ask("basket", ["coupon", "order_id"], :signed_out))
      == "deal[] shop[shop_of_order] home[]"
  })
}

test "back goes round a private screen, or straight home if there's no way round" {
  with_server(() => {
    orders = set_up_basket()
    expect add_screen(orders, "terms", ["account"]).status() == 201
    expect add_screen(orders, "cards", ["account", "terms", "help"], [], true).status() == 201
    expect screens_in(ask("cards", [], :signed_in)) == "cards account home"
    expect back_in(ask("cards", [], :signed_out)) == "help[] home[]"

    expect add_screen(orders, "checkout", ["basket"], [], true).status() == 201
    expect screens_in(ask("checkout", [], :signed_in)) == "checkout basket help home"
    expect back_in(ask("checkout", [], :signed_out)) == "home[]"
    expect publish(orders, "pay", "checkout").status() == 201
  })
}

test "back runs no private lookup, and passes over a screen that needs one" {
  with_server(() => {
    orders = set_up_basket()
    expect add_screen(orders, "delay", ["parcel", "shop"], ["parcel_id"], true).status() == 201
    expect back_in(ask("delay", ["order_id"], :signed_out)) == "shop[shop_of_order] home[]"

    expect add_lookup(orders, "parcel_of_shop", ["shop_id"], "parcel_id").status() == 201
    expect answer_in(ask("delay", ["order_id"], :signed_in))
      == "delay[parcel_of_order] parcel[] help[] home[]"
    expect back_in(ask("delay", ["order_id"], :signed_out))
      == "parcel[shop_of_order parcel_of_shop] help[] home[]"
  })
}

test "back lists the lookups that it needs, even if the link's own screen would have run them" {
  with_server(() => {
    orders = set_up_basket()
    expect add_screen(orders, "review", ["shop"], ["shop_id", "parcel_id"]).status() == 201
    expect answer_in(ask("review", ["order_id"], :signed_in))
      == "review[shop_of_order parcel_of_order] shop[] home[]"
    expect ask("review", ["order_id"], :signed_out).body == back_to_shop
  })
}

test "back never returns to the screen that asked for signing in" {
  with_server(() => {
    orders = set_up_basket()
    id = propose(orders, "help", replacement(["parcel", "basket", "home"])).int_at("id")
    expect apply(orders, id).status() == 204
    expect back_in(ask(each("parcel", "basket"), ["order_id"], :signed_out)) == "help[] home[]"
  })
}

test "a visitor who has a trail, or is stranded, gets no `back`" {
  with_server(() => {
    _ = set_up_basket()
    parcel = ask("parcel", ["parcel_id"], :signed_out)
    expect screens_in(parcel) == "parcel help home" and not parcel.body.contains("back")
    invoice = ask("invoice", ["order_id"], :signed_in)
    expect screens_in(invoice) == "invoice shop home" and not invoice.body.contains("back")
    for visitor in Visitor.all {
      expect ask("invoice", [], visitor).body
        == `{"outcome":"stranded","reason":"missing_parameters","missing":["order_id"]}`
    }
  })
}

test "a change that only alters a published link's `back` strands nobody" {
  with_server(() => {
    (orders, app) = (set_up_basket(), add_team("ios", "app"))
    expect publish(orders, "receipt", "invoice", ["order_id"]).status() == 201
    receipt = "/links/receipt/trail?visitor=signed_out"
    expect app.get(receipt).body == back_to_shop

    id = propose(orders, "invoice", replacement(["help"], ["order_id"], true)).int_at("id")
    expect orders.get("/proposals/{id}/impact").body == `{"stranded":[]}`
    expect apply(orders, id).status() == 204
    expect back_in(app.get(receipt)) == "help[] home[]"
  })
}

test "an impact's rows have no `back`" {
  with_server(() => {
    orders = set_up_basket()
    receipt = publish(orders, "receipt", "invoice", ["order_id"]).int_at("id")
    id = propose(orders, "invoice", removal).int_at("id")
    link = `{"link":"receipt","link_id":1,"team":"orders",`
    after = `"after":"stranded","why":{"reason":"unknown_screen","missing":[]}}`
    signed_in = link + `"visitor":"signed_in","before":"trail",` + after
    signed_out = link + `"visitor":"signed_out","before":"sign_in_first",` + after
    expect orders.get("/proposals/{id}/impact").json_at("stranded") == "[{signed_in},{signed_out}]"

    expect apply(platform(), id, any_harm_to([receipt])).status() == 204
    expect orders.get("/links/receipt/trail?visitor=signed_out").body == unknown_screen
  })
}
