// Registering screens, and who may have a removed one's name.
import ../main { with_server }
import ../visitors { Visitor }
import ./replies { trail_of, unknown_screen }
import ./requests {
  add_screen, add_team, apply, platform, propose, publish, removal, remove_screen, replacement,
}

with main

test "a team registers a screen, and every team can read it" {
  with_server(() => {
    (orders, shops, app) = (add_team("orders"), add_team("shops"), add_team("ios", "app"))
    expect add_screen(orders, "order", ["home"], ["order_id"], is_private: true).status() == 201
    expect shops.get("/screens/order").body
      == `{"name":"order","team":"orders","is_private":true,"requires":["order_id"],"parents":["home"]}`
    expect shops.get("/screens").text_at("items.0.name") == "home"
    expect shops.get("/screens/shop").status() == 404
    expect app.get("/screens").status() == 403 and add_screen(app, "shop", ["home"]).status() == 403
  })
}

test "a screen needs a free name, registered parents, and a word on whether it's private" {
  with_server(() => {
    team = add_team("orders")
    expect add_screen(team, "home", ["home"]).text_at("code") == "name_taken"
    expect add_screen(team, "home", ["home"], ["sku"]).text_at("code") == "name_taken"
    expect add_screen(team, "home", ["home"], is_private: true).text_at("code") == "name_taken"
    expect add_screen(team, "order", ["home", "typo"]).text_at("field") == "parents[1]"
    expect add_screen(team, "order", ["order", "home"]).status() == 422
    expect add_screen(team, "order", []).status() == 400
    expect add_screen(team, "order", ["home", "home"]).status() == 400
    expect team.post("/screens", `{"name":"order","parents":["home"]}`).status() == 400
    expect team.get("/screens").int_at("items.size") == 1
  })
}

test "another team can't put a screen where a removed one was" {
  with_server(() => {
    (orders, ads) = (add_team("orders"), add_team("ads"))
    expect add_screen(orders, "invoice", ["home"], is_private: true).status() == 201
    expect publish(orders, "bill", "invoice").status() == 201
    expect remove_screen(platform(), "invoice").status() == 204

    refused = add_screen(ads, "invoice", ["home"])
    expect refused.status() == 409 and refused.text_at("code") == "name_taken"
    expect ads.get("/screens/invoice").status() == 404
    expect ads.get("/screens").int_at("items.size") == 1
    expect ads.get("/links/bill/trail?visitor=signed_out").body == unknown_screen

    expect add_screen(orders, "invoice", ["home"], is_private: true).status() == 201
    expect trail_of("bill") == "invoice home" and trail_of("bill", :signed_out) == "sign_in_first"
  })
}

test "a platform team may take a removed screen's name, which then stays with it" {
  with_server(() => {
    orders = add_team("orders")
    expect add_screen(orders, "invoice", ["home"]).status() == 201
    expect remove_screen(orders, "invoice").status() == 204
    expect add_screen(platform(), "invoice", ["home"]).status() == 201
    expect orders.get("/screens/invoice").text_at("team") == "platform"
    expect remove_screen(platform(), "invoice").status() == 204

    refused = add_screen(orders, "invoice", ["home"])
    expect refused.status() == 409 and refused.text_at("code") == "name_taken"
  })
}

test "a screen keeps a parent that's removed, and goes back by it again once it's registered" {
  with_server(() => {
    (shops, orders, ads) = (add_team("shops"), add_team("orders"), add_team("ads"))
    expect add_screen(shops, "shop", ["home"]).status() == 201
    expect add_screen(orders, "help", ["home"]).status() == 201
    expect add_screen(orders, "item", ["shop", "help"]).status() == 201
    expect publish(ads, "ad", "item").status() == 201

    expect apply(shops, propose(shops, "shop", removal).int_at("id")).status() == 204
    expect orders.get("/screens/item").json_at("parents") == `["shop","help"]`
    for visitor in Visitor.all { expect trail_of("ad", visitor) == "item help home" }
    refused = propose(orders, "item", replacement(["shop", "help"]))
    expect refused.status() == 422 and refused.text_at("code") == "unknown_parent"
    expect refused.text_at("field") == "change.parents[0]"

    expect add_screen(shops, "shop", ["home"]).status() == 201
    for visitor in Visitor.all { expect trail_of("ad", visitor) == "item shop home" }
  })
}
