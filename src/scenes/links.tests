// Publishing and deleting links.
import json
import server/scenarios { Reply }
import ../main { with_server }
import ./replies { trail_of }
import ./requests { add_screen, add_team, platform, publish }
import ./set_ups { set_up_shop }

with main

test "a published link has a trail until its own team takes it down" {
  with_server(() => {
    (orders, shops) = set_up_shop()
    published = publish(orders, "receipt", "order", ["order_id"])
    expect published.status() == 201 and published.body == `{"id":1}`
    expect publish(shops, "receipt", "home").text_at("code") == "name_taken"
    expect shops.get("/links").json_at("items")
      == `[{"id":1,"name":"receipt","team":"orders","screen":"order","parameters":["order_id"]}]`
    expect trail_of("receipt") == "order shop home"
    expect trail_of("receipt", :signed_out) == "sign_in_first"

    expect shops.delete("/links/receipt").status() == 403
    expect orders.delete("/links/receipt").status() == 204
    expect orders.get("/links/receipt/trail?visitor=signed_in").status() == 404
  })
}

test "a link is only published with up to 20 different names" {
  with_server(() => {
    shops = add_team("shops")
    expect publish(shops, "ad", "home", ["product_id", "utm.source"]).status() == 400
    expect publish(shops, "ad", "home", ["product_id", "product_id"]).status() == 400
    expect publish(shops, "ad", "home", List.filled_by(21, at => "x{at}")).status() == 400
    expect publish(shops, "ad", "home", List.filled_by(20, at => "x{at}")).status() == 201
  })
}

test "a link that would strand either kind of visitor isn't published" {
  with_server(() => {
    (orders, _) = set_up_shop()
    expect publish(orders, "sale", "nowhere").text_at("code") == "stranded"
    expect publish(orders, "receipt", "order").text_at("error")
      == "a signed_in visitor would be stranded: missing_parameters"

    expect add_screen(orders, "returns", ["order"]).status() == 201
    expect publish(orders, "return", "returns", ["order_id"]).text_at("error")
      == "a signed_out visitor would be stranded: no_way_home"
    expect orders.get("/links").int_at("items.size") == 0
  })
}

test "another team can't publish a link where a deleted one was" {
  with_server(() => {
    (shops, orders, ads) = (add_team("shops"), add_team("orders"), add_team("ads"))
    expect add_screen(shops, "sale", ["home"]).status() == 201
    first = publish(orders, "receipt", "home").int_at("id")
    in_use = publish(shops, "receipt", "sale")
    expect in_use.text_at("code") == "name_taken"
    expect platform().delete("/links/receipt").status() == 204
    for screen in ["sale", "nope"] {
      refused = publish(shops, "receipt", screen)
      expect refused.status() == 409 and refused.body == in_use.body
    }

    expect shops.get("/links").int_at("items.size") == 0
    expect shops.get("/links/receipt/trail?visitor=signed_in").status() == 404
    for team in [shops, orders] { expect team.delete("/links/receipt").status() == 404 }
    expect publish(platform(), "receipt", "nope").status() == 422
    expect publish(shops, "receipt", "sale").status() == 409

    again = publish(orders, "receipt", "sale")
    expect again.status() == 201 and again.int_at("id") != first
    expect orders.delete("/links/receipt").status() == 204
    expect publish(platform(), "receipt", "sale").status() == 201
    expect platform().delete("/links/receipt").status() == 204
    expect publish(orders, "receipt", "sale").status() == 409

    expect publish(shops, "fresh", "nope").status() == 422
    expect publish(ads, "fresh", "sale").status() == 201
  })
}

test "a link's id is never another's, even once it's deleted and the server has restarted" {
  with_server(() => {
    team = add_team("shops")
    first = publish(team, "promo", "home").int_at("id")
    expect team.delete("/links/promo").status() == 204
    scenarios.kill()
    scenarios.start([])

    keyed = team.with_header("idempotency-key", "k")
    second = publish(keyed, "promo", "home").int_at("id")
    expect second != first and team.get("/links").int_at("items.0.id") == second
    expect publish(keyed, "promo", "home").int_at("id") == second
  })
}

fn names_in(page: Reply) -> List<Text> {
  List.filled_by(page.int_at("items.size"), at => page.text_at("items.{at}.name"))
}

fn has_next(page: Reply) -> Bool { json.parse(page.body.bytes).at("next").has_value() }

test "links are listed by name, 100 at a time, and a page still follows a link that's deleted" {
  with_server(() => {
    shops = add_team("shops")
    names = List.filled_by(101, at => "l{at.zero_pad(3)}")
    for name in names.reversed() { expect publish(shops, name, "home").status() == 201 }

    first = shops.get("/links")
    expect names_in(first) == names[..100]
    after = "/links?after={first.text_at("next").percent_encode()}"
    second = shops.get(after)
    expect names_in(second) == ["l100"] and not has_next(second)

    expect shops.delete("/links/l099").status() == 204
    expect shops.get(after).body == second.body
    whole = shops.get("/links")
    expect names_in(whole) == names[..99] + names[100..] and not has_next(whole)
  })
}

test "an idempotency key stands for one request of one team" {
  with_server(() => {
    shops = add_team("shops").with_header("idempotency-key", "k")
    orders = add_team("orders").with_header("idempotency-key", "k")
    (first, again) = (publish(shops, "a", "home"), publish(shops, "a", "home"))
    expect first.status() == 201 and again.status() == 201
    expect again.int_at("id") == first.int_at("id")

    refused = publish(shops, "b", "home")
    expect refused.status() == 409 and refused.text_at("code") == "key_reused"
    expect publish(orders, "b", "home").status() == 201
    expect names_in(platform().get("/links")) == ["a", "b"]
  })
}
