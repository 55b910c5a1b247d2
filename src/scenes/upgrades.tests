// The server starts on a database that an older build left, and runs the migrations that it lacks.
import sql
import server/scenarios
import ../main { with_old_database }
import ../visitors { Visitor }
import ./replies { listed_lookups, steps_of, trail_of }
import ./requests {
  add_lookup, add_screen, add_team, apply, platform, publish, with_new_token, with_token,
}

with main

// ## From before links had ids

// How many migrations that build had. The first that it lacked is `add_link_id`.
const before_link_ids = 7

// Orders has removed `invoice` and `coupon`, and ads has since taken `coupon` over, as it then
// could, and removed it again.
const old_rows: Sql = """
  insert into team (name, role) values ('shops', 'feature'), ('orders', 'feature'), ('ads', 'feature');
  insert into screen values ('shop', 2, false, array[]::text[], array['home']);
  insert into link values ('promo', 2, 'shop', array[]::text[]), ('sale', 2, 'shop', array['sku']);
  insert into proposal (screen, team_id, change, status)
  select screen, team_id, jsonb_build_object('action', 'remove'), 'applied'
  from (values ('invoice', 3), ('coupon', 3), ('coupon', 4)) removed (screen, team_id)
  """

test "links that were published before there were ids each get their own" {
  with_old_database(before_link_ids, old_rows, () => {
    expect publish(platform(), "new", "shop").status() == 201
    listed = platform().get("/links")
    expect Set.of(List.filled_by(3, at => listed.int_at("items.{at}.id"))).size == 3
    expect trail_of(each("promo", "sale"), each(Visitor.all)) == "shop home"
  })
}

test "an older build's link keeps its name for its team once it's deleted" {
  with_old_database(before_link_ids, old_rows, () => {
    (shops, ads) = (with_new_token("shops"), with_new_token("ads"))
    expect shops.delete("/links/promo").status() == 204
    scenarios.kill()
    scenarios.start([])
    expect publish(ads, "promo", "home").text_at("code") == "name_taken"
    expect publish(shops, "promo", "home").status() == 201

    // A removed screen's name has no bearing on a link's.
    expect publish(ads, "invoice", "home").status() == 201
  })
}

test "a screen that an older build removed keeps its name for the team that last had it" {
  with_old_database(before_link_ids, old_rows, () => {
    (orders, ads) = (with_new_token("orders"), with_new_token("ads"))
    expect add_screen(ads, "invoice", ["home"]).text_at("code") == "name_taken"
    expect add_screen(orders, "invoice", ["home"]).status() == 201
    expect add_screen(orders, "coupon", ["home"]).text_at("code") == "name_taken"
    expect add_screen(ads, "coupon", ["home"]).status() == 201
  })
}

// ## From before lookups could be private

// The first migration that it lacked is `add_lookup_is_private`.
const before_private_lookups = 9

const rows_before_private_lookups: Sql = """
  insert into team (name, role) values ('shops', 'feature'), ('orders', 'feature');
  insert into screen values
    ('shop', 2, false, array['shop_id'], array['home']),
    ('account', 3, true, array[]::text[], array['home']),
    ('label', 3, false, array['order_id'], array['shop']),
    ('refund', 3, false, array['shop_id'], array['account']);
  insert into lookup values ('shop_of_order', 3, array['order_id'], 'shop_id');
  insert into link values ('print', 3, 'label', array['order_id']);
  insert into proposal (screen, team_id, change) values
    ('account', 3, jsonb_build_object('action', 'remove')),
    ('refund', 3, jsonb_build_object(
      'action', 'replace', 'is_private', true, 'requires', array['sku'], 'parents', array['home']))
  """

test "an older build's lookups are public, and its proposals read and apply as they did" {
  with_old_database(before_private_lookups, rows_before_private_lookups, () => {
    orders = with_new_token("orders")
    expect listed_lookups() == ["shop_of_order orders false"]
    for visitor in Visitor.all { expect trail_of("print", visitor) == "label shop home" }

    expect orders.get("/proposals/1").body
      == `{"id":1,"screen":"account","team":"orders","status":"open","change":{"action":"remove"}}`
    expect orders.get("/proposals/2").json_at("change")
      == `{"action":"replace","is_private":true,"requires":["sku"],"parents":["home"]}`
    expect apply(orders, 1).status() == 204 and apply(orders, 2).status() == 204
  })
}

// ## From when `platform` could have a stored token, and lookups had no rank

// The first migrations that it lacked are `end_platform_token` and `add_lookup_rank`.
const before_lookup_ranks = 11

const old_tokens: Sql = """
  insert into team (name, role) values ('shops', 'feature'), ('ops', 'platform');
  update team set token_hash = sha256(convert_to('an old token for ' || name, 'UTF8'))
  """

test "a token that an older build made for `platform` has ended, and the other teams' haven't" {
  with_old_database(before_lookup_ranks, old_tokens, () => {
    for (team, status) in [("shops", 200), ("ops", 200), ("platform", 401)] {
      expect with_token(team, "an old token for {team}").get("/links").status() == status
    }

    expect platform().get("/teams").status() == 200
  })
}

// By bytes, `shop_of_order` is the first of these. In most languages it would be `shopa`.
const old_lookups: Sql = """
  insert into team (name, role) values ('shops', 'feature');
  insert into screen values ('shop', 2, false, array['shop_id'], array['home']);
  insert into lookup values
    ('shop_of_product', 2, array['product_id'], 'shop_id'),
    ('shopa', 2, array['order_id'], 'shop_id'),
    ('shop_of_order', 2, array['order_id'], 'shop_id');
  insert into link values ('both', 2, 'shop', array['product_id', 'order_id'])
  """

test "an older build's lookups rank by name, ahead of all new ones" {
  with_old_database(before_lookup_ranks, old_lookups, () => {
    expect platform().get("/links").int_at("items.0.id") == 1
    expect steps_of("both") == ["shop[shop_of_order] home[]"; 2]
    expect add_lookup(add_team("ads"), "a_shop", ["order_id"], "shop_id").status() == 201
    expect steps_of("both") == ["shop[shop_of_order] home[]"; 2]

    scenarios.kill()
    scenarios.start([])
    for name in ["shop_of_order", "shop_of_product", "shopa"] {
      expect steps_of("both") == List.filled(2, "shop[{name}] home[]")
      expect platform().delete("/lookups/{name}").status() == 204
    }
  })
}
