// The limits on a request: its turn to be checked, and the size of its body.
import tasks
import server/scenarios
import ../main { with_server }
import ./requests { add_lookup, add_team, apply, platform, propose, publish, removal }
import ./set_ups { set_up_delivery, set_up_shop }

with main

test "an edit whose body is slow to come doesn't hold a turn" {
  with_server(() => {
    (orders, _) = set_up_shop()
    id = propose(orders, "tracking", removal).int_at("id")
    statuses = tasks.map_index(2, at => {
      if at == 0 { return apply(orders.with_slow_body(10s), id).status() }

      _ = tasks.sleep(1s)
      apply(orders, id).status()
    })

    expect statuses == [409, 204]
  })
}

test "a team with more edits than can be checked is told so, and doesn't hold up another team's" {
  with_server(() => {
    (orders, shops) = set_up_shop()
    expect publish(orders, "receipt", "order", ["order_id"]).status() == 201
    expect add_lookup(shops, "spare", ["sku"], "price").status() == 201

    scenarios.set_peer("sql", :slow(200ms))
    replies = tasks.map_index(21, at => {
      if at > 0 { return orders.delete("/lookups/shop_of_order") }

      _ = tasks.sleep(2s)
      shops.with_timeout(5s).delete("/lookups/spare")
    })

    expect replies[0].status() == 204
    expect Set.of(replies[1..].map(reply => reply.text_at("code"))).keys().sorted()
      == ["busy", "would_strand"]
  })
}

test "a public lookup waits its turn, and a private one doesn't" {
  with_server(() => {
    (orders, shops) = set_up_delivery()
    expect publish(orders, "claim", "refund", ["order_id"]).status() == 201

    scenarios.set_peer("sql", :slow(200ms))
    replies = tasks.map_index(21, at => {
      if at > 0 {
        return add_lookup(shops, "shop_by_order", ["order_id"], "shop_id")
      }

      _ = tasks.sleep(2s)
      add_lookup(shops.with_timeout(5s), "price", ["sku"], "price", true)
    })

    expect replies[0].status() == 201
    expect Set.of(replies[1..].map(reply => reply.text_at("code"))).keys().sorted()
      == ["busy", "would_strand"]
  })
}

// Otherwise it could skip its turn, and still be checked.
test "a lookup can't say that it's both private and public" {
  with_server(() => {
    said = each(`true,"is_private":false`, `false,"is_private":true`, `null`)
    body = `{"name":"a","needs":["sku"],"gives":"price","is_private":` + said + `}`
    expect platform().post("/lookups", body).status() == 400
  })
}

test "a body may be 64 KiB, or 1 MiB to apply a proposal or delete a lookup" {
  with_server(() => {
    team = add_team("shops")
    expect team.post("/links", `{"name":"a","screen":"home"}`.pad_end(65_537)).status() == 413
    lookup = `{"name":"a","needs":["sku"],"gives":"price"}`
    expect team.post("/lookups", lookup.pad_end(65_537)).status() == 413
    expect team.post("/lookups", lookup.pad_end(65_536)).status() == 201
    expect team.post("/proposals/1/apply", `{}`.pad_end(1 << 20)).status() == 404
    expect team.post("/proposals/1/apply", `{}`.pad_end((1 << 20) + 1)).status() == 413
    expect team.call("DELETE", "/lookups/a", `{}`.pad_end((1 << 20) + 1)).status() == 413
    expect team.call("DELETE", "/lookups/a", `{}`.pad_end(1 << 20)).status() == 204
  })
}
