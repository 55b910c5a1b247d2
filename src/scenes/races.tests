// Requests that are sent at once, and a reply that's lost.
import tasks
import server/scenarios { Reply }
import ../main { with_server }
import ./replies { answer_in, trail_of }
import ./requests {
  add_lookup, add_screen, add_team, apply, ask, lookup_replacement, platform, propose,
  propose_for_lookup, publish, removal, replacement,
}
import ./set_ups { set_up_delivery, set_up_shop }

with main

// Returns the statuses of two requests that are sent at once. The test is run in many orders.
fn race(send: fn(Int) -> Reply) -> List<Int> {
  simulate(only: [], () => tasks.map_index(2, at => send(at).status()))
}

// ## Stranding a link between them

test "a link that's published as its screen is removed isn't stranded" {
  with_server(() => {
    (orders, shops) = set_up_shop()
    id = propose(shops, "shop", removal).int_at("id")
    statuses = race(at => if at == 0 {
      apply(shops, id)
    } else {
      publish(orders, "sale", "shop", ["shop_id"])
    })

    expect statuses == [204, 422] or statuses == [409, 201]
  })
}

test "a link that's published as its lookup is removed isn't stranded" {
  with_server(() => {
    (orders, shops) = set_up_shop()
    statuses = race(at => if at == 0 {
      orders.delete("/lookups/shop_of_order")
    } else {
      publish(shops, "sale", "shop", ["order_id"])
    })

    expect statuses == [204, 422] or (statuses == [409, 201] and trail_of("sale") == "shop home")
  })
}

test "a link that's published as its lookup is made private isn't stranded" {
  with_server(() => {
    (orders, shops) = set_up_delivery(is_private: false)
    private = lookup_replacement(["order_id"], "shop_id", true)
    id = propose_for_lookup(orders, "shop_of_order", private).int_at("id")
    statuses = race(at => if at == 0 {
      apply(orders, id)
    } else {
      publish(shops, "print", "label", ["order_id"])
    })

    expect statuses == [204, 422] or statuses == [409, 201]
  })
}

test "a link that's published as a public lookup is registered isn't stranded" {
  with_server(() => {
    (orders, shops) = set_up_delivery()
    statuses = race(at => if at == 0 {
      add_lookup(shops, "shop_by_order", ["order_id"], "shop_id")
    } else {
      publish(orders, "claim", "refund", ["order_id"])
    })

    expect statuses == [201, 422]
      or (statuses == [409, 201] and trail_of("claim", :signed_out) == "sign_in_first")
  })
}

test "of two changes at once that each leave one way home, only one is applied" {
  with_server(() => {
    team = add_team("shops")
    for name in ["left", "right"] { _ = add_screen(team, name, ["home"]) }
    _ = add_screen(team, "item", ["left", "right"])
    expect publish(team, "sale", "item").status() == 201

    ids = [
      propose(team, "left", removal).int_at("id"),
      propose(team, "right", removal).int_at("id"),
    ]

    // One team's edits would take turns, and not race.
    callers = [team, platform()]
    expect race(at => apply(callers[at], ids[at])).sorted() == [204, 409]
    expect trail_of("sale") != "stranded"
  })
}

test "a screen doesn't come to need a lookup as that's removed" {
  with_server(() => {
    (orders, shops) = set_up_shop()
    expect add_screen(shops, "review", ["home"]).status() == 201
    expect publish(shops, "rate", "review", ["order_id"]).status() == 201
    id = propose(shops, "review", replacement(["home"], ["shop_id"])).int_at("id")
    statuses =
      race(at => if at == 0 { orders.delete("/lookups/shop_of_order") } else { apply(shops, id) })
    expect statuses.sorted() == [204, 409] and trail_of("rate") == "review home"
  })
}

// ## Names and ranks

test "another team can't slip in a screen as the one with its name is removed" {
  with_server(() => {
    (orders, ads) = (add_team("orders"), add_team("ads"))
    expect add_screen(orders, "invoice", ["home"]).status() == 201
    id = propose(orders, "invoice", removal).int_at("id")
    statuses =
      race(at => if at == 0 { apply(orders, id) } else { add_screen(ads, "invoice", ["home"]) })
    expect statuses == [204, 409]
  })
}

test "another team can't slip in a link as the one with its name is deleted" {
  with_server(() => {
    (orders, ads) = (add_team("orders"), add_team("ads"))
    expect publish(orders, "receipt", "home").status() == 201
    statuses = race(at => if at == 0 {
      orders.delete("/links/receipt")
    } else {
      publish(ads, "receipt", "home")
    })

    expect statuses == [204, 409]
  })
}

test "of two teams that register a screen's name at once, one is told that it's taken" {
  with_server(() => {
    teams = [add_team("shops"), add_team("orders")]
    statuses = race(at => {
      reply = add_screen(teams[at], "sale", ["home"])
      expect reply.status() == 201 or reply.text_at("error") == "a screen has that name"
      reply
    })

    expect statuses.sorted() == [201, 409]
  })
}

test "of two teams that register a lookup's name at once, one is told that it's taken" {
  with_server(() => {
    teams = [add_team("shops"), add_team("orders")]
    is_private = [each(false, true), each(false, true)]
    statuses = race(at => {
      reply = add_lookup(teams[at], "price", ["sku"], "price", is_private[at])
      expect reply.status() == 201 or reply.text_at("code") == "name_taken"
      reply
    })

    expect statuses.sorted() == [201, 409]
  })
}

test "of two lookups that tie and are registered at once, the first to be run stays first" {
  with_server(() => {
    teams = [add_team("shops"), add_team("orders")]
    expect add_screen(teams[0], "shop", ["home"], ["shop_id"]).status() == 201
    is_private = [each(false, true), each(false, true)]
    answered = simulate(only: [], () => tasks.map_index(2, at => {
      expect add_lookup(teams[at], "shop{at}", ["order_id"], "shop_id", is_private[at]).status()
        == 201
      answer_in(ask("shop", ["order_id"], :signed_in))
    }))

    expect answered[0] == answered[1]
  })
}

// ## Proposals

test "a lookup that's deleted as a change to it is proposed leaves no proposal behind" {
  with_server(() => {
    (orders, _) = set_up_delivery()
    statuses = race(at => if at == 0 {
      orders.delete("/lookups/shop_of_order")
    } else {
      propose_for_lookup(orders, "shop_of_order", removal)
    })

    expect statuses == [204, 404] or statuses == [409, 201]
  })
}

test "a proposal that's applied and withdrawn at once ends as just one of those" {
  with_server(() => {
    team = add_team("shops")
    expect add_screen(team, "shop", ["home"]).status() == 201
    id = propose(team, "shop", removal).int_at("id")
    statuses =
      race(at => if at == 0 { apply(team, id) } else { team.post("/proposals/{id}/withdraw", "") })
    end = (team.get("/proposals/{id}").text_at("status"), team.get("/screens/shop").status())
    expect (statuses == [204, 409] and end == ("applied", 404))
      or (statuses == [409, 204] and end == ("withdrawn", 200))
  })
}

// This runs many times, and loses a different reply inside `simulate` each time.
test "a retry under the same key is told that the proposal was applied" {
  with_server(() => {
    team = add_team("shops")
    _ = add_screen(team, "shop", ["home"])
    id = propose(team, "shop", removal).int_at("id")
    keyed = team.with_header("idempotency-key", "k")
    _ = simulate(only: [:lost_reply], () => apply(keyed, id))
    expect apply(keyed, id).status() == 204
    expect team.get("/screens/shop").status() == 404
  })
}
