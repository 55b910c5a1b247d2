// The small apps that scenes on several subjects start from.
import server/scenarios { TestClient }
import ./requests { add_lookup, add_screen, add_team }

// The orders team has a private screen, whose parent belongs to the shops team.
pub fn set_up_shop() -> (TestClient, TestClient) {
  (orders, shops) = (add_team("orders"), add_team("shops"))
  expect add_screen(shops, "shop", ["home"], ["shop_id"]).status() == 201
  expect add_screen(orders, "order", ["shop"], ["order_id"], is_private: true).status() == 201
  expect add_screen(orders, "tracking", ["order", "shop"], ["order_id"]).status() == 201
  expect add_lookup(orders, "shop_of_order", ["order_id"], "shop_id").status() == 201
  (orders, shops)
}

// Returns the orders and shops teams. Only `account` is private, and by default `shop_of_order`.
pub fn set_up_tracking(is_private: Bool = true) -> (TestClient, TestClient) {
  (orders, shops) = (add_team("orders"), add_team("shops"))
  expect add_screen(shops, "shop", ["home"], ["shop_id"]).status() == 201
  expect add_screen(shops, "offer", ["home"], ["shop_id", "coupon"]).status() == 201
  expect add_screen(orders, "account", ["home"], is_private: true).status() == 201
  expect add_screen(orders, "tracking", ["shop", "home"], ["order_id"]).status() == 201
  expect add_screen(orders, "label", ["shop"], ["order_id"]).status() == 201
  expect add_screen(orders, "refund", ["account"], ["shop_id"]).status() == 201
  expect add_lookup(orders, "shop_of_order", ["order_id"], "shop_id", is_private).status() == 201
  (orders, shops)
}
