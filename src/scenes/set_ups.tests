// The small apps that scenes on several subjects start from. A name that two of them have
// stands for the same screen in both.
import server/scenarios { TestClient }
import ./requests { add_lookup, add_screen, add_team }

// Returns the orders and shops teams. Orders has a private screen, whose parent belongs to shops.
pub fn set_up_shop() -> (TestClient, TestClient) {
  (orders, shops) = (add_team("orders"), add_team("shops"))
  expect add_screen(shops, "shop", ["home"], ["shop_id"]).status() == 201
  expect add_screen(orders, "order", ["shop"], ["order_id"], is_private: true).status() == 201
  expect add_screen(orders, "tracking", ["order", "shop"], ["order_id"]).status() == 201
  expect add_lookup(orders, "shop_of_order", ["order_id"], "shop_id").status() == 201
  (orders, shops)
}

// Returns the orders and shops teams. Only `account` is private, and by default `shop_of_order`.
pub fn set_up_delivery(is_private: Bool = true) -> (TestClient, TestClient) {
  (orders, shops) = (add_team("orders"), add_team("shops"))
  expect add_screen(shops, "shop", ["home"], ["shop_id"]).status() == 201
  expect add_screen(shops, "offer", ["home"], ["shop_id", "coupon"]).status() == 201
  expect add_screen(orders, "account", ["home"], is_private: true).status() == 201
  expect add_screen(orders, "delivery", ["shop", "home"], ["order_id"]).status() == 201
  expect add_screen(orders, "label", ["shop"], ["order_id"]).status() == 201
  expect add_screen(orders, "refund", ["account"], ["shop_id"]).status() == 201
  expect add_lookup(orders, "shop_of_order", ["order_id"], "shop_id", is_private).status() == 201
  (orders, shops)
}

// Returns the orders team. `account`, `invoice`, `basket` and `parcel_of_order` are private.
pub fn set_up_basket() -> TestClient {
  orders = add_team("orders")
  expect add_screen(orders, "shop", ["home"], ["shop_id"]).status() == 201
  expect add_screen(orders, "help", ["home"]).status() == 201
  expect add_screen(orders, "deal", ["shop"], ["coupon"]).status() == 201
  expect add_screen(orders, "parcel", ["help"], ["parcel_id"]).status() == 201
  expect add_screen(orders, "account", ["home"], is_private: true).status() == 201
  expect add_screen(orders, "invoice", ["shop", "home"], ["order_id"], true).status() == 201
  expect add_screen(orders, "basket", ["deal", "help"], is_private: true).status() == 201
  expect add_lookup(orders, "shop_of_order", ["order_id"], "shop_id").status() == 201
  expect add_lookup(orders, "parcel_of_order", ["order_id"], "parcel_id", true).status() == 201
  orders
}
