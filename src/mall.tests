// A small shopping app, for the tests of several modules.
import ./registry { Link, Lookup, Registry, Screen }

pub fn screen(parents: List<Text>, requires: List<Text> = [], is_private: Bool = false) -> Screen {
  Screen { is_private, requires, parents }
}

pub fn link(to: Str, parameters: List<Text> = []) -> Link { Link { screen: to, parameters } }

pub fn registry() -> Registry {
  screens = Map.of_pairs<Text, Screen>([
    ("home", screen([])),
    ("mall", screen(["home"], ["mall_id"])),
    ("shop", screen(["mall"], ["shop_id"])),
    ("account", screen(["home"], is_private: true)),
    ("help", screen(["account"])),
    ("order", screen(["shop", "account"], ["order_id"], is_private: true)),
    ("tracking", screen(["order", "shop"], ["order_id"])),
  ])
  lookups: List<Lookup> = [
    Lookup { name: "mall_of_shop", needs: ["shop_id"], gives: "mall_id" },
    Lookup { name: "shop_of_order", needs: ["order_id"], gives: "shop_id" },
  ]
  Registry { screens, lookups }
}
