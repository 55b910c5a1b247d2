import ./mall { link }

// Each screen, with its lookups in brackets.
fn shown(steps: [Step]) -> Text {
  steps
    .map(step => "{step.screen}[{step.lookups.map(lookup => copy lookup.name).join(" ")}]")
    .join(" ")
}

fn told(link: Link, visitor: Visitor) -> Text {
  match answer(mall.registry(), link, visitor) {
    :trail(trail) => shown(trail.steps)
    :sign_in_first(sign_in) => "sign in, or {shown(sign_in.back)}"
    :stranded(why) => "{why.reason.name}[{why.missing.join(" ")}]"
  }
}

test "each lookup is run once, just before the first screen that needs it" {
  expect told(link("tracking", ["order_id"]), :signed_in)
    == "tracking[] order[] shop[shop_of_order] mall[mall_of_shop] home[]"
  expect told(link("mall", ["order_id"]), :signed_in) == "mall[shop_of_order mall_of_shop] home[]"
  expect told(link("shop", ["shop_id", "mall_id"]), :signed_in) == "shop[] mall[] home[]"
}

test "a signed-out visitor's trail leaves out the private screen" {
  expect told(link("tracking", ["order_id"]), :signed_out)
    == "tracking[] shop[shop_of_order] mall[mall_of_shop] home[]"
}

test "a visitor is only asked to sign in for a private screen that would then open" {
  expect told(link("order", ["order_id"]), :signed_out)
    == "sign in, or shop[shop_of_order] mall[mall_of_shop] home[]"
  expect told(link("order"), each(Visitor.all)) == "missing_parameters[order_id]"
}

test "a stranded visitor is told why" {
  expect told(link("gone"), each(Visitor.all)) == "unknown_screen[]"
  expect told(link("shop", ["mall_id"]), :signed_in) == "missing_parameters[shop_id]"
  expect told(link("help"), :signed_out) == "no_way_home[]"
}
