// Reads what the server says, in forms that are short enough for a scene to spell out.
import json
import server/scenarios { Reply }
import ../impact { Stranding }
import ../registry { Lookup }
import ../visitors { Visitor }
import ./requests { ask_for_link, platform }

// ## Answers

// The screens of a reply's trail, or else its outcome.
pub fn screens_in(reply: Reply) -> Text {
  if reply.text_at("outcome") != "trail" { return reply.text_at("outcome") }
  List.filled_by(reply.int_at("steps.size"), at => reply.text_at("steps.{at}.screen")).join(" ")
}

// Each screen of a reply's `steps` or `back`, with its lookups in brackets.
fn steps_in(reply: Reply, field: Str) -> Text {
  List
    .filled_by(reply.int_at("{field}.size"), at => {
      lookups = json.decode<List<Lookup>>(reply.json_at("{field}.{at}.lookups"))
      names = lookups.map(lookup => copy lookup.name).join(" ")
      "{reply.text_at("{field}.{at}.screen")}[{names}]"
    })
    .join(" ")
}

// A trail's steps, or why the visitor is stranded, or "sign_in_first".
pub fn answer_in(reply: Reply) -> Text {
  match reply.text_at("outcome") {
    "stranded" => "{reply.text_at("reason")} {reply.json_at("missing")}"
    "trail" => steps_in(reply, "steps")
    else => reply.text_at("outcome")
  }
}

pub fn back_in(reply: Reply) -> Text {
  expect reply.text_at("outcome") == "sign_in_first"
  steps_in(reply, "back")
}

// The screens of a published link's trail, or else its outcome.
pub fn trail_of(link: Str, visitor: Visitor = :signed_in) -> Text {
  screens_in(ask_for_link(link, visitor))
}

// The steps of a published link's trail, signed in and then signed out.
pub fn steps_of(link: Str) -> List<Text> {
  Visitor.all.map(visitor => answer_in(ask_for_link(link, visitor)))
}

pub const unknown_screen: Str = `{"outcome":"stranded","reason":"unknown_screen","missing":[]}`

pub const back_to_shop: Text = `{"outcome":"sign_in_first","back":[`
  + `{"screen":"shop","requires":["shop_id"],`
  + `"lookups":[{"name":"shop_of_order","needs":["order_id"],"gives":"shop_id"}]},`
  + `{"screen":"home","requires":[],"lookups":[]}]}`

// ## Lists and reports

// Each lookup's name, its team, and whether it's private.
pub fn listed_lookups() -> List<Text> {
  listed = platform().get("/lookups")
  List.filled_by(listed.int_at("items.size"), at => {
    names = ["name", "team"].map(field => listed.text_at("items.{at}.{field}")).join(" ")
    "{names} {listed.json_at("items.{at}.is_private")}"
  })
}

// The rows of an impact or a refusal.
pub fn rows_in(report: Reply) -> List<Stranding> {
  json.decode<List<Stranding>>(report.json_at("stranded"))
}

// What each of those rows says that its visitor would lose.
pub fn harm_in(report: Reply) -> List<Text> {
  rows_in(report).map(row => {
    why = row.why.map(why => ", {why.reason.name} [{why.missing.join(" ")}]") else ""
    "{row.link} {row.visitor.name}: {row.before.name} to {row.after.name}{why}"
  })
}
