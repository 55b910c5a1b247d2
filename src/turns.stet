// Checking an edit holds a core and a database connection, for a second or so if the registry is
// large. So edits take turns, and leave the rest of the server free to answer for trails.
import error
import json { Json }
import server/http
import server/slots
import ./access { Bearer }
import ./limits

// The routes that call `guard.change`.
const edit_routes: List<Text> = [
  "POST /lookups",
  "DELETE /lookups/:name",
  "POST /proposals/:id/apply",
]

// A team has one turn at a time, so there's always one left for the others.
const turns_at_once = 2

// An edit waits twice, which leaves a third of a request's 30 s for its own check.
const max_wait = 10s

pub data ForEdits {}

pub ForEdits is http.Order<Bearer> {
  fn answer(
    self,
    edit arrived: http.Arrived<Bearer>,
    steps: http.OrderSteps<Bearer>,
  ) -> http.Response {
    arrived.require_path()
    route = arrived.require_route()
    called = "{route.method} {arrived.pattern(route)}"
    if not edit_routes.has(called) { return arrived.run(steps, route) }

    // `run` refuses a stranger or an app at once.
    caller = arrived.caller() else return arrived.run(steps, route)
    if caller.role is :app { return arrived.run(steps, route) }

    // A private lookup is registered without a check.
    arrived.read_body(steps, limits.largest_body)
    if called == "POST /lookups" and says_private(arrived.body()) {
      return arrived.run(steps, route)
    }

    // The library's `max_per_tenant` doesn't tell teams apart here, so each has a key of its own.
    in_turn("team {caller.team_id}", 1, () => {
      in_turn("all teams", turns_at_once, () => arrived.run(steps, route))
    })
  }
}

data Privacy is Json { is_private: Bool }

fn says_private(body: [u8]) -> Bool {
  text = body.utf8() else return false
  json.try_decode<Privacy>(text) is some(said) and said.is_private
}

fn in_turn(key: Str, at_once: Int, run: fn() -> http.Response fails error.Error) -> http.Response {
  slots.run_when_free(key, () => at_once, max_wait, run)
    else fail error.new(429, "too many changes are waiting to be checked", code: "busy")
}
