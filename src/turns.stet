// Checking an edit holds a core and a database connection, for a second or so if the registry is
// large. So edits take turns, and leave the rest of the server free to answer for trails.
import error
import server/http
import server/slots
import ./access { Bearer }
import ./limits

// A route that calls `guard.change`. Its requests wait for a turn, unless their body shows that
// they won't be checked. A router only takes a literal, so `route` has to repeat that, and
// main.tests compares the two.
pub data CheckedRoute {
  route: Text,
  max_body: http.PositiveSize,
  skips_check: fn([u8]) -> Bool = never_skips,
}

fn never_skips(_body: [u8]) -> Bool { false }

pub fn CheckedRoute.options(self) -> http.Options {
  http.Options { cpu: limits.max_check_time, max_body: @max_body }
}

// A team has one turn at a time, so there's always one left for the others.
const turns_at_once = 2

// An edit waits twice, which leaves a third of a request's 30 s for its own check.
const max_wait = 10s

pub data ForEdits { routes: List<CheckedRoute> }

pub ForEdits is http.Order<Bearer> {
  fn answer(
    self,
    edit arrived: http.Arrived<Bearer>,
    steps: http.OrderSteps<Bearer>,
  ) -> http.Response {
    arrived.require_path()
    route = arrived.require_route()
    called = "{route.method} {arrived.pattern(route)}"
    checked =
      @routes.first_where(each => each.route == called) else return arrived.run(steps, route)

    // `run` refuses a stranger or an app at once.
    caller = arrived.caller() else return arrived.run(steps, route)
    if caller.role is :app { return arrived.run(steps, route) }

    arrived.read_body(steps, limits.largest_body)
    if checked.skips_check(arrived.body()) { return arrived.run(steps, route) }

    // The library's `max_per_tenant` doesn't tell teams apart here, so each has a key of its own.
    in_turn("team {caller.team_id}", 1, () => {
      in_turn("all teams", turns_at_once, () => arrived.run(steps, route))
    })
  }
}

fn in_turn(key: Str, at_once: Int, run: fn() -> http.Response fails error.Error) -> http.Response {
  slots.run_when_free(key, () => at_once, max_wait, run)
    else fail error.new(429, "too many changes are waiting to be checked", code: "busy")
}
