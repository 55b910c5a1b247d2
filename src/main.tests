// The tests of the routes themselves are in scenes/.
import server/scenarios

with main

// Otherwise its requests wouldn't wait for a turn.
test "each checked route is spelled as the router has it" {
  with_server(() => {
    served = scenarios.served_routes().map(((method, pattern)) => "{method} {pattern}")
    for checked in checked_routes { expect served.has(checked.route) }
  })
}
