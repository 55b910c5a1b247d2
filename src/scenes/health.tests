// `GET /healthz`. test/outage.py tries the same on the built program.
import server/scenarios { anonymous }
import ../main { with_server }
import ./replies { screens_in }
import ./requests { ask }

with main

fn health() -> Int { anonymous().get("/healthz").status() }

// Whether a monitor that keeps asking has been sent this status within ten seconds.
fn health_turns(status: Int) -> Bool {
  began = Clock.monotonic()
  scenarios.becomes_true(10s, () => health() == status) and Clock.monotonic() - began <= 10s
}

test "/healthz says 503 while the database is down, and 200 once it's back" {
  with_server(() => {
    expect health() == 200
    scenarios.set_peer("sql", each(:down, :stall, :drop))
    expect health_turns(503)
    for _ in 0..each(0, 20) {
      scenarios.wait(7s)
      expect health() == 503
    }

    scenarios.set_peer("sql", :ok)
    expect health_turns(200)
    expect screens_in(ask("home", [], :signed_out)) == "home"
  })
}
