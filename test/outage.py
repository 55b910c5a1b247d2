#!/usr/bin/env python3
"""/healthz follows the database within ten seconds, even if a full pool of connections goes silent
for good, as after a failover. The server reaches the database through a relay, which does that."""
import contextlib, os, socket, threading, time, urllib.parse
from concurrent.futures import ThreadPoolExecutor
from harness import call, expect, run

HOME = "/trail?screen=home&visitor=signed_out"
DATABASE = urllib.parse.urlsplit(os.environ["DATABASE_URL"])


def hang_up(end):
    with contextlib.suppress(OSError):  # The other side may have hung up first.
        end.shutdown(socket.SHUT_RDWR)


class Relay:
    def __init__(self):
        self.listener = socket.create_server(("127.0.0.1", 0))
        self.upstreams = {}  # For each connection that's being passed on.
        self.lose = None  # While the database is away, what's done with each connection.
        threading.Thread(target=self.accept, daemon=True).start()

    def url(self):
        user, port = DATABASE.netloc.rpartition("@")[0], self.listener.getsockname()[1]
        return DATABASE._replace(netloc=f"{user}@127.0.0.1:{port}").geturl()

    def accept(self):
        while True:
            client, _ = self.listener.accept()
            if lose := self.lose:
                lose(client)
                continue

            upstream = socket.create_connection((DATABASE.hostname, DATABASE.port))
            self.upstreams[client] = upstream
            for ends in [(client, upstream), (upstream, client)]:
                threading.Thread(target=self.pass_on, args=(client, *ends), daemon=True).start()

    def pass_on(self, client, source, sink):
        with contextlib.suppress(OSError):
            while (data := source.recv(65536)) and client in self.upstreams:
                sink.sendall(data)
        if client in self.upstreams:
            hang_up(sink)

    def go_down(self, lose):
        self.lose, lost, self.upstreams = lose, self.upstreams, {}
        for client, upstream in lost.items():
            hang_up(upstream)
            lose(client)

    def come_back(self):
        self.lose = None


def expect_health_turns(status):
    began = time.monotonic()
    while call("GET", "/healthz")[0] != status and time.monotonic() - began < 10:
        time.sleep(0.2)
    took = time.monotonic() - began
    assert took < 10, f"/healthz didn't say {status} in time"
    print(f"/healthz took {took:.1f}s to say {status}")


def check():
    kept_open = []
    for lose in [hang_up, kept_open.append]:
        with ThreadPoolExecutor(32) as visitors:  # They fill the server's pool.
            assert set(visitors.map(lambda _: call("GET", HOME)[0], range(500))) == {200}

        relay.go_down(lose)
        expect_health_turns(503)
        relay.come_back()
        expect_health_turns(200)
        expect(200, "GET", HOME)


relay = Relay()
os.environ["DATABASE_URL"] = relay.url()
run(check)
