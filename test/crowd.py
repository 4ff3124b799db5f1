#!/usr/bin/env python3
"""Runs an upload on the built relay while a crowd of stations keeps it busy. A scene can't show
this, since work takes no time there.

An argument sets how many stations there are. 1,000 take about five minutes.
"""
import contextlib
import random
import selectors
import socket
import sys
import threading
import time
from concurrent.futures import ThreadPoolExecutor

from harness import PORT, now, operator, relay, run, station, token

MINUTE = 60_000
LEAD = 250
rng = random.Random(1)


def passes(is_in_view=False):
    """A full quota of windows of 5 to 10 minutes, 95 minutes apart."""
    first = now() + (0 if is_in_view else rng.randint(20 * MINUTE, 80 * MINUTE))
    starts = [first + n * 95 * MINUTE for n in range(100)]
    return [f"window {t} {t + rng.randint(5 * MINUTE, 10 * MINUTE)}" for t in starts]


def await_oks(stations, count):
    """Reads until each station has had that many. One that's done pings, as it has to."""
    owed = {client: count for client in stations}
    partial, done, pinged = {client: b"" for client in stations}, set(), time.monotonic()
    with selectors.DefaultSelector() as selector:
        for client in stations:
            selector.register(client.socket, selectors.EVENT_READ, client)
        while any(owed.values()):
            for key, _ in selector.select(1):
                client, data = key.data, key.fileobj.recv(1 << 20)
                lines, _, partial[client] = (partial[client] + data).rpartition(b"\n")
                assert data and b"error" not in lines and b"bye" not in lines, lines[-80:]
                owed[client] -= lines.count(b"ok")
                if owed[client] == 0:
                    done.add(client)
            if time.monotonic() > pinged + 1:
                pinged = time.monotonic()
                for client in done:
                    client.send(["ping"])
                    owed[client] += 1


class Upload:
    """The operator has queued 200 commands, and sends one more every three seconds."""

    def __init__(self, holder, wait):
        self.holder, self.boss = holder, operator()
        time.sleep(max(0, int(self.boss.welcome[2]) + wait - now()) / 1000)
        assert self.boss.ask(*[f"queue {n} {n:04x}" for n in range(200)]) == [["ok"]] * 200
        self.is_over, self.writing = threading.Event(), threading.Lock()
        self.arrivals = {}  # when each slot's `transmit` reached the holder
        self.oks, self.told = 0, self.boss.notices
        self.pinged, self.longest_wait = 0, 0

    def write_as_holder(self, lines):
        with self.writing:
            self.holder.send(lines)

    def ping(self):
        """The holder then pings again after each reply, to see how long it's kept waiting."""
        if not self.is_over.is_set():
            self.pinged = now()
            self.write_as_holder(["ping"])

    def hold(self):
        while (words := self.holder.read())[0] != "bye":
            assert words[0] in ("grant", "transmit", "ok"), words
            self.oks += words == ["ok"]
            if words[0] == "ok" and words[1:]:
                self.longest_wait = max(self.longest_wait, now() - self.pinged)
                time.sleep(0.005)
                self.ping()
            if words[0] == "transmit":
                self.arrivals[int(words[1])] = now()
                self.write_as_holder([f"sent {words[1]}"])

    def listen(self):
        for line in self.boss.file:
            if not line.startswith("turn "):
                self.told.append(line.split())

    def send(self):
        while not self.is_over.wait(3):
            self.boss.send(["send c0ffee"])

    def check(self, holder_requests):
        late = max(arrival - start for start, arrival in self.arrivals.items())
        assert late < 0, f"a transmit came {late} ms after its slot began"
        sends = {int(words[2]) for words in self.told if words[0] == "ok" and words[1:]}
        states = {
            state: {int(words[4]) for words in self.told if words[0] == "command" and words[2] == state}
            for state in ("booked", "sent", "unknown")
        }
        assert not states["unknown"], f"{len(states['unknown'])} commands became unknown"
        assert states["booked"] == states["sent"] and len(states["sent"]) > 3
        assert self.arrivals.keys() == sends | states["booked"]
        assert self.oks == holder_requests + len(self.arrivals)
        assert not any(words[0] == "error" for words in self.told)


@contextlib.contextmanager
def uploading(server, holder, wait):
    upload = Upload(holder, wait)
    with ThreadPoolExecutor() as pool:
        jobs = [pool.submit(job) for job in (upload.hold, upload.listen, upload.send)]
        try:
            yield upload
            upload.is_over.set()
            jobs[2].result()
            upload.boss.send(["cancel all"])
            time.sleep(1)  # for the holder's last words
        finally:
            upload.is_over.set()
            server.terminate()
        for job in jobs:
            job.result()


def the_sixth_to_declare_its_windows_gets_the_turn(count):
    names = [f"s{i}" for i in range(count)]
    with relay(names) as server:
        stations = [station(name) for name in names]
        with uploading(server, stations[5], 12_000) as upload:
            for client in stations:
                if client is upload.holder:
                    upload.write_as_holder(passes(is_in_view=True))
                else:
                    client.send(passes())
            await_oks(stations[:5] + stations[6:], 100)
        upload.check(100)
        assert not any(words[0] == "left" for words in upload.told)


def nothing_that_the_others_do_holds_up_the_holder(count):
    """The holder is the last to declare its windows. Then the others all make each kind of request
    at once, sign in again and hang up. Meanwhile the holder is answered within the lead. The
    others wait longer than their timeout for their last replies, and aren't dropped for that."""
    names = [f"s{i}" for i in range(count)]
    with relay(names, "--horizon", "4s", "--gap", "0s", "--station-timeout", "6s") as server:
        holder = station(names[-1])
        assert holder.ask(f"window +0 +{10 * MINUTE}") == [["ok"]]
        with uploading(server, holder, 4000) as upload:
            others = [station(name) for name in names[:-1]]
            for client in others:
                client.send(passes())
            upload.write_as_holder(passes(is_in_view=True))
            await_oks(others, 100)
            upload.ping()
            for lines in [
                ["withdraw +0 +10"] * 3,
                ["plan"] * 5,
                ["stations"] * 5,
                [f"frame {n} ab" for n in range(30)],
                ["sent 5", "skipped 5", "ping"] * 10,
            ]:
                for client in others:
                    client.send(lines)
                await_oks(others, len(lines))
            assert not any(words[0] == "left" for words in upload.told)

            again = [socket.create_connection(("127.0.0.1", PORT)) for _ in others[0::3]]
            for name, connection in zip(names[0::3], again):
                connection.sendall(f"station {token(name)} transmit\n".encode())
            for client in others[1::3]:
                client.close()
            for client in others[2::3]:
                client.send(["clear"])
            await_oks(others[2::3], 1)
            assert all(connection.recv(99).startswith(b"welcome") for connection in again)
        upload.check(100)
        assert sum(words[0] == "left" for words in upload.told) == len(others) - len(others[2::3])
        assert upload.longest_wait < LEAD, f"the holder waited {upload.longest_wait} ms"


station_count = int(sys.argv[1]) if sys.argv[1:] else 400
run(
    (the_sixth_to_declare_its_windows_gets_the_turn, station_count),
    (nothing_that_the_others_do_holds_up_the_holder, station_count),
)
