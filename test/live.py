#!/usr/bin/env python3
"""Tries the built relay on real sockets and a real clock, and at its largest sizes.

An argument sets how many stations fill their quota of windows. 500 take about three minutes.
"""
import random
import socket
import sys
import threading
import time

from harness import HOUR, now, operator, relay, report_frames, run, station


def check_apart(slots, gap):
    """Each slot starts with a station's name, a start and an end. They have to be in order, with a
    gap between those of different stations."""
    for (one, _, ends, *_), (other, begins, *_) in zip(slots, slots[1:]):
        assert ends + (0 if one == other else gap) <= begins


def commands_stay_apart_through_handovers():
    """The operator sends all the time, while stations come into view, leave it and drop out."""
    names, gap = [f"s{i}" for i in range(8)], 40
    radio = ["--lead", "5ms", "--overhead", "0s", "--bit-rate", "8000"]
    with relay(names, "--gap", f"{gap}ms", "--horizon", "1s", *radio):
        boss, stations = operator(), {name: station(name) for name in names}
        start = now() + 1500
        windows = {name: (start + 400 * i, start + 400 * i + 1000) for i, name in enumerate(names)}
        for name, (opens, closes) in windows.items():
            assert stations[name].ask(f"window {opens} {closes}") == [["ok"]]

        accepted, dropped, rng = [], None, random.Random(1)
        while now() < start + 3900:
            command = rng.randbytes(rng.randint(1, 30))
            [reply] = boss.ask(f"send {command.hex()}")
            time.sleep(0.01)
            if reply[0] == "error":
                assert reply[1] in ("no_link", "no_time"), reply
                continue
            name, begins, ends = reply[1], int(reply[2]), int(reply[3])
            assert ends - begins == len(command)
            assert windows[name][0] <= begins and ends <= windows[name][1]
            accepted.append((name, begins, ends, command.hex()))
            if dropped is None and len(accepted) == 10:
                dropped = stations[name]
                dropped.ask("ping")
                dropped.close()

        assert len({name for name, *_ in accepted}) >= 3
        check_apart(accepted, gap)
        for name, client in stations.items():
            if client is not dropped:
                client.ask("ping")
            assert client.received("transmit") == [
                [str(begins), str(ends), hex] for to, begins, ends, hex in accepted if to == name
            ]


def the_backlog_fills_and_none_of_it_is_lost():
    """Four stations report the largest frames at once, while the operator is away."""
    names, limit = ["a", "b", "c", "d"], 100_000
    with relay(names):
        boss = operator()
        started = boss.welcome[2]
        boss.socket.shutdown(socket.SHUT_WR)
        boss.file.read()  # until the relay has seen the operator go
        stations, done = [station(name) for name in names], []

        def report(client):
            report_frames(client, limit // 4, size=512)
            done.append(client)

        threads = [threading.Thread(target=report, args=[client]) for client in stations]
        for thread in threads:
            thread.start()
        for thread in threads:
            thread.join()
        assert len(done) == 4
        assert stations[0].ask(f"frame {limit} ff") == [["error", "backlog_full"]]

        # The operator hangs up after each batch, with more reports on their way to it.
        reports = []
        while len(reports) < limit:
            boss, goal = operator(f"{started} {len(reports)}"), len(reports) + 20_000
            while len(reports) < goal:
                if (words := boss.read())[0] in ("frame", "credit"):
                    reports.append(words)
            boss.close()
        assert [int(words[1]) for words in reports] == list(range(1, limit + 1))
        frames = [words for words in reports if words[0] == "frame"]
        assert sorted(int(words[2]) for words in frames) == list(range(limit // 4))
        assert all(int(words[4], 16) == int(words[2]) for words in frames)
        assert len({(words[2], words[3]) for words in reports}) == limit

        assert stations[0].ask(f"frame {limit} ff") == [["ok"]]
        boss = operator(f"{started} 0")
        assert [boss.read(), boss.read()] == [["quiet"], ["missed", "1"]]


def fill_quotas(names):
    """Returns the stations. No two of their windows overlap, so each becomes a turn."""
    stations, start = [station(name) for name in names], now() + HOUR
    for i, client in enumerate(stations):
        opens = [start + (n * len(names) + i) * 10_000 for n in range(100)]
        assert client.ask(*[f"window {t} {t + 5000}" for t in opens]) == [["ok"]] * 100
    return stations


def every_station_fills_its_quota_of_windows(count):
    names = [f"s{i}" for i in range(count)]
    with relay(names, "--station-timeout", "1h"):
        _stations, boss = fill_quotas(names), operator()
        boss.ask("ping")
        boss.notices.clear()
        boss.ask("plan", "stations")
        assert [turn[0] for turn in boss.received("turn")[-500:]] == (names * 100)[:500]
        assert len(boss.received("station")) == count


def every_station_withdraws_from_a_full_quota(count):
    """Each is refused a split, makes room for it, and then withdraws all the time after it."""
    names = [f"s{i}" for i in range(count)]
    with relay(names, "--station-timeout", "1h", "--gap", "0s"):
        stations, boss = fill_quotas(names), operator()
        boss.ask("stations")
        opens = {name: int(start) for name, _, _, start, _ in boss.received("station")}
        boss.close()
        turns = []
        for name, client in zip(names, stations):
            t = opens[name]
            split = f"withdraw {t + 2000} {t + 3000}"
            second, rest = t + count * 10_000, f"withdraw {t + 4000} 253402300800000"
            replies = client.ask(split, f"withdraw {second} {second + 5000}", split, rest)
            assert replies == [["error", "too_many_windows"], ["ok"], ["ok"], ["ok"]]
            turns += [[name, str(t), str(t + 2000)], [name, str(t + 3000), str(t + 4000)]]
        stations[0].ask("plan")
        assert stations[0].received("turn") == turns[:500]


def a_command_reaches_a_busy_holder_in_time():
    """The holder has sent a few seconds' worth of requests. A scene can't show this, since work takes
    no time there."""
    names = [f"s{i}" for i in range(100)]
    flags = ["--station-timeout", "1h", "--gap", "0s", "--lead", "500ms", "--horizon", "5s"]
    with relay(["ann", *names], *flags):
        _stations, ann, boss = fill_quotas(names), station("ann"), operator()
        while now() < int(boss.welcome[2]) + 5000:  # the wait at the start
            time.sleep(0.05)
        assert ann.ask("window +0 +600000") == [["ok"]]
        ann.send(["window 0 +9999"] * 10_000)
        for _ in range(1000):  # by when the relay is reading them in its largest batches
            assert ann.reply() == ["ok"]
        [[_, _, begins, ends]] = boss.ask("send c0ffee")
        while (words := ann.read()) == ["ok"]:
            pass
        assert words == ["transmit", begins, ends, "c0ffee"]
        assert now() < int(begins), f"it came {now() - int(begins)} ms after its slot began"
        ann.close()


def a_station_is_barred_in_a_burst_of_requests():
    """The bar mustn't wait for the burst, and the requests left unread mustn't cost it the goodbye."""
    names = [f"s{i}" for i in range(100)]
    with relay(["ann", *names], "--station-timeout", "1h"):
        _stations, ann, boss = fill_quotas(names), station("ann"), operator()
        ann.send([f"window 0 +{now()}"] * 10_000)
        assert ann.reply() == ["ok"]
        assert boss.ask("bar ann") == [["ok"]]
        told = ann.file.read().splitlines()
        assert told[-1] == "bye barred" and told.count("ok") < 9999, (told[-1], len(told))
        ann.close()

        assert boss.ask(*[f"bar {name}" for name in names], "stations") == [["ok"]] * 101
        assert boss.received("station") == [[name, "0", "barred"] for name in sorted(["ann", *names])]
        assert boss.received("plan")[-1] == ["0"]


def the_largest_upload_crosses_handovers():
    """The queue is filled before the pass, with the longest IDs and names. Each station skips every
    tenth slot, and the first hangs up with slots that it hasn't answered for."""
    names, gap = [letter * 32 for letter in "abc"], 40
    radio = ["--lead", "20ms", "--overhead", "0s", "--bit-rate", "2048000"]
    upload = {str(2**64 - 1 - n): f"{n:01024x}" for n in range(1000)}
    with relay(names, "--gap", f"{gap}ms", "--horizon", "1s", *radio):
        boss, given = operator(), []
        assert boss.ask(*[f"queue {id} {hex}" for id, hex in upload.items()]) == [["ok"]] * 1000
        assert boss.ask("queue 1 ab") == [["error", "too_many_commands"]]
        start = now() + 1500
        periods = [(start, start + 700), (start + 300, start + 1500), (start + 900, start + HOUR)]
        windows = dict(zip(names, periods))

        def serve(name, client):
            client.send(["window %d %d" % windows[name]])
            slots = (line.split() for line in client.file if line.startswith("transmit "))
            for count, words in enumerate(slots, 1):
                word = "skipped" if count % 10 == 0 else "sent"
                if name == names[0] and count > 200:
                    word = "unknown"
                given.append((int(words[1]), int(words[2]), name, words[3], word))
                if word != "unknown":
                    client.send([f"{word} {words[1]}"])
                elif count == 210:
                    client.socket.shutdown(socket.SHUT_WR)  # Closing could lose its last words.

        threads = [threading.Thread(target=serve, args=[name, station(name)]) for name in names]
        for thread in threads:
            thread.start()
        finished = {}
        while len(finished) < 1000:
            if (words := boss.read())[0] == "command" and words[2] in ("sent", "unknown"):
                assert words[1] not in finished
                finished[words[1]] = words[2:]
        assert boss.ask("cancel all", "commands", *[f"bar {name}" for name in names]) == [["ok"]] * 5
        for thread in threads:
            thread.join()

        # No command was given out again unless it was skipped, and each state is the station's word.
        assert boss.received("command") == [[id, *finished[id]] for id in upload]
        kept = {
            hex: [word, name, str(begins), str(ends)]
            for begins, ends, name, hex, word in given
            if word != "skipped"
        }
        assert len(kept) == sum(word != "skipped" for *_, word in given)
        assert finished == {id: kept[hex] for id, hex in upload.items()}
        given.sort()
        assert len({name for _, _, name, _, _ in given}) >= 2
        for begins, ends, name, _, _ in given:
            assert windows[name][0] <= begins and ends == begins + 2 and ends <= windows[name][1]
        check_apart([(name, begins, ends) for begins, ends, name, _, _ in given], gap)

        # Each new command now makes room for itself.
        boss.notices.clear()
        again = [f"queue {n} {hex}" for n, hex in enumerate(upload.values())]
        assert boss.ask(*again, "cancel all") == [["ok"]] * 1001
        assert boss.received("command") == [[str(n), "canceled"] for n in range(1000)]


station_count = int(sys.argv[1]) if sys.argv[1:] else 100
run(
    (commands_stay_apart_through_handovers,),
    (the_backlog_fills_and_none_of_it_is_lost,),
    (every_station_fills_its_quota_of_windows, station_count),
    (every_station_withdraws_from_a_full_quota, station_count),
    (a_command_reaches_a_busy_holder_in_time,),
    (a_station_is_barred_in_a_burst_of_requests,),
    (the_largest_upload_crosses_handovers,),
)
