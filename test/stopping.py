#!/usr/bin/env python3
"""Stops and starts the built relay with real signals."""
import contextlib
import os
import signal
import socket
import time
from concurrent.futures import ThreadPoolExecutor

from harness import PORT, now, operator, process, relay, report_frames, run, station


def the_wait_at_the_start_counts_from_when_the_port_was_free():
    """The relay is held up at each point in its start. If it has no port yet, an old one may still
    have that port, and be giving out slots."""
    for micros in range(0, 3000, 15):
        with process(["ann"]) as server:
            began = time.perf_counter()
            while time.perf_counter() < began + micros / 1e6:
                pass
            server.send_signal(signal.SIGSTOP)
            os.waitpid(server.pid, os.WUNTRACED)
            try:
                with socket.create_server(("127.0.0.1", PORT)):
                    time.sleep(0.005)
                    freed = now()
            except OSError:
                continue  # It has the port already.
            server.send_signal(signal.SIGCONT)
            assert server.stdout.readline().startswith(b"listening on")
            boss = operator()
            started = int(boss.welcome[2])
            boss.close()
            assert started >= freed, f"its wait began {freed - started} ms before the port was free"


@contextlib.contextmanager
def stopping(server):
    began = time.monotonic()
    server.terminate()
    yield
    assert server.wait(20) == 0 and time.monotonic() - began < 5


def every_accepted_frame_reaches_the_operator():
    """SIGTERM comes as a station begins a burst."""
    with relay(["ann"]) as server, ThreadPoolExecutor() as pool:
        boss, ann = operator(), station("ann")
        pool.submit(ann.send, [f"frame {n} ab" for n in range(50_000)])
        replies = pool.submit(ann.read_to_goodbye)
        while (first := boss.read())[0] != "frame":
            pass
        with stopping(server):
            reports = [first, *boss.read_to_goodbye()]
        accepted = replies.result().count(["ok"])
        assert all(words == ["error", "stopping"] for words in replies.result()[accepted:])
        assert len(reports) == accepted, f"{len(reports)} of {accepted} frames came"
        assert reports == [["frame", str(n + 1), str(n), "ann", "ab"] for n in range(accepted)]


def a_full_backlog_is_sent_before_the_goodbye():
    """The operator has read none of 100,000 frames when SIGTERM comes."""
    with relay(["ann"]) as server:
        boss, ann = operator(), station("ann")
        report_frames(ann, 100_000, size=128)
        with stopping(server):
            told = boss.file.read().splitlines()
        assert told[-1] == "bye shutdown"
        numbers = [int(line.split()[2]) for line in told if line.startswith("frame ")]
        assert numbers == list(range(100_000)), f"{len(numbers)} frames came"


def no_client_holds_up_the_exit():
    """The operator doesn't read, a station never stops writing, and a stranger stalls in a line."""
    with relay(["ann"]) as server, ThreadPoolExecutor() as pool:
        _boss, ann = operator(), station("ann")
        report_frames(ann, 20_000, size=512)

        def flood():
            while True:
                ann.send(["ping"] * 10_000)

        with socket.create_connection(("127.0.0.1", PORT)) as stranger:
            stranger.sendall(b"sta")
            pool.submit(flood)
            time.sleep(0.2)
            with stopping(server):
                pass


run(
    (the_wait_at_the_start_counts_from_when_the_port_was_free,),
    (every_accepted_frame_reaches_the_operator,),
    (a_full_backlog_is_sent_before_the_goodbye,),
    (no_client_holds_up_the_exit,),
)
