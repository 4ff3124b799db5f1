#!/usr/bin/env python3
"""Stops and starts the built relay with real signals."""
import os
import signal
import socket
import time

from harness import PORT, now, operator, process, run


def the_wait_at_the_start_counts_from_when_the_port_was_free():
    """The relay is held up at each point in its start. If it has no port yet, an old one may still
    have that port, and be giving out slots."""
    for micros in range(0, 3000, 15):
        with process(["ann"]) as server:
            began = time.perf_counter()
            while time.perf_counter() < began + micros / 1e6:
                pass
            server.send_signal(signal.SIGSTOP)
            os.waitpid(server.pid, os.WUNTRACED)
            try:
                with socket.create_server(("127.0.0.1", PORT)):
                    time.sleep(0.005)
                    freed = now()
            except OSError:
                continue  # It has the port already.
            server.send_signal(signal.SIGCONT)
            assert server.stdout.readline().startswith(b"listening on")
            boss = operator()
            started = int(boss.welcome[2])
            boss.close()
            assert started >= freed, f"its wait began {freed - started} ms before the port was free"


run((the_wait_at_the_start_counts_from_when_the_port_was_free,))
