"""Runs the built relay for the scripts in this folder, and plays its clients."""
import contextlib
import os
import resource
import socket
import subprocess
import time

PORT = int(os.environ["PORT"])
HOUR = 3_600_000


def now():
    return time.time_ns() // 1_000_000


def token(name):
    return f"secret-token-of-{name}"


@contextlib.contextmanager
def process(names, *flags):
    env = dict(
        os.environ,
        OPERATOR_TOKEN=token("operator"),
        STATION_TOKENS=",".join(f"{name}:{token(name)}" for name in names),
    )
    command = [os.environ["PROGRAM"], "--listen", f"127.0.0.1:{PORT}", *flags]
    with subprocess.Popen(command, env=env, stdout=subprocess.PIPE) as server:
        try:
            yield server
        finally:
            server.kill()


@contextlib.contextmanager
def relay(names, *flags):
    with process(names, *flags) as server:
        assert server.stdout.readline().startswith(b"listening on")
        yield server
        server.terminate()
        assert server.wait(20) == 0


class Client:
    def __init__(self, greeting):
        self.socket = socket.create_connection(("127.0.0.1", PORT), timeout=60)
        self.file = self.socket.makefile()
        self.notices = []
        self.send([greeting])
        self.welcome = self.read()
        assert self.welcome[0] == "welcome", self.welcome

    def send(self, lines):
        self.socket.sendall("".join(f"{line}\n" for line in lines).encode())

    def read(self):
        words = self.file.readline().split()
        assert words, "the relay hung up"
        return words

    def reply(self):
        while (words := self.read())[0] not in ("ok", "error"):
            self.notices.append(words)
        return words

    def ask(self, *lines):
        self.send(lines)
        return [self.reply() for _ in lines]

    def read_to_goodbye(self):
        return list(iter(self.read, ["bye", "shutdown"]))

    def received(self, kind):
        return [words[1:] for words in self.notices if words[0] == kind]

    def close(self):
        self.file.close()
        self.socket.close()


def station(name):
    return Client(f"station {token(name)} transmit")


def operator(position=""):
    return Client(f"operator {token('operator')} {position}")


def report_frames(client, count, size):
    """The station reports frames from 0 on, and each gets `ok`. A frame is its number in `size` bytes."""
    for first in range(0, count, 500):
        frames = [f"frame {n} {n:0{2 * size}x}" for n in range(first, min(first + 500, count))]
        assert client.ask(*frames) == [["ok"]] * len(frames)


def run(*checks):
    """Each check is a function, followed by its arguments."""
    _, most_files = resource.getrlimit(resource.RLIMIT_NOFILE)
    resource.setrlimit(resource.RLIMIT_NOFILE, (min(most_files, 8192), most_files))
    for check, *arguments in checks:
        began = time.monotonic()
        check(*arguments)
        print(f"{check.__name__}: {time.monotonic() - began:.1f} s", flush=True)
