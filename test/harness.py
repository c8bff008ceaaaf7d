"""What the scripts in test/ and slow/ share: the built server, and a client for it.

It needs PROGRAM and PORT, which the test runner sets. The data goes in the current folder.
"""
import os
import resource
import socket
import subprocess
import time

ADDRESS = ("127.0.0.1", int(os.environ["PORT"]))

# With these, almost any traffic splits a shard, and none is ever merged.
SPLIT_EAGERLY = "--busy-above 2 --quiet-up-to 1 --calm-windows 1000000"
MAX_SHARDS = 256  # the default of --max-shards
DISTRICTS = [f"district-{number:04}" for number in range(2_000)]


def command(flags):
    return [os.environ["PROGRAM"], "--listen", "%s:%d" % ADDRESS, *flags.split()]


class Server:
    """Is listening once it's made, and is killed when its `with` ends."""

    def __init__(self, flags="", max_files=None, **variables):
        def limit_files():
            resource.setrlimit(resource.RLIMIT_NOFILE, (max_files, max_files))

        self.process = subprocess.Popen(command(flags), stdout=subprocess.PIPE,
                                        env=os.environ | variables,
                                        preexec_fn=limit_files if max_files else None)
        if not self.process.stdout.readline().startswith(b"listening on"):
            self.kill()
            raise AssertionError("the server didn't start")

    def kill(self):
        self.process.kill()
        self.process.wait()

    def __enter__(self):
        return self

    def __exit__(self, *_):
        self.kill()


class Refused(Exception):
    """The reply was ERR and this word."""

    def __init__(self, word):
        super().__init__(word)
        self.word = word


class Client:
    def __init__(self, timeout=60):
        self.socket = socket.create_connection(ADDRESS, timeout=timeout)
        self.input = self.socket.makefile(encoding="utf-8", newline="\n")

    def close(self):
        self.input.close()
        self.socket.close()

    def __enter__(self):
        return self

    def __exit__(self, *_):
        self.close()

    def send(self, *requests):
        self.socket.sendall("".join(f"{request}\n" for request in requests).encode())

    def line(self):
        """Returns the next line, whatever it says."""
        line = self.input.readline()
        assert line.endswith("\n"), "the server closed the connection"
        return line[:-1]

    def ok(self):
        """Returns the words after the next line's OK, or raises Refused."""
        first, *words = self.line().split()
        if first == "ERR":
            raise Refused(*words)
        assert first == "OK", (first, words)
        return words

    def lines(self, count):
        """Returns the words of each of the next lines."""
        return [self.line().split() for _ in range(int(count))]

    # Each of these sends one request, and reads its reply.

    def reply(self, request):
        self.send(request)
        return self.line()

    def ask(self, request):
        self.send(request)
        return self.ok()

    def tell(self, request):
        """For a request that gets a plain OK."""
        words = self.ask(request)
        assert words == [], (request, words)

    def listing(self, request):
        """For a request that gets OK n, and n lines."""
        (count,) = self.ask(request)
        return self.lines(count)

    def read(self, consumer, shard, start=""):
        """Returns a page's updates, the next position and its `rest`."""
        count, position, rest = self.ask(f"READ {consumer} {shard} {start}".rstrip())
        return self.lines(count), position, rest

    def append(self, keys, body):
        """Sends an update for each key together, and then waits for them all."""
        self.send(*(f"APPEND {key} {body}" for key in keys))
        return [self.ok() for _ in keys]


def append_to_each_district(client):
    for first in range(0, len(DISTRICTS), 250):
        client.append(DISTRICTS[first:first + 250], 1)


def save_max_shards():
    """Runs a server until MAX_SHARDS are open, and leaves its data for the next."""
    deadline = time.monotonic() + 60
    with Server(f"--window 100ms {SPLIT_EAGERLY}"), Client() as client:
        while len(client.listing("SHARDS")) < MAX_SHARDS:
            assert time.monotonic() < deadline, "the flood didn't split enough shards"
            append_to_each_district(client)
