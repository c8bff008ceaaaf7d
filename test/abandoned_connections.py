#!/usr/bin/env python3
"""Checks that clients who have gone don't keep the built server's connections from a producer.

The test runner sets PROGRAM and PORT.
"""
import itertools
import os
import resource
import socket
import struct
import subprocess
import time

ADDRESS = ("127.0.0.1", int(os.environ["PORT"]))
MAX_FILES = 256  # The server has room for fewer connections than this.

# Each of these leaves the server waiting for something else: input, the rest of a line, the disk
# or news.
REQUESTS = [b"", b"PRODUCER desk\n", b"READY ma", b"JOIN pie\nLEAVE pie\n", b"WAIT map 300\n"]


def connect():
    return socket.create_connection(ADDRESS, timeout=30)


def ask(request):
    with connect() as client:
        client.sendall(request)
        return client.makefile("rb").readline()


def abandon(requests, is_reset):
    for _ in range(MAX_FILES):
        with connect() as client:
            client.sendall(requests)
            client.setsockopt(socket.SOL_SOCKET, socket.SO_LINGER, struct.pack("ii", is_reset, 0))
            time.sleep(0.001)  # so that the server has usually begun on them

    deadline = time.monotonic() + 15
    while (reply := ask(b"PRODUCER wire\n")) != b"OK\n":
        assert reply == b"ERR busy\n" and time.monotonic() < deadline, (requests, is_reset, reply)
        time.sleep(0.1)


server = subprocess.Popen(
    [os.environ["PROGRAM"], "--listen", "%s:%d" % ADDRESS],
    stdout=subprocess.PIPE,
    preexec_fn=lambda: resource.setrlimit(resource.RLIMIT_NOFILE, (MAX_FILES, MAX_FILES)),
)
try:
    assert server.stdout.readline().startswith(b"listening on")
    assert ask(b"JOIN map\n") == b"OK\n"
    for first, second, is_reset in itertools.product(REQUESTS, REQUESTS, [False, True]):
        abandon(first + second, is_reset)

    # A client that has only closed its sending side still gets every reply.
    with connect() as reader:
        reader.sendall(b"WAIT map 300\nWAIT map 300\nAPPEND ohio 1\n")
        reader.shutdown(socket.SHUT_WR)
        assert reader.makefile("rb").read() == b"OK 0\nOK 0\nOK 1 0\n"
finally:
    server.kill()
