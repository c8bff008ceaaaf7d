#!/usr/bin/env python3
"""Checks that clients who have gone don't keep the built server's connections from a producer.

The test runner sets PROGRAM and PORT.
"""
import os
import resource
import socket
import subprocess
import time

ADDRESS = ("127.0.0.1", int(os.environ["PORT"]))
MAX_FILES = 256  # The server has room for fewer connections than this.


def connect():
    return socket.create_connection(ADDRESS, timeout=30)


def ask(request):
    with connect() as client:
        client.sendall(request)
        return client.makefile("rb").readline()


def abandon(requests):
    for _ in range(MAX_FILES):
        with connect() as client:
            client.sendall(requests)

    deadline = time.monotonic() + 15
    while (reply := ask(b"PRODUCER wire\n")) != b"OK\n":
        assert reply == b"ERR busy\n" and time.monotonic() < deadline, (requests, reply)
        time.sleep(0.1)


server = subprocess.Popen(
    [os.environ["PROGRAM"], "--listen", "%s:%d" % ADDRESS],
    stdout=subprocess.PIPE,
    preexec_fn=lambda: resource.setrlimit(resource.RLIMIT_NOFILE, (MAX_FILES, MAX_FILES)),
)
try:
    assert server.stdout.readline().startswith(b"listening on")
    assert ask(b"JOIN map\n") == b"OK\n"
    abandon(b"WAIT map 300\n")
finally:
    server.kill()
