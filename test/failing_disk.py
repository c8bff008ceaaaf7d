#!/usr/bin/env python3
"""Checks that clients who have gone free their connections while the built server's syncs fail.

The test runner sets PROGRAM and PORT. The failures are injected by strace.
"""
import contextlib
import os
import resource
import shutil
import socket
import subprocess
import sys
import time

ADDRESS = ("127.0.0.1", int(os.environ["PORT"]))
MAX_FILES = 256  # The server has room for fewer connections than this.


def skip(reason):
    with open(os.environ["SKIP_FILE"], "w") as file:
        file.write(reason)
    sys.exit(0)


def connect():
    return socket.create_connection(ADDRESS, timeout=2)


def ask(client, request):
    client.sendall(request)
    return client.recv(1 << 16)


def expect_down(client, request):
    with client:
        assert ask(client, request) == b"ERR down\n" and client.recv(1) == b"", request


def expect_soon(request, reply):
    deadline = time.monotonic() + 2
    while True:
        with connect() as client:
            got = ask(client, request)
        if got == reply:
            return
        assert time.monotonic() < deadline, (request, got)
        time.sleep(0.05)


@contextlib.contextmanager
def failing_syncs():
    tracer = subprocess.Popen(
        ["strace", "-f", "-p", str(server.pid), "-o", os.devnull, "-e", "trace=fsync,fdatasync",
         "-e", "inject=fsync,fdatasync:error=EIO"],
        stderr=subprocess.PIPE,
    )
    try:
        if b"attached" not in tracer.stderr.readline():
            skip("strace can't attach to the server")
        yield
    finally:
        tracer.terminate()
        tracer.wait()


if not shutil.which("strace"):
    skip("it needs strace")

server = subprocess.Popen(
    [os.environ["PROGRAM"], "--listen", "%s:%d" % ADDRESS],
    stdout=subprocess.PIPE,
    preexec_fn=lambda: resource.setrlimit(resource.RLIMIT_NOFILE, (MAX_FILES, MAX_FILES)),
)
try:
    assert server.stdout.readline().startswith(b"listening on")
    worker = socket.create_connection(ADDRESS, timeout=30)
    for request in b"JOIN map\n", b"JOIN bars\n", b"WORKER map g\n":
        assert ask(worker, request) == b"OK\n"
    worker.settimeout(2)

    with failing_syncs():
        expect_down(connect(), b"APPEND ohio 1\n")
        expect_down(connect(), b"WORKER map h\n")
        expect_down(worker, b"READ map 1\n")
        for number in range(MAX_FILES):
            with connect() as client:
                client.sendall(b"WORKER map try-%d\n" % number)
                time.sleep(0.001)  # so that the server has usually begun on it
        expect_soon(b"READY bars\n", b"OK 1\n1 open size=0 checkpoint=0\n")

    expect_soon(b"WORKERS map\n", b"OK 0\n")
finally:
    server.kill()
