#!/usr/bin/env python3
"""Checks that clients who have gone free their connections while the built server's syncs fail.

The failures are injected by strace.
"""
import contextlib
import os
import shutil
import subprocess
import sys
import time

from harness import Client, Server

MAX_FILES = 256  # The server has room for fewer connections than this.


def skip(reason):
    with open(os.environ["SKIP_FILE"], "w") as file:
        file.write(reason)
    sys.exit(0)


def expect_down(client, request):
    with client:
        client.send(request)
        assert client.input.read() == "ERR down\n", request


def expect_soon(request, *lines):
    deadline = time.monotonic() + 2
    while True:
        with Client(timeout=2) as client:
            client.send(request)
            if (first := client.line()) == lines[0]:
                assert [client.line() for _ in lines[1:]] == list(lines[1:]), request
                return
        assert time.monotonic() < deadline, (request, first)
        time.sleep(0.05)


@contextlib.contextmanager
def failing_syncs(pid):
    tracer = subprocess.Popen(
        ["strace", "-f", "-p", str(pid), "-o", os.devnull, "-e", "trace=fsync,fdatasync",
         "-e", "inject=fsync,fdatasync:error=EIO"],
        stderr=subprocess.PIPE,
    )
    try:
        if b"attached" not in tracer.stderr.readline():
            skip("strace can't attach to the server")
        yield
    finally:
        tracer.terminate()
        tracer.wait()


if not shutil.which("strace"):
    skip("it needs strace")

with Server(max_files=MAX_FILES) as server:
    worker = Client(timeout=30)
    for request in "JOIN map", "JOIN bars", "WORKER map g":
        worker.tell(request)
    worker.socket.settimeout(2)

    with failing_syncs(server.process.pid):
        expect_down(Client(timeout=2), "APPEND ohio 1")
        expect_down(Client(timeout=2), "WORKER map h")
        expect_down(worker, "READ map 1")
        for number in range(MAX_FILES):
            with Client(timeout=2) as client:
                client.send(f"WORKER map try-{number}")
                time.sleep(0.001)  # so that the server has usually begun on it
        expect_soon("READY bars", "OK 1", "1 open size=0 checkpoint=0")

    expect_soon("WORKERS map", "OK 0")
