#!/usr/bin/env python3
"""Checks that the built server keeps its prompt workers when it's frozen or overloaded.

The test runner sets PROGRAM and PORT.
"""
import os
import resource
import signal
import socket
import subprocess
import threading
import time
from concurrent.futures import ThreadPoolExecutor

ADDRESS = ("127.0.0.1", int(os.environ["PORT"]))
SHARDS, WORKERS, WAITERS = 256, 100, 2_000
KEYS = [f"district-{number:04}" for number in range(2_000)]


class Client:
    def __init__(self):
        self.socket = socket.create_connection(ADDRESS, timeout=60)
        self.input = self.socket.makefile(encoding="utf-8")

    def send(self, request):
        self.socket.sendall(f"{request}\n".encode())

    def ok(self):
        reply = self.input.readline().split()
        assert reply[:1] == ["OK"], reply
        return reply[1:]

    def ask(self, request):
        self.send(request)
        return self.ok()

    def listing(self, request):
        return [self.input.readline().split() for _ in range(int(self.ask(request)[0]))]


def start(*flags):
    command = [os.environ["PROGRAM"], "--listen", "%s:%d" % ADDRESS, *flags]
    server = subprocess.Popen(command, stdout=subprocess.PIPE)
    assert server.stdout.readline().startswith(b"listening on")
    return server


def split_and_catch_up():
    client, deadline = Client(), time.monotonic() + 60
    while len(client.listing("SHARDS")) < SHARDS:
        assert time.monotonic() < deadline, "the flood didn't split enough shards"
        client.send("\n".join(f"APPEND {key} 1" for key in KEYS))
        for _ in KEYS:
            client.ok()

    for name in "map", "bars":
        client.ask(f"JOIN {name}")
    while pending := client.listing("WAIT map 0"):
        for shard, status, size, _ in pending:
            end = f"map {shard} {size.removeprefix('size=')}"
            client.listing(f"FINISH {end}") if status == "closed" else client.ask(f"CHECKPOINT {end}")


def work(name, has_begun, is_over):
    """Sends a request 0.1 s after every reply. A few are long enough to take several reads."""
    client = Client()
    client.ask(f"WORKER bars {name}")
    has_begun.release()
    padding = " " * 50_000 if name.endswith("0") else ""
    while not is_over.wait(0.1):
        client.listing(f"READY bars{padding}")
    client.listing("READY bars")


def hold_up_workers(hold_up):
    """`work` fails if a prompt worker is ended."""
    has_begun, is_over, mute = threading.Semaphore(0), threading.Event(), Client()
    with ThreadPoolExecutor(WORKERS) as pool:
        try:
            names = [f"worker-{number:03}" for number in range(WORKERS)]
            workers = [pool.submit(work, name, has_begun, is_over) for name in names]
            assert all(has_begun.acquire(timeout=60) for _ in names)
            mute.ask("WORKER bars mute")
            hold_up()
            time.sleep(2)
            listed = [line[0] for line in Client().listing("WORKERS bars")]
        finally:
            is_over.set()
    for worker in workers:
        worker.result()
    assert listed == names, listed


def freeze():
    server.send_signal(signal.SIGSTOP)
    time.sleep(2)
    server.send_signal(signal.SIGCONT)


def wait_together():
    for waiter in waiters:
        waiter.send("WAIT map 1")
    for waiter in waiters:
        assert waiter.ok() == ["0"]


_, max_files = resource.getrlimit(resource.RLIMIT_NOFILE)
resource.setrlimit(resource.RLIMIT_NOFILE, (max_files, max_files))
server = start("--window", "100ms", "--busy-above", "2", "--quiet-up-to", "1",
               "--calm-windows", "1000000")
try:
    split_and_catch_up()
    server.kill()
    server.wait()

    server = start("--window", "1h", "--worker-timeout", "1s")
    hold_up_workers(freeze)

    waiters = [Client() for _ in range(WAITERS)]
    for waiter in waiters:
        waiter.ask("SHARD 1")
    hold_up_workers(wait_together)
finally:
    server.kill()
