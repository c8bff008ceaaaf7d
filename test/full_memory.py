#!/usr/bin/env python3
"""Fills the built server's memory with consumers, and has a producer and workers connect again.

The test runner sets PROGRAM and PORT. Set MEMORY for a larger limit, such as 64M.
"""
import os
import socket
import subprocess
import time
from concurrent.futures import ThreadPoolExecutor
from contextlib import closing

ADDRESS = ("127.0.0.1", int(os.environ["PORT"]))
MEMORY = os.environ.get("MEMORY", "32M")
SHARDS = 256
KEYS = [f"district-{number:04}" for number in range(2_000)]


class Client:
    def __init__(self):
        self.socket = socket.create_connection(ADDRESS, timeout=60)
        self.input = self.socket.makefile(encoding="utf-8")

    def close(self):
        self.input.close()
        self.socket.close()

    def send(self, *requests):
        self.socket.sendall("".join(f"{request}\n" for request in requests).encode())

    def ok(self):
        reply = self.input.readline().split()
        assert reply[:1] == ["OK"], reply
        return reply[1:]

    def ask(self, request):
        self.send(request)
        return self.ok()

    def listing(self, request):
        return [self.input.readline().split() for _ in range(int(self.ask(request)[0]))]


def start(*flags, **variables):
    command = [os.environ["PROGRAM"], "--listen", "%s:%d" % ADDRESS, *flags]
    server = subprocess.Popen(command, stdout=subprocess.PIPE, env=os.environ | variables)
    assert server.stdout.readline().startswith(b"listening on")
    return server


def split():
    client, deadline = Client(), time.monotonic() + 60
    while len(client.listing("SHARDS")) < SHARDS:
        assert time.monotonic() < deadline, "the flood didn't split enough shards"
        client.send(*(f"APPEND {key} 1" for key in KEYS))
        for _ in KEYS:
            client.ok()


def name(number):
    """The longest names fill the memory soonest."""
    return f"chart-{number}".ljust(128, "-")


def fill_memory():
    """Catches consumers up until one gets ERR down. Several at a time share the syncs."""
    with closing(Client()) as client:
        sizes = [client.ask(f"SHARD {shard}")[2].removeprefix("size=") for shard in range(1, SHARDS)]

    def catch_up(chart):
        with closing(Client()) as client:
            ends = (f"FINISH {chart} {shard} {size}" for shard, size in enumerate(sizes, 1))
            client.send(f"JOIN {chart}", *ends)
            client.socket.shutdown(socket.SHUT_WR)
            client.socket.settimeout(None)  # so that one call waits for all the replies
            return client.socket.recv(1 << 16, socket.MSG_WAITALL)

    with ThreadPoolExecutor(8) as pool:
        for first in range(0, 10_000, 8):
            replies = list(pool.map(catch_up, map(name, range(first, first + 8))))
            if any(reply.endswith(b"ERR down\n") for reply in replies):
                return
    raise AssertionError("the memory never filled")


def reconnect(chart):
    """Begins as README.md tells a producer and a worker to."""
    producer, worker = Client(), Client()
    producer.ask("PRODUCER ap")
    shard, position = producer.ask("APPEND ohio 2")

    worker.ask(f"JOIN {chart}")
    worker.ask(f"WORKER {chart} {'w' * 128}")
    assert len(worker.listing(f"READY {chart}")) == SHARDS
    assert worker.listing(f"READ {chart} {shard} {position}") == [[position, "ohio", "2"]]
    worker.ask(f"CHECKPOINT {chart} {shard} {int(position) + 1}")
    return producer, worker


server = start("--window", "100ms", "--busy-above", "2", "--quiet-up-to", "1",
               "--calm-windows", "1000000")
try:
    split()
    server.kill()
    server.wait()

    server = start("--window", "1h", STET_MEMORY=MEMORY)
    fill_memory()
    for client in *reconnect(name(0)), *reconnect(name(0)), *reconnect(name(1)):
        client.close()

    desk, deadline = Client(), time.monotonic() + 10
    while desk.listing(f"WORKERS {name(0)}"):
        assert time.monotonic() < deadline, "the worker didn't end"
        time.sleep(0.05)
    desk.ask(f"LEAVE {name(0)}")
finally:
    server.kill()
