#!/usr/bin/env python3
"""Fills the built server's memory with consumers, and has a producer and workers connect again.

It takes over a minute. Run it in an empty folder, with PROGRAM and PORT set.
"""
import os
import socket
import subprocess
import time
from concurrent.futures import ThreadPoolExecutor
from contextlib import closing

ADDRESS = ("127.0.0.1", int(os.environ["PORT"]))
SHARDS = 256
KEYS = [f"district-{number:04}" for number in range(2_000)]


class Client:
    def __init__(self):
        self.socket = socket.create_connection(ADDRESS, timeout=60)
        self.input = self.socket.makefile(encoding="utf-8")

    def close(self):
        self.input.close()
        self.socket.close()

    def send(self, *requests):
        self.socket.sendall("".join(f"{request}\n" for request in requests).encode())

    def ok(self):
        reply = self.input.readline().split()
        assert reply[:1] == ["OK"], reply
        return reply[1:]

    def ask(self, request):
        self.send(request)
        return self.ok()

    def listing(self, request):
        return [self.input.readline().split() for _ in range(int(self.ask(request)[0]))]


def start(*flags, **variables):
    command = [os.environ["PROGRAM"], "--listen", "%s:%d" % ADDRESS, *flags]
    server = subprocess.Popen(command, stdout=subprocess.PIPE, env=os.environ | variables)
    assert server.stdout.readline().startswith(b"listening on")
    return server


def append_round(client):
    for first in range(0, len(KEYS), 250):
        client.send(*(f"APPEND {key} 1" for key in KEYS[first:first + 250]))
        for _ in range(250):
            client.ok()


def split():
    client, deadline = Client(), time.monotonic() + 60
    while len(client.listing("SHARDS")) < SHARDS:
        assert time.monotonic() < deadline, "the flood didn't split enough shards"
        append_round(client)


def name(number):
    """The longest names fill the memory soonest."""
    return f"chart-{number}".ljust(128, "-") if number else "map"


def fill_memory():
    """Catches consumers up until one gets ERR down. Several at a time share the syncs."""
    with closing(Client()) as client:
        sizes = [client.ask(f"SHARD {shard}")[2].removeprefix("size=") for shard in range(1, SHARDS)]

    def catch_up(chart):
        with closing(Client()) as client:
            ends = (f"FINISH {chart} {shard} {size}" for shard, size in enumerate(sizes, 1))
            client.send(f"JOIN {chart}", *ends)
            client.socket.shutdown(socket.SHUT_WR)
            client.socket.settimeout(None)  # so that one call waits for all the replies
            return client.socket.recv(1 << 16, socket.MSG_WAITALL)

    with ThreadPoolExecutor(8) as pool:
        for first in range(0, 10_000, 8):
            replies = list(pool.map(catch_up, map(name, range(first, first + 8))))
            if any(reply.endswith(b"ERR down\n") for reply in replies):
                return
    raise AssertionError("the memory never filled")


def reconnect(chart, worker_name):
    """Begins as README.md tells a producer and a worker to."""
    producer, worker = Client(), Client()
    producer.ask("PRODUCER ap")
    shard, position = producer.ask("APPEND ohio 2")

    worker.ask(f"JOIN {chart}")
    worker.ask(f"WORKER {chart} {worker_name}")
    assert len(worker.listing(f"READY {chart}")) == SHARDS
    assert worker.listing(f"READ {chart} {shard} {position}") == [[position, "ohio", "2"]]
    worker.ask(f"CHECKPOINT {chart} {shard} {int(position) + 1}")
    return producer, worker


def wait_for_no_workers(client, chart):
    deadline = time.monotonic() + 2
    while client.listing(f"WORKERS {chart}"):
        assert time.monotonic() < deadline, "the worker didn't end"
        time.sleep(0.01)


server = start("--window", "100ms", "--busy-above", "2", "--quiet-up-to", "1",
               "--calm-windows", "1000000")
try:
    split()
    server.kill()
    server.wait()

    server = start("--window", "1h", STET_MEMORY="64M")
    fill_memory()

    # Appends go on taking memory, which uses up the store's own reserve.
    desk = Client()
    for _ in range(10):
        for chart in name(0), name(1):
            for worker_name in "a", "w" * 128:
                for client in *reconnect(chart, worker_name), *reconnect(chart, worker_name):
                    client.close()
                wait_for_no_workers(desk, chart)
        append_round(desk)
    desk.ask(f"LEAVE {name(1)}")
finally:
    server.kill()
