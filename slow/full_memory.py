#!/usr/bin/env python3
"""Fills the built server's memory with consumers, and has a producer and workers connect again.

It takes over a minute. Run it in an empty folder, with PROGRAM and PORT set.
"""
import socket
import sys
import time
from concurrent.futures import ThreadPoolExecutor
from pathlib import Path

sys.path.insert(0, str(Path(__file__).resolve().parent.parent / "test"))
from harness import MAX_SHARDS, Client, Server, append_to_each_district, save_max_shards


def name(number):
    """The longest names fill the memory soonest."""
    return f"chart-{number}".ljust(128, "-") if number else "map"


def fill_memory():
    """Catches consumers up until one gets ERR down. Several at a time share the syncs."""
    with Client() as client:
        closed = [client.ask(f"SHARD {shard}") for shard in range(1, MAX_SHARDS)]
    sizes = [words[2].removeprefix("size=") for words in closed]

    def catch_up(chart):
        with Client() as client:
            ends = (f"FINISH {chart} {shard} {size}" for shard, size in enumerate(sizes, 1))
            client.send(f"JOIN {chart}", *ends)
            client.socket.shutdown(socket.SHUT_WR)
            client.socket.settimeout(None)  # so that one call waits for all the replies
            return client.socket.recv(1 << 16, socket.MSG_WAITALL)

    with ThreadPoolExecutor(8) as pool:
        for first in range(0, 10_000, 8):
            replies = list(pool.map(catch_up, map(name, range(first, first + 8))))
            if any(reply.endswith(b"ERR down\n") for reply in replies):
                return
    raise AssertionError("the memory never filled")


def reconnect(chart, worker_name):
    """Begins as README.md tells a producer and a worker to."""
    producer, worker = Client(), Client()
    producer.tell("PRODUCER ap")
    shard, position = producer.ask("APPEND ohio 2")

    worker.tell(f"WORKER {chart} {worker_name}")
    assert len(worker.listing(f"READY {chart}")) == MAX_SHARDS
    assert worker.read(chart, shard, position)[0] == [[position, "ohio", "2"]]
    worker.tell(f"CHECKPOINT {chart} {shard} {int(position) + 1}")
    return producer, worker


def join_again(chart):
    """A JOIN adds nothing if the chart is there already, so it needs no room."""
    with Client() as client:
        client.tell(f"JOIN {chart}")


def wait_for_no_workers(client, chart):
    deadline = time.monotonic() + 2
    while client.listing(f"WORKERS {chart}"):
        assert time.monotonic() < deadline, "the worker didn't end"
        time.sleep(0.01)


save_max_shards()
with Server("--window 1h", STET_MEMORY="64M"):
    fill_memory()

    # Appends go on taking memory, which uses up the store's own reserve.
    desk = Client()
    for _ in range(10):
        for chart in name(0), name(1):
            for worker_name in "a", "w" * 128:
                clients = []
                for _ in range(2):  # The second pair takes over from the first.
                    join_again(chart)
                    clients += reconnect(chart, worker_name)
                for client in clients:
                    client.close()
                wait_for_no_workers(desk, chart)
        append_to_each_district(desk)
    desk.tell(f"LEAVE {name(1)}")
