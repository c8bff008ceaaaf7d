#!/usr/bin/env python3
"""Runs the built server through a flood, a kill and the calm afterward, over real sockets.

Set ROUNDS for a longer flood.
"""
import os
import subprocess
import time
from concurrent.futures import ThreadPoolExecutor

from harness import Client, Server, command

ROUNDS = int(os.environ.get("ROUNDS", 300))
PRODUCERS = 8
DISTRICTS = [f"district-{number:03}" for number in range(435)]
FLAGS = "--window 200ms --busy-above 200 --quiet-up-to 20 --calm-windows 2"


def open_count(client):
    """Also checks that the open shards cover every key exactly once."""
    shards = client.listing("SHARDS")
    lows = [shard[5].removeprefix("from=") for shard in shards]
    highs = [shard[6].removeprefix("before=") for shard in shards]
    assert lows == [""] + highs[:-1] and highs[-1] == "" and lows == sorted(set(lows)), shards
    return len(shards)


def produce(districts):
    """Sends each district's updates in order, and returns the most shards that it saw open."""
    client, most_open = Client(), 0
    for number in range(ROUNDS):
        client.append(districts, number)
        most_open = max(most_open, open_count(client))
        time.sleep(0.005)  # so that the flood spans several windows, however fast the machine is
    return most_open


def consume(name):
    """Reads until it has every update of the flood, and checks each district's order."""
    client, counts = Client(), dict.fromkeys(DISTRICTS, 0)
    client.tell(f"JOIN {name}")
    while min(counts.values()) < ROUNDS:
        pending = client.listing(f"WAIT {name} 30")
        assert pending, "the consumer was left with nothing to read"
        for shard, *_ in reversed(pending):
            updates, position, rest = client.read(name, shard)
            for _, district, number in updates:
                assert int(number) == counts[district], (district, number, counts[district])
                counts[district] += 1
            if rest == "end":
                client.listing(f"FINISH {name} {shard} {position}")
            else:
                client.tell(f"CHECKPOINT {name} {shard} {position}")


def flood():
    with ThreadPoolExecutor(PRODUCERS + 1) as pool:
        live = pool.submit(consume, "live")
        shares = [DISTRICTS[index::PRODUCERS] for index in range(PRODUCERS)]
        most_open = max(pool.map(produce, shares))
        live.result()
    assert most_open > 1, "the flood split nothing"


def wait_for_one_shard():
    client, deadline = Client(), time.monotonic() + 60
    while open_count(client) > 1:
        assert time.monotonic() < deadline, "the shards weren't merged"
        time.sleep(0.1)


def largest_updates_reach_many_waiters():
    client, key, body = Client(), "k" * 128, "b" * 65_536
    while pending := client.listing("WAIT late 0"):
        shard, _, size, _ = pending[0]
        client.listing(f"FINISH late {shard} {size.removeprefix('size=')}")

    waiters = [Client() for _ in range(200)]
    for waiter in waiters:
        waiter.send("WAIT late 60")
    shard, _ = client.append([key] * 100, body)[0]
    for waiter in waiters:
        assert waiter.ok() == ["1"] and waiter.line().startswith(f"{shard} open")
        updates, *rest = waiter.read("late", shard)
        assert updates == [[str(n), key, body] for n in range(4)] and rest == ["4", "more"]


with Server(FLAGS):
    flood()
    second = subprocess.run(command(FLAGS), timeout=30)
    assert second.returncode == 3, "a second server used the data"

with Server(FLAGS) as server:
    consume("late")
    wait_for_one_shard()
    largest_updates_reach_many_waiters()

    server.process.terminate()
    assert server.process.wait(timeout=10) == 0
