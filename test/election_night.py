#!/usr/bin/env python3
"""Runs the built server through a flood, a kill and the calm afterward, over real sockets.

The test runner sets PROGRAM and PORT. Set ROUNDS for a longer flood.
"""
import os
import socket
import subprocess
import time
from concurrent.futures import ThreadPoolExecutor

PORT = int(os.environ["PORT"])
ROUNDS = int(os.environ.get("ROUNDS", 300))
PRODUCERS = 8
DISTRICTS = [f"district-{number:03}" for number in range(435)]
COMMAND = [os.environ["PROGRAM"], "--listen", f"127.0.0.1:{PORT}", "--window", "200ms",
           "--busy-above", "200", "--quiet-up-to", "20", "--calm-windows", "2"]


class Client:
    def __init__(self):
        self.socket = socket.create_connection(("127.0.0.1", PORT), timeout=60)
        self.input = self.socket.makefile(encoding="utf-8")

    def send(self, *requests):
        self.socket.sendall("".join(f"{request}\n" for request in requests).encode())

    def ok(self):
        reply = self.input.readline().split()
        assert reply[:1] == ["OK"], reply
        return reply[1:]

    def ask(self, request):
        self.send(request)
        return self.ok()

    def listing(self, request):
        count, *rest = self.ask(request)
        return [self.input.readline().split() for _ in range(int(count))], rest


def start():
    server = subprocess.Popen(COMMAND, stdout=subprocess.PIPE)
    assert server.stdout.readline().startswith(b"listening on")
    return server


def open_count(client):
    """Also checks that the open shards cover every key exactly once."""
    shards, _ = client.listing("SHARDS")
    lows = [shard[5].removeprefix("from=") for shard in shards]
    highs = [shard[6].removeprefix("before=") for shard in shards]
    assert lows == [""] + highs[:-1] and highs[-1] == "" and lows == sorted(set(lows)), shards
    return len(shards)


def produce(districts):
    """Sends each district's updates in order, and returns the most shards that it saw open."""
    client, most_open = Client(), 0
    for number in range(ROUNDS):
        client.send(*(f"APPEND {district} {number}" for district in districts))
        for _ in districts:
            client.ok()
        most_open = max(most_open, open_count(client))
        time.sleep(0.005)  # so that the flood spans several windows, however fast the machine is
    return most_open


def consume(name):
    """Reads until it has every update of the flood, and checks each district's order."""
    client, counts = Client(), dict.fromkeys(DISTRICTS, 0)
    client.ask(f"JOIN {name}")
    while min(counts.values()) < ROUNDS:
        pending, _ = client.listing(f"WAIT {name} 30")
        assert pending, "the consumer was left with nothing to read"
        for shard, *_ in reversed(pending):
            updates, (position, rest) = client.listing(f"READ {name} {shard}")
            for _, district, number in updates:
                assert int(number) == counts[district], (district, number, counts[district])
                counts[district] += 1
            if rest == "end":
                client.listing(f"FINISH {name} {shard} {position}")
            else:
                client.ask(f"CHECKPOINT {name} {shard} {position}")


def flood():
    with ThreadPoolExecutor(PRODUCERS + 1) as pool:
        live = pool.submit(consume, "live")
        shares = [DISTRICTS[index::PRODUCERS] for index in range(PRODUCERS)]
        most_open = max(pool.map(produce, shares))
        live.result()
    assert most_open > 1, "the flood split nothing"


def wait_for_one_shard():
    client, deadline = Client(), time.monotonic() + 60
    while open_count(client) > 1:
        assert time.monotonic() < deadline, "the shards weren't merged"
        time.sleep(0.1)


def largest_updates_reach_many_waiters():
    client, key, body = Client(), "k" * 128, "b" * 65_536
    while pending := client.listing("WAIT late 0")[0]:
        shard, _, size, _ = pending[0]
        client.listing(f"FINISH late {shard} {size.removeprefix('size=')}")

    waiters = [Client() for _ in range(200)]
    for waiter in waiters:
        waiter.send("WAIT late 60")
    client.send(*[f"APPEND {key} {body}"] * 100)
    shard = [client.ok() for _ in range(100)][0][0]
    for waiter in waiters:
        assert waiter.ok() == ["1"] and waiter.input.readline().startswith(f"{shard} open")
        updates, rest = waiter.listing(f"READ late {shard}")
        assert updates == [[str(n), key, body] for n in range(4)] and rest == ["4", "more"]


server = start()
try:
    flood()
    assert subprocess.run(COMMAND, timeout=30).returncode == 3, "a second server used the data"

    server.kill()
    server.wait()
    server = start()
    consume("late")
    wait_for_one_shard()
    largest_updates_reach_many_waiters()

    server.terminate()
    assert server.wait(timeout=10) == 0
finally:
    server.kill()
