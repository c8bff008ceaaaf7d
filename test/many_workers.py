#!/usr/bin/env python3
"""Has 100 workers share 256 shards of the built server in a flood, and pauses and then loses most.

The test runner sets PROGRAM and PORT. Set ROUNDS for a longer flood.
"""
import contextlib
import os
import random
import socket
import subprocess
import threading
import time
from concurrent.futures import ThreadPoolExecutor

ADDRESS = ("127.0.0.1", int(os.environ["PORT"]))
ROUNDS = int(os.environ.get("ROUNDS", 50))
WORKERS, SHARDS, SURVIVORS = 100, 256, 16
DISTRICTS = [f"district-{number:04}" for number in range(2_000)]

drawn = dict.fromkeys(DISTRICTS, 0)  # how many of each district's updates the chart has used
chart_lock = threading.Lock()
workers_are_dying = threading.Event()


class Ended(Exception):
    pass


class Client:
    def __init__(self):
        self.socket = socket.create_connection(ADDRESS, timeout=90)
        self.input = self.socket.makefile(encoding="utf-8")

    def ask(self, request):
        self.socket.sendall(f"{request}\n".encode())
        reply = self.input.readline().split()
        if reply == ["ERR", "ended"]:
            raise Ended
        return reply

    def lines(self, count):
        return [self.input.readline().split() for _ in range(count)]

    def listing(self, request):
        reply = self.ask(request)
        return reply, self.lines(int(reply[1]) if reply[0] == "OK" else 0)


def draw(updates):
    with chart_lock:
        for _, district, number in updates:
            assert int(number) == drawn[district], (district, number, drawn[district])
            drawn[district] += 1


def work(index):
    """Follows README.md's loop. A worker that dies does so with a page that it hasn't used."""
    client, passed_on = Client(), [["ERR", "not_held"], ["ERR", "finished"]]
    with client.socket, client.input, contextlib.suppress(Ended):
        assert client.ask(f"WORKER map worker-{index}") == ["OK"]
        while True:
            _, pending = client.listing("WAIT map 60")
            assert pending, "a wait ended with nothing to read"
            for shard, *_ in pending:
                reply, updates = client.listing(f"READ map {shard}")
                if reply in passed_on:
                    continue
                if index >= SURVIVORS and workers_are_dying.is_set():
                    return
                _, _, position, rest = reply
                draw(updates)
                if rest == "end":
                    reply, _ = client.listing(f"FINISH map {shard} {position}")
                elif updates:
                    reply = client.ask(f"CHECKPOINT map {shard} {position}")
                assert reply[0] == "OK" or (reply == ["ERR", "not_held"] and not updates), reply


class Producer(Client):
    rounds = 0

    def send_round(self):
        replies = [self.ask("\n".join(f"APPEND {key} {self.rounds}" for key in DISTRICTS))]
        assert all(reply[0] == "OK" for reply in replies + self.lines(len(DISTRICTS) - 1))
        self.rounds += 1


def wait_until_drawn(producer, workers, worker_count):
    """Also checks that the open shards end up shared evenly, each with one unpaused holder."""
    open_ids = sorted(shard[0] for shard in producer.listing("SHARDS")[1])
    deadline = time.monotonic() + 60
    while True:
        _, lines = producer.listing("WORKERS map")
        shares = [line[1].removeprefix("shards=").split(",")
                  for line in lines if line[-1] != "paused"]
        if (len(lines) == worker_count and sorted(sum(shares, [])) == open_ids
                and all(line[2] == "behind=0" for line in lines)):
            break
        for worker in workers:
            if worker.done():
                worker.result()
        assert time.monotonic() < deadline, lines
        time.sleep(0.05)

    assert max(map(len, shares)) - min(map(len, shares)) <= 1, lines
    assert set(drawn.values()) == {producer.rounds}


def pause_and_resume(producer, workers):
    """A pause may find its worker with a page in hand, and `draw` notices if that's used twice."""
    def tell(command, indexes):
        for index in indexes:
            assert producer.ask(f"{command} map worker-{index}") == ["OK"]

    choices = random.Random(1)
    for _ in range(ROUNDS):
        producer.send_round()
        for command in "PAUSE", "RESUME":
            tell(command, choices.sample(range(WORKERS), 5))
    wait_until_drawn(producer, workers, WORKERS)

    tell("PAUSE", range(WORKERS))
    producer.send_round()
    tell("RESUME", range(WORKERS))
    wait_until_drawn(producer, workers, WORKERS)


def flood(pool):
    producer, deadline = Producer(), time.monotonic() + 60
    assert producer.ask("JOIN map") == ["OK"]

    # Workers keep arriving while the shards are split.
    workers = []
    for index in range(WORKERS):
        workers.append(pool.submit(work, index))
        if index % 4 == 0:
            producer.send_round()
    while len(producer.listing("SHARDS")[1]) < SHARDS:
        assert time.monotonic() < deadline, "the flood didn't split enough shards"
        producer.send_round()
    for _ in range(ROUNDS):
        producer.send_round()
    wait_until_drawn(producer, workers, WORKERS)

    pause_and_resume(producer, workers)

    workers_are_dying.set()
    for _ in range(ROUNDS):
        producer.send_round()
    wait_until_drawn(producer, workers, SURVIVORS)

    assert producer.ask("LEAVE map") == ["OK"]
    for worker in workers:
        worker.result()


server = subprocess.Popen(
    [os.environ["PROGRAM"], "--listen", "%s:%d" % ADDRESS, "--window", "200ms",
     "--busy-above", "2", "--quiet-up-to", "1", "--calm-windows", "1000000"],
    stdout=subprocess.PIPE,
)
with ThreadPoolExecutor(WORKERS) as threads:
    try:
        assert server.stdout.readline().startswith(b"listening on")
        flood(threads)
    finally:
        server.kill()
