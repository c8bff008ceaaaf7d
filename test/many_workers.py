#!/usr/bin/env python3
"""Has 100 workers share 256 shards of the built server in a flood, and pauses and then loses most.

Set ROUNDS for a longer flood.
"""
import contextlib
import os
import random
import threading
import time
from concurrent.futures import ThreadPoolExecutor

from harness import DISTRICTS, MAX_SHARDS, SPLIT_EAGERLY, Client, Refused, Server

ROUNDS = int(os.environ.get("ROUNDS", 50))
WORKERS, SURVIVORS = 100, 16

drawn = dict.fromkeys(DISTRICTS, 0)  # how many of each district's updates the chart has used
chart_lock = threading.Lock()
workers_are_dying = threading.Event()


@contextlib.contextmanager
def stopping_at(*words):
    """Leaves the block if a request is refused with one of these words."""
    try:
        yield
    except Refused as refusal:
        if refusal.word not in words:
            raise


def draw(updates):
    with chart_lock:
        for _, district, number in updates:
            assert int(number) == drawn[district], (district, number, drawn[district])
            drawn[district] += 1


def work(index):
    """Follows README.md's loop. A worker that dies does so with a page that it hasn't used."""
    with Client(timeout=90) as client, stopping_at("ended"):
        client.tell(f"WORKER map worker-{index}")
        while True:
            pending = client.listing("WAIT map 60")
            assert pending, "a wait ended with nothing to read"
            for shard, *_ in pending:
                page = None
                with stopping_at("not_held", "finished"):
                    page = client.read("map", shard)
                if page is None:
                    continue
                if index >= SURVIVORS and workers_are_dying.is_set():
                    return
                use(client, shard, *page)


def use(client, shard, updates, position, rest):
    """Only a shard whose page was empty may have been passed on since the read."""
    draw(updates)
    with stopping_at() if updates else stopping_at("not_held"):
        if rest == "end":
            client.listing(f"FINISH map {shard} {position}")
        elif updates:
            client.tell(f"CHECKPOINT map {shard} {position}")


class Producer(Client):
    rounds = 0

    def send_round(self):
        self.append(DISTRICTS, self.rounds)
        self.rounds += 1


def wait_until_drawn(producer, workers, worker_count):
    """Also checks that the open shards end up shared evenly, each with one unpaused holder."""
    open_ids = sorted(shard[0] for shard in producer.listing("SHARDS"))
    deadline = time.monotonic() + 60
    while True:
        lines = producer.listing("WORKERS map")
        shares = [line[1].removeprefix("shards=").split(",")
                  for line in lines if line[-1] != "paused"]
        if (len(lines) == worker_count and sorted(sum(shares, [])) == open_ids
                and all(line[2] == "behind=0" for line in lines)):
            break
        for worker in workers:
            if worker.done():
                worker.result()
        assert time.monotonic() < deadline, lines
        time.sleep(0.05)

    assert max(map(len, shares)) - min(map(len, shares)) <= 1, lines
    assert set(drawn.values()) == {producer.rounds}


def pause_and_resume(producer, workers):
    """A pause may find its worker with a page in hand, and `draw` notices if that's used twice."""
    def tell(command, indexes):
        for index in indexes:
            producer.tell(f"{command} map worker-{index}")

    choices = random.Random(1)
    for _ in range(ROUNDS):
        producer.send_round()
        for command in "PAUSE", "RESUME":
            tell(command, choices.sample(range(WORKERS), 5))
    wait_until_drawn(producer, workers, WORKERS)

    tell("PAUSE", range(WORKERS))
    producer.send_round()
    tell("RESUME", range(WORKERS))
    wait_until_drawn(producer, workers, WORKERS)


def flood(pool):
    producer, deadline = Producer(timeout=90), time.monotonic() + 60
    producer.tell("JOIN map")

    # Workers keep arriving while the shards are split.
    workers = []
    for index in range(WORKERS):
        workers.append(pool.submit(work, index))
        if index % 4 == 0:
            producer.send_round()
    while len(producer.listing("SHARDS")) < MAX_SHARDS:
        assert time.monotonic() < deadline, "the flood didn't split enough shards"
        producer.send_round()
    for _ in range(ROUNDS):
        producer.send_round()
    wait_until_drawn(producer, workers, WORKERS)

    pause_and_resume(producer, workers)

    workers_are_dying.set()
    for _ in range(ROUNDS):
        producer.send_round()
    wait_until_drawn(producer, workers, SURVIVORS)

    producer.tell("LEAVE map")
    for worker in workers:
        worker.result()


# The server is killed first, so that a failure doesn't leave the pool waiting for its workers.
with ThreadPoolExecutor(WORKERS) as threads, Server(f"--window 200ms {SPLIT_EAGERLY}"):
    flood(threads)
