#!/usr/bin/env python3
"""Has a consumer with the longest name and 520,000 finished shards leave the built server.

It takes several minutes. Run it in an empty folder, with PROGRAM and PORT set.
"""
import contextlib
import shutil
import sys
import time
from concurrent.futures import ThreadPoolExecutor
from pathlib import Path

sys.path.insert(0, str(Path(__file__).resolve().parent.parent / "test"))
from harness import DISTRICTS, Client, Server

SHARDS, NAME = 520_000, "n" * 128
CHURN = "--window 10ms --busy-above 2 --quiet-up-to 1 --calm-windows 1 --max-shards 4096"


@contextlib.contextmanager
def connected(flags="--window 1h"):
    """Starts the server and yields a client. The server is killed with that still connected."""
    with Server(flags):
        client = Client(timeout=120)
        yield client
    client.close()


def ready(client):
    return client.listing(f"READY {NAME}")


def make_shards(client):
    while client.reply(f"SHARD {SHARDS}") == "ERR no_shard":
        for _ in range(12):
            client.append(2 * DISTRICTS[:1_000], 1)
        time.sleep(0.12)


def finish_request(line):
    shard, _, size, _ = line
    return f"FINISH {NAME} {shard} {size.removeprefix('size=')}"


def finish_closed_shards(client):
    client.tell(f"JOIN {NAME}")
    while closed := [line for line in ready(client) if line[1] == "closed"]:
        client.send(*map(finish_request, closed))
        for _ in closed:
            (count,) = client.ok()
            client.lines(count)


def expect_fresh_start(client):
    assert client.reply(f"READY {NAME}") == "ERR no_consumer"
    client.tell(f"JOIN {NAME}")
    (only,) = ready(client)
    assert only[:2] == ["1", "closed"] and only[3] == "checkpoint=0", only
    assert [line[0] for line in client.listing(finish_request(only))] == ["2", "3"]


def leave_beside_appends(client):
    producer, slowest = Client(timeout=120), 0
    with ThreadPoolExecutor(1) as pool:
        leaving = pool.submit(client.tell, f"LEAVE {NAME}")
        while not leaving.done():
            began = time.monotonic()
            producer.ask("APPEND ohio 1")
            slowest = max(slowest, time.monotonic() - began)
        leaving.result()
    assert client.reply(f"READY {NAME}") == "ERR no_consumer"
    print(f"the slowest append beside the LEAVE took {slowest:.2f} s")


def copy_folder(source, target):
    shutil.rmtree(target, ignore_errors=True)
    shutil.copytree(source, target)


with connected(CHURN) as client:
    make_shards(client)
with connected() as client:
    finish_closed_shards(client)
copy_folder("data", "caught-up")

with connected() as client:
    place = ready(client)
    leave_beside_appends(client)
with connected() as client:
    expect_fresh_start(client)

for delay in 0, 0.1, 1:
    copy_folder("caught-up", "data")
    with connected() as client:
        client.send(f"LEAVE {NAME}")
        time.sleep(delay)
    with connected() as client:
        if client.reply(f"WORKERS {NAME}") == "OK 0":
            assert ready(client) == place
        else:
            expect_fresh_start(client)
