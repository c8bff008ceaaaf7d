#!/usr/bin/env python3
"""Checks that the built server keeps its prompt workers when it's frozen or overloaded."""
import resource
import signal
import threading
import time
from concurrent.futures import ThreadPoolExecutor

from harness import Client, Server, save_max_shards

WORKERS, WAITERS = 100, 2_000


def catch_up():
    client = Client()
    for name in "map", "bars":
        client.tell(f"JOIN {name}")
    while pending := client.listing("WAIT map 0"):
        for shard, status, size, _ in pending:
            end = f"map {shard} {size.removeprefix('size=')}"
            if status == "closed":
                client.listing(f"FINISH {end}")
            else:
                client.tell(f"CHECKPOINT {end}")


def work(name, has_begun, is_over):
    """Sends a request 0.1 s after every reply. A few are long enough to take several reads."""
    client = Client()
    client.tell(f"WORKER bars {name}")
    has_begun.release()
    padding = " " * 50_000 if name.endswith("0") else ""
    while not is_over.wait(0.1):
        client.listing(f"READY bars{padding}")
    client.listing("READY bars")


def hold_up_workers(hold_up):
    """`work` fails if a prompt worker is ended."""
    has_begun, is_over, mute = threading.Semaphore(0), threading.Event(), Client()
    with ThreadPoolExecutor(WORKERS) as pool:
        try:
            names = [f"worker-{number:03}" for number in range(WORKERS)]
            workers = [pool.submit(work, name, has_begun, is_over) for name in names]
            assert all(has_begun.acquire(timeout=60) for _ in names)
            mute.tell("WORKER bars mute")
            hold_up()
            time.sleep(2)
            listed = [line[0] for line in Client().listing("WORKERS bars")]
        finally:
            is_over.set()
    for worker in workers:
        worker.result()
    assert listed == names, listed


def freeze():
    server.process.send_signal(signal.SIGSTOP)
    time.sleep(2)
    server.process.send_signal(signal.SIGCONT)


def wait_together():
    for waiter in waiters:
        waiter.send("WAIT map 1")
    for waiter in waiters:
        assert waiter.ok() == ["0"]


_, max_files = resource.getrlimit(resource.RLIMIT_NOFILE)
resource.setrlimit(resource.RLIMIT_NOFILE, (max_files, max_files))
save_max_shards()
with Server("--window 1h --worker-timeout 1s") as server:
    catch_up()
    hold_up_workers(freeze)

    waiters = [Client() for _ in range(WAITERS)]
    for waiter in waiters:
        waiter.ask("SHARD 1")
    hold_up_workers(wait_together)
