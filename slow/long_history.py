#!/usr/bin/env python3
"""Has a consumer with the longest name and 520,000 finished shards leave the built server.

It takes several minutes. Run it in an empty folder, with PROGRAM and PORT set.
"""
import os
import shutil
import socket
import subprocess
import threading
import time

ADDRESS = ("127.0.0.1", int(os.environ["PORT"]))
SHARDS, NAME = 520_000, "n" * 128
APPENDS = [f"APPEND district-{number:03} 1" for number in range(1_000)]


class Client:
    def __init__(self):
        self.socket = socket.create_connection(ADDRESS, timeout=120)
        self.input = self.socket.makefile(encoding="utf-8")

    def send(self, *requests):
        self.socket.sendall("".join(f"{request}\n" for request in requests).encode())

    def reply(self):
        return self.input.readline().rstrip()

    def ask(self, request):
        self.send(request)
        return self.reply()

    def lines(self):
        word, count = self.reply().split()
        assert word == "OK", count
        return [self.reply() for _ in range(int(count))]

    def ready(self):
        self.send(f"READY {NAME}")
        return self.lines()


def restart(*flags, copy=None):
    """Kills any server that's running, and may then copy one folder over another."""
    global server
    if server:
        server.kill()
        server.wait()
    if copy:
        shutil.rmtree(copy[1], ignore_errors=True)
        shutil.copytree(*copy)
    command = [os.environ["PROGRAM"], "--listen", "%s:%d" % ADDRESS, *(flags or ["--window", "1h"])]
    server = subprocess.Popen(command, stdout=subprocess.PIPE)
    assert server.stdout.readline().startswith(b"listening on")
    return Client()


def make_shards(client):
    while client.ask(f"SHARD {SHARDS}") == "ERR no_shard":
        for _ in range(12):
            client.send(*APPENDS, *APPENDS)
            assert all(client.reply().startswith("OK") for _ in 2 * APPENDS)
        time.sleep(0.12)


def finish_closed_shards(client):
    assert client.ask(f"JOIN {NAME}") == "OK"
    while closed := [line.split() for line in client.ready() if " closed " in line]:
        client.send(*(f"FINISH {NAME} {shard} {size[5:]}" for shard, _, size, _ in closed))
        for _ in closed:
            client.lines()


def expect_fresh_start(client):
    assert client.ask(f"READY {NAME}") == "ERR no_consumer"
    assert client.ask(f"JOIN {NAME}") == "OK"
    (only,) = client.ready()
    assert only.startswith("1 closed ") and only.endswith(" checkpoint=0"), only
    client.send(f"FINISH {NAME} 1 {only.split()[2][5:]}")
    assert [line.split()[0] for line in client.lines()] == ["2", "3"]


def leave_beside_appends(client):
    replies = []
    leaving = threading.Thread(target=lambda: replies.append(client.ask(f"LEAVE {NAME}")))
    producer, slowest = Client(), 0
    leaving.start()
    while leaving.is_alive():
        began = time.monotonic()
        assert producer.ask("APPEND ohio 1").startswith("OK")
        slowest = max(slowest, time.monotonic() - began)
    assert replies == ["OK"], replies
    assert client.ask(f"READY {NAME}") == "ERR no_consumer"
    print(f"the slowest append beside the LEAVE took {slowest:.2f} s")


server = None
try:
    make_shards(restart("--window", "10ms", "--busy-above", "2", "--quiet-up-to", "1",
                        "--calm-windows", "1", "--max-shards", "4096"))
    finish_closed_shards(restart())

    client = restart(copy=("data", "caught-up"))
    place = client.ready()
    leave_beside_appends(client)
    expect_fresh_start(restart())

    for delay in 0, 0.1, 1:
        restart(copy=("caught-up", "data")).send(f"LEAVE {NAME}")
        time.sleep(delay)
        client = restart()
        if client.ask(f"WORKERS {NAME}") == "OK 0":
            assert client.ready() == place
        else:
            expect_fresh_start(client)
finally:
    server.kill()
