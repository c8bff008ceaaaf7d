#!/usr/bin/env python3
"""Checks that clients who have gone don't keep the built server's connections from a producer."""
import itertools
import socket
import struct
import time

from harness import Client, Server

MAX_FILES = 256  # The server has room for fewer connections than this.

# Each of these leaves the server waiting for something else: input, the rest of a line, the disk
# or news.
REQUESTS = [b"", b"PRODUCER desk\n", b"READY ma", b"JOIN pie\nLEAVE pie\n", b"WAIT map 300\n"]


def name_producer():
    with Client(timeout=30) as client:
        return client.reply("PRODUCER wire")


def abandon(requests, is_reset):
    for _ in range(MAX_FILES):
        with Client(timeout=30) as client:
            client.socket.sendall(requests)
            linger = struct.pack("ii", is_reset, 0)
            client.socket.setsockopt(socket.SOL_SOCKET, socket.SO_LINGER, linger)
            time.sleep(0.001)  # so that the server has usually begun on them

    deadline = time.monotonic() + 15
    while (reply := name_producer()) != "OK":
        assert reply == "ERR busy" and time.monotonic() < deadline, (requests, is_reset, reply)
        time.sleep(0.1)


with Server(max_files=MAX_FILES):
    with Client(timeout=30) as desk:
        desk.tell("JOIN map")
    for first, second, is_reset in itertools.product(REQUESTS, REQUESTS, [False, True]):
        abandon(first + second, is_reset)

    # A client that has only closed its sending side still gets every reply.
    with Client(timeout=30) as reader:
        reader.send("WAIT map 300", "WAIT map 300", "APPEND ohio 1")
        reader.socket.shutdown(socket.SHUT_WR)
        assert reader.input.read() == "OK 0\nOK 0\nOK 1 0\n"
