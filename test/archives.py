#!/usr/bin/env python3
"""Fills archives of several shapes, and checks that each leaves the files that a clerk needs.

With little memory the store's files are small, so a few hundred MB stand for many hearings.
"""
import os
import random
import shutil
import socket
from concurrent.futures import ThreadPoolExecutor

from harness import (
    PORT,
    ROLES,
    Client,
    Refused,
    check_clerk_seals_in_a_crowd,
    start_server,
    write_tokens,
)


def upload_until_full(name, rate, takes):
    """Sends each piece `takes` times. Returns the index of the one that was refused."""
    rng, clerk = random.Random(name), Client("rosa")
    clerk.ask(f"CREATE {name} {rate} {1_000_000 * rate} q")
    for index in range(4_000_000_000 // (2 * rate)):
        try:
            for _ in range(takes):
                clerk.put(name, "q", index, rng.randbytes(2 * rate))
        except Refused as refusal:
            assert refusal.error == "full" and index > 0, refusal
            assert clerk.ask(f"UPLOADED {name}") == [str(index)]
            clerk.put(name, "q", index - 1, rng.randbytes(2 * rate))
            clerk.close()
            return index
    raise AssertionError("the archive never filled")


def check_files_are_left(server, max_files):
    """Connections that never sign in take every place, even those for turning callers away."""
    silent = []
    for _ in range(max_files):
        silent.append(socket.create_connection(("127.0.0.1", PORT)))
        assert len(os.listdir(f"/proc/{server.pid}/fd")) < max_files, "the server ran out of files"
    for connection in silent:
        connection.close()


def check_archive(max_files, memory, rates, takes):
    shutil.rmtree("data", ignore_errors=True)
    server = start_server(max_files, memory)
    try:
        clerk = Client("rosa")
        clerk.upload("h", 2, {"q": b"AaBb"})
        names = [f"draft{number}" for number in range(len(rates))]
        with ThreadPoolExecutor(len(rates)) as pool:
            counts = list(pool.map(upload_until_full, names, rates, [takes] * len(rates)))

        assert clerk.get("h", "q", 0) == b"AaBb"
        check_clerk_seals_in_a_crowd("SEAL h first q 0 1 q 0 1")

        # With all the memory it likes, the server takes as many connections as it has files for.
        for restart, restart_memory in enumerate([memory, None]):
            server.kill()
            server.wait()
            server = start_server(max_files, restart_memory)
            check_clerk_seals_in_a_crowd(f"SEAL h after{restart} q 1 2 q 1 2")
        check_files_are_left(server, max_files)

        server.kill()
        server.wait()
        server = start_server(4_096, memory)
        Client("rosa").put(names[0], "q", counts[0], bytes(2 * rates[0]))
    finally:
        server.kill()
        server.wait()


def main():
    write_tokens(ROLES)
    check_archive(256, "64M", rates=[48_000], takes=1)
    check_archive(256, "64M", rates=[192_000], takes=8)
    check_archive(300, "128M", rates=[8_000, 44_100, 48_000, 192_000], takes=1)
    check_archive(1_024, "64M", rates=[192_000] * 6, takes=2)


main()
