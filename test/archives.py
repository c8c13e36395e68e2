#!/usr/bin/env python3
"""Fills archives of several shapes, and checks that each leaves the files that a clerk needs.

With little memory the store's files are small, so there a few hundred MB stand for many hearings.
"""
import os
import random
import shutil
import socket
from concurrent.futures import ThreadPoolExecutor

from harness import (
    CROWD,
    PORT,
    ROLES,
    Busy,
    Client,
    Refused,
    failed_start,
    full_hearing,
    running_server,
    write_tokens,
)


def check_clerk_seals_in_a_crowd(seal):
    """Eight interpreters take turns to open connections, until each has been told ERR busy."""
    clients, waiting = [], CROWD[:8]
    while waiting:
        person = waiting.pop(0)
        try:
            clients.append(Client(person))
            waiting.append(person)
        except Busy:
            pass

    assert len(clients) >= 8
    clients.append(Client("luz"))
    clients[-1].ask(seal)
    for client in clients:
        client.close()


def upload_until_full(clerk, name, tracks, pieces):
    """Returns the arguments of the PUT that got ERR full, or None if every piece was stored."""
    counts = dict.fromkeys(tracks, 0)
    for track, index, piece in pieces:
        try:
            clerk.put(name, track, index, piece)
        except Refused as refusal:
            assert refusal.error == "full" and index == counts[track], refusal
            assert clerk.ask(f"UPLOADED {name}") == [str(count) for count in counts.values()]
            return name, track, index, piece
        counts[track] = index + 1


def fill_with_draft(name, rate, takes):
    """Sends each piece `takes` times. Returns the PUT that was refused."""
    rng, clerk = random.Random(name), Client("rosa")
    clerk.ask(f"CREATE {name} {rate} {1_000_000 * rate} q")
    indexes = range(4_000_000_000 // (2 * rate))
    pieces = (("q", index, rng.randbytes(2 * rate)) for index in indexes for _ in range(takes))
    refused = upload_until_full(clerk, name, ["q"], pieces)
    assert refused, "the archive never filled"

    # A piece that's already there can still be replaced.
    _, _, index, _ = refused
    assert index > 0
    clerk.put(name, "q", index - 1, rng.randbytes(2 * rate))
    clerk.close()
    return refused


def fill_with_hearings(clerk, rng):
    """Publishes each one that fits. Returns the PUT that was refused."""
    for name in [f"h{number}" for number in range(8)]:
        clerk.ask(f"CREATE {name} 48000 {7_200 * 48_000} q e")
        if refused := upload_until_full(clerk, name, ["q", "e"], full_hearing(rng)):
            assert name != "h0"
            return refused
        clerk.ask(f"PUBLISH {name}")
    raise AssertionError("the archive never filled")


def check_files_are_left(server, max_files):
    """Connections that never sign in take every place, even those for turning callers away."""
    silent = []
    for _ in range(max_files):
        silent.append(socket.create_connection(("127.0.0.1", PORT)))
        assert len(os.listdir(f"/proc/{server.pid}/fd")) < max_files, "the server ran out of files"
    for connection in silent:
        connection.close()


def check_archive(max_files, memory, rates, takes):
    shutil.rmtree("data", ignore_errors=True)
    with running_server(max_files, memory):
        clerk = Client("rosa")
        clerk.upload("h", 2, {"q": b"AaBb"})
        names = [f"draft{number}" for number in range(len(rates))]
        with ThreadPoolExecutor(len(rates)) as pool:
            refused = list(pool.map(fill_with_draft, names, rates, [takes] * len(rates)))

        assert clerk.get("h", "q", 0) == b"AaBb"
        check_clerk_seals_in_a_crowd("SEAL h first q 0 1 q 0 1")

    with running_server(max_files, memory):
        check_clerk_seals_in_a_crowd("SEAL h second q 1 2 q 1 2")

    # With all the memory it likes, the server takes as many connections as it has files for.
    with running_server(max_files) as server:
        check_clerk_seals_in_a_crowd("SEAL h third q 1 2 q 1 2")
        check_files_are_left(server, max_files)

    with running_server(4_096, memory):
        Client("rosa").put(*refused[0])


def check_full_hearings():
    shutil.rmtree("data", ignore_errors=True)
    with running_server(256):
        clerk = Client("rosa")
        refused = fill_with_hearings(clerk, random.Random(1))
        assert clerk.get("h0", "q", 0) == next(full_hearing(random.Random(1)))[2]
        clerk.ask("SEAL h0 first q 0 1 e 0 1")
        check_clerk_seals_in_a_crowd("SEAL h0 second q 1 2 e 1 2")

    with running_server(256):
        check_clerk_seals_in_a_crowd("SEAL h0 third q 2 3 e 2 3")

    with running_server(4_096):
        Client("rosa").put(*refused)


def check_refuses_to_start(max_files, needed):
    failure = failed_start(max_files)
    assert failure.code == 1
    assert f"needs a file limit of {needed}, but it's {max_files}" in failure.log


def main():
    write_tokens(ROLES)
    check_refuses_to_start(64, needed=256)
    check_full_hearings()
    check_refuses_to_start(256, needed=644)  # Its last piece was put under a higher limit.
    check_archive(256, "64M", rates=[48_000], takes=1)
    check_archive(256, "64M", rates=[192_000], takes=8)
    check_archive(300, "128M", rates=[8_000, 44_100, 48_000, 192_000], takes=1)
    check_archive(1_024, "64M", rates=[192_000] * 6, takes=2)


main()
