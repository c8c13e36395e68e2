#!/usr/bin/env python3
"""Has 540 interpreters draw an hour at once, while a clerk uploads. README.md says how to run it."""
import os
import random
import sys
import time
from concurrent.futures import ThreadPoolExecutor

sys.path.insert(0, os.path.join(os.path.dirname(os.path.abspath(__file__)), "../test"))
from harness import CROWD, ROLES, Client, full_hearing, peaks_of, running_server, write_tokens


def upload_full_hearing(rng):
    clerk = Client("luz")
    clerk.ask(f"CREATE new 48000 {7_200 * 48_000} q e")
    for track, index, piece in full_hearing(rng):
        clerk.put("new", track, index, piece)


def main():
    write_tokens(ROLES)
    rng = random.Random(1)
    minute = rng.randbytes(60 * 96_000)
    with running_server(1_024):
        Client("rosa").upload("h", 48_000, {"q": minute * 60})
        expected = (0, peaks_of(minute, 48_000) * 60)
        clients = [Client(person) for person in CROWD[:180] for _ in range(3)]

        def draw(client):
            client.socket.settimeout(1_800)
            assert client.peaks("h", "q", 0, 48_000, 3_600) == expected

        with ThreadPoolExecutor(1 + len(clients)) as pool:
            uploading = pool.submit(upload_full_hearing, rng)
            time.sleep(5)
            list(pool.map(draw, clients))
            uploading.result()


main()
