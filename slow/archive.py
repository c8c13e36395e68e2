#!/usr/bin/env python3
"""Fills the archive under a file limit of 256, and has interpreters take every connection they can.

It writes up to 11 GB. README.md says how to run it.
"""
import os
import random
import sys

sys.path.insert(0, os.path.join(os.path.dirname(os.path.abspath(__file__)), "../test"))
from harness import (
    ROLES,
    Client,
    Refused,
    check_clerk_seals_in_a_crowd,
    full_hearing,
    start_server,
    write_tokens,
)


def upload_until_refused(clerk, rng):
    """Returns the recording and the place of the piece that was refused, and its samples."""
    for name in [f"h{number}" for number in range(8)]:
        clerk.ask(f"CREATE {name} 48000 {7_200 * 48_000} q e")
        for track, index, piece in full_hearing(rng):
            try:
                clerk.put(name, track, index, piece)
            except Refused as refusal:
                assert refusal.error == "full" and name != "h0", refusal
                counts = [index, 0] if track == "q" else [7_200, index]
                assert clerk.ask(f"UPLOADED {name}") == [str(count) for count in counts]
                return name, track, index, piece
        clerk.ask(f"PUBLISH {name}")


def main():
    write_tokens(ROLES)
    server = start_server(256)
    try:
        clerk = Client("rosa")
        refused = upload_until_refused(clerk, random.Random(1))
        assert clerk.get("h0", "q", 0) == next(full_hearing(random.Random(1)))[2]
        clerk.ask("SEAL h0 first q 0 1 e 0 1")
        check_clerk_seals_in_a_crowd("SEAL h0 second q 1 2 e 1 2")

        server.kill()
        server.wait()
        server = start_server(256)
        check_clerk_seals_in_a_crowd("SEAL h0 third q 2 3 e 2 3")

        server.kill()
        server.wait()
        server = start_server(4_096)
        if refused:
            Client("rosa").put(*refused)
    finally:
        server.kill()


main()
