#!/usr/bin/env python3
"""Has eight interpreters draw an hour, while a clerk moves the end of one long turn each second."""
import random
import time
from concurrent.futures import ThreadPoolExecutor, wait

from harness import CROWD, ROLES, Client, peaks_of, running_server, write_tokens

RATE = 48_000


def check_moving_end(name, recorded, steps):
    """Each RECUT moves the end by the next of these steps, in seconds, and they go round."""
    clerk, clients = Client("rosa"), [Client(person) for person in CROWD[:8]]
    end = 3_500
    version = int(clerk.ask(f"SEAL h {name} q 0 {end * RATE} e 0 {end * RATE}")[0])
    ends = {version: end}

    with ThreadPoolExecutor(8) as pool:
        deadline = time.monotonic() + 5
        drawings = [pool.submit(client.peaks, "h", "q", 0, RATE, 3_600) for client in clients]
        pause = 0.1
        while (waiting := wait(drawings, pause).not_done) and time.monotonic() < deadline:
            end += steps[version % len(steps)]
            turn = f"q 0 {end * RATE} e 0 {end * RATE}"
            version = int(clerk.ask_with_turns(f"RECUT h {name} {version}", [turn])[0])
            ends[version] = end
            pause = min(1, deadline - time.monotonic())

    assert not waiting, f"{len(waiting)} waveforms took over five seconds"
    for drawn_version, peaks in [drawing.result() for drawing in drawings]:
        assert peaks == [(0, 0)] * ends[drawn_version] + recorded[ends[drawn_version] :]
    clerk.ask(f"UNSEAL h {name}")


def main():
    write_tokens(ROLES)
    minute = random.Random(1).randbytes(60 * 2 * RATE)
    with running_server():
        Client("rosa").upload("h", RATE, {"q": minute * 60, "e": minute * 60})
        recorded = peaks_of(minute, RATE) * 60
        check_moving_end("sooner", recorded, steps=[-1])
        check_moving_end("later", recorded, steps=[1])
        check_moving_end("both", recorded, steps=[1, -1])


main()
