#!/usr/bin/env python3
"""Draws hours at 48 kHz on the built server, while a clerk amends their orders."""
import random
import time
from concurrent.futures import ThreadPoolExecutor, wait

from harness import CROWD, ROLES, Client, peaks_of, running_server, write_tokens

RATE = 48_000


def check_an_hours_waveform(rng):
    """Each column begins halfway through a piece, so the last is cut short."""
    half, length = RATE // 2, 3_600 * RATE
    second = rng.randbytes(2 * RATE)
    clerk, client = Client("rosa"), Client("ana")
    clerk.upload("hour", RATE, {"a": second * 3_600})
    whole, last = peaks_of(second, RATE), peaks_of(second[2 * half :], RATE)

    def draw():
        began = time.monotonic()
        reply = client.peaks("hour", "a", half, RATE, 3_600)
        assert time.monotonic() - began < 5, "an hour's waveform took too long"
        return reply

    def column(index):
        start = half + index * RATE
        return f"a {start} {start + RATE} a {start} {start + RATE}"

    def draw_during(request):
        """Returns the waveform, and how many requests another caller made meanwhile."""
        with ThreadPoolExecutor(1) as pool:
            drawing, count = pool.submit(draw), 0
            while count < 2_000 and not drawing.done():
                request(count)
                count += 1
        return drawing.result(), count

    reply, served = draw_during(lambda _: clerk.ask("INFO hour"))
    assert reply == (0, whole * 3_599 + last)
    assert served > 10, "nobody else was served"

    # The clerk seals one column after another, behind the one that's being drawn.
    clerk.ask(f"SEAL hour p {column(0)}")
    (version, peaks), _ = draw_during(
        lambda done: clerk.ask_with_turns("EXTEND hour p", [column(done)])
    )
    assert peaks == [(0, 0)] * version + whole * (3_599 - version) + last

    # A full order of turns, each of which covers nearly the whole track twice.
    version, end = int(clerk.ask("INFO hour")[0]), length - half
    turns = [f"a {start} {end} a {start} {end}" for start in range(2_000)]
    clerk.ask_with_turns(f"RECUT hour p {version}", turns)
    assert draw() == (version + 1, [(0, 0)] * 3_599 + last)


def check_moving_end(name, recorded, steps):
    """Eight interpreters draw an hour, while a clerk moves the end of one long turn each second.

    Each RECUT moves it by the next of these steps, in seconds, and they go round.
    """
    clerk, clients = Client("rosa"), [Client(person) for person in CROWD[:8]]
    end = 3_500
    version = int(clerk.ask(f"SEAL h {name} q 0 {end * RATE} e 0 {end * RATE}")[0])
    ends = {version: end}

    with ThreadPoolExecutor(8) as pool:
        deadline = time.monotonic() + 5
        drawings = [pool.submit(client.peaks, "h", "q", 0, RATE, 3_600) for client in clients]
        pause = 0.1
        while (waiting := wait(drawings, pause).not_done) and time.monotonic() < deadline:
            end += steps[version % len(steps)]
            turn = f"q 0 {end * RATE} e 0 {end * RATE}"
            version = int(clerk.ask_with_turns(f"RECUT h {name} {version}", [turn])[0])
            ends[version] = end
            pause = min(1, deadline - time.monotonic())

    assert not waiting, f"{len(waiting)} waveforms took over five seconds"
    for drawn_version, peaks in [drawing.result() for drawing in drawings]:
        assert peaks == [(0, 0)] * ends[drawn_version] + recorded[ends[drawn_version] :]
    clerk.ask(f"UNSEAL h {name}")


def main():
    write_tokens(ROLES)
    minute = random.Random(1).randbytes(60 * 2 * RATE)
    with running_server():
        check_an_hours_waveform(random.Random(1))

        Client("rosa").upload("h", RATE, {"q": minute * 60, "e": minute * 60})
        recorded = peaks_of(minute, RATE) * 60
        check_moving_end("sooner", recorded, steps=[-1])
        check_moving_end("later", recorded, steps=[1])
        check_moving_end("both", recorded, steps=[1, -1])


main()
