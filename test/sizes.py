#!/usr/bin/env python3
"""Runs the largest pieces, seals, orders and repairs through the built server."""
import random
from concurrent.futures import ThreadPoolExecutor

from harness import LONG_NAMES, ROLES, Client, cut, peaks_of, running_server, shut_down, write_tokens


def silence(samples, start, end):
    samples[2 * start : 2 * end] = bytes(2 * (end - start))


def check_largest_pieces_with_many_callers(rng):
    rate = 192_000
    tracks = {f"t{number}": bytearray(rng.randbytes(2 * (2 * rate + 1))) for number in range(16)}
    clerk = Client("rosa")
    clerk.upload("wide", rate, tracks)
    clerk.ask(f"SEAL wide p t0 5 {rate + 5} t15 {rate} {2 * rate + 1}")
    silence(tracks["t0"], 5, rate + 5)
    silence(tracks["t15"], rate, 2 * rate + 1)

    def download(track):
        client = Client("ana")
        assert b"".join(client.get("wide", track, index) for index in range(3)) == tracks[track]
        expected = peaks_of(tracks[track][2:], rate)
        assert client.peaks("wide", track, 1, rate, 3_600) == (1, expected)

    with ThreadPoolExecutor(64) as pool:
        list(pool.map(download, list(tracks) * 4))


def seal_an_hour(rng):
    """Fills an order, and returns the Spanish track's pieces as they're heard before and after."""
    rate = 2_000
    length = 3_600 * rate
    spanish = bytearray(rng.randbytes(2 * length))
    before = cut(spanish, rate)
    clerk = Client("rosa")
    clerk.upload("long", rate, {"quechua": rng.randbytes(2 * length), "spanish": spanish})
    for number in range(2_000):
        start = rng.randrange(length - 2 * rate)
        later, end = start + rate // 2, start + rate
        clerk.ask(f"SEAL long p{number} quechua {start} {later} spanish {later} {end}")
        silence(spanish, later, end)
    return before, cut(spanish, rate)


def check_largest_seal():
    """Its names and numbers are as long as they can be, and so are its ORDER and its log."""
    name, other, length = '"' * 128, "\\" * 128, 1 << 40
    starts = range(length - 2_001, length)
    turns = [f"{name} {start} {length} {other} {start} {length}" for start in starts]
    clerk = Client("rosa")
    clerk.ask(f"CREATE {name} 1 {length} {name} {other}")
    clerk.ask(f"SEAL {name} {name} {turns[0]}")
    for person in LONG_NAMES:
        clerk.ask(f"CLEAR {name} {name} {person}")
    assert clerk.ask_with_turns(f"EXTEND {name} {name}", turns[:-1]) == ["102"]
    assert clerk.ask_with_turns(f"RECUT {name} {name} 102", turns[:0:-1]) == ["103"]

    assert clerk.ask(f"ORDER {name}") == ["103", "2000"]
    for turn in turns[1:]:
        assert clerk.replies.readline().decode() == f"{name} {turn} {' '.join(LONG_NAMES)}\n"

    logged = [line.split(" of 2000: ")[1] for line in open("server.log") if " of 2000: " in line]
    unescaped = [line.replace('"', "").encode().decode("unicode_escape") for line in logged]
    assert unescaped == [f"{turn}\n" for turn in turns[:-1] + turns[:0:-1]]


def check_recuts_with_many_callers():
    """The two cuts have no turn in common, but withhold the same samples of the track a."""
    clerk = Client("rosa")
    clerk.upload("busy", 4_000, {"a": b"Aa" * 4_000, "b": b"Bb" * 4_000})
    cuts = [[f"a {i} {i + 1} b {i + lag} 3000" for i in range(2_000)] for lag in [0, 1]]
    clerk.ask("SEAL busy p a 0 2000 b 0 3000")

    def recut():
        for version in range(1, 9):
            clerk.ask_with_turns(f"RECUT busy p {version}", cuts[version % 2])

    def listen(_):
        client = Client("ana")
        while not recutting.done():
            assert client.get("busy", "a", 0) == bytes(4_000) + b"Aa" * 2_000

    with ThreadPoolExecutor(9) as pool:
        recutting = pool.submit(recut)
        list(pool.map(listen, range(8)))
        recutting.result()


def check_repair(held, expected):
    client = Client("beto")
    listed = client.repair("long", "spanish", held)
    assert listed == [index for index in range(len(held)) if held[index] != expected[index]]
    assert 0 < len(listed) < len(held)
    for index in listed:
        held[index] = client.get("long", "spanish", index)
    assert held == expected
    assert client.repair("long", "spanish", held) == []


def check_full_order_after_a_kill(rng):
    with running_server():
        before, after = seal_an_hour(rng)

    with running_server() as server:
        waveform = Client("beto").peaks("long", "spanish", 0, 2_000, 3_600)
        assert waveform == (2_000, peaks_of(b"".join(after), 2_000))
        check_repair(before, after)
        shut_down(server)


def main():
    write_tokens(ROLES)
    rng = random.Random(1)
    with running_server():
        check_largest_pieces_with_many_callers(rng)
        check_largest_seal()
        check_recuts_with_many_callers()
    check_full_order_after_a_kill(rng)


main()
