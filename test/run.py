#!/usr/bin/env python3
"""Runs the built server at its limits, with real sockets, many callers at once and a kill."""
import os
import random
import signal
import time
from concurrent.futures import ThreadPoolExecutor
from functools import partial

from harness import (
    CROWD,
    LONG_NAMES,
    ROLES,
    Busy,
    Client,
    cut,
    peaks_of,
    running_server,
    shut_down,
    write_tokens,
)

FEW_FILES = 384  # With this many file descriptors, the server has room for 160 connections.


def silence(samples, start, end):
    samples[2 * start : 2 * end] = bytes(2 * (end - start))


def check_largest_pieces_with_many_callers(rng):
    rate = 192_000
    tracks = {f"t{number}": bytearray(rng.randbytes(2 * (2 * rate + 1))) for number in range(16)}
    clerk = Client("rosa")
    clerk.upload("wide", rate, tracks)
    clerk.ask(f"SEAL wide p t0 5 {rate + 5} t15 {rate} {2 * rate + 1}")
    silence(tracks["t0"], 5, rate + 5)
    silence(tracks["t15"], rate, 2 * rate + 1)

    def download(track):
        client = Client("ana")
        assert b"".join(client.get("wide", track, index) for index in range(3)) == tracks[track]
        expected = peaks_of(tracks[track][2:], rate)
        assert client.peaks("wide", track, 1, rate, 3_600) == (1, expected)

    with ThreadPoolExecutor(64) as pool:
        list(pool.map(download, list(tracks) * 4))


def seal_an_hour(rng):
    """Fills an order, and returns the Spanish track's pieces as they're heard before and after."""
    rate = 2_000
    length = 3_600 * rate
    spanish = bytearray(rng.randbytes(2 * length))
    before = cut(spanish, rate)
    clerk = Client("rosa")
    clerk.upload("long", rate, {"quechua": rng.randbytes(2 * length), "spanish": spanish})
    for number in range(2_000):
        start = rng.randrange(length - 2 * rate)
        later, end = start + rate // 2, start + rate
        clerk.ask(f"SEAL long p{number} quechua {start} {later} spanish {later} {end}")
        silence(spanish, later, end)
    return before, cut(spanish, rate)


def check_largest_seal():
    """Its names and numbers are as long as they can be, and so are its ORDER and its log."""
    name, other, length = '"' * 128, "\\" * 128, 1 << 40
    starts = range(length - 2_001, length)
    turns = [f"{name} {start} {length} {other} {start} {length}" for start in starts]
    clerk = Client("rosa")
    clerk.ask(f"CREATE {name} 1 {length} {name} {other}")
    clerk.ask(f"SEAL {name} {name} {turns[0]}")
    for person in LONG_NAMES:
        clerk.ask(f"CLEAR {name} {name} {person}")
    assert clerk.ask_with_turns(f"EXTEND {name} {name}", turns[:-1]) == ["102"]
    assert clerk.ask_with_turns(f"RECUT {name} {name} 102", turns[:0:-1]) == ["103"]

    assert clerk.ask(f"ORDER {name}") == ["103", "2000"]
    for turn in turns[1:]:
        assert clerk.replies.readline().decode() == f"{name} {turn} {' '.join(LONG_NAMES)}\n"

    logged = [line.split(" of 2000: ")[1] for line in open("server.log") if " of 2000: " in line]
    unescaped = [line.replace('"', "").encode().decode("unicode_escape") for line in logged]
    assert unescaped == [f"{turn}\n" for turn in turns[:-1] + turns[:0:-1]]


def check_recuts_with_many_callers():
    """The two cuts have no turn in common, but withhold the same samples of the track a."""
    clerk = Client("rosa")
    clerk.upload("busy", 4_000, {"a": b"Aa" * 4_000, "b": b"Bb" * 4_000})
    cuts = [[f"a {i} {i + 1} b {i + lag} 3000" for i in range(2_000)] for lag in [0, 1]]
    clerk.ask("SEAL busy p a 0 2000 b 0 3000")

    def recut():
        for version in range(1, 9):
            clerk.ask_with_turns(f"RECUT busy p {version}", cuts[version % 2])

    def listen(_):
        client = Client("ana")
        while not recutting.done():
            assert client.get("busy", "a", 0) == bytes(4_000) + b"Aa" * 2_000

    with ThreadPoolExecutor(9) as pool:
        recutting = pool.submit(recut)
        list(pool.map(listen, range(8)))
        recutting.result()


def check_an_hours_waveform(rng):
    """Each column begins halfway through a piece, so the last is cut short."""
    rate, half = 48_000, 24_000
    length = 3_600 * rate
    second = rng.randbytes(2 * rate)
    clerk, client = Client("rosa"), Client("ana")
    clerk.upload("hour", rate, {"a": second * 3_600})
    whole, last = peaks_of(second, rate), peaks_of(second[2 * half :], rate)

    def draw():
        began = time.monotonic()
        reply = client.peaks("hour", "a", half, rate, 3_600)
        assert time.monotonic() - began < 5, "an hour's waveform took too long"
        return reply

    def column(index):
        start = half + index * rate
        return f"a {start} {start + rate} a {start} {start + rate}"

    def draw_during(request):
        """Returns the waveform, and how many requests another caller made meanwhile."""
        with ThreadPoolExecutor(1) as pool:
            drawing, count = pool.submit(draw), 0
            while count < 2_000 and not drawing.done():
                request(count)
                count += 1
        return drawing.result(), count

    reply, served = draw_during(lambda _: clerk.ask("INFO hour"))
    assert reply == (0, whole * 3_599 + last)
    assert served > 10, "nobody else was served"

    # The clerk seals one column after another, behind the one that's being drawn.
    clerk.ask(f"SEAL hour p {column(0)}")
    (version, peaks), _ = draw_during(
        lambda done: clerk.ask_with_turns("EXTEND hour p", [column(done)])
    )
    assert peaks == [(0, 0)] * version + whole * (3_599 - version) + last

    # A full order of turns, each of which covers nearly the whole track twice.
    version, end = int(clerk.ask("INFO hour")[0]), length - half
    turns = [f"a {start} {end} a {start} {end}" for start in range(2_000)]
    clerk.ask_with_turns(f"RECUT hour p {version}", turns)
    assert draw() == (version + 1, [(0, 0)] * 3_599 + last)


def check_repair(held, expected):
    client = Client("beto")
    stale = client.stale("long", "spanish", held)
    assert stale == [index for index in range(len(held)) if held[index] != expected[index]]
    assert 0 < len(stale) < len(held)
    for index in stale:
        held[index] = client.get("long", "spanish", index)
    assert held == expected
    assert client.stale("long", "spanish", held) == []


def check_withdrawn_token():
    client = Client("ana")
    write_tokens(["rosa", "beto"])
    for _ in range(300):
        client.socket.sendall(b"INFO long\n")
        if client.replies.readline() == b"ERR token\n":
            return
        time.sleep(0.1)
    raise AssertionError("a withdrawn token still works")


def replace_tokens_with(make):
    make("tokens.new")
    os.replace("tokens.new", "tokens")


def check_unreadable_tokens_files():
    """A pipe that nobody writes to never answers, and a link may lead to a folder or to nothing."""
    for make in [os.mkfifo, partial(os.symlink, "."), partial(os.symlink, "nowhere")]:
        client = Client("rosa")
        replace_tokens_with(make)
        time.sleep(2)
        client.send("UNSEAL long p0")
        assert client.replies.read() == b"ERR down\n"
        write_tokens(ROLES)
        time.sleep(2)
    assert Client("rosa").ask("INFO long")[0] == "2000"
    assert "0123456789abcdef" not in open("server.log").read()


def check_edit_during_a_stall(server):
    """The edit keeps the file's size and time, and the server wakes with requests waiting."""
    withdrawn, listed = Client("ana"), Client("beto")
    server.send_signal(signal.SIGSTOP)
    stat = os.stat("tokens")
    with open("tokens", "r+") as tokens:
        edited = tokens.read().replace("ana 1 ana-0", "ana 1 ana-9")
        tokens.seek(0)
        tokens.write(edited)
    os.utime("tokens", ns=(stat.st_atime_ns, stat.st_mtime_ns))
    time.sleep(2)
    for client in [withdrawn, listed]:
        client.send("INFO long")
    server.send_signal(signal.SIGCONT)
    assert withdrawn.replies.readline() == b"ERR token\n"
    assert listed.replies.readline().startswith(b"OK ")


def connect_until_busy(person):
    clients = []
    for _ in range(FEW_FILES):
        try:
            clients.append(Client(person))
        except Busy:
            return clients
    raise AssertionError("the server never filled up")


def check_one_person_takes_all_they_can():
    clients = connect_until_busy("ana")
    Client("rosa").ask("SEAL wide urgent t1 0 192000 t2 0 192000")
    assert clients[0].get("wide", "t1", 0) == bytes(384_000)
    Client("beto").ask("INFO wide")


def room_for(person):
    clients = connect_until_busy(person)
    for client in clients:
        client.close()
    return len(clients)


def wait_for_room(count):
    for _ in range(300):
        if room_for("ana") == count:
            return
        time.sleep(0.1)
    raise AssertionError("connections that have ended still take up room")


def check_crowds(rng):
    """Whoever takes all the room they can, and whatever they do with it, a clerk can still seal."""
    room = room_for("ana")
    assert room >= 64
    idle, unfinished, unread = b"", b"REPAIR wide t0 2\n", b"GET wide t0 0\n" * 20
    for size in [1, 2, 3, rng.randrange(4, 20), rng.randrange(20, 160), 200]:
        wait_for_room(room)
        with ThreadPoolExecutor(8) as pool:
            clients = sum(pool.map(connect_until_busy, rng.sample(CROWD, size)), [])
        for client in clients:
            client.socket.sendall(rng.choice([idle, unfinished, unread]))

        clients.append(Client("rosa"))
        clients[-1].ask(f"SEAL wide crowd{size} t3 0 1 t4 0 1")
        if size <= 3:
            clients.append(Client("beto"))  # A few people can't shut another interpreter out.

        for client in clients:
            client.socket.sendall(rng.choice([b"", b"nonsense\n", b"x" * 5_000]))
            client.close()
    wait_for_room(room)


def main():
    write_tokens(ROLES)
    rng = random.Random(1)
    with running_server():
        check_largest_pieces_with_many_callers(rng)
        check_largest_seal()
        check_recuts_with_many_callers()
        check_an_hours_waveform(rng)
        before, after = seal_an_hour(rng)

    with running_server() as server:
        assert Client("beto").peaks("long", "spanish", 0, 2_000, 3_600) == (
            2_000,
            peaks_of(b"".join(after), 2_000),
        )
        check_repair(before, after)
        check_withdrawn_token()
        check_unreadable_tokens_files()
        check_edit_during_a_stall(server)
        shut_down(server)

    write_tokens(ROLES)
    with running_server(FEW_FILES):
        check_one_person_takes_all_they_can()
    with running_server(FEW_FILES):
        check_crowds(rng)


main()
