#!/usr/bin/env python3
"""Has callers go on sending after they've been refused, while a clerk keeps signing in to seal."""
import socket
import time
from concurrent.futures import ThreadPoolExecutor
from itertools import count

from harness import CROWD, PORT, ROLES, Client, running_server, write_tokens

SEAL_NAMES = (f"p{number}" for number in count())


def sign_in_line(person):
    return f"AUTH {person}-0123456789abcdef\n".encode()


def try_to_send(connection, line):
    """Returns whether the connection is still there."""
    try:
        connection.send(line)
    except BlockingIOError:
        pass
    except OSError:
        connection.close()
        return False
    return True


def flood(opening, per_second, pause, seconds):
    """Sends `opening` on each new connection, and then INFO after each pause until it's dropped."""
    connections, opened, began = [], 0, time.monotonic()
    while (elapsed := time.monotonic() - began) < seconds:
        connections = [each for each in connections if try_to_send(each, b"INFO h\n")]
        while opened < elapsed * per_second:
            connection = socket.create_connection(("127.0.0.1", PORT), timeout=30)
            connection.setblocking(False)
            if try_to_send(connection, opening):
                connections.append(connection)
            opened += 1
        time.sleep(max(0, began + elapsed + pause - time.monotonic()))

    for connection in connections:
        connection.close()


def check_clerk_seals_during(opening, per_second, pause, seconds):
    with ThreadPoolExecutor(1) as pool:
        flooding = pool.submit(flood, opening, per_second, pause, seconds)
        while not flooding.done():
            began = time.monotonic()
            clerk = Client("rosa")
            clerk.ask(f"SEAL h {next(SEAL_NAMES)} q 0 1 q 0 1")
            clerk.close()
            assert time.monotonic() - began < 5, "a clerk had to wait"
            check_one_who_waits(sign_in_line("nadie"), b"ERR token\n")
            time.sleep(0.25)
        flooding.result()


def check_every_ending():
    """However the server ends a connection, one who waits reads why, and a flood does no harm."""
    welcome, long_line = b"OK beto interpreter\n", b"x" * 5_000 + b"\n"
    endings = [
        (sign_in_line("nadie"), b"ERR token\n"),
        (long_line, b"ERR bad\n"),
        (b"GET / HTTP/1.1\r\n", b""),
        (sign_in_line("beto") + b"nonsense\n", welcome + b"ERR bad\n"),
        (sign_in_line("beto") + long_line, welcome + b"ERR bad\n"),
    ]
    for opening, replies in endings:
        check_one_who_waits(opening, replies)

    # The interpreters hold nearly all that they may, which leaves little but the clerks' eighth.
    crowd = [Client(person) for person in CROWD for _ in range(3)]
    for opening, _ in endings:
        check_clerk_seals_during(opening, per_second=300, pause=0.02, seconds=2)

    for client in crowd:
        client.close()


def check_one_who_waits(request, replies):
    with socket.create_connection(("127.0.0.1", PORT), timeout=30) as connection:
        connection.sendall(request)
        time.sleep(0.05)
        assert connection.makefile("rb").read() == replies


def main():
    write_tokens(ROLES)
    with running_server(1_024):
        Client("rosa").upload("h", 2, {"q": b"AaBbCcDd"})
        check_every_ending()
        check_clerk_seals_during(sign_in_line("ana"), per_second=100, pause=0.05, seconds=12)
        check_clerk_seals_during(sign_in_line("ana"), per_second=300, pause=0.02, seconds=6)


main()
