#!/usr/bin/env python3
"""Has interpreters take all the connections that they can, and checks that a clerk still seals."""
import random
import time
from concurrent.futures import ThreadPoolExecutor

from harness import CROWD, ROLES, Busy, Client, running_server, shut_down, write_tokens

FEW_FILES = 384  # With this many file descriptors, the server has room for 160 connections.


def connect_until_busy(person):
    clients = []
    for _ in range(FEW_FILES):
        try:
            clients.append(Client(person))
        except Busy:
            return clients
    raise AssertionError("the server never filled up")


def check_one_person_takes_all_they_can():
    clients = connect_until_busy("ana")
    Client("rosa").ask("SEAL wide urgent t1 0 192000 t2 0 192000")
    assert clients[0].get("wide", "t1", 0) == bytes(384_000)
    Client("beto").ask("INFO wide")


def room_for(person):
    clients = connect_until_busy(person)
    for client in clients:
        client.close()
    return len(clients)


def wait_for_room(count):
    for _ in range(300):
        if room_for("ana") == count:
            return
        time.sleep(0.1)
    raise AssertionError("connections that have ended still take up room")


def check_crowds(rng):
    """Whoever takes all the room they can, and whatever they do with it, a clerk can still seal."""
    room = room_for("ana")
    assert room >= 64
    idle, unfinished, unread = b"", b"REPAIR wide t0 2\n", b"GET wide t0 0\n" * 20
    for size in [1, 2, 3, rng.randrange(4, 20), rng.randrange(20, 160), 200]:
        wait_for_room(room)
        with ThreadPoolExecutor(8) as pool:
            clients = sum(pool.map(connect_until_busy, rng.sample(CROWD, size)), [])
        for client in clients:
            client.socket.sendall(rng.choice([idle, unfinished, unread]))

        clients.append(Client("rosa"))
        clients[-1].ask(f"SEAL wide crowd{size} t3 0 1 t4 0 1")
        if size <= 3:
            clients.append(Client("beto"))  # A few people can't shut another interpreter out.

        for client in clients:
            client.socket.sendall(rng.choice([b"", b"nonsense\n", b"x" * 5_000]))
            client.close()
    wait_for_room(room)


def main():
    write_tokens(ROLES)
    rng = random.Random(1)
    with running_server() as server:
        tracks = {f"t{number}": rng.randbytes(384_000) for number in range(5)}
        Client("rosa").upload("wide", 192_000, tracks)
        shut_down(server)

    with running_server(FEW_FILES):
        check_one_person_takes_all_they_can()
    with running_server(FEW_FILES):
        check_crowds(rng)


main()
