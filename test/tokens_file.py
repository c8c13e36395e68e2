#!/usr/bin/env python3
"""Changes the tokens file under the built server, in ways that a simulated disk can't."""
import os
import signal
import time
from functools import partial

from harness import ROLES, Client, running_server, shut_down, write_tokens


def check_withdrawn_token():
    client = Client("ana")
    write_tokens(["rosa", "beto"])
    for _ in range(300):
        client.socket.sendall(b"INFO h\n")
        if client.replies.readline() == b"ERR token\n":
            return
        time.sleep(0.1)
    raise AssertionError("a withdrawn token still works")


def replace_tokens_with(make):
    make("tokens.new")
    os.replace("tokens.new", "tokens")


def check_unreadable_tokens_files():
    """A pipe that nobody writes to never answers, and a link may lead to a folder or to nothing."""
    for make in [os.mkfifo, partial(os.symlink, "."), partial(os.symlink, "nowhere")]:
        client = Client("rosa")
        replace_tokens_with(make)
        time.sleep(2)
        client.send("UNSEAL h p")
        assert client.replies.read() == b"ERR down\n"
        write_tokens(ROLES)
        time.sleep(2)
    assert Client("rosa").ask("INFO h")[0] == "1"
    assert "0123456789abcdef" not in open("server.log").read()


def check_edit_during_a_stall(server):
    """The edit keeps the file's size and time, and the server wakes with requests waiting."""
    withdrawn, listed = Client("ana"), Client("beto")
    server.send_signal(signal.SIGSTOP)
    stat = os.stat("tokens")
    with open("tokens", "r+") as tokens:
        edited = tokens.read().replace("ana 1 ana-0", "ana 1 ana-9")
        tokens.seek(0)
        tokens.write(edited)
    os.utime("tokens", ns=(stat.st_atime_ns, stat.st_mtime_ns))
    time.sleep(2)
    for client in [withdrawn, listed]:
        client.send("INFO h")
    server.send_signal(signal.SIGCONT)
    assert withdrawn.replies.readline() == b"ERR token\n"
    assert listed.replies.readline().startswith(b"OK ")


def main():
    write_tokens(ROLES)
    with running_server() as server:
        clerk = Client("rosa")
        clerk.upload("h", 2, {"q": b"AaBb"})
        clerk.ask("SEAL h p q 0 1 q 0 1")

        check_withdrawn_token()
        check_unreadable_tokens_files()
        check_edit_during_a_stall(server)
        shut_down(server)


main()
