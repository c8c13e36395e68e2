#!/usr/bin/env python3
"""Starts a second server on a data folder that's in use. It has to leave the first one alone."""
from harness import PORT, ROLES, Client, failed_start, running_server, write_tokens


def main():
    write_tokens(ROLES)
    with running_server():
        clerk = Client("rosa")
        clerk.upload("ondas", 3, {"voz": b"Aa" * 8, "sala": b"Bb" * 8})
        clerk.ask("SEAL ondas u voz 0 1 sala 6 8")

        assert failed_start(port=PORT + 1).code == 3
        assert clerk.ask("ORDER ondas") == ["1", "1"]
        assert clerk.replies.readline() == b"u voz 0 1 sala 6 8\n"


main()
