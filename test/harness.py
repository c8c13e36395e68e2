"""Starts the built server and talks to it, for the scripts in test/ and slow/.

The test runner sets PROGRAM and PORT, and starts each script in an empty folder.
"""
import os
import resource
import socket
import subprocess
from array import array
from contextlib import contextmanager
from hashlib import sha256

PORT = int(os.environ["PORT"])
CROWD = [f"person{number}" for number in range(200)]
LONG_NAMES = [f"{number:0128}" for number in range(100)]
ROLES = {"rosa": 2, "luz": 2} | {person: 1 for person in ["ana", "beto"] + CROWD + LONG_NAMES}

# A script holds more connections than a shell's usual limit allows.
_, MAX_FILES = resource.getrlimit(resource.RLIMIT_NOFILE)
resource.setrlimit(resource.RLIMIT_NOFILE, (MAX_FILES, MAX_FILES))


def write_tokens(people):
    with open("tokens.new", "w") as tokens:
        tokens.writelines(f"{name} {ROLES[name]} {name}-0123456789abcdef\n" for name in people)
    os.replace("tokens.new", "tokens")


@contextmanager
def running_server(max_files=None, memory=None, port=PORT):
    """Runs the server on the folder `data`, and kills it at the end if it's still running."""

    def limit_files():
        if max_files:
            resource.setrlimit(resource.RLIMIT_NOFILE, (max_files, max_files))

    command = [os.environ["PROGRAM"], "--listen", f"127.0.0.1:{port}", "--tokens", "tokens"]
    env = os.environ | ({"STET_MEMORY": memory} if memory else {})
    with open("server.log", "a") as log:
        server = subprocess.Popen(
            command, stdout=subprocess.PIPE, stderr=log, env=env, preexec_fn=limit_files
        )
    try:
        if not server.stdout.readline().startswith(b"listening"):
            raise NotStarted(server.wait(), open("server.log").read())
        yield server
    finally:
        server.kill()
        server.wait()


def shut_down(server):
    server.terminate()
    assert server.wait(timeout=30) == 0


def failed_start(max_files=None, port=PORT):
    """Returns the NotStarted of a server that has to refuse to start."""
    try:
        with running_server(max_files, port=port):
            raise AssertionError("the server started")
    except NotStarted as failure:
        return failure


class NotStarted(Exception):
    def __init__(self, code, log):
        self.code, self.log = code, log


class Busy(Exception):
    """The server had no room for a connection."""


class Refused(Exception):
    """A request got any other error."""

    def __init__(self, line, error):
        super().__init__(f"{line} gave ERR {error}")
        self.error = error


class Client:
    def __init__(self, person):
        self.socket = socket.create_connection(("127.0.0.1", PORT), timeout=120)
        self.replies = self.socket.makefile("rb")
        self.ask(f"AUTH {person}-0123456789abcdef")

    def ask(self, line, body=b""):
        """Returns the words after OK."""
        self.socket.sendall(f"{line}\n".encode() + body)
        reply = self.replies.readline().decode().split()
        if reply == ["ERR", "busy"]:
            self.close()
            raise Busy(line)
        if reply[:1] == ["ERR"]:
            raise Refused(line, reply[1])
        assert reply[:1] == ["OK"], f"{line} gave {reply}"
        return reply[1:]

    def ask_with_turns(self, command, turns):
        return self.ask(f"{command} {len(turns)}", "".join(f"{turn}\n" for turn in turns).encode())

    def send(self, line):
        self.socket.sendall(f"{line}\n".encode())

    def close(self):
        self.replies.close()
        self.socket.close()

    def put(self, recording, track, index, piece):
        self.ask(f"PUT {recording} {track} {index} {len(piece)} {sha256(piece).hexdigest()}", piece)

    def upload(self, recording, rate, tracks):
        length = len(next(iter(tracks.values()))) // 2
        self.ask(f"CREATE {recording} {rate} {length} {' '.join(tracks)}")
        for track, samples in tracks.items():
            for index, piece in enumerate(cut(samples, rate)):
                self.put(recording, track, index, piece)
        self.ask(f"PUBLISH {recording}")

    def get(self, recording, track, index):
        _, size, digest = self.ask(f"GET {recording} {track} {index}")
        piece = self.replies.read(int(size))
        assert sha256(piece).hexdigest() == digest
        return piece

    def repair(self, recording, track, held):
        body = "".join(f"{index} {sha256(piece).hexdigest()}\n" for index, piece in enumerate(held))
        _, count = self.ask(f"REPAIR {recording} {track} {len(held)}", body.encode())
        return [int(self.replies.readline()) for _ in range(int(count))]

    def peaks(self, recording, track, start, width, count):
        """Returns the version, and each column's lowest and highest sample."""
        version, size = self.ask(f"PEAKS {recording} {track} {start} {width} {count}")
        lines = [self.replies.readline().split() for _ in range(int(size))]
        return int(version), [(int(low), int(high)) for low, high in lines]


def full_hearing(rng):
    """Yields each piece of two hours of the tracks q and e at 48 kHz, with its track and index."""
    for track in ["q", "e"]:
        for index in range(7_200):
            yield track, index, rng.randbytes(96_000)


def peaks_of(samples, width):
    columns = [array("h", column) for column in cut(samples, width)]
    return [(min(column), max(column)) for column in columns]


def cut(samples, rate):
    return [bytes(samples[at : at + 2 * rate]) for at in range(0, len(samples), 2 * rate)]
