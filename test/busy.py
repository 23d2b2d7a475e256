#!/usr/bin/env python3
# A stranger keeps the built server busy with 9,000 nights, which mustn't make anyone else's late.
import os
import resource
import socket
import struct
import subprocess
import time
from concurrent.futures import ThreadPoolExecutor
from contextlib import ExitStack, contextmanager

PORT = int(os.environ["PORT"])
HOME, STRANGER = "127.0.0.1", "127.0.0.4"
NIGHTS = 9000


class Cook:
    def __init__(self, address, market, name):
        self.connection = socket.create_connection(("127.0.0.1", PORT), 60, (address, 0))
        # A reset frees the port at once. Otherwise a few runs in a row would use them all up.
        self.connection.setsockopt(socket.SOL_SOCKET, socket.SO_LINGER, struct.pack("ii", 1, 0))
        self.unread = ""
        self.send(f"join {market} {name}")
        self.read_past("Type start")

    def send(self, lines):
        self.connection.sendall(f"{lines}\n".encode())

    def read_past(self, wanted):
        """Returns what came before `wanted`."""
        while wanted not in self.unread:
            arrived = self.connection.recv(65536)
            assert arrived, f"never got {wanted!r}"
            self.unread += arrived.decode()
        before, self.unread = self.unread.split(wanted, 1)
        return before


@contextmanager
def waterfront(pair_count):
    """Starts a server. Yields the stranger's cooks and the pairs, all seated, and some threads."""
    command = [os.environ["PROGRAM"], "--listen", f"127.0.0.1:{PORT}", "--turn-time", "10s"]
    with subprocess.Popen(command, stdout=subprocess.PIPE) as server, ExitStack() as stack:
        stack.callback(server.kill)
        assert server.stdout.readline(), "the server didn't start"
        threads = stack.enter_context(ThreadPoolExecutor(pair_count))
        eves = list(threads.map(lambda n: Cook(STRANGER, f"m{n}", "eve"), range(NIGHTS)))
        pairs = [[Cook(HOME, f"p{n}", name) for name in ("ann", "bob")] for n in range(pair_count)]
        for cook in eves + [cook for pair in pairs for cook in pair]:
            stack.enter_context(cook.connection)
        yield eves, pairs, threads


def expect_on_time(cook, wanted, due):
    cook.read_past(wanted)
    late = time.monotonic() - due
    assert 0 <= late <= 1, f"{wanted!r} came {late:.1f} s late"
    return late


def run_out_of_time(delay, ann, bob):
    time.sleep(delay)
    start = time.monotonic()
    ann.send("start")
    late = expect_on_time(bob, "ann is out of time.", start + 10)
    time.sleep(start + 11.5 - time.monotonic())
    ann.send("divide 1 2 3")
    assert "ann has divided" in ann.read_past("! It isn't your turn to divide.")
    return late


def start_all(eves):
    time.sleep(0.05)
    for eve in eves:
        eve.send("start 5")


def idle_nights():
    with waterfront(12) as (eves, pairs, threads):
        turns = [threads.submit(run_out_of_time, n / 4, *pair) for n, pair in enumerate(pairs)]
        start_all(eves)
        return max(turn.result() for turn in turns)


def stay_away(delay, ann, bob):
    time.sleep(delay)
    ann.send("start")
    ann.read_past("Round 1")
    drop = time.monotonic()
    ann.connection.close()
    return expect_on_time(bob, "A house cook minds ann's stall.", drop + 30)


def restless_nights():
    """The stranger also has a seat in most of the pairs' nights, and moves as their turns end."""
    with waterfront(240) as (eves, pairs, threads):
        seated = [Cook(STRANGER, f"p{n}", "eve") for n in range(len(pairs)) if n % 3]
        waits = [
            threads.submit([run_out_of_time, stay_away][n % 2], n / 100, *pair)
            for n, pair in enumerate(pairs)
        ]
        start_all(eves)
        time.sleep(9)

        # Each move that's accepted makes work for four house cooks.
        moves = ["divide 1 2 3 / 4 5 6 / 7 8 9 / 10 11 12", "ready", *(f"pick {p}" for p in "abcde")]
        for n, eve in enumerate(eves):
            eve.send("\n".join(moves * 3) if n % 10 else f"leave\njoin n{n} eve\nstart 5\n" * 5)
        latest = max(wait.result() for wait in waits)
        for eve in seated:
            eve.connection.close()
        return latest


most_files = resource.getrlimit(resource.RLIMIT_NOFILE)[1]
if 0 <= most_files < NIGHTS + 1000:
    with open(os.environ["SKIP_FILE"], "w") as reason:
        reason.write(f"a process may only open {most_files} files")
else:
    resource.setrlimit(resource.RLIMIT_NOFILE, (NIGHTS + 1000, most_files))
    print(f"beside idle nights, at most {idle_nights():.2f} s late")
    print(f"beside restless nights, at most {restless_nights():.2f} s late")
