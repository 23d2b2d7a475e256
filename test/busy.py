#!/usr/bin/env python3
# A stranger keeps the built server busy with 9,000 nights, which mustn't make anyone else's late.
import os
import resource
import socket
import struct
import subprocess
import sys
import time
from concurrent.futures import ThreadPoolExecutor

PORT = int(os.environ["PORT"])
HOME, STRANGER = "127.0.0.1", "127.0.0.4"
NIGHTS = 9000


class Cook:
    def __init__(self, address, market, name):
        self.connection = socket.create_connection(("127.0.0.1", PORT), 60, (address, 0))
        # A reset frees the port at once. Otherwise a few runs in a row would use them all up.
        self.connection.setsockopt(socket.SOL_SOCKET, socket.SO_LINGER, struct.pack("ii", 1, 0))
        self.unread = ""
        self.send(f"join {market} {name}")
        self.read_past("Type start")

    def send(self, lines):
        self.connection.sendall(f"{lines}\n".encode())

    def read_past(self, wanted):
        """Returns what came before `wanted`."""
        while wanted not in self.unread:
            arrived = self.connection.recv(65536)
            assert arrived, f"never got {wanted!r}"
            self.unread += arrived.decode()
        before, self.unread = self.unread.split(wanted, 1)
        return before


def seat_pairs(prefix, count):
    return [[Cook(HOME, f"{prefix}{n}", name) for name in ("ann", "bob")] for n in range(count)]


def expect_on_time(cook, wanted, due):
    cook.read_past(wanted)
    late = time.monotonic() - due
    assert late <= 1, f"{wanted!r} came {late:.1f} s late"
    return late


def run_out_of_time(delay, ann, bob):
    time.sleep(delay)
    asked = time.monotonic()
    ann.send("start")
    bob.read_past("Round 1")
    start = time.monotonic()
    late = expect_on_time(bob, "ann is out of time.", start + 10)
    assert time.monotonic() >= asked + 10, "the turn ended early"
    time.sleep(start + 11.5 - time.monotonic())
    ann.send("divide 1 2 3")
    assert "ann has divided" in ann.read_past("! It isn't your turn to divide.")
    return late


def stay_away(delay, ann, bob):
    time.sleep(delay)
    ann.send("start")
    ann.read_past("Round 1")
    drop = time.monotonic()
    ann.connection.close()
    late = expect_on_time(bob, "A house cook minds ann's stall.", drop + 30)
    assert late >= 0, "the hold ended early"
    return late


def begin(threads, test, pairs, gap):
    return [threads.submit(test, n * gap, *pair) for n, pair in enumerate(pairs)]


def report(what, waits):
    print(f"{what} were at most {max(wait.result() for wait in waits):.2f} s late")


def time_turns_and_holds(threads):
    eves = list(threads.map(lambda n: Cook(STRANGER, f"m{n}", "eve"), range(NIGHTS)))
    first, absent, later = seat_pairs("first", 12), seat_pairs("away", 60), seat_pairs("later", 180)

    # The stranger also has a seat in some of the others' nights.
    _seated = [Cook(STRANGER, f"{kind}{n}", "eve") for kind in ("away", "later") for n in range(40)]

    turns = begin(threads, run_out_of_time, first, 0.25)
    holds = begin(threads, stay_away, absent, 0.05)
    time.sleep(0.05)
    for eve in eves:
        eve.send("start 5")
    report("turns beside idle nights", turns)

    # Each move that's accepted makes work for four house cooks, just as the others' time runs out.
    turns = begin(threads, run_out_of_time, later, 0.01)
    time.sleep(9)
    moves = ["divide 1 2 3 / 4 5 6 / 7 8 9 / 10 11 12", "ready", *(f"pick {p}" for p in "abcde")]
    for n, eve in enumerate(eves):
        eve.send("\n".join(moves * 3) if n % 10 else f"leave\njoin n{n} eve\nstart 5\n" * 5)
    report("turns beside restless nights", turns)
    report("holds", holds)


most_files = resource.getrlimit(resource.RLIMIT_NOFILE)[1]
if 0 <= most_files < NIGHTS + 1000:
    with open(os.environ["SKIP_FILE"], "w") as reason:
        reason.write(f"a process may only open {most_files} files")
    sys.exit()

resource.setrlimit(resource.RLIMIT_NOFILE, (NIGHTS + 1000, most_files))
command = [os.environ["PROGRAM"], "--listen", f"127.0.0.1:{PORT}", "--turn-time", "10s"]
with subprocess.Popen(command, stdout=subprocess.PIPE) as server, ThreadPoolExecutor(240) as pool:
    try:
        assert server.stdout.readline(), "the server didn't start"
        time_turns_and_holds(pool)
    finally:
        server.kill()
