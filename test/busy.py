#!/usr/bin/env python3
# A stranger keeps the built server busy with 9,000 nights, which mustn't make anyone else's late.
import os
import resource
import sys
import time
from concurrent.futures import ThreadPoolExecutor

from client import Client, server

STRANGER = "127.0.0.4"
NIGHTS = 9000


def seat_pairs(prefix, count):
    markets = [f"{prefix}{n}" for n in range(count)]
    return [[Client().join(market, name) for name in ("ann", "bob")] for market in markets]


def expect_on_time(cook, wanted, due):
    cook.wait_for(wanted)
    late = time.monotonic() - due
    assert late <= 1, f"{wanted!r} came {late:.1f} s late"
    return late


def run_out_of_time(delay, ann, bob):
    time.sleep(delay)
    asked = time.monotonic()
    ann.send("start")
    bob.wait_for("Round 1")
    start = time.monotonic()
    late = expect_on_time(bob, "ann is out of time.", start + 10)
    assert time.monotonic() >= asked + 10, "the turn ended early"
    time.sleep(start + 11.5 - time.monotonic())
    assert "ann has divided" in ann.ask("divide 1 2 3", "! It isn't your turn to divide.")
    return late


def stay_away(delay, ann, bob):
    time.sleep(delay)
    ann.ask("start", "Round 1")
    drop = time.monotonic()
    ann.close()
    late = expect_on_time(bob, "A house cook minds ann's stall.", drop + 30)
    assert late >= 0, "the hold ended early"
    return late


def begin(threads, test, pairs, gap):
    return [threads.submit(test, n * gap, *pair) for n, pair in enumerate(pairs)]


def report(what, waits):
    print(f"{what} were at most {max(wait.result() for wait in waits):.2f} s late")


def time_turns_and_holds(threads):
    eves = list(threads.map(lambda n: Client(STRANGER).join(f"m{n}", "eve"), range(NIGHTS)))
    first, absent, later = seat_pairs("first", 12), seat_pairs("away", 60), seat_pairs("later", 180)

    # The stranger also has a seat in some of the others' nights.
    shared = [f"{kind}{n}" for kind in ("away", "later") for n in range(40)]
    _seated = [Client(STRANGER).join(market, "eve") for market in shared]

    turns = begin(threads, run_out_of_time, first, 0.25)
    holds = begin(threads, stay_away, absent, 0.05)
    time.sleep(0.05)
    for eve in eves:
        eve.send("start 5")
    report("turns beside idle nights", turns)

    # Each move that's accepted makes work for four house cooks, just as the others' time runs out.
    turns = begin(threads, run_out_of_time, later, 0.01)
    time.sleep(9)
    moves = ["divide 1 2 3 / 4 5 6 / 7 8 9 / 10 11 12", "ready", *(f"pick {p}" for p in "abcde")]
    for n, eve in enumerate(eves):
        eve.send("\n".join(moves * 3) if n % 10 else f"leave\njoin n{n} eve\nstart 5\n" * 5)
    report("turns beside restless nights", turns)
    report("holds", holds)


most_files = resource.getrlimit(resource.RLIMIT_NOFILE)[1]
if 0 <= most_files < NIGHTS + 1000:
    with open(os.environ["SKIP_FILE"], "w") as reason:
        reason.write(f"a process may only open {most_files} files")
    sys.exit()

resource.setrlimit(resource.RLIMIT_NOFILE, (NIGHTS + 1000, most_files))
with server("--turn-time", "10s"), ThreadPoolExecutor(240) as pool:
    time_turns_and_holds(pool)
