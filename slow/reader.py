#!/usr/bin/env python3
# Others flood a cook who reads 1,000 bytes a second, on the built server. It takes nine minutes, so
# the gate doesn't run it:
#
#     stet build && PROGRAM=tmp/main PORT=9000 slow/reader.py
import queue
import sys
import threading
import time
from concurrent.futures import ThreadPoolExecutor
from pathlib import Path

sys.path.insert(0, str(Path(__file__).resolve().parent.parent / "test"))
from client import Client, reach_the_grills, server

RIVALS = [f"{'e' * 15}{n}" for n in range(4)]


class Reader(Client):
    """Reads in the background: at once, or 1,000 bytes a second through a buffer of this size."""

    patience = 200

    def __init__(self, buffer_size=None):
        super().__init__(buffer_size=buffer_size)
        self.connection.settimeout(None)  # It reads on after its own flood has ended.
        self.heard = bytearray()
        self.arrivals = queue.SimpleQueue()
        threading.Thread(target=self.read, args=[bool(buffer_size)], daemon=True).start()

    def read(self, is_slow):
        for _ in every(0.1 if is_slow else 0, float("inf")):
            arrived = self.connection.recv(100 if is_slow else 65536)
            self.heard += arrived
            self.arrivals.put(arrived)
            if not arrived:
                return

    def receive(self):
        return self.arrivals.get(timeout=self.patience)


def every(gap, seconds):
    """Counts from 0 for that many seconds, at one step for each gap."""
    start, step = time.monotonic(), 0
    while time.monotonic() < start + seconds:
        yield step
        step += 1
        time.sleep(max(start + step * gap - time.monotonic(), 0))


def changing_minds(market, buffer_size):
    ann = Reader(buffer_size).join(market, "ann")
    rivals = [Reader().join(market, name) for name in RIVALS]
    reach_the_grills([ann, *rivals])
    for step in every(0.1, 170):
        for rival in rivals:
            rival.send(["ready", "unready"][step % 2])
    for rival in rivals:
        rival.send("ready")

    ann.ask("put 13 b3\nready", "== Round 2")
    assert ann.heard.count(b"Your grill:") == 2 and b"The skewers come off" in ann.heard
    assert b"\n! " not in ann.heard and b"out of time" not in ann.heard


def coming_and_going(market, buffer_size):
    ann = Reader(buffer_size).join(market, "ann")
    seated = [Reader().join(market, name) for name in RIVALS[:3]]
    visitors = [Reader(), Reader()]
    for step in every(0.1, 540):
        visitors[step % 2].send(f"join {market} {RIVALS[3]}\nleave")

    seated[0].send("start")
    ann.wait_for(f"type: resume {market} ")
    ann.wait_for("== Round 1")
    assert b"you missed some news" in ann.heard


with server(), ThreadPoolExecutor(4) as pool:
    runs = {
        f"{flood.__name__} with a buffer of {size}": pool.submit(
            flood, f"{flood.__name__[:10].replace('_', '')}{size}".ljust(16, "x"), size
        )
        for flood in (changing_minds, coming_and_going)
        for size in (4096, 65536)
    }
    for name, run in runs.items():
        print(f"{name}: {repr(run.exception()) if run.exception() else 'passed'}", flush=True)
    assert not any(run.exception() for run in runs.values())
