#!/usr/bin/env python3
# Others flood a cook who reads 1,000 bytes a second, on the built server. It takes nine minutes, so
# the gate doesn't run it:
#
#     stet build && PROGRAM=tmp/main PORT=9000 slow/reader.py
import os
import socket
import subprocess
import threading
import time
from concurrent.futures import ThreadPoolExecutor

PORT = int(os.environ["PORT"])
RIVALS = [f"{'e' * 15}{n}" for n in range(4)]


class Client:
    """Reads in the background: at once, or 1,000 bytes a second through a buffer of this size."""

    def __init__(self, buffer_size=None):
        self.connection = socket.socket()
        if buffer_size:
            self.connection.setsockopt(socket.SOL_SOCKET, socket.SO_RCVBUF, buffer_size)
        self.connection.connect(("127.0.0.1", PORT))
        self.heard = bytearray()
        self.reader = threading.Thread(target=self.read, args=[bool(buffer_size)], daemon=True)
        self.reader.start()

    def read(self, is_slow):
        for _ in every(0.1 if is_slow else 0, float("inf")):
            arrived = self.connection.recv(100 if is_slow else 65536)
            if not arrived:
                return
            self.heard += arrived

    def send(self, lines):
        self.connection.sendall(f"{lines}\n".encode())

    def wait_for(self, wanted, times=1):
        for _ in every(0.05, 200):
            if self.heard.count(wanted.encode()) >= times:
                return
            assert self.reader.is_alive(), f"dropped after {bytes(self.heard[-60:])}"
        raise AssertionError(f"never got {wanted!r}")


def every(gap, seconds):
    """Counts from 0 for that many seconds, at one step for each gap."""
    start, step = time.monotonic(), 0
    while time.monotonic() < start + seconds:
        yield step
        step += 1
        time.sleep(max(start + step * gap - time.monotonic(), 0))


def seat(market, name, buffer_size=None):
    cook = Client(buffer_size)
    cook.send(f"join {market} {name}")
    cook.wait_for("Type start")
    return cook


def changing_minds(market, buffer_size):
    ann = seat(market, "ann", buffer_size)
    rivals = [seat(market, name) for name in RIVALS]
    ann.send("start\ndivide 1 2 3 / 4 5 6 / 7 8 9 / 10 11 12")
    for rival, letter in zip(rivals, "abcd"):
        rival.wait_for("> Pick")
        rival.send(f"pick {letter}")
    rivals[0].wait_for("> Lay")
    for step in every(0.1, 170):
        for rival in rivals:
            rival.send(["ready", "unready"][step % 2])
    for rival in rivals:
        rival.send("ready")

    ann.send("put 13 b3\nready")
    ann.wait_for("== Round 2")
    assert ann.heard.count(b"Your grill:") == 2 and b"The skewers come off" in ann.heard
    assert b"\n! " not in ann.heard and b"out of time" not in ann.heard


def coming_and_going(market, buffer_size):
    ann = seat(market, "ann", buffer_size)
    seated = [seat(market, name) for name in RIVALS[:3]]
    visitors = [Client(), Client()]
    for step in every(0.1, 540):
        visitors[step % 2].send(f"join {market} {RIVALS[3]}\nleave")

    seated[0].send("start")
    ann.wait_for(f"type: resume {market} ")
    ann.wait_for("== Round 1")
    assert b"you missed some news" in ann.heard


command = [os.environ["PROGRAM"], "--listen", f"127.0.0.1:{PORT}"]
with subprocess.Popen(command, stdout=subprocess.PIPE) as server, ThreadPoolExecutor(4) as pool:
    try:
        assert server.stdout.readline(), "the server didn't start"
        runs = {
            f"{flood.__name__} with a buffer of {size}": pool.submit(
                flood, f"{flood.__name__[:10].replace('_', '')}{size}".ljust(16, "x"), size
            )
            for flood in (changing_minds, coming_and_going)
            for size in (4096, 65536)
        }
        for name, run in runs.items():
            print(f"{name}: {run.exception() or 'passed'}", flush=True)
        assert not any(run.exception() for run in runs.values())
    finally:
        server.terminate()
