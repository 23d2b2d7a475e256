#!/usr/bin/env python3
# Four rivals take back ready as fast as the built server lets them, on as many connections as they
# may resume on. The fifth cook has to hear little enough of it to fit in an outbox, and play on.
import os
import socket
import subprocess
import time

PORT = int(os.environ["PORT"])
NAMES = [f"{'e' * 15}{n}" for n in range(5)]


class Client:
    def __init__(self):
        self.connection = socket.create_connection(("127.0.0.1", PORT), 60)
        self.replies = self.connection.makefile()

    def ask(self, lines, wanted):
        """Sends the lines, and returns the replies up to the first that has `wanted`."""
        self.connection.sendall(f"{lines}\n".encode())
        told = ""
        for reply in self.replies:
            told += reply
            if wanted in reply:
                return told
        raise AssertionError(f"{lines!r} never got {wanted!r}")


def reach_the_grills():
    """Returns each cook's connection, and the line that resumes their stall."""
    cooks = [Client() for _ in NAMES]
    for cook, name in zip(cooks, NAMES):
        cook.ask(f"join pier {name}", "Type start")
    told = [cook.ask("start" if cook is cooks[0] else "", "and type: ") for cook in cooks]
    cooks[0].ask("divide 1 2 3 / 4 5 6 / 7 8 9 / 10 11 12", "has divided")
    for cook, letter in zip(cooks[1:], "abcd"):
        cook.ask(f"pick {letter}", f"picks {letter.upper()}")
    cooks[0].ask("", "> Lay")
    return cooks, [text.split("and type: ")[1].strip() for text in told]


command = [os.environ["PROGRAM"], "--listen", f"127.0.0.1:{PORT}"]
with subprocess.Popen(command, stdout=subprocess.PIPE) as server:
    try:
        assert server.stdout.readline(), "the server didn't start"
        cooks, tickets = reach_the_grills()
        start = time.monotonic()
        for ticket in tickets[1:]:
            for _ in range(30):
                Client().ask(ticket + "\nready\nunready" * 24 + "\nhelp", "give up your stall")
        seconds = time.monotonic() - start

        heard = cooks[0].ask("flip 13 1", "Your grill:")
        reopenings = heard.count("isn't ready after all")
        assert 4 * 40 <= reopenings <= 4 * (40 + 5 * seconds), f"{reopenings} in {seconds} s"

        # Five reopenings a second make about 1,300 bytes of news for each rival.
        assert len(heard) < (64 << 10) + 4 * 1300 * seconds, f"{len(heard)} bytes in {seconds} s"
        print(f"{reopenings} reopenings and {len(heard)} bytes in {seconds:.1f} s")
    finally:
        server.terminate()
