"""The server and the client that the Python scripts share.

The program's path is in PROGRAM, and a free port is in PORT.
"""
import os
import socket
import struct
import subprocess
import time
from contextlib import contextmanager

PORT = int(os.environ["PORT"])
HOME = "127.0.0.1"


@contextmanager
def server(*options):
    """Runs the built server until the `with` ends."""
    command = [os.environ["PROGRAM"], "--listen", f"{HOME}:{PORT}", *options]
    with subprocess.Popen(command, stdout=subprocess.PIPE) as process:
        try:
            assert process.stdout.readline(), "the server didn't start"
            yield
        finally:
            process.kill()


class Client:
    """One connection, from a loopback address and with a receive buffer of its choosing."""

    patience = 60  # how many seconds it waits for some words

    def __init__(self, address=HOME, buffer_size=None):
        self.connection = socket.socket()
        self.connection.settimeout(self.patience)
        # A reset frees the port at once. Otherwise a few runs in a row would use them all up.
        self.connection.setsockopt(socket.SOL_SOCKET, socket.SO_LINGER, struct.pack("ii", 1, 0))
        if buffer_size:
            self.connection.setsockopt(socket.SOL_SOCKET, socket.SO_RCVBUF, buffer_size)
        self.connection.bind((address, 0))
        self.connection.connect((HOME, PORT))
        self.unread = ""

    def send(self, lines):
        self.connection.sendall(f"{lines}\n".encode())

    def receive(self):
        """Returns the next bytes that arrive, or none once the server has hung up."""
        return self.connection.recv(65536)

    def wait_for(self, wanted):
        """Returns what arrived since the last wait, through the first line that has `wanted`."""
        deadline = time.monotonic() + self.patience
        while (at := self.unread.find(wanted)) < 0 or (end := self.unread.find("\n", at)) < 0:
            arrived = time.monotonic() < deadline and self.receive()
            assert arrived, f"never got {wanted!r}, after {self.unread[-200:]!r}"
            self.unread += arrived.decode()
        told, self.unread = self.unread[: end + 1], self.unread[end + 1 :]
        return told

    def ask(self, lines, wanted):
        self.send(lines)
        return self.wait_for(wanted)

    def join(self, market, name):
        self.ask(f"join {market} {name}", "Type start")
        return self

    def close(self):
        self.connection.close()


TICKET = "connect again and type: "


def resume_line(told):
    return told.split(TICKET)[1].splitlines()[0]


def reach_the_grills(cooks):
    """Has five seated cooks play until the first is at her grill, with skewers 13 to 17.

    Returns the line that resumes each one's stall.
    """
    cooks[0].send("start\ndivide 1 2 3 / 4 5 6 / 7 8 9 / 10 11 12")
    tickets = [resume_line(cook.wait_for(TICKET)) for cook in cooks]
    for cook, letter in zip(cooks[1:], "abcd"):
        cook.wait_for("> Pick")
        cook.send(f"pick {letter}")
    cooks[0].wait_for("> Lay")
    return tickets
