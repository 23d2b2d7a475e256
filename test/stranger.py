#!/usr/bin/env python3
# A stranger fills the built server with deserted nights, which mustn't close anyone else's.
# It's in Python because a client has to choose which loopback address it connects from.
import os
import socket
import struct
import subprocess

PORT = int(os.environ["PORT"])
ANN, STRANGER, NEWCOMER = "127.0.0.1", "127.0.0.2", "127.0.0.3"


def visit(address, lines, wanted):
    """Sends the lines from that address, returns the first reply that has `wanted`, and drops."""
    with socket.create_connection(("127.0.0.1", PORT), 60, (address, 0)) as connection:
        # A reset frees the port at once. Otherwise a few runs in a row would use them all up.
        connection.setsockopt(socket.SOL_SOCKET, socket.SO_LINGER, struct.pack("ii", 1, 0))
        connection.sendall(f"{lines}\n".encode())
        with connection.makefile() as replies:
            for reply in replies:
                if wanted in reply:
                    return reply
                assert not reply.startswith("!"), f"{lines!r} got {reply!r}"
    raise AssertionError(f"{lines!r} never got {wanted!r}")


def desert(address, lines):
    """Starts a night and drops. Returns the line that resumes it."""
    return visit(address, lines, "and type: ").split("and type: ")[1].strip()


command = [os.environ["PROGRAM"], "--listen", f"127.0.0.1:{PORT}"]
with subprocess.Popen(command, stdout=subprocess.PIPE) as server:
    try:
        assert server.stdout.readline(), "the server didn't start"
        anns = desert(ANN, "join pier ann\nstart 3")
        eves = [desert(STRANGER, f"join m{n} eve\nstart 2") for n in range(10_050)]

        visit(ANN, anns, "> Divide the tray")
        visit(STRANGER, eves[0], "! No stall has that ticket.")
        visit(STRANGER, eves[-1], "eve is back.")
        visit(NEWCOMER, "join fort cy", "cy sets up a stall at fort.")
    finally:
        server.terminate()
