#!/usr/bin/env python3
# A stranger fills the built server with deserted nights, which mustn't close anyone else's.
# It's in Python because a client has to choose which loopback address it connects from.
import os
import socket
import subprocess

PORT = int(os.environ["PORT"])
ANN, STRANGER, NEWCOMER = "127.0.0.1", "127.0.0.2", "127.0.0.3"


def visit(address, lines):
    """Sends the lines from that address and hangs up. Returns all that the server said."""
    with socket.create_connection(("127.0.0.1", PORT), 60, (address, 0)) as connection:
        connection.sendall(f"{lines}\n".encode())
        connection.shutdown(socket.SHUT_WR)
        return connection.makefile().read()


def expect(told, text):
    assert text in told, f"expected {text!r} in {told!r}"


def resume_line(told):
    expect(told, "and type: ")
    return told.split("and type: ")[1].split("\n")[0]


command = [os.environ["PROGRAM"], "--listen", f"127.0.0.1:{PORT}"]
with subprocess.Popen(command, stdout=subprocess.PIPE) as server:
    try:
        assert server.stdout.readline(), "the server didn't start"
        anns = resume_line(visit(ANN, "join pier ann\nstart 3"))
        eves = [resume_line(visit(STRANGER, f"join m{n} eve\nstart 2")) for n in range(10_050)]

        expect(visit(ANN, anns), "> Divide the tray")
        expect(visit(STRANGER, eves[0]), "! No stall has that ticket.")
        expect(visit(STRANGER, eves[-1]), "eve is back.")
        expect(visit(NEWCOMER, "join fort cy"), "cy sets up a stall at fort.")
    finally:
        server.terminate()
