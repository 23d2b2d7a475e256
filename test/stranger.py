#!/usr/bin/env python3
# A stranger fills the built server with deserted nights, which mustn't close anyone else's.
# It's in Python because a client has to choose which loopback address it connects from.
from contextlib import closing

from client import TICKET, Client, resume_line, server

ANN, STRANGER, NEWCOMER = "127.0.0.1", "127.0.0.2", "127.0.0.3"


def visit(address, lines, wanted):
    """Sends the lines from that address, and drops once `wanted` comes, with no refusal before."""
    with closing(Client(address)) as client:
        told = client.ask(lines, wanted)
    assert not any(reply.startswith("!") for reply in told.splitlines()[:-1]), told
    return told


def desert(address, lines):
    """Starts a night and drops. Returns the line that resumes it."""
    return resume_line(visit(address, lines, TICKET))


with server():
    anns = desert(ANN, "join pier ann\nstart 3")
    eves = [desert(STRANGER, f"join m{n} eve\nstart 2") for n in range(10_050)]

    visit(ANN, anns, "> Divide the tray")
    visit(STRANGER, eves[0], "! No stall has that ticket.")
    visit(STRANGER, eves[-1], "eve is back.")
    visit(NEWCOMER, "join fort cy", "cy sets up a stall at fort.")
