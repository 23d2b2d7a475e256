#!/usr/bin/env python3
# Four rivals take back ready as fast as the built server lets them, on as many connections as they
# may resume on. The fifth cook has to hear little enough of it to fit in an outbox, and play on.
import time

from client import Client, reach_the_grills, server

with server():
    cooks = [Client().join("pier", f"{'e' * 15}{n}") for n in range(5)]
    tickets = reach_the_grills(cooks)
    start = time.monotonic()
    for ticket in tickets[1:]:
        for _ in range(30):
            Client().ask(ticket + "\nready\nunready" * 24 + "\nhelp", "give up your stall")
    seconds = time.monotonic() - start

    heard = cooks[0].ask("flip 13 1", "Your grill:")
    reopenings = heard.count("isn't ready after all")
    assert 4 * 40 <= reopenings <= 4 * (40 + 5 * seconds), f"{reopenings} in {seconds} s"

    # Five reopenings a second make about 1,300 bytes of news for each rival.
    assert len(heard) < (64 << 10) + 4 * 1300 * seconds, f"{len(heard)} bytes in {seconds} s"
    print(f"{reopenings} reopenings and {len(heard)} bytes in {seconds:.1f} s")
