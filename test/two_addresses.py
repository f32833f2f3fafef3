#!/usr/bin/env python3
# A stranger at a second address can't keep Ann from her seat on the built server. The scenes test
# that too, but with a stand-in for the way that the real network tells addresses apart.
import contextlib
import time

from harness.floods import flood_visits, game
from harness.server import STRANGER, Client, require

LISTED = "CAT is in the word list.\n"


def hold_connections():
    with game() as (ann, bob, rejoin):
        ann.close()
        held, answered = [], 0
        for _ in range(1100):
            held.append(Client(STRANGER))
            with contextlib.suppress(ConnectionError):
                held[-1].ask("check cat\n", LISTED)
                answered += 1
        assert answered >= 400, answered
        Client().ask(rejoin, "ann is back")
        bob.ask("check cat\n", LISTED)


def flood_joins():
    with game() as (ann, _bob, rejoin):
        held = [Client(STRANGER) for _ in range(400)]
        for client in held:
            client.send("join eve\n" * 100)
        time.sleep(1)
        for _ in range(3):
            ann.close()
            start = time.monotonic()
            ann = Client()
            ann.ask(rejoin, "ann is back")
            assert time.monotonic() - start < 1


# The largest remarks, as fast as 400 connections can send them, to a table of nearly 800.
def flood_remarks():
    with game() as (ann, bob, rejoin):
        held = [Client() for _ in range(390)] + [Client(STRANGER) for _ in range(400)]
        for client in held[390:]:
            client.send(f"say {'x' * 200}\n" * 200)
        for column in "abc":
            time.sleep(1)
            start = time.monotonic()
            ann.close()
            ann = Client()
            reply = ann.ask(f"{rejoin}say hello\nletter {column}1 a\n", f"ann puts A on {column}1")
            assert "ann says: hello\n" in reply, reply[-300:]
            reply = bob.ask(f"letter {column}2 a\n", f"bob puts A on {column}2")
            assert f"A watcher says: {'x' * 200}\n" in reply, reply[-300:]
            assert time.monotonic() - start < 1


require([STRANGER], open_files=4096)
hold_connections()
flood_joins()
flood_remarks()
flood_visits("pass", workers=800, patience=0.1, seconds=12)
flood_visits("pass", workers=2500, patience=0.2, seconds=12)
