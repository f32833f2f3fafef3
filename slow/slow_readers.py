#!/usr/bin/env python3
# A player who reads slowly, or not at all, keeps her seat through seven minutes of each of three
# floods. The scenes test that too, but without the system's own buffers and time limits. Run it as
#
#     PROGRAM=tmp/main PORT=7777 slow/slow_readers.py
import pathlib
import socket
import sys
import time
from concurrent.futures import ThreadPoolExecutor

sys.path.append(str(pathlib.Path(__file__).resolve().parent.parent / "test"))
from harness.server import HOME, PORT, STRANGER, Client, serve

REMARK = f"say {'x' * 200}\n"
MISSED = "You missed some news.\n"

# What one of the stranger's connections sends at first, and then every half second.
PLAYERS = [(f"join {letter * 16}\n", REMARK) for letter in "efghij"]
WATCHER = (REMARK * 100, REMARK * 5)
VISITOR = ("", f"join {'v' * 16}\nleave\n" * 5)


def outlast(port, option, sip, flooders):
    with serve("--size", "4", port=port):
        ann = Client(HOME, port, option)
        ann.ask("join ann\n", "ann sits down")
        held = [Client(STRANGER, port) for _ in flooders]
        for client, (first, _) in zip(held, flooders):
            client.send(first)
        for _ in range(7 * 60 * 2):
            for client, (_, text) in zip(held, flooders):
                client.send(text)
                assert "ann leaves" not in client.read_some()
            time.sleep(0.5)
            ann.read_some(sip)
        for client in held:
            client.ask("quit\n", "Goodbye.\n")

        bob = Client(HOME, port)
        assert MISSED not in bob.ask("join bob\nstart\n", "ann to move.\n")
        table = bob.ask("go main\n", "ann to move.\n")
        backlog = ann.read_until("ann to move.\n") + ann.read_some()
        if flooders == [VISITOR]:
            assert backlog.endswith(MISSED + table), backlog[-500:]
        ann.ask("letter a1 c\n", "ann puts C on a1.\n")


segment_size = (socket.IPPROTO_TCP, socket.TCP_MAXSEG, 1400)
small_buffer = (socket.SOL_SOCKET, socket.SO_RCVBUF, 4096)
with ThreadPoolExecutor() as threads:
    floods = [
        threads.submit(outlast, PORT, segment_size, 2000, PLAYERS[:5] + [WATCHER, VISITOR]),
        threads.submit(outlast, PORT + 1, None, 0, PLAYERS + [WATCHER]),
        threads.submit(outlast, PORT + 2, small_buffer, 0, [VISITOR]),
    ]
    for flood in floods:
        flood.result()
