#!/usr/bin/env python3
# A player who reads slowly, or not at all, keeps her seat through seven minutes of each of three
# floods. The scenes test that too, but without the system's own buffers and time limits. Run it as
#
#     PROGRAM=tmp/main PORT=7777 slow/slow_readers.py
import asyncio
import contextlib
import os
import socket
import subprocess

PORT = int(os.environ["PORT"])
HOME, STRANGER = "127.0.0.1", "127.0.0.2"
REMARK = f"say {'x' * 200}\n"
MISSED = "You missed some news.\n"

# What one of the stranger's connections sends at first, and then every half second.
PLAYERS = [(f"join {letter * 16}\n", REMARK) for letter in "efghij"]
WATCHER = (REMARK * 100, REMARK * 5)
VISITOR = ("", f"join {'v' * 16}\nleave\n" * 5)


def connect(port, address, text, option=None):
    client = socket.socket()
    if option:
        client.setsockopt(*option)
    client.bind((address, 0))
    client.connect((HOME, port))
    client.sendall(text.encode())
    return client


def received(client, limit=1 << 20):
    with contextlib.suppress(BlockingIOError):
        return client.recv(limit, socket.MSG_DONTWAIT).decode()
    return ""


# Sends a line, and returns what arrives until the marker does.
async def ask(client, line, marker):
    client.sendall(line.encode())
    text = ""
    while marker not in text:
        await asyncio.sleep(0.01)
        text += received(client)
    return text


async def outlast(port, option, sip, flooders):
    command = [os.environ["PROGRAM"], "--listen", f"{HOME}:{port}", "--words", "words.txt"]
    with subprocess.Popen(command + ["--size", "4"], stdout=subprocess.PIPE) as server:
        try:
            server.stdout.readline()
            ann = connect(port, HOME, "", option)
            await ask(ann, "join ann\n", "ann sits down")
            held = [connect(port, STRANGER, first) for first, _ in flooders]
            for _ in range(7 * 60 * 2):
                for client, (_, text) in zip(held, flooders):
                    client.sendall(text.encode())
                    assert "ann leaves" not in received(client)
                await asyncio.sleep(0.5)
                received(ann, sip)
            for client in held:
                await ask(client, "quit\n", "Goodbye.\n")

            bob = connect(port, HOME, "")
            assert MISSED not in await ask(bob, "join bob\nstart\n", "ann to move.\n")
            table = await ask(bob, "go main\n", "ann to move.\n")
            backlog = await ask(ann, "", "ann to move.\n")
            if flooders == [VISITOR]:
                assert backlog.endswith(MISSED + table), backlog[-500:]
            await ask(ann, "letter a1 c\n", "ann puts C on a1.\n")
        finally:
            server.kill()


async def main():
    segment_size = (socket.IPPROTO_TCP, socket.TCP_MAXSEG, 1400)
    small_buffer = (socket.SOL_SOCKET, socket.SO_RCVBUF, 4096)
    await asyncio.gather(
        outlast(PORT, segment_size, 2000, PLAYERS[:5] + [WATCHER, VISITOR]),
        outlast(PORT + 1, None, 0, PLAYERS + [WATCHER]),
        outlast(PORT + 2, small_buffer, 0, [VISITOR]),
    )


asyncio.run(asyncio.wait_for(main(), 600))
