#!/usr/bin/env python3
# A stranger at a second address can't keep Ann from her seat on the built server. The scenes test
# that too, but with a stand-in for the way that the real network tells addresses apart. This is in
# Python because it has to choose the address that a connection comes from.
import asyncio
import contextlib
import os
import resource
import socket
import string
import struct
import subprocess
import sys
import time

PORT = int(os.environ["PORT"])
HOME, STRANGER = "127.0.0.1", "127.0.0.2"
LISTED = "CAT is in the word list.\n"


def connect(address):
    return socket.create_connection((HOME, PORT), timeout=30, source_address=(address, 0))


# Sends a line, and returns what arrives until the marker does or the connection ends.
def ask(client, line, marker):
    text = ""
    with contextlib.suppress(ConnectionError):
        client.sendall(line.encode())
        while marker not in text and (more := client.recv(4096)):
            text += more.decode()
    return text


# Starts a game on a fresh server. Gives Ann's and Bob's connections, and Ann's way back in.
@contextlib.contextmanager
def game(way_in="go", table="main"):
    command = [os.environ["PROGRAM"], "--listen", f"{HOME}:{PORT}", "--words", "words.txt"]
    with subprocess.Popen(command + ["--turn-time", "10m"], stdout=subprocess.PIPE) as server:
        try:
            server.stdout.readline()
            ann, bob = connect(HOME), connect(HOME)
            ask(ann, f"{way_in} {table}\n", "You're at")
            ask(bob, f"go {table}\n", "You're at")
            rejoin = ask(ann, "join ann\n", "sits down").split("type: ")[1].splitlines()[0] + "\n"
            assert "ann to move" in ask(bob, "join bob\nstart\n", "to move")
            yield ann, bob, rejoin
        finally:
            server.kill()


def hold_connections():
    with game() as (ann, bob, rejoin):
        ann.close()
        held, answered = [], 0
        for _ in range(1100):
            held.append(connect(STRANGER))
            answered += ask(held[-1], "check cat\n", LISTED).endswith(LISTED)
        assert answered >= 400, answered
        assert "ann is back" in ask(connect(HOME), rejoin, "ann is back")
        assert LISTED in ask(bob, "check cat\n", LISTED)


def flood_joins():
    with game() as (ann, _bob, rejoin):
        held = [connect(STRANGER) for _ in range(400)]
        for client in held:
            client.sendall(b"join eve\n" * 100)
        time.sleep(1)
        for _ in range(3):
            ann.close()
            start = time.monotonic()
            ann = connect(HOME)
            assert "ann is back" in ask(ann, rejoin, "ann is back")
            assert time.monotonic() - start < 1


# The largest remarks, as fast as 400 connections can send them, to a table of nearly 800.
def flood_remarks():
    with game() as (ann, bob, rejoin):
        held = [connect(HOME) for _ in range(390)] + [connect(STRANGER) for _ in range(400)]
        for client in held[390:]:
            client.sendall(f"say {'x' * 200}\n".encode() * 200)
        for column in "abc":
            time.sleep(1)
            start = time.monotonic()
            ann.close()
            ann = connect(HOME)
            reply = ask(ann, f"{rejoin}say hello\nletter {column}1 a\n", f"ann puts A on {column}1")
            assert "ann says: hello\n" in reply and "ann puts" in reply, reply[-300:]
            reply = ask(bob, f"letter {column}2 a\n", f"bob puts A on {column}2")
            assert f"A watcher says: {'x' * 200}\n" in reply and "bob puts" in reply, reply[-300:]
            assert time.monotonic() - start < 1


# The stranger plays at a table of the largest size until only a1 is empty.
def fill_big_table():
    players = [connect(STRANGER) for _ in range(4)]
    ask(players[0], "open big 26\n", "You're at")
    for player, name in zip(players, "wxyz"):
        ask(player, f"go big\njoin {name}\n", f"{name} sits down")
    columns, rows = string.ascii_lowercase[1:], range(2, 27)
    moves = [f"owl {column}1 down" for column in columns] + [f"owl a{row} right" for row in rows]
    moves += [f"letter {column}{row} a" for row in rows for column in columns]
    for turn, line in enumerate(["start"] + moves, start=-1):
        players[turn % 4].sendall(f"{line}\n".encode())
        for player in players:
            assert "to move" in ask(player, "", "to move")


async def visit(text):
    loop = asyncio.get_running_loop()
    with socket.socket() as client:
        client.setblocking(False)
        client.setsockopt(socket.SOL_SOCKET, socket.SO_LINGER, struct.pack("ii", 1, 0))  # to reset
        client.bind((STRANGER, 0))
        await loop.sock_connect(client, (HOME, PORT))
        await loop.sock_sendall(client, text)
        while await loop.sock_recv(client, 1 << 16):
            await asyncio.sleep(0)


# Each worker keeps connecting for a burst of this line, and gives up when its patience runs out.
def flood_visits(line, workers, patience, seconds):
    text = ("go big\n" + f"{line}\n" * 198 + "quit\n").encode()

    async def work(end):
        while time.monotonic() < end:
            with contextlib.suppress(OSError, asyncio.TimeoutError):
                await asyncio.wait_for(visit(text), patience)

    def keep_rejoining(rejoin, end):
        while time.monotonic() < end:
            with connect(HOME) as ann:
                reply = ask(ann, rejoin, "ann is back")
            assert "ann is back" in reply, (line[:20], workers, reply)
            time.sleep(0.25)

    async def run(rejoin, end):
        tries = asyncio.to_thread(keep_rejoining, rejoin, end)
        await asyncio.gather(tries, *[work(end) for _ in range(workers)])

    with game("open", "den") as (ann, _bob, rejoin):
        ann.close()
        fill_big_table()
        asyncio.run(run(rejoin, time.monotonic() + seconds))


def prepare():
    try:
        socket.socket().bind((STRANGER, 0))
        _, most = resource.getrlimit(resource.RLIMIT_NOFILE)
        resource.setrlimit(resource.RLIMIT_NOFILE, (4096, most))
    except (OSError, ValueError) as error:
        with open(os.environ["SKIP_FILE"], "w") as reason:
            reason.write(f"this needs the address {STRANGER} and 4,096 open files: {error}")
        sys.exit()

    with open("words.txt", "w") as words:
        words.write("at\ncat\n" + "".join("a" * size + "\n" for size in range(1, 26)))


if __name__ == "__main__":
    prepare()
    hold_connections()
    flood_joins()
    flood_remarks()
    flood_visits("pass", workers=800, patience=0.1, seconds=12)
    flood_visits("pass", workers=2500, patience=0.2, seconds=12)
