#!/usr/bin/env python3
# Plays at 100 tables of the largest size at once, on the built server. This is in Python because it
# has to choose the address that a connection comes from.
import asyncio
import os
import socket
import string
import subprocess
import sys
import time

PORT = int(os.environ["PORT"])
ADDRESSES = ["127.0.0.1", "127.0.0.2", "127.0.0.3"]
LETTERS = string.ascii_lowercase


# Returns the lines that arrive, up to and including the first that holds the marker.
async def read_until(reader, marker):
    lines = []
    while not lines or marker not in lines[-1]:
        lines.append((await reader.readuntil()).decode())
        assert not lines[-1].startswith("No:"), lines[-1]
    return lines


# Opens a table and starts a game there. Its players are named after it, so that news from any other
# can't pass for its own.
async def start_game(number):
    table = LETTERS[number // 26] + LETTERS[number % 26]
    players = []
    for name, way_in in [(f"ann{table}", f"open {table} 26"), (f"bob{table}", f"go {table}")]:
        address = (ADDRESSES[number // 40], 0)
        reader, writer = await asyncio.open_connection(ADDRESSES[0], PORT, local_addr=address)
        writer.write(f"{way_in}\njoin {name}\n".encode())
        await read_until(reader, f"{name} sits down")
        players.append((name, reader, writer))
    writer.write(b"start\n")
    for _, reader, _ in players:
        await read_until(reader, "to move")
    return players


# Places 100 letters, and returns how long the slowest took to reach both players.
async def play(players):
    slowest = 0
    for turn in range(100):
        name, _, writer = players[turn % 2]
        square = f"{LETTERS[turn % 26]}{turn // 26 + 1}"
        start = time.monotonic()
        writer.write(f"letter {square} a\n".encode())
        for _, reader, _ in players:
            news = await reader.readuntil(b" to move.\n")
            assert news.startswith(f"{name} puts A on {square}.\n".encode()), news
            assert news.count(b" puts ") == 1 and news.count(b" A") == turn + 2, news
        slowest = max(slowest, time.monotonic() - start)
    return slowest


async def main():
    games = [await start_game(number) for number in range(100)]
    slowest = max(await asyncio.gather(*map(play, games)))
    print(f"the slowest move took {slowest:.3f} s")
    assert slowest < 1

    # Nothing else is waiting for anybody, and every game is still on.
    for players in games:
        for _, reader, writer in players:
            writer.write(b"tables\n")
            lines = await read_until(reader, "You're at")
            assert lines[0] == "main, 7x7: free.\n" and len(lines) == 102, lines
            assert all(", 26x26: playing " in line for line in lines[1:-1]), lines


try:
    for address in ADDRESSES:
        socket.socket().bind((address, 0))
except OSError as error:
    with open(os.environ["SKIP_FILE"], "w") as reason:
        reason.write(f"this needs the addresses {ADDRESSES}: {error}")
    sys.exit()

with open("words.txt", "w") as words:
    words.write("at\ncat\n")
command = [os.environ["PROGRAM"], "--listen", f"{ADDRESSES[0]}:{PORT}", "--words", "words.txt"]
with subprocess.Popen(command, stdout=subprocess.PIPE) as server:
    try:
        server.stdout.readline()
        asyncio.run(asyncio.wait_for(main(), 60))
    finally:
        server.kill()
