#!/usr/bin/env python3
# Plays at 100 tables of the largest size at once, on the built server.
import string
import time
from concurrent.futures import ThreadPoolExecutor

from harness.server import Client, require, serve

ADDRESSES = ["127.0.0.1", "127.0.0.2", "127.0.0.3"]
LETTERS = string.ascii_lowercase


# Opens a table and starts a game there. Its players are named after it, so that news from any other
# can't pass for its own.
def start_game(number):
    table = LETTERS[number // 26] + LETTERS[number % 26]
    players, replies = [], ""
    for name, way_in in [(f"ann{table}", f"open {table} 26"), (f"bob{table}", f"go {table}")]:
        client = Client(ADDRESSES[number // 40])
        replies += client.ask(f"{way_in}\njoin {name}\n", f"{name} sits down")
        players.append((name, client))
    client.send("start\n")
    for _, client in players:
        replies += client.read_until("to move")
    assert "No:" not in replies, replies
    return players


# Places 100 letters, and returns how long the slowest took to reach both players.
def play(players):
    slowest = 0
    for turn in range(100):
        name, mover = players[turn % 2]
        square = f"{LETTERS[turn % 26]}{turn // 26 + 1}"
        start = time.monotonic()
        mover.send(f"letter {square} a\n")
        for _, client in players:
            news = client.read_until(" to move.\n")
            assert news.startswith(f"{name} puts A on {square}.\n"), news
            assert news.count(" puts ") == 1 and news.count(" A") == turn + 2, news
        slowest = max(slowest, time.monotonic() - start)
    return slowest


require(ADDRESSES)
with serve():
    start = time.monotonic()
    games = [start_game(number) for number in range(100)]
    with ThreadPoolExecutor(len(games)) as threads:
        slowest = max(threads.map(play, games))
    print(f"the slowest move took {slowest:.3f} s")
    assert slowest < 1

    # Nothing else is waiting for anybody, and every game is still on.
    for players in games:
        for _, client in players:
            lines = client.ask("tables\n", "You're at").splitlines()
            assert lines[0] == "main, 7x7: free." and len(lines) == 102, lines
            assert all(", 26x26: playing " in line for line in lines[1:-1]), lines
    assert time.monotonic() - start < 60
