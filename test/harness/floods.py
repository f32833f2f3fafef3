# A game for a stranger to disturb, and the stranger who keeps reconnecting to do so.
import asyncio
import contextlib
import socket
import string
import struct
import time

from .server import HOME, PORT, STRANGER, Client, serve


# Starts a game on a fresh server. Gives Ann's and Bob's connections, and Ann's way back in.
@contextlib.contextmanager
def game(way_in="go", table="main"):
    with serve("--turn-time", "10m"):
        ann, bob = Client(), Client()
        ann.ask(f"{way_in} {table}\n", "You're at")
        bob.ask(f"go {table}\n", "You're at")
        rejoin = ann.ask("join ann\n", "sits down").split("type: ")[1].splitlines()[0] + "\n"
        bob.ask("join bob\nstart\n", "ann to move")
        yield ann, bob, rejoin


# The stranger plays at a table of the largest size until only a1 is empty.
def fill_big_table():
    players = [Client(STRANGER) for _ in range(4)]
    players[0].ask("open big 26\n", "You're at")
    for player, name in zip(players, "wxyz"):
        player.ask(f"go big\njoin {name}\n", f"{name} sits down")
    columns, rows = string.ascii_lowercase[1:], range(2, 27)
    moves = [f"owl {column}1 down" for column in columns] + [f"owl a{row} right" for row in rows]
    moves += [f"letter {column}{row} a" for row in rows for column in columns]
    for turn, line in enumerate(["start"] + moves, start=-1):
        players[turn % 4].send(f"{line}\n")
        for player in players:
            player.read_until("to move")


# Thousands of these run at once, which is too many for a Client and a thread each.
async def visit(text):
    loop = asyncio.get_running_loop()
    with socket.socket() as client:
        client.setblocking(False)
        client.setsockopt(socket.SOL_SOCKET, socket.SO_LINGER, struct.pack("ii", 1, 0))  # to reset
        client.bind((STRANGER, 0))
        await loop.sock_connect(client, (HOME, PORT))
        await loop.sock_sendall(client, text)
        while await loop.sock_recv(client, 1 << 16):
            await asyncio.sleep(0)


# Each worker keeps connecting for a burst of this line, and gives up when its patience runs out.
# Meanwhile Ann has to get back in at every try.
def flood_visits(line, workers, patience, seconds):
    print(f"{workers} workers send {line[:20]!r}", flush=True)
    text = ("go big\n" + f"{line}\n" * 198 + "quit\n").encode()

    async def work(end):
        while time.monotonic() < end:
            with contextlib.suppress(OSError, asyncio.TimeoutError):
                await asyncio.wait_for(visit(text), patience)

    def keep_rejoining(rejoin, end):
        while time.monotonic() < end:
            with contextlib.closing(Client()) as ann:
                ann.ask(rejoin, "ann is back")
            time.sleep(0.25)

    async def run(rejoin, end):
        tries = asyncio.to_thread(keep_rejoining, rejoin, end)
        await asyncio.gather(tries, *[work(end) for _ in range(workers)])

    with game("open", "den") as (ann, _bob, rejoin):
        ann.close()
        fill_big_table()
        asyncio.run(run(rejoin, time.monotonic() + seconds))
