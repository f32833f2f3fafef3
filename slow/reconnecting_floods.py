#!/usr/bin/env python3
# Whatever a reconnecting stranger types, a player at another address gets back in at every try. Run
# it as
#
#     PROGRAM=tmp/main PORT=7777 slow/reconnecting_floods.py
import pathlib
import sys

sys.path.append(str(pathlib.Path(__file__).resolve().parent.parent / "test"))
from harness.floods import flood_visits
from harness.server import STRANGER, require

LINES = [
    "letter a1 a", "board", "owls", "paid", "help", "tables", "go big", "open attic 26", "start",
    "leave", "join eve", "rejoin 0", "say hoot", "check cat", "a " * 2048, "",
]

require([STRANGER], open_files=4096)
for workers, patience in [(800, 0.1), (2500, 0.2)]:
    flood_visits("pass", workers, patience, seconds=30)
for line in LINES:
    flood_visits(line, workers=2500, patience=0.2, seconds=10)
