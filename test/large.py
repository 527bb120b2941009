#!/usr/bin/env python3
"""Opens a plan of 900 rooms in the built program, marks it, drags a wall, sizes a room, replaces and
forgets the mark, and checks what's saved. The plan starts in micrometers, as old ones are."""
import json
import os
import pty
import signal
import sys
import termios
from decimal import Decimal
from xml.etree import ElementTree

SIDE = int(sys.argv[1]) if len(sys.argv) > 1 else 30
METER = 1_000_000
PITCH = 4 * METER

doors = [
    {"kind": "door", "start": bay * PITCH + METER, "width": METER, "height": 2 * METER}
    for bay in range(SIDE)
]
walls = [
    {"axis": axis, "center": line * PITCH, "from": 0, "to": SIDE * PITCH,
     "thickness": METER // 5, "openings": doors}
    for axis in ["east_west", "north_south"]
    for line in range(SIDE + 1)
]
os.mkdir("hotel")
with open("hotel/plan.json", "w") as file:
    json.dump({"units": "metric", "ceiling": 3 * METER, "walls": walls,
               "rooms": [], "former_rooms": []}, file)


def type_keys(keys):
    signal.alarm(120)
    child, terminal = pty.fork()
    if child == 0:
        termios.tcsetwinsize(0, (24, 80))
        os.execv(os.environ["PROGRAM"], ["rooms", "hotel"])

    output = b""
    while b"Footprint" not in output:
        output += os.read(terminal, 65536)

    os.write(terminal, keys)
    try:
        while os.read(terminal, 65536):
            pass
    except OSError:  # This is how Linux reports that the terminal has closed.
        pass
    assert os.waitpid(child, 0)[1] == 0


# The cursor starts where the two middle walls cross. This drags the east-west one 0.5 m south.
type_keys(b"bm.5j\r\tq")

with open("hotel/rooms.txt", encoding="utf-8") as file:
    _, *rooms, _, wall_row, footprint_row = [line.split() for line in file]
floors = [Decimal(row[-4]) for row in rooms]
assert len(floors) == SIDE * SIDE
assert floors.count(Decimal("16.34")) == floors.count(Decimal("12.54")) == SIDE
footprint = (4 * SIDE + Decimal("0.2")) ** 2
assert sum(floors) + Decimal(wall_row[1]) == Decimal(footprint_row[1]) == footprint

labels = [element.text for element in ElementTree.parse("hotel/plan.svg").iter()]
assert "4.50 m" in labels and "3.50 m" in labels

with open("hotel/work.txt", encoding="utf-8") as file:
    jobs, origins, _ = [part.splitlines() for part in file.read().split("\n\n")]
tasks = [line.split()[1] for line in jobs[:-3]]
assert tasks == ["Take", "Build"] + ["Remove"] * SIDE + ["Frame"] * SIDE
assert sum(Decimal(line.split()[-1]) for line in origins if line.startswith(" ")) == sum(floors)

labels = {element.text for element in ElementTree.parse("hotel/work.svg").iter()}
assert all(str(job + 1) in labels for job in range(len(tasks)))
assert all(f"Room {room + 1}" in labels for room in range(SIDE * SIDE))

# This sizes the room northwest of the middle, which moves a whole line of walls each way.
type_keys(b"1h1ks3x2\rq")
with open("hotel/rooms.txt", encoding="utf-8") as file:
    listed = file.read()
for size in ["3.00 m × 2.00 m", "4.60 m × 2.00 m", "3.00 m × 5.60 m", "4.60 m × 5.60 m"]:
    assert listed.count(size) == 1
assert listed.count("3.00 m × 3.80 m") == listed.count("3.80 m × 2.00 m") == SIDE - 2
assert listed.count("3.80 m × 3.80 m") == (SIDE - 2) ** 2

# Marking again rewrites work files of this size, and forgetting the mark removes them.
type_keys(b"byes\rq")
with open("hotel/work.txt", encoding="utf-8") as file:
    assert file.readline() == "No work\n"
type_keys(b"Byes\rq")
assert sorted(os.listdir("hotel")) == ["plan.json", "plan.svg", "rooms.txt"]
