#!/usr/bin/env python3
"""Runs the built program, $PROGRAM, on a park far larger than a real one, and times each key."""
import fcntl
import json
import os
import pty
import select
import struct
import subprocess
import termios
import time


def slab(number):
    # One slab in ten is in a pit with a notch to the north, so it's searched for a whole year.
    if number % 10 == 0:
        tilt, skyline = 0, [(0, 0), (5, 40), (355, 40)]
    else:
        tilt, skyline = number * 7 % 90, [(at, (at + number) % 23) for at in range(360)]
    return {
        "name": f"Slab {number}",
        "trail": f"Trail {number % 20}",
        "tilt": tilt,
        "facing": number * 37 % 360,
        "skyline": [{"bearing": bearing, "height": height} for bearing, height in skyline],
        "walk_seconds": [number * 7, 61],
    }


def sent_tour(guide, leave, back):
    number = (leave + guide) % 300
    return {
        "guide": guide,
        "leave": leave,
        "back": back,
        "viewing": {"start": leave, "end": back},
        "slab_identity": f"slab {number}",
        "slab_name": f"Slab {number}",
        "trail": f"Trail {number % 20}",
    }


# Nine guides have led the shortest tours there are for two days without a break. Guide 1 is out.
now = int(time.time() // 60)
sent = [sent_tour(guide, at, at + 5) for guide in range(1, 10) for at in range(now - 2880, now, 5)]
sent.append(sent_tour(1, now, now + 60))

location = {"name": "Vast", "latitude": 38.7, "longitude": -109.7, "time_zone": "America/Denver"}
with open("park.json", "w") as file:
    slabs = [slab(number) for number in range(300)]
    json.dump({"location": location, "slabs": slabs, "sent": {"tours": sent}}, file)

keyboard, terminal = pty.openpty()
fcntl.ioctl(terminal, termios.TIOCSWINSZ, struct.pack("4H", 60, 200, 0, 0))
program = subprocess.Popen([os.environ["PROGRAM"], "park.json"], stdin=terminal, stdout=terminal)
os.close(terminal)


def press(keys, expected):
    began, output = time.monotonic(), b""
    os.write(keyboard, keys)
    while expected not in output:
        assert time.monotonic() - began < 20, f"it didn't show {expected}"
        if select.select([keyboard], [], [], 1)[0]:
            output += os.read(keyboard, 65536)
    print(f"{keys}: {time.monotonic() - began:.2f} s")


try:
    press(b"", b"Vast")
    press(b"\x1b[C", b"PREVIEW")
    press(b"c", b"closed")
    press(b"e\t Path\r\r\r\r\r", b"Leave a closed trail?")
    press(b"yd", b"Delete a slab")
    press(b"y?", b"Preview any date")
    press(b"?p\x159\t\x150:00\t\x1524:00\t\x155\r", b" Back ")
    press(b"n1", b"Cancel a tour")
    press(b"y2?", b"Preview any date")

    # Where it's noon now, a level slab is in the sun, so an extra tour can go there.
    press(b"?l\t\t\x15%d\r\r?" % (180 - now % 1440 // 4), b"Preview any date")
    press(b"?aOpen\rRim\r0\rS\r0\r5\rs", b"Send an extra tour")
    press(b"3?", b"Preview any date")
    press(b"?q", b"\x1b[?1049l")
    assert program.wait(20) == 0
finally:
    program.kill()

with open("park.json") as file:
    saved = json.load(file)
assert len(saved["slabs"]) == 300 and len(saved["closed_trails"]) == 2
assert saved["settings"]["guides"] == 9
assert not any(tour["guide"] == 1 and tour["back"] > now for tour in saved["sent"]["tours"])
assert any(tour["guide"] == 3 and tour["slab_name"] == "Open" for tour in saved["sent"]["tours"])
