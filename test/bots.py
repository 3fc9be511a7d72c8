#!/usr/bin/env python3
"""Has 500 rooms of the built server each race one person against four bots, for 30 seconds.

Each bot has to act 1 to 3 seconds after the race begins to wait for it, and each `look` has to be
answered within half a second. `bots.py ROOMS SECONDS` tries another size.
"""
import asyncio
import os
import re
import resource
import subprocess
import sys
import time

PORT = int(os.environ["PORT"])
ROOMS, SECONDS = map(int, sys.argv[1:] or (500, 30))
BOT_ACTS = re.compile(r"bot\d (has backed|walks|pins|stretches|releases|discards)")
soonest, latest, looks = [], [], []


async def play(reader, writer, until):
    """The clock that starts a bot's pause can't be read from here, so each pause has two bounds.

    The race can't have begun to wait before the person's last command was sent, or before each bot
    since has had its second. It had begun by the time that it said so.
    """
    writer.write(b"start\nback red gold\n")
    commanded_at, bots_since, told_at = time.monotonic(), 0, None
    while time.monotonic() < until:
        line = (await asyncio.wait_for(reader.readline(), 4)).decode()
        now = time.monotonic()
        assert line and not line.startswith("! ") and "run out of time" not in line, line
        if BOT_ACTS.match(line):
            bots_since = 1 if "has backed" in line else bots_since + 1
            soonest.append((now - commanded_at) / bots_since)
            latest.append(now - told_at)
        if line.startswith("A new race!") or re.match(r"\w+ (walks|pins|stretches|releases|discards)", line):
            told_at = now
        elif line == "Your turn.\n":
            writer.write(b"discard 1\n")
            commanded_at, bots_since = time.monotonic(), 0
        elif line.startswith("Sugar so far"):
            return


async def look(until):
    """Watches a race, and times the answer to each `look`, whose end a bad `pin` marks."""
    reader, writer = await join("watcher", "room0")
    while time.monotonic() < until:
        asked_at = time.monotonic()
        writer.write(b"look\npin\n")
        await reader.readuntil(b"as in: pin 30\n")
        looks.append(time.monotonic() - asked_at)
        await asyncio.sleep(0.02)
    writer.close()


async def join(name, room):
    reader, writer = await asyncio.open_connection("127.0.0.1", PORT)
    writer.write(f"join {name} {room}\n".encode())
    await reader.readuntil(f"{name} joins.".encode())
    return reader, writer


async def play_all():
    people = [await join("ann", f"room{number}") for number in range(ROOMS)]
    for reader, writer in people:
        writer.write(b"bot\n" * 4)
        await reader.readuntil(b"bot3, bot4.\n")

    until = time.monotonic() + SECONDS
    races = asyncio.gather(*(play(*person, until) for person in people))
    await asyncio.sleep(0.5)
    await asyncio.gather(races, look(until))
    for _, writer in people:
        writer.close()

    print(f"{len(latest)} bots' turns took {min(soonest):.3f} to {max(latest):.3f} s")
    print(f"{len(looks)} looks took at most {max(looks):.3f} s")
    assert len(latest) >= ROOMS * 10 and min(soonest) >= 1 and max(latest) <= 3
    assert max(looks) <= 0.5


_, most_files = resource.getrlimit(resource.RLIMIT_NOFILE)
resource.setrlimit(resource.RLIMIT_NOFILE, (min(most_files, 8192), most_files))
command = [os.environ["PROGRAM"], "--listen", f"127.0.0.1:{PORT}"]
with subprocess.Popen(command, stdout=subprocess.PIPE) as server:
    try:
        assert server.stdout.readline().startswith(b"listening on")
        asyncio.run(asyncio.wait_for(play_all(), SECONDS + 90))
    finally:
        server.terminate()
    assert server.wait(10) == 0
