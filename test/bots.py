#!/usr/bin/env python3
"""Has 500 rooms of the built server each race one person against four bots, for 30 seconds.

Each bot has to act 1 to 3 seconds after the race begins to wait for it, and each `look` has to be
answered within half a second. `bots.py ROOMS SECONDS` tries another size.
"""
import asyncio
import re
import sys
import time

from harness import Player, run_with_server

ROOMS, SECONDS = map(int, sys.argv[1:] or (500, 30))
BOT_ACTS = re.compile(r"bot\d (has backed|walks|pins|stretches|releases|discards)")
soonest, latest, looks = [], [], []


async def play(person, until):
    """The clock that starts a bot's pause can't be read from here, so each pause has two bounds.

    The race can't have begun to wait before the person's last command was sent, or before each bot
    since has had its second. It had begun by the time that it said so.
    """
    await person.send("start\nback red gold")
    commanded_at, bots_since, told_at = time.monotonic(), 0, None
    while time.monotonic() < until:
        line = await asyncio.wait_for(person.read_until("\n"), 4)
        now = time.monotonic()
        assert not line.startswith("! ") and "run out of time" not in line, line
        if BOT_ACTS.match(line):
            bots_since = 1 if "has backed" in line else bots_since + 1
            soonest.append((now - commanded_at) / bots_since)
            latest.append(now - told_at)
        if line.startswith("A new race!") or re.match(r"\w+ (walks|pins|stretches|releases|discards)", line):
            told_at = now
        elif line == "Your turn.\n":
            await person.send("discard 1")
            commanded_at, bots_since = time.monotonic(), 0
        elif line.startswith("Sugar so far"):
            return


async def look(until):
    """Watches a race, and times the answer to each `look`."""
    watcher = await Player("watcher").join("room0")
    while time.monotonic() < until:
        asked_at = time.monotonic()
        await watcher.ask("look")
        looks.append(time.monotonic() - asked_at)
        await asyncio.sleep(0.02)
    watcher.close()


async def play_all():
    people = [await Player("ann").join(f"room{number}") for number in range(ROOMS)]
    for person in people:
        assert (await person.ask("bot\n" * 4)).endswith("bot3, bot4.\n")

    until = time.monotonic() + SECONDS
    races = asyncio.gather(*(play(person, until) for person in people))
    await asyncio.sleep(0.5)
    await asyncio.gather(races, look(until))
    for person in people:
        person.close()

    print(f"{len(latest)} bots' turns took {min(soonest):.3f} to {max(latest):.3f} s")
    print(f"{len(looks)} looks took at most {max(looks):.3f} s")
    assert len(latest) >= ROOMS * 10 and min(soonest) >= 1 and max(latest) <= 3
    assert max(looks) <= 0.5


run_with_server(play_all, SECONDS + 90)
