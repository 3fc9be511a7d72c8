#!/usr/bin/env python3
"""Floods two rooms of the built server with joins for 20 seconds, one in a race and one after it.

In each, ann reads at 1 Mbit/s, and has to keep her seat and her sugar.
"""
import asyncio
import time

from harness import Player, run_with_server

SLOW_LINK = 125_000  # bytes a second
SMALL_BUFFER = 4096  # so that what a player hasn't read stays on the server


async def listen(player, until):
    while time.monotonic() < until:
        await player.ask("")
        await asyncio.sleep(0.01)


async def come_and_go(name, room, until):
    """Returns how many times the stranger got in."""
    visits = 0
    while time.monotonic() < until:
        stranger = Player(name)
        await stranger.read_until("another room.\n")
        while time.monotonic() < until:
            await stranger.send(f"join {name} {room}")
            if not (await stranger.read_until("\n")).startswith("! "):
                visits += 1
                await stranger.send("quit")
                await stranger.read_until_closed()
                break
        stranger.close()
    return visits


async def flood(room, players):
    until = time.monotonic() + 20
    strangers = [come_and_go(f"inquisitive{n}", room, until) for n in range(3)]
    visits = await asyncio.gather(*strangers, *(listen(player, until) for player in players))
    assert 10 <= sum(visits[:3]) <= 30, visits


async def deal(players):
    await players[0].ask("start")
    for player in players:
        await player.ask("back red gold")


async def finish(players):
    for turn in range(78):
        reply = await players[turn % 2].ask("discard 1")
    return reply


async def play(room):
    ann = await Player("ann", SLOW_LINK, SMALL_BUFFER).join(room)
    bob = await Player("bob", receive_buffer=SMALL_BUFFER).join(room)
    await deal([ann, bob])
    if room == "during":
        await flood(room, [ann, bob])
    assert "Sugar so far: ann 8, bob 8." in await finish([ann, bob])
    if room == "between":
        await flood(room, [ann, bob])
    await deal([bob, ann])
    assert "Sugar so far: ann 16, bob 16." in await finish([bob, ann])


async def play_both():
    await asyncio.gather(play("during"), play("between"))


run_with_server(play_both, 120)
