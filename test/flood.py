#!/usr/bin/env python3
"""Floods two rooms of the built server with joins for 20 seconds, one in a race and one after it.

In each, ann reads at 1 Mbit/s, and has to keep her seat and her sugar.
"""
import asyncio
import os
import socket
import subprocess
import time

PORT = int(os.environ["PORT"])
SLOW_LINK = 125_000  # bytes a second


class Player:
    async def join(self, name, room, speed=float("inf")):
        self.name, self.speed = name, speed
        self.socket = socket.socket()
        self.socket.setsockopt(socket.SOL_SOCKET, socket.SO_RCVBUF, 4096)
        self.socket.connect(("127.0.0.1", PORT))
        self.socket.setblocking(False)
        await self.ask(f"join {name} {room}")
        return self

    async def ask(self, line):
        """Returns all that's arrived by the end of the reply, which a bad `pin` marks."""
        loop = asyncio.get_running_loop()
        await loop.sock_sendall(self.socket, f"{line}\npin\n".encode())
        heard = b""
        while b"as in: pin 30\n" not in heard:
            piece = await loop.sock_recv(self.socket, 4096)
            assert piece, f"{self.name} was dropped: {heard[-60:]}"
            heard += piece
            await asyncio.sleep(len(piece) / self.speed)
        return heard.decode()

    async def listen(self, until):
        while time.monotonic() < until:
            await self.ask("")
            await asyncio.sleep(0.01)


async def come_and_go(name, room, until):
    """Returns how many times the stranger got in."""
    visits = 0
    while time.monotonic() < until:
        reader, writer = await asyncio.open_connection("127.0.0.1", PORT)
        await reader.readuntil(b"another room.\n")
        while time.monotonic() < until:
            writer.write(f"join {name} {room}\n".encode())
            if not (await reader.readline()).startswith(b"! "):
                visits += 1
                writer.write(b"quit\n")
                await reader.read()
                break
        writer.close()
    return visits


async def flood(room, players):
    until = time.monotonic() + 20
    strangers = [come_and_go(f"inquisitive{n}", room, until) for n in range(3)]
    visits = await asyncio.gather(*strangers, *(player.listen(until) for player in players))
    assert 10 <= sum(visits[:3]) <= 30, visits


async def deal(players):
    await players[0].ask("start")
    for player in players:
        await player.ask("back red gold")


async def finish(players):
    for turn in range(78):
        reply = await players[turn % 2].ask("discard 1")
    return reply


async def play(room):
    ann, bob = await Player().join("ann", room, SLOW_LINK), await Player().join("bob", room)
    await deal([ann, bob])
    if room == "during":
        await flood(room, [ann, bob])
    assert "Sugar so far: ann 8, bob 8." in await finish([ann, bob])
    if room == "between":
        await flood(room, [ann, bob])
    await deal([bob, ann])
    assert "Sugar so far: ann 16, bob 16." in await finish([bob, ann])


async def play_both():
    await asyncio.gather(play("during"), play("between"))


command = [os.environ["PROGRAM"], "--listen", f"127.0.0.1:{PORT}"]
with subprocess.Popen(command, stdout=subprocess.PIPE) as server:
    try:
        assert server.stdout.readline().startswith(b"listening on")
        asyncio.run(asyncio.wait_for(play_both(), 120))
    finally:
        server.terminate()
    assert server.wait(10) == 0
