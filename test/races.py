#!/usr/bin/env python3
"""Fills the built server with players, who play whole races at once over real sockets.

After every move, the server's positions have to equal those of a plain model that uses Python's
unlimited fractions, and a move has to be refused as too fine just when the model's result is.
Before each, `cards` has to give the tally that its player could have kept on paper.
"""
import asyncio
import random
import re
from collections import Counter
from fractions import Fraction

from harness import Player, run_with_server

ANTS = ["red", "gold", "green", "blue", "black"]
PRIZES = [10, 6, 3, 1, 0]
DECK = Counter(f"walk {ant} {steps}" for ant in ANTS for steps in (7, 7, 9, 9, 9, 11, 11, 13))
DECK.update({"walk ANY 6": 8, "pin": 8, "stretch": 14, "release": 8})
ROOM_SIZES = [2, 3, 4, 5] * 140 + [5] * 8  # 2,000 players, which is all that the server takes


def along(points, x):
    for (x0, y0), (x1, y1) in zip(points, points[1:]):
        if x0 <= x <= x1:
            return y0 + Fraction(x - x0) * (y1 - y0) / (x1 - x0)


class Rope:
    """`pins` maps each mark to its rubber, and `ants` each ant to its rubber."""

    def __init__(self, pins, ants):
        self.pins, self.ants = dict(sorted(pins.items())), ants

    def ground(self, ant):
        return along([(rubber, mark) for mark, rubber in self.pins.items()], self.ants[ant])

    def rubber(self, ground):
        return along(list(self.pins.items()), ground)

    def positions(self):
        ants = [x for ant in ANTS for x in (self.ground(ant), self.ants[ant])]
        return ants + [x for pin in self.pins.items() for x in pin]

    def propose(self, card, rng):
        """Returns a line that plays the card, and the rope after it, or None if it's illegal."""
        kind, *rest = card.split()
        marks = list(self.pins)
        if kind == "walk":
            ant = rng.choice(ANTS) if rest[0] == "ANY" else rest[0]
            to = self.rubber(min(60, self.ground(ant) + int(rest[1])))
            after = Rope(self.pins, {**self.ants, ant: to})
            return f"walk {ant} {rest[1]}", after if self.ground(ant) < 60 else None
        if kind == "pin":
            mark = rng.randint(0, 60)
            after = Rope({**self.pins, mark: self.rubber(mark)}, self.ants)
            return f"pin {mark}", after if mark not in marks else None
        if kind == "release":
            mark = rng.choice(marks)
            after = Rope({m: r for m, r in self.pins.items() if m != mark}, self.ants)
            return f"release {mark}", after if 0 < mark < 60 else None
        left, right = rng.choice(list(zip(marks, marks[1:])))
        pull = rng.randint(1, 8)
        moved = [m + pull * ((m == right) - (m == left)) if 0 < m < 60 else m for m in marks]
        is_legal = moved != marks and moved == sorted(set(moved))
        after = Rope(dict(zip(moved, self.pins.values())), self.ants)
        return f"stretch {left} {right} {pull}", after if is_legal else None


def read_positions(text):
    numbers = re.findall(r"\d[\d/ ]*", text)
    return [sum(map(Fraction, number.split())) for number in numbers]


def read_cards(text):
    rows = re.findall(r"(walk \w+) +(.*)", text)
    cards = Counter(f"{kind} {steps}" for kind, row in rows for steps in re.findall(r"\d+", row))
    cards.update({kind: int(count) for count, kind in re.findall(r"(\d+) (pin|stretch|release)", text)})
    return +cards


async def race(number, players):
    rng = random.Random(number)
    await players[0].ask("start")
    bets = [rng.sample(ANTS, 2) for _ in players]
    for player, bet in zip(players, bets):
        await player.ask(f"back {bet[0]} {bet[1]}")

    rope, home, turn, too_fine = Rope({m: m for m in (0, 20, 40, 60)}, dict.fromkeys(ANTS, 4)), [], 0, 0
    played, discarded = Counter(), {player: Counter() for player in players}
    while len(home) < 3 and turn < 78:
        player = players[turn % len(players)]
        hand = re.findall(r"\d\) (walk \w+ \d+|\w+)", (await player.ask("look")).split("Your cards:")[-1])
        assert read_positions(await player.ask("exact")) == rope.positions()
        to_come = read_cards(await player.ask("cards"))
        assert to_come == DECK - played - discarded[player] and not Counter(hand) - to_come

        # Favoring the rope's cards makes the fractions grow.
        for card in sorted(hand, key=lambda card: rng.random() + card.startswith("walk") / 2):
            line, after = rope.propose(card, rng)
            reply = await player.ask(line)
            if after is None:
                assert reply.startswith("! ") and "too fine" not in reply, (line, reply)
            elif any(x.denominator > 10**15 for x in after.positions()):
                assert reply.startswith("! That move is too fine"), (line, reply)
                too_fine += 1
            else:
                assert reply.startswith(player.name), (line, reply)
                rope = after
                played[card] += 1
                break
        else:
            reply = await player.ask("discard 1")
            discarded[player][hand[0]] += 1
        home += [ant for ant in ANTS if rope.ground(ant) == 60 and ant not in home]
        turn += 1

    def score(ant):
        return 100 - home.index(ant) if ant in home else rope.ground(ant)

    def share(ant):
        scores = sorted(map(score, ANTS), reverse=True)
        filled = [prize for prize, other in zip(PRIZES, scores) if other == score(ant)]
        return sum(filled) // len(filled)

    for player, bet in zip(players, bets):
        won = sum(map(share, bet))
        assert f"{player.name} backed {bet[0]} and {bet[1]}, and wins {won}.\n" in reply, reply
    return turn, too_fine


async def play_all():
    rooms = []
    for number, size in enumerate(ROOM_SIZES):
        rooms.append([await Player(f"p{seat}").join(f"room{number}") for seat in range(size)])

    latecomer = Player("latecomer")
    assert await latecomer.read_until_closed() == "! The server is full. Goodbye.\n"
    latecomer.close()

    turns, too_fine = zip(*await asyncio.gather(*(race(*room) for room in enumerate(rooms))))
    print(f"{len(rooms)} races, {sum(turns)} turns, {sum(too_fine)} moves refused as too fine")
    for players in rooms:
        for player in players:
            player.close()


run_with_server(play_all, 300)
