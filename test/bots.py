#!/usr/bin/env python3
"""Plays 100 games at once on the built server, each of one person and four hard bots.

Each person follows every hint. The bots have to keep time, and nobody may have to wait for them.
"""
import asyncio
import os
import re
import subprocess
import time

ROOMS = 100
ROUNDS = 5
BOTS = ["b1", "b2", "b3", "b4"]
PROMPT = r"Round \d+ of|The lamp is lit"


class Client:
    async def sit_down(self, room, name):
        self.reader, self.writer = await asyncio.open_connection("127.0.0.1", os.environ["PORT"])
        await self.ask(f"join {room} {name}", f"{name} joins")
        return self

    async def ask(self, line, last_line):
        self.writer.write(f"{line}\n".encode())
        return await self.read_until(last_line)

    async def read_until(self, last_line):
        text = ""
        while line := (await self.reader.readline()).decode():
            assert not line.startswith("!"), line
            text += line
            if re.match(last_line, line):
                return text
        raise EOFError(text)


def read_score(screen):
    return int(re.search(r"^Scores: me (\d+),", screen, re.M)[1])


async def follow_hint(client, score):
    """Returns when the crank was sent."""
    hint = await client.ask("hint", "Hint: ")
    moves, points = re.fullmatch(r"Hint: (.*) \((\d+) points\)\.\n", hint).groups()
    for move in moves.split(", "):
        sent = time.monotonic()
        screen = await client.ask(move, PROMPT)
    assert read_score(screen) == score + int(points), hint + screen
    return sent


async def play(room):
    """Returns the longest that a bot took."""
    client = await Client().sit_down(room, "me")
    screen = await client.ask("".join(f"bot {name} hard\n" for name in BOTS) + "start", PROMPT)
    waits = []
    for _ in range(ROUNDS):
        began = cranked = await follow_hint(client, read_score(screen))
        for count, name in enumerate(BOTS, 1):
            screen = await client.read_until(PROMPT)
            now = time.monotonic()
            assert f"\n{name} cranks " in screen and now - cranked >= 2 * count, screen
            waits.append(now - began)
            began = now
    assert "The lamp is lit" in screen, screen
    client.writer.close()
    return max(waits)


async def keep_looking(games):
    """Returns the longest that ann waited for an answer."""
    ann, waits = await Client().sit_down("attic", "ann"), []
    while not games.done():
        sent = time.monotonic()
        await ann.ask("look", "In attic: ann.")
        waits.append(time.monotonic() - sent)
        await asyncio.sleep(0.1 - waits[-1])
    ann.writer.close()
    return max(waits)


async def play_all():
    games = asyncio.gather(*(play(f"room{number}") for number in range(ROOMS)))
    bots, look = await asyncio.wait_for(asyncio.gather(games, keep_looking(games)), 120)
    print(f"The slowest bot took {max(bots):.3f} s, and the slowest look {look:.3f} s.")
    assert max(bots) <= 3 and look <= 0.5


def main():
    command = [os.environ["PROGRAM"], "--listen", f"127.0.0.1:{os.environ['PORT']}"]
    with subprocess.Popen(command, stdout=subprocess.PIPE) as server:
        try:
            assert server.stdout.readline().startswith(b"listening")
            asyncio.run(play_all())
        finally:
            server.terminate()
    assert server.returncode == 0


if __name__ == "__main__":
    main()
