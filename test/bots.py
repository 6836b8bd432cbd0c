#!/usr/bin/env python3
"""Plays 100 games at once on the built server, each of one person and four hard bots.

Each person follows every hint. The bots have to keep time, and nobody may have to wait for them.
"""
import re
import time
from concurrent.futures import ThreadPoolExecutor

from harness import PROMPT, Client, running_server

ROOMS = 100
ROUNDS = 5
BOTS = ["b1", "b2", "b3", "b4"]


def read_score(screen):
    return int(re.search(r"^Scores: me (\d+),", screen, re.M)[1])


def follow_hint(client, score):
    """Returns when the crank was sent."""
    hint = client.ask("hint", "Hint: ")
    moves, points = re.fullmatch(r"Hint: (.*) \((\d+) points\)\.\n", hint).groups()
    for move in moves.split(", "):
        sent = time.monotonic()
        screen = client.ask(move, PROMPT)
    assert read_score(screen) == score + int(points), hint + screen
    return sent


def play(room):
    """Returns the longest that a bot took."""
    client = Client().sit_down(room, "me")
    screen = client.ask("".join(f"bot {name} hard\n" for name in BOTS) + "start", PROMPT)
    waits = []
    for _ in range(ROUNDS):
        began = cranked = follow_hint(client, read_score(screen))
        for count, name in enumerate(BOTS, 1):
            screen = client.read_until(PROMPT)
            now = time.monotonic()
            assert f"\n{name} cranks " in screen and now - cranked >= 2 * count, screen
            waits.append(now - began)
            began = now
    assert "The lamp is lit" in screen, screen
    client.quit()
    return max(waits)


def keep_looking(games):
    """Returns the longest that ann waited for an answer."""
    deadline = time.monotonic() + 120
    ann, waits = Client().sit_down("attic", "ann"), []
    while not all(game.done() for game in games):
        sent = time.monotonic()
        assert sent < deadline
        ann.ask("look", "In attic: ann.")
        waits.append(time.monotonic() - sent)
        time.sleep(max(0.1 - waits[-1], 0))
    ann.quit()
    return max(waits)


def main():
    with ThreadPoolExecutor(ROOMS) as pool, running_server():
        games = [pool.submit(play, f"room{number}") for number in range(ROOMS)]
        look = keep_looking(games)
    bot = max(game.result() for game in games)
    print(f"The slowest bot took {bot:.3f} s, and the slowest look {look:.3f} s.")
    assert bot <= 3 and look <= 0.5


if __name__ == "__main__":
    main()
