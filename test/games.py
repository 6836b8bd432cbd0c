#!/usr/bin/env python3
"""Plays whole games against the built server, in several rooms at once.

Each room's referee keeps a scroll of its own, and checks every window, score and wish that the
players are sent against it. Before each crank, every player previews all three.
"""
import itertools
import random
import re
from concurrent.futures import ThreadPoolExecutor

from harness import PROMPT, Client, running_server

WIDTH = 6
SPEED = {"far": 1, "near": 2}
ROUNDS = {2: 10, 3: 8, 4: 6, 5: 5}


class Terminal(Client):
    def read_line(self):
        line = super().read_line()
        # A list of players can wrap without harm, but the rest has to fit a terminal.
        assert len(line) <= 80 or line.count("longestname") > 1, line
        return line


class Wish:
    def __init__(self, title, points, things, layout):
        self.title, self.points, self.is_row = title, int(points), layout == "in a row"
        self.things = re.split(r", | \| ", things)

    def is_in(self, view):
        choices = [[c for c in range(WIDTH) if view[c].endswith(thing)] for thing in self.things]
        return any(
            len(set(columns)) == len(columns)
            and (not self.is_row or all(abs(a - b) == 1 for a, b in zip(columns, columns[1:])))
            for columns in itertools.product(*choices)
        )


def read_hand(screen):
    cards = re.findall(r"^  \d\. (.*?) +(\d+) points: (.*) (anywhere|in a row)$", screen, re.M)
    return [Wish(*card) for card in cards]


def read_view(screen):
    sill = re.search(r"^'=(.*)='$", screen, re.M)[1]
    return [sill[12 * column : 12 * column + 12].strip("= ") for column in range(WIDTH)]


def read_scroll(screen):
    """A scroll maps (layer, distance from the window's left edge) to a tile."""
    return {
        (layer, column): tile
        for layer, row in re.findall(r"^(far|near) (.*)$", screen, re.M)
        for column, tile in enumerate(row.replace("<", "").split())
        if tile.isalpha()
    }


def cranked(scroll, notches):
    return {(layer, at - notches * SPEED[layer]): tile for (layer, at), tile in scroll.items()}


def view_of(scroll):
    view = [""] * WIDTH
    for layer, column in itertools.product(["far", "near"], range(WIDTH)):
        if (layer, column) in scroll:
            view[column] = f"{layer} {scroll[layer, column]}"
    return view


def best_turn(scroll, tray, hand, rng):
    """Tries some turns at random, and returns the strokes and crank that score the most."""
    blanks = [p for p in itertools.product(SPEED, range(WIDTH, 2 * WIDTH)) if p not in scroll]

    def gain(turn):
        view = view_of(cranked(scroll | turn[0], turn[1]))
        return sum(wish.points for wish in hand if wish.is_in(view))

    def any_turn():
        panels = rng.sample(blanks, min(2, len(blanks)))
        return dict(zip(panels, rng.sample(tray, 2))), rng.randint(1, 3)

    return max((any_turn() for _ in range(500)), key=gain)


def play(room, count):
    """Plays one game, and returns its clients, the view at each stop, and the scores."""
    clients = [Terminal() for _ in range(count)]
    for seat, client in enumerate(clients):
        client.send("help\nrules")
        client.sit_down(room, f"longestname{seat}")
    clients[0].send("start")
    screens = [client.read_until(PROMPT) for client in clients]
    scroll, position, scores, rng = read_scroll(screens[0]), 0, [0] * count, random.Random(room)
    views = {0: view_of(scroll)}

    for _, mover in itertools.product(range(ROUNDS[count]), range(count)):
        assert ["Your turn" in screen for screen in screens] == [s == mover for s in range(count)]
        hands = [read_hand(screen) for screen in screens]
        assert all(len(hand) == 3 for hand in hands), screens
        tray = re.search(r"^Tray: (.*)$", screens[mover], re.M)[1].split(", ")
        strokes, notches = best_turn(scroll, tray, hands[mover], rng)
        for (layer, at), tile in strokes.items():
            clients[mover].ask(f"paint {tile} {layer} {at - WIDTH + 1}", PROMPT)
        for seat, client in enumerate(clients):
            check_previews(client, seat, scroll | strokes, scores, hands)
        clients[mover].send(f"crank {notches}")
        screens = [client.read_until(PROMPT) for client in clients]

        scroll, position = cranked(scroll | strokes, notches), position + notches
        view = views[position] = view_of(scroll)
        due = [(seat, wish) for seat in range(count) for wish in hands[seat] if wish.is_in(view)]
        for seat, wish in due:
            scores[seat] += wish.points
        for screen in screens:
            check_screen(screen, view, due, scores, hands)

    assert all("The lamp is lit" in screen for screen in screens), screens
    return clients, views, scores


def check_previews(client, seat, scroll, scores, hands):
    for notches in [1, 2, 3]:
        view = view_of(cranked(scroll, notches))
        due = [(seat, wish) for wish in hands[seat] if wish.is_in(view)]
        foreseen = scores.copy()
        foreseen[seat] += sum(wish.points for _, wish in due)
        check_screen(client.ask(f"preview {notches}", PROMPT), view, due, foreseen, hands)


def check_screen(screen, view, due, scores, hands):
    assert read_view(screen) == view, screen
    granted = re.findall(r"^\* longestname(\d) \+\d+ (.*):", screen, re.M)
    assert granted == [(str(seat), wish.title) for seat, wish in due], screen
    assert [int(score) for score in re.findall(r"longestname\d (\d+)", screen)] == scores, screen
    known = {wish.title for wish in read_hand(screen)} | {wish.title for _, wish in due}
    secrets = {wish.title for hand in hands for wish in hand} - known
    assert not any(title in screen for title in secrets), screen


def play_and_watch(room, count):
    clients, views, scores = play(room, count)
    for position in range(4):  # The whole show takes over a minute.
        frames = [client.read_until("'=") for client in clients]
        assert all(f"Scene {position + 1} of {max(views) + 1}" in frame for frame in frames), frames
        assert position not in views or read_view(frames[0]) == views[position], frames
    return sum(scores)


def main():
    counts = [2, 3, 4, 5] * 2
    rooms = [f"longestroom{number}" for number in range(len(counts))]
    with running_server(), ThreadPoolExecutor(len(counts)) as pool:
        assert sum(pool.map(play_and_watch, rooms, counts)) > 0


if __name__ == "__main__":
    main()
