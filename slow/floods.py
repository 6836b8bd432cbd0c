#!/usr/bin/env python3
"""Floods four rooms of the built server for ten minutes. In each, ann reads 2 KB a second.

Run it as: PROGRAM=tmp/main PORT=7070 slow/floods.py
"""
import select
import sys
import time
from concurrent.futures import ThreadPoolExecutor
from pathlib import Path

sys.path.insert(0, str(Path(__file__).resolve().parent.parent / "test"))
from harness import Client, running_server

SECONDS = 600
RIVALS = [f"longestname{number}" for number in range(4)]


class SlowReader(Client):
    """Reads 200 bytes every tenth of a second."""

    def __init__(self):
        super().__init__(timeout=30, receive_buffer=4096)

    def receive(self):
        time.sleep(0.1)
        return self.socket.recv(200)


def keep_reading(client, seconds):
    """Throws away what arrives in this time, refusals too. The client mustn't be cut off."""
    end = time.monotonic() + seconds
    while (left := end - time.monotonic()) > 0:
        if b"\n" in client.unread or select.select([client.socket], [], [], left)[0]:
            client.read_line()


def repeat(client, first, second):
    end = time.monotonic() + SECONDS
    while time.monotonic() < end:
        for line in [first, second]:
            client.send(line)
            keep_reading(client, 0.05)


def keep_seat(ann, jobs):
    """Runs each job, which is a function and its arguments, while ann reads."""
    with ThreadPoolExecutor(len(jobs)) as pool:
        running = [pool.submit(*job) for job in jobs]
        keep_reading(ann, SECONDS)
    for job in running:
        job.result()
    ann.ask(ann.rejoin, "You're already in that seat.")


def in_game(room, is_one_cut_off):
    ann = SlowReader().sit_down(room, "ann")
    rivals = [Client().sit_down(room, name) for name in RIVALS]
    ann.ask("start", "Round .* Your turn")
    returns = []
    if is_one_cut_off:
        gone = rivals.pop()
        assert gone.quit().endswith("Goodbye.\n")
        returns.append((come_back, gone.rejoin))
    keep_seat(ann, returns + [(repeat, rival, "leave", rival.rejoin) for rival in rivals])
    ann.ask("crank 1", "ann cranks 1 notch.")


def come_back(rejoin):
    time.sleep(SECONDS / 2)
    client = Client(timeout=30)
    client.ask(rejoin, f"{RIVALS[-1]} is back.")
    keep_reading(client, SECONDS / 2)


def with_strangers(room):
    ann = SlowReader().sit_down(room, "ann")
    keep_seat(ann, [(repeat, Client(), f"join {room} {name}", "leave") for name in RIVALS])


def with_bots(room):
    ann = SlowReader().sit_down(room, "ann")
    eve = Client().sit_down(room, RIVALS[0])
    eve.send(f"bot {RIVALS[1]} hard\nbot {RIVALS[2]} hard")
    keep_seat(ann, [(repeat, eve, f"bot {RIVALS[3]} hard", f"dismiss {RIVALS[3]}")])


def main():
    with running_server(), ThreadPoolExecutor(4) as pool:
        rooms = [
            pool.submit(in_game, "longestroom1", is_one_cut_off=False),
            pool.submit(in_game, "longestroom2", is_one_cut_off=True),
            pool.submit(with_strangers, "longestroom3"),
            pool.submit(with_bots, "longestroom4"),
        ]
        failures = [room.exception() for room in rooms]
        assert failures == [None] * 4, failures


if __name__ == "__main__":
    main()
