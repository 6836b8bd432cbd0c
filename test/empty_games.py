#!/usr/bin/env python3
"""Leaves one more empty game than the built server keeps, each with five players, and comes back."""
from harness import Client, running_server

LIMIT = 1000


def empty_game(room):
    """Returns the line that gets the first player's seat back."""
    clients = [Client().sit_down(room, f"longestname{seat}") for seat in range(5)]
    clients[0].send("start")
    for client in clients:
        client.quit()
    return clients[0].rejoin


def come_back(rejoin):
    client = Client()
    client.send(rejoin)
    return client.quit()


def main():
    with running_server():
        oldest, *kept = [empty_game(f"room{number}") for number in range(LIMIT + 1)]
        assert come_back(oldest).endswith("! No seat is being kept for that key.\n")
        for rejoin in kept:
            reply = come_back(rejoin)
            assert "longestname0 is back." in reply and "Your turn" in reply, reply


if __name__ == "__main__":
    main()
