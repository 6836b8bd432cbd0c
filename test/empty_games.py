#!/usr/bin/env python3
"""Leaves one more empty game than the built server keeps, each with five players, and comes back."""
import os
import re
import socket
import subprocess

LIMIT = 1000


def sit_down(room, name):
    """Returns a connection, and the line that gets its seat back."""
    client = socket.create_connection(("127.0.0.1", int(os.environ["PORT"])), timeout=60)
    client.sendall(f"join {room} {name}\n".encode())
    with client.makefile() as lines:
        for line in lines:
            if rejoin := re.search(r"rejoin \w+ \w+", line):
                return client, rejoin[0]
    raise EOFError(room)


def say_and_quit(client, line):
    client.sendall(f"{line}\nquit\n".encode())
    with client, client.makefile() as lines:
        return lines.read()


def empty_game(room):
    clients, rejoins = zip(*(sit_down(room, f"longestname{seat}") for seat in range(5)))
    say_and_quit(clients[0], "start")
    for client in clients[1:]:
        say_and_quit(client, "")
    return rejoins[0]


def come_back(rejoin):
    client = socket.create_connection(("127.0.0.1", int(os.environ["PORT"])), timeout=60)
    return say_and_quit(client, rejoin)


def main():
    command = [os.environ["PROGRAM"], "--listen", f"127.0.0.1:{os.environ['PORT']}"]
    with subprocess.Popen(command, stdout=subprocess.PIPE) as server:
        try:
            assert server.stdout.readline().startswith(b"listening")
            oldest, *kept = [empty_game(f"room{number}") for number in range(LIMIT + 1)]
            assert come_back(oldest).endswith("! No seat is being kept for that key.\n")
            for rejoin in kept:
                reply = come_back(rejoin)
                assert "longestname0 is back." in reply and "Your turn" in reply, reply
        finally:
            server.terminate()
    assert server.returncode == 0


if __name__ == "__main__":
    main()
