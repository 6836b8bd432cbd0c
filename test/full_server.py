#!/usr/bin/env python3
"""Fills the built server with connections that never finish a line.

A newcomer has to get the place of one of those, and never that of a player who is waiting quietly.
"""
import resource
import time

from harness import Client, running_server

MAX_FILES = 64


def loiter(half_line):
    client = Client(timeout=30)
    client.send(half_line, end="")
    return client


def crowd_out():
    ann = Client(timeout=30).sit_down("attic", "ann")
    crowd = [loiter("lo" * (number % 2)) for number in range(2 * MAX_FILES)]
    time.sleep(6)  # A newcomer has five seconds for its first line.
    bo = Client(timeout=30).sit_down("attic", "bo")
    assert "In attic: ann, bo." in bo.welcome, bo.welcome
    ann.read_until(r"bo joins\.")
    for client in [ann, bo, *crowd]:
        client.socket.close()


def limit_files():
    resource.setrlimit(resource.RLIMIT_NOFILE, (MAX_FILES, MAX_FILES))


def main():
    with running_server(preexec_fn=limit_files):
        crowd_out()


if __name__ == "__main__":
    main()
