#!/usr/bin/env python3
"""Gives each of a crowd a room on the built server, and has them all ask for the list at once.

Every game waits while the server works, so that has to cost about what any other command does.
"""
import os
import resource
from pathlib import Path

from harness import Client, running_server

CROWD = 5000


def cpu_seconds(server):
    fields = Path(f"/proc/{server.pid}/stat").read_text().rpartition(")")[2].split()
    user, system = map(int, fields[11:13])
    return (user + system) / os.sysconf("SC_CLK_TCK")


def sit_alone(room):
    client = Client().sit_down(room, "ann")
    assert client.welcome.endswith(f"In {room}: ann.\n"), client.welcome
    return client


def cost_of(server, clients, command, last_line):
    before = cpu_seconds(server)
    for client in clients:
        client.send(command)
    for client in clients:
        client.read_until(last_line)
    return cpu_seconds(server) - before


def main():
    _, most_files = resource.getrlimit(resource.RLIMIT_NOFILE)
    resource.setrlimit(resource.RLIMIT_NOFILE, (most_files, most_files))
    with running_server() as server:
        clients = [sit_alone(f"room{number}") for number in range(CROWD)]
        usual = cost_of(server, clients, "help", "quit +hang up$")
        listing = cost_of(server, clients, "rooms", rf"And {CROWD - 20} more\.$")
        assert listing < 5 * max(usual, 0.05), f"rooms took {listing:.2f} s, help {usual:.2f} s"


if __name__ == "__main__":
    main()
