#!/usr/bin/env python3
"""Gives each of a crowd a room on the built server, and has them all ask for the list at once.

Every game waits while the server works, so that has to cost about what any other command does.
"""
import os
import resource
import socket
import subprocess
from pathlib import Path

CROWD = 5000


def cpu_seconds(server):
    fields = Path(f"/proc/{server.pid}/stat").read_text().rpartition(")")[2].split()
    user, system = map(int, fields[11:13])
    return (user + system) / os.sysconf("SC_CLK_TCK")


def read_until(client, ending):
    text = b""
    while not text.endswith(ending.encode()):
        more = client.recv(4096)
        assert more, text
        text += more


def sit_down(room):
    client = socket.create_connection(("127.0.0.1", int(os.environ["PORT"])), timeout=60)
    client.sendall(f"join {room} ann\n".encode())
    read_until(client, f"In {room}: ann.\n")
    return client


def cost_of(server, clients, command, ending):
    before = cpu_seconds(server)
    for client in clients:
        client.sendall(f"{command}\n".encode())
    for client in clients:
        read_until(client, ending)
    return cpu_seconds(server) - before


def main():
    _, most_files = resource.getrlimit(resource.RLIMIT_NOFILE)
    resource.setrlimit(resource.RLIMIT_NOFILE, (most_files, most_files))
    command = [os.environ["PROGRAM"], "--listen", f"127.0.0.1:{os.environ['PORT']}"]
    with subprocess.Popen(command, stdout=subprocess.PIPE) as server:
        try:
            assert server.stdout.readline().startswith(b"listening")
            clients = [sit_down(f"room{number}") for number in range(CROWD)]
            usual = cost_of(server, clients, "help", "hang up\n")
            listing = cost_of(server, clients, "rooms", f"And {CROWD - 20} more.\n")
            assert listing < 5 * max(usual, 0.05), f"rooms took {listing:.2f} s, help {usual:.2f} s"
        finally:
            server.terminate()
    assert server.returncode == 0


if __name__ == "__main__":
    main()
