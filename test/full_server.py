#!/usr/bin/env python3
"""Fills the built server with connections that never finish a line.

A newcomer has to get the place of one of those, and never that of a player who is waiting quietly.
"""
import os
import resource
import socket
import subprocess
import time

MAX_FILES = 64


def connect(text):
    client = socket.create_connection(("127.0.0.1", int(os.environ["PORT"])), timeout=30)
    client.sendall(text.encode())
    return client


def expect(client, text):
    heard = ""
    while text not in heard:
        more = client.recv(4096).decode()
        assert more, heard
        heard += more


def crowd_out():
    ann = connect("join attic ann\n")
    expect(ann, "ann joins.")
    crowd = [connect("lo" * (number % 2)) for number in range(2 * MAX_FILES)]
    time.sleep(6)  # A newcomer has five seconds for its first line.
    bo = connect("join attic bo\n")
    expect(bo, "In attic: ann, bo.")
    expect(ann, "bo joins.")
    for client in [ann, bo, *crowd]:
        client.close()


def limit_files():
    resource.setrlimit(resource.RLIMIT_NOFILE, (MAX_FILES, MAX_FILES))


def main():
    command = [os.environ["PROGRAM"], "--listen", f"127.0.0.1:{os.environ['PORT']}"]
    with subprocess.Popen(command, stdout=subprocess.PIPE, preexec_fn=limit_files) as server:
        try:
            assert server.stdout.readline().startswith(b"listening")
            crowd_out()
        finally:
            server.terminate()
    assert server.returncode == 0


if __name__ == "__main__":
    main()
