"""Starts the built server and talks to it, for the scripts here and in slow/."""
import contextlib
import os
import re
import socket
import subprocess
import time

ADDRESS = ("127.0.0.1", int(os.environ["PORT"]))
PROMPT = r"Round \d+ of|The lamp is lit"  # The last line of a reply during a game.


@contextlib.contextmanager
def running_server(**popen_options):
    """Runs the server for a `with` block, and checks that it then stops cleanly."""
    command = [os.environ["PROGRAM"], "--listen", "{}:{}".format(*ADDRESS)]
    with subprocess.Popen(command, stdout=subprocess.PIPE, **popen_options) as server:
        try:
            assert server.stdout.readline().startswith(b"listening")
            yield server
        finally:
            server.terminate()
    assert server.returncode == 0


class Client:
    """One connection. `timeout` is the most seconds that it waits for a whole reply."""

    def __init__(self, timeout=60, receive_buffer=None):
        self.socket, self.timeout, self.unread = socket.socket(), timeout, b""
        if receive_buffer:
            self.socket.setsockopt(socket.SOL_SOCKET, socket.SO_RCVBUF, receive_buffer)
        self.socket.settimeout(timeout)
        self.socket.connect(ADDRESS)

    def send(self, text, end="\n"):
        self.socket.sendall(f"{text}{end}".encode())

    def receive(self):
        """Returns the next bytes that arrive, or none once the server has hung up."""
        return self.socket.recv(65536)

    def read_line(self):
        while b"\n" not in self.unread:
            if not (more := self.receive()):
                raise EOFError(self.unread)
            self.unread += more
        line, _, self.unread = self.unread.partition(b"\n")
        return f"{line.decode()}\n"

    def read_until(self, last_line):
        """Returns the lines up to one that starts with this pattern. None may be a refusal."""
        text, deadline = "", time.monotonic() + self.timeout
        while True:
            line = self.read_line()
            text += line
            assert not line.startswith("!") and time.monotonic() < deadline, text[-500:]
            if re.match(last_line, line):
                return text

    def ask(self, text, last_line):
        self.send(text)
        return self.read_until(last_line)

    def sit_down(self, room, name):
        """Joins a room, and keeps the line that gets the seat back as `rejoin`."""
        self.welcome = self.ask(f"join {room} {name}", rf"{name} joins\. In {room}: ")
        self.rejoin = re.search(rf"mid-game: (rejoin {room} \w+)\n", self.welcome)[1]
        return self

    def quit(self):
        """Returns all that's left to read, with any refusals."""
        self.send("quit")
        with self.socket:
            return (self.unread + b"".join(iter(self.receive, b""))).decode()
