#!/usr/bin/env python3
"""Floods four rooms of the built server for ten minutes. In each, ann reads 2 KB a second.

Run it as: PROGRAM=tmp/main PORT=7070 slow/floods.py
"""
import asyncio
import os
import re
import socket
import subprocess
import time

SECONDS = 600
RIVALS = [f"longestname{number}" for number in range(4)]


class Client:
    """Reads all that it's sent into `heard`, or 200 bytes every tenth of a second if it's slow."""

    def __init__(self, is_slow=False):
        self.socket, self.heard = socket.socket(), bytearray()
        if is_slow:
            self.socket.setsockopt(socket.SOL_SOCKET, socket.SO_RCVBUF, 4096)
        self.socket.connect(("127.0.0.1", int(os.environ["PORT"])))
        self.socket.setblocking(False)
        self.reading = asyncio.create_task(self.read(*((200, 0.1) if is_slow else (65536, 0))))

    async def read(self, size, pause):
        while data := await asyncio.get_running_loop().sock_recv(self.socket, size):
            self.heard += data
            await asyncio.sleep(pause)

    async def send(self, text):
        await asyncio.get_running_loop().sock_sendall(self.socket, f"{text}\n".encode())

    async def ask(self, text, answer):
        since = len(self.heard)
        await self.send(text)
        for _ in range(600):
            if match := re.search(answer, self.heard[since:].decode()):
                return match[0]
            await asyncio.sleep(0.05)
        raise AssertionError(f"{text} got {self.heard[-200:]}")

    async def sit_down(self, room, name):
        self.rejoin = (await self.ask(f"join {room} {name}", r"rejoin \w+ \w+\n")).strip()
        return self

    async def repeat(self, first, second):
        end = time.monotonic() + SECONDS
        while time.monotonic() < end:
            for line in [first, second]:
                await self.send(line)
                await asyncio.sleep(0.05)


async def keep_seat(ann, floods):
    await asyncio.gather(*floods)
    assert not ann.reading.done(), ann.heard[-200:]
    await ann.ask(ann.rejoin, "You're already in that seat.")


async def in_game(room, is_one_cut_off):
    ann = await Client(is_slow=True).sit_down(room, "ann")
    rivals = [await Client().sit_down(room, name) for name in RIVALS]
    await ann.ask("start", "Your turn")
    returns = []
    if is_one_cut_off:
        gone = rivals.pop()
        await gone.ask("quit", "Goodbye.")
        returns.append(come_back(gone.rejoin))
    await keep_seat(ann, returns + [rival.repeat("leave", rival.rejoin) for rival in rivals])
    await ann.ask("crank 1", "ann cranks 1 notch.")


async def come_back(rejoin):
    await asyncio.sleep(SECONDS / 2)
    await Client().ask(rejoin, f"{RIVALS[-1]} is back.")


async def with_strangers(room):
    ann = await Client(is_slow=True).sit_down(room, "ann")
    await keep_seat(ann, [Client().repeat(f"join {room} {name}", "leave") for name in RIVALS])


async def with_bots(room):
    ann = await Client(is_slow=True).sit_down(room, "ann")
    eve = await Client().sit_down(room, RIVALS[0])
    await eve.send(f"bot {RIVALS[1]} hard\nbot {RIVALS[2]} hard")
    await keep_seat(ann, [eve.repeat(f"bot {RIVALS[3]} hard", f"dismiss {RIVALS[3]}")])


async def flood_all():
    outcomes = await asyncio.gather(
        in_game("longestroom1", is_one_cut_off=False),
        in_game("longestroom2", is_one_cut_off=True),
        with_strangers("longestroom3"),
        with_bots("longestroom4"),
        return_exceptions=True,
    )
    assert outcomes == [None] * 4, outcomes


def main():
    command = [os.environ["PROGRAM"], "--listen", f"127.0.0.1:{os.environ['PORT']}"]
    with subprocess.Popen(command, stdout=subprocess.PIPE) as server:
        try:
            assert server.stdout.readline().startswith(b"listening")
            asyncio.run(flood_all())
        finally:
            server.terminate()
    assert server.returncode == 0


if __name__ == "__main__":
    main()
