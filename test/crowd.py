#!/usr/bin/env python3
"""Fills the built server with racers, and checks that the race keeps its pace while one floods it,
and that a heat can be run among them."""
import os
import re
import socket
import subprocess
import threading
import time

PORT = int(os.environ["PORT"])
MAX_CONNECTIONS = 500
FLOOD_SIZE = 20_000
RELAUNCHES = 2_000
TOWS = 2_000


class Client:
    def __init__(self):
        self.socket = socket.create_connection(("127.0.0.1", PORT), timeout=30)
        self.lines = self.socket.makefile()

    def send(self, text):
        self.socket.sendall(f"{text}\n".encode())

    def read_until(self, wanted):
        for line in self.lines:
            if wanted in line:
                return line
        raise AssertionError(f"the connection closed before {wanted!r}")

    def lap_seconds(self):
        self.send("status")
        return float(re.search(r"lap: ([\d.]+)s", self.read_until("lap: "))[1])


def launch(number):
    racer = Client()
    racer.send(f"join r{number}\ncut rear 3\nload\nlaunch {number % 6 + 1}\nrear 8000")
    racer.read_until("ok: 8000 in the rear notch")
    return racer


def flood(racer):
    lines = "lift\nlaunch 1\n" * RELAUNCHES + "map\nwipe\n" * FLOOD_SIZE
    lines += "enter\nheat\nwithdraw\n" * FLOOD_SIZE + "quit"
    writer = threading.Thread(target=racer.send, args=(lines,))
    writer.start()
    racer.read_until("ok: goodbye")
    writer.join()


def tow_to_full_gate(racers):
    """The first five take the start line's places, so each of the last one's tows has to search."""
    for racer in racers:
        count = TOWS if racer is racers[-1] else 1
        racer.send("\n".join(["tow"] * count))
        for _ in range(count):
            racer.read_until("ok: you're back at gate S")


def enter(racer):
    racer.send("enter")
    racer.read_until("ok: you're in the next heat")


def run_heat(entrants, onlookers):
    for racer in entrants:
        racer.read_until("* GO!")
    for racer in entrants:
        racer.send("status")
        assert " of 6 at " in racer.read_until("heat: place ")
    for racer in entrants:
        racer.send("lift")
    for racer in onlookers:
        racer.read_until("* last heat")
        assert all(racer.lines.readline().endswith(" retired\n") for _ in entrants)


def check(server):
    assert server.stdout.readline().startswith(b"listening")
    leaders = [launch(number) for number in range(2, 8)]  # One in each lane.
    for racer in leaders:
        racer.read_until("the clock is running")
    first = leaders[0]
    crowd = leaders[1:] + [launch(number) for number in range(8, MAX_CONNECTIONS + 2)]
    Client().read_until("the pond is full")

    entrants = crowd[:6]
    for racer in entrants[:5]:  # The last lane is left for the flood.
        enter(racer)

    began, lap_before = time.monotonic(), first.lap_seconds()
    tow_to_full_gate(leaders)
    for racer in crowd:
        racer.send("watch 1")
    flood(crowd.pop())
    for racer in crowd:
        for _ in range(3):
            racer.read_until("VV outflow")
    raced, elapsed = first.lap_seconds() - lap_before, time.monotonic() - began
    print(f"the race moved on by {raced:.1f}s in {elapsed:.1f}s")
    assert elapsed / 2 <= raced <= elapsed + 0.4

    enter(entrants[5])
    run_heat(entrants, crowd)

    server.terminate()
    first.read_until("the pond is closing")
    assert server.wait(10) == 0


with subprocess.Popen(
    [os.environ["PROGRAM"], "--listen", f"127.0.0.1:{PORT}"], stdout=subprocess.PIPE
) as server:
    try:
        check(server)
    finally:
        server.kill()
