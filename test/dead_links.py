#!/usr/bin/env python3
"""Cuts captains' links to the built server, with no close or reset.

A scene's network has no TCP timers, so this takes real time, and the crews all play at once. It's
in Python because Stet can't put a filter on a socket.
"""
import ctypes
import os
import socket
import struct
import subprocess
import sys
import time
from concurrent.futures import ThreadPoolExecutor

SO_ATTACH_FILTER = 26
SO_DETACH_FILTER = 27
DROP_EVERY_PACKET = ctypes.create_string_buffer(struct.pack("HBBI", 0x06, 0, 0, 0))  # ret 0


class Captain:
    def __init__(self, port):
        self.socket = socket.create_connection(("127.0.0.1", port))
        self.unread = ""

    def type(self, line):
        self.socket.settimeout(10)
        self.socket.sendall(f"{line}\n".encode())

    def hears(self, marker, deadline):
        """Whether `marker` arrives by the deadline. It's left unread."""
        while marker not in self.unread:
            self.socket.settimeout(max(deadline - time.monotonic(), 0.001))
            try:
                arrived = self.socket.recv(1 << 16)
            except socket.timeout:
                return False
            assert arrived, f"the connection closed before {marker!r}"
            self.unread += arrived.decode()
        return True

    def read_through(self, marker, deadline=None):
        assert self.hears(marker, deadline or time.monotonic() + 10), f"no {marker!r} in time"
        before, self.unread = self.unread.split(marker, 1)
        return before + marker

    def cut_link(self):
        """Returns the time at which it died."""
        program = struct.pack("HP", 1, ctypes.addressof(DROP_EVERY_PACKET))
        self.socket.setsockopt(socket.SOL_SOCKET, SO_ATTACH_FILTER, program)
        return time.monotonic()

    def mend_link(self):
        self.socket.setsockopt(socket.SOL_SOCKET, SO_DETACH_FILTER, 0)


def start_game(port, ship):
    """Returns ann, bob and cy, who have read all of turn 1's chart."""
    crew = []
    for name in ["ann", "bob", "cy"]:
        captain = Captain(port)
        captain.type(f"join {ship} {name}")
        captain.read_through("connect again and type: ")
        captain.rejoin = captain.read_through("\n").strip()
        crew.append(captain)
    crew[0].type("start")
    for captain in crew:
        captain.read_through("Waiting for ann, bob, cy.\n")
    return crew


def crew_go_on_without_him(port, ship, orders_after):
    ann, bob, cy = start_game(port, ship)
    died = cy.cut_link()
    ann.hears("cy has left.\n", died + orders_after)
    for captain in [ann, bob]:
        captain.type("rest")
    for captain in [ann, bob]:
        for news in ["cy has left.\n", "Orders: ann rest, bob rest, cy rest.\n\n=== Turn 2 ===\n"]:
            captain.read_through(news, died + 60)

    back = Captain(port)
    back.type(cy.rejoin)
    back.read_through("cy is back.\n\n=== Turn 2 ===\n")
    back.read_through("Waiting for ann, bob, cy.\n")


def silent_crew_hear_of_it(port, ship):
    ann, bob, cy = start_game(port, ship)
    died = cy.cut_link()
    for captain in [ann, bob]:
        assert captain.read_through("\n", died + 60) == "cy has left.\n"


def talking_crew_hear_of_it(port, ship, line, pause):
    ann, bob, cy = start_game(port, ship)
    died = cy.cut_link()
    while not ann.hears("cy has left.\n", min(time.monotonic() + pause, died + 60)):
        assert time.monotonic() < died + 60, "cy is still there"
        ann.type(line)
        bob.read_through("[radio] ann")
    bob.read_through("cy has left.\n", died + 60)


def outage_drops_nobody(port, ship, quiet_before, orders_after, quiet_after):
    """cy's link passes nothing for 10 seconds. `orders_after` counts from the start of that."""
    ann, bob, cy = start_game(port, ship)
    time.sleep(quiet_before)
    died = cy.cut_link()
    ann.hears("\n", died + orders_after)
    ann.type("rest")
    bob.read_through("ann is ready.\n")
    bob.type("rest")
    assert not cy.hears("\n", died + 10), "the link wasn't cut"
    cy.mend_link()
    assert cy.read_through("bob is ready.\n", died + 60) == "ann is ready.\nbob is ready.\n"

    time.sleep(quiet_after)
    for captain in [ann, bob, cy]:
        captain.type("chart")
        told = captain.read_through("Waiting for cy.\n")
        assert "=== Turn 1 ===" in told and "has left" not in told


def run(cases):
    """A case is a function and its last arguments. Each gets a ship of its own."""
    if sys.platform != "linux":
        with open(os.environ["SKIP_FILE"], "w") as skip:
            skip.write("only Linux has socket filters")
        return

    port = int(os.environ["PORT"])
    command = [os.environ["PROGRAM"], "--listen", f"127.0.0.1:{port}"]
    with subprocess.Popen(command, stdout=subprocess.PIPE) as server:
        try:
            assert server.stdout.readline(), "the server didn't start"
            with ThreadPoolExecutor(len(cases)) as pool:
                runs = [
                    pool.submit(play, port, f"ship-{number}", *arguments)
                    for number, (play, *arguments) in enumerate(cases)
                ]
        finally:
            server.terminate()

    failures = [
        f"{play.__name__}{arguments}: {outcome.exception()!r}"
        for (play, *arguments), outcome in zip(cases, runs)
        if outcome.exception()
    ]
    if failures:
        sys.exit("\n".join(failures + [f"{len(failures)} of {len(cases)} cases failed"]))


if __name__ == "__main__":
    run(
        [(silent_crew_hear_of_it,)]
        + [(crew_go_on_without_him, after) for after in range(60)]
        + [
            (talking_crew_hear_of_it, line, pause)
            for line in ["say hello?", "show"]
            for pause in [0.1, 3, 12, 24]
        ]
        + [
            (outage_drops_nobody, before, after, 20)
            for before in [0, 2, 4, 4.9, 6, 8, 9.9, 14.9]
            for after in [0, 1, 3.5, 7, 9.9]
        ]
    )
