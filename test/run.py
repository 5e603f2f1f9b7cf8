#!/usr/bin/env python3
"""Runs the built server, named by PROGRAM, on real sockets and a real disk."""
import contextlib
import os
import secrets
import socket
import subprocess

PORT = int(os.environ["PORT"])
TOKENS = {"staff": secrets.token_hex(16), "playback": secrets.token_hex(16)}
os.environ["STAFF_TOKENS"] = "ann:" + TOKENS["staff"]
os.environ["PLAYBACK_TOKENS"] = "deck:" + TOKENS["playback"]


def command(zone):
    return [os.environ["PROGRAM"], "--listen", f"127.0.0.1:{PORT}", "--zone", zone]


@contextlib.contextmanager
def server():
    process = subprocess.Popen(command("America/New_York"), stdout=subprocess.PIPE)
    try:
        assert process.stdout.readline().startswith(b"listening on")
        yield
        process.terminate()
        assert process.wait(20) == 0
    finally:
        process.kill()


class Client:
    def __init__(self, role):
        self.stream = socket.create_connection(("127.0.0.1", PORT), timeout=60).makefile("rw")
        assert self.send(f"AUTH {role} {TOKENS[role]}") == "OK"

    def send(self, line):
        self.stream.write(line + "\n")
        self.stream.flush()
        return self.stream.readline().rstrip("\n")


def check_zone_is_kept():
    assert subprocess.run(command("Mars/Olympus"), timeout=20).returncode == 2
    with server():
        reply = Client("staff").send("QUEUE first ford cars 30 1 2990-01-01 2990-01-01 06:00-22:00 1h")
        assert reply == "OK", reply
    assert subprocess.run(command("Europe/Paris"), timeout=20).returncode == 2


check_zone_is_kept()
