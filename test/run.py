#!/usr/bin/env python3
"""Runs the built server, named by PROGRAM, on real sockets and a real disk."""
import contextlib
import os
import secrets
import socket
import subprocess
import time
from concurrent.futures import ThreadPoolExecutor

PORT = int(os.environ["PORT"])
TOKENS = {"staff": secrets.token_hex(16), "playback": secrets.token_hex(16)}
os.environ["STAFF_TOKENS"] = "ann:" + TOKENS["staff"]
os.environ["PLAYBACK_TOKENS"] = "deck:" + TOKENS["playback"]


def command(zone):
    return [os.environ["PROGRAM"], "--listen", f"127.0.0.1:{PORT}", "--zone", zone]


@contextlib.contextmanager
def server(*flags):
    process = subprocess.Popen([*command("America/New_York"), *flags], stdout=subprocess.PIPE)
    try:
        assert process.stdout.readline().startswith(b"listening on")
        yield
        process.terminate()
        assert process.wait(20) == 0
    finally:
        process.kill()


class Client:
    def __init__(self, role):
        self.stream = socket.create_connection(("127.0.0.1", PORT), timeout=60).makefile("rw")
        assert self.send(f"AUTH {role} {TOKENS[role]}") == "OK"

    def send(self, line):
        self.stream.write(line + "\n")
        self.stream.flush()
        return self.stream.readline().rstrip("\n")

    def expect(self, line, expected="OK"):
        reply = self.send(line)
        assert reply == expected, (line, reply)

    def listing(self, line):
        status, count = self.send(line).split(" ", 1)
        assert status == "OK", (line, count)
        return [self.stream.readline().split() for _ in range(int(count))]


@contextlib.contextmanager
def timed(what):
    began = time.monotonic()
    yield
    print(f"{what}: {time.monotonic() - began:.2f} s")


def queue_together(lines, clients=50):
    def queue_share(first):
        staff = Client("staff")
        for line in lines[first::clients]:
            staff.expect(line)

    with ThreadPoolExecutor(clients) as pool:
        list(pool.map(queue_share, range(clients)))


def check_zone_is_kept():
    assert subprocess.run(command("Mars/Olympus"), timeout=20).returncode == 2
    with server():
        Client("staff").expect("QUEUE first ford cars 30 1 2990-01-01 2990-01-01 06:00-22:00 1h")
    assert subprocess.run(command("Europe/Paris"), timeout=20).returncode == 2


def check_largest_contract():
    with server():
        staff, playback = Client("staff"), Client("playback")
        with timed("queuing 10,000 spots"):
            staff.expect("QUEUE big ford cars 3600 10000 2991-01-01 2991-01-01 00:00-24:00 1h")
        spot = ["big/1", "3600", "ford", "cars"]
        assert playback.listing("BREAK a 2991-01-01T12:00:00Z 3600") == [spot]
        playback.expect("REPORT a big/1 0", "OK missed")
        assert playback.listing("BREAK b 2991-01-01T12:30:00Z 3600") == [spot]
        staff.expect("CONTRACT big", "OK waiting=9999 sent=1 held=0 aired=0 unplaced=0 canceled=0")


def check_hardest_break():
    """With the two contracts above, these fill the quota. All but the least urgent are rivals."""
    hours = ",".join(f"{hour:02}:00-{hour + 1:02}:00" for hour in range(24))

    def contract(number, category, last_day):
        name = f"{number:064}"
        return f"QUEUE {name} {name} {category:_>64} 1 1 2992-01-01 {last_day} {hours} 0s"

    with server():
        with timed("queuing 9,998 contracts"):
            queue_together([contract(i, "soda", "2992-01-02") for i in range(50)])
            queue_together([contract(i, "cars", "2992-01-01") for i in range(50, 9_998)])
        assert Client("staff").send(contract(9_998, "cars", "2992-01-01")).startswith("ERR full")

        call = "BREAK c 2992-01-01T23:00:00-05:00 3600"
        with timed("filling a break from them"):
            spots = Client("playback").listing(call)
        assert [spot[3].lstrip("_") for spot in spots] == ["cars", "soda"] * 50

    with server():
        playback = Client("playback")
        assert playback.listing(call) == spots
        assert playback.send("MOVE c 2992-01-01T23:00:01-05:00").startswith("ERR outside_terms")
        with timed("moving it"):
            assert playback.listing("MOVE c 2992-01-01T22:30:00-05:00") == spots

    with server():
        playback = Client("playback")
        assert playback.listing(call.replace("23:00", "22:30", 1)) == spots
        assert playback.send("MOVE c 2992-01-01T23:00:00-05:00").startswith("ERR superseded")
        with timed("leaving all of its rivals out of a close break"):
            assert playback.listing("BREAK d 2992-01-01T23:30:29-05:00 60") == []


def check_longest_campaigns():
    """These have every option, and 10,000 years. Each has one spot overdue, and one due later."""
    hours = ",".join(f"{hour:02}:00-{hour + 1:02}:00" for hour in range(24))
    terms = f"1 2 0000-01-01 9999-12-31 {hours} 0s days=mon,tue,thu,fri,sat,sun daily=1 pace=even"
    names = [f"c{number:04}" for number in range(10_000)]

    with server("--data", "longest"):
        queue_together([f"QUEUE {name} {name} {name} {terms}" for name in names])
        staff, playback = Client("staff"), Client("playback")
        with timed("listing 10,000 contracts that are behind"):
            behind = staff.listing("BEHIND")
            for _ in range(10):
                behind += staff.listing(f"BEHIND {behind[-1][0]}")
        assert behind == [[name, name, "9999-12-31", "0", "1"] for name in names]

        assert playback.listing("BREAK wednesday 9999-12-29T12:00:00Z 3600") == []
        with timed("filling two breaks from them"):
            spots = playback.listing("BREAK a 9999-12-30T12:00:00Z 3600")
            spots += playback.listing("BREAK b 9999-12-30T14:00:00Z 3600")
        assert len({spot[0] for spot in spots if spot[0].endswith("/1")}) == 200
        with timed("filling and moving a break that's close to both"):
            between = playback.listing("BREAK c 9999-12-30T13:00:01Z 3590")
            assert playback.listing("MOVE c 9999-12-30T13:00:02Z") == between
        assert len(between) == 100
        with timed("moving one to the calendar's last hour"):
            assert playback.listing("MOVE a 9999-12-31T22:59:59Z") == spots[:100]


check_zone_is_kept()
check_largest_contract()
check_hardest_break()
check_longest_campaigns()
