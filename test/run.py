#!/usr/bin/env python3
"""Runs the built server with real sockets, many clients and a large amount of data.

The test runner sets PROGRAM and PORT. SIZE is the number of complaints in each load, and MENDED
is the number in each incident that staff mend.
"""
import os
import re
import shutil
import socket
import subprocess
import time
from concurrent.futures import ThreadPoolExecutor
from datetime import datetime, timedelta, timezone

PORT = int(os.environ["PORT"])
SIZE = int(os.environ.get("SIZE", 3000))
MENDED = int(os.environ.get("MENDED", 5000))
CLIENTS = 50
COMMAND = [os.environ["PROGRAM"], "--listen", f"127.0.0.1:{PORT}", "--data", "data"]
NOW = datetime.now(timezone.utc)


class Client:
    def __init__(self):
        self.socket = socket.create_connection(("127.0.0.1", PORT), timeout=120)
        self.lines = self.socket.makefile(encoding="utf-8")

    def send(self, line):
        self.socket.sendall(f"{line}\r\n".encode(errors="surrogateescape"))
        reply = []
        while not reply or not reply[-1].startswith(("OK", "ERR")):
            reply.append(self.lines.readline())
            assert reply[-1], f"the server hung up after {line}"
        assert "Zelda" not in "".join(reply) and "555-" not in "".join(reply), reply
        return reply

    def all_pages(self, line):
        lines = []
        while line:
            *page, status = self.send(line)
            assert status.startswith("OK"), status
            lines += page
            line = status.partition("send: ")[2].strip()
        return lines


def start(*options):
    with open("log", "a") as log:
        server = subprocess.Popen(COMMAND + list(options), stdout=subprocess.PIPE, stderr=log)
    assert server.stdout.readline().startswith(b"listening"), "the server didn't start"
    return server


def timed(name, work):
    began = time.monotonic()
    result = work()
    print(f"{name}: {time.monotonic() - began:.3f} s", flush=True)
    return result


def file_all(lines):
    def file_share(first):
        client = Client()
        for line in lines[first::CLIENTS]:
            reply = client.send(line)
            assert reply[0].startswith("OK complaint"), reply

    with ThreadPoolExecutor(CLIENTS) as pool:
        list(pool.map(file_share, range(CLIENTS)))


def report(caller, ago, position, address):
    return f"report Zelda Quux|555-{caller:07}|{(NOW - ago).isoformat()}|{position}|{address}|party"


def one_concert():
    """Every complaint is near every other, which is the most work that filing can be."""
    lines = [report(n, timedelta(milliseconds=n), "10,10", "1 Arena Way") for n in range(SIZE)]
    timed("file one incident", lambda: file_all(lines))
    head = timed("show", lambda: Client().send("show 1"))
    assert head[1].endswith(f"{SIZE:,} complaints, complainants: {SIZE:,}\n"), head[1]
    assert mend("withdraw 2") == "OK withdrew complaint 2, leaving incident 1"
    assert mend("restore 2") == "OK complaint 2 joined incident 1"
    assert mend("correct 1 position 10,10") == "OK corrected complaint 1 in incident 1"


def a_month():
    """Each of the houses, which are 1 km apart, has an incident on three nights."""
    houses = SIZE // 3
    lines = [
        report(0, timedelta(days=1 + 9 * night, minutes=n % 10_000), f"{n // 200 / 100},{n % 200 / 100}", f"{n} Oak St")
        for n in range(houses)
        for night in range(3)
    ]
    timed("file a month", lambda: file_all(lines))
    timed("list", lambda: Client().send("list"))
    timed("repeats", lambda: Client().send("repeats 0,0 20000000"))
    repeats = Client().all_pages("repeats 0,0 20000000")
    assert len(repeats) == houses and all("3 incidents" in line for line in repeats)


def one_address():
    """Three crowds share an address. Two are just over 1 km apart, and the third is along a road."""
    def position(n):
        step = n // 3
        if n % 3 == 2:
            return f"21,{step * 0.005:.6f}"
        return f"{20 + n % 3 / 100 + step % 500 / 1e6:.6f},{step // 500 / 1e6:.6f}"

    lines = [report(0, timedelta(days=1 + n // 3 % 3), position(n), "1 Main St") for n in range(SIZE)]
    timed("file one address", lambda: file_all(lines))
    repeats = timed("repeats", lambda: Client().all_pages("repeats 20,0 200000"))
    assert len(repeats) == 3 and f"{SIZE // 3:,} incidents" in repeats[0], repeats
    assert "1 Main St (20.00" in repeats[1] and "1 Main St (20.01" in repeats[2], repeats
    assert all(", 3 incidents" in line for line in repeats[1:]), repeats


def mend(line):
    """Returns the OK line. A change may take a second in an incident of 5,000."""
    began = time.monotonic()
    status = timed(line, lambda: Client().send(line))[-1].rstrip()
    assert MENDED > 5000 or time.monotonic() - began < 1, f"{line} was too slow"
    return status


def file_one(line):
    return int(Client().send(line)[0].split()[2])


def two_crowds():
    """One complaint joins two crowds, so each in one has to be measured against all of the other."""
    def at(n, latitude):
        return report(n, timedelta(days=40, seconds=10 * n), f"{latitude},30", "é" * 100)

    west, middle, east = (file_one(at(0, latitude)) for latitude in (30, 30.001, 30.002))
    file_all([at(n, 30 + n % 2 * 0.002) for n in range(3, MENDED)])
    assert mend(f"withdraw {middle}").endswith(f"leaving incidents {west}, {east}")
    assert ", and merged" in mend(f"restore {middle}")
    assert mend(f"correct {west} position 30.00001,30 | kind music").startswith("OK corrected")
    assert mend(f"correct {west} address 1 Elm St").startswith("OK corrected")
    assert f"{MENDED:,} complaints" in "".join(Client().send(f"show {west}"))


def one_road():
    """Each complaint is near only the next, so dividing finds them one at a time."""
    lines = [report(n, timedelta(days=50, minutes=n), f"{-40 + n / 1000:.3f},40", f"{n} Long Rd") for n in range(MENDED)]
    first = file_one(lines[0])
    client = Client()
    for line in lines[1:]:
        assert client.send(line)[0].endswith(f"joined incident {first}\n")
    middle = first + MENDED // 2 - 1
    assert mend(f"withdraw {first}").endswith(f"leaving incident {first + 1}")
    assert mend(f"restore {first}").endswith(f"joined incident {first + 1}")
    assert mend(f"correct {middle} time now").endswith(f"leaving incidents {first + 1}, {middle + 1}")
    back = (NOW - timedelta(days=50, minutes=middle - first)).isoformat()
    assert f"in incident {middle + 1}, and merged {first + 1} into it" in mend(f"correct {middle} time {back}")
    return first


def busiest_first(listed):
    """The text of each incident in the lines of `list`, in the order that `list busiest` should give."""
    def shown_count(text):
        count = re.search("complainants: (.*)", text)[1]
        return 0 if count == "fewer than three" else int(count.replace(",", ""))

    return sorted(re.findall(r"incident .*\n(?:  .*\n)+", "".join(listed)), key=lambda text: -shown_count(text))


def busy_city():
    """30,000 incidents hold 60,000 complaints. One has a quarter of those, each at its own address."""
    callers = [[0], [0, 0], [0], [0, 1], [0], [0], [0, 1, 2], [0], [0], [0, 1]]
    lines = [
        report(caller, timedelta(minutes=n), f"{n // 200 / 100},{n % 200 / 100}", f"{n} Oak St")
        for n in range(29_999)
        for caller in callers[n % 10]
    ]
    lines += [report(n, timedelta(minutes=n), "-5,-5", f"{n} Elm St") for n in range(60_000 - len(lines))]
    timed("file a busy city", lambda: file_all(lines))


def check_busy_city():
    expected = busiest_first(Client().all_pages("list"))
    assert len(expected) == 30_000
    for after in (0, 2_950, 15_000, 29_900):
        line = f"list busiest after {after}"
        began = time.monotonic()
        *page, status = timed(line, lambda: Client().send(line))
        assert time.monotonic() - began < 1, f"{line} was too slow"
        assert "".join(page) == "".join(expected[after:after + 100]), line
        assert status == ("OK\n" if after == 29_900 else f"OK for more, send: list busiest after {after + 100}\n")


def longest_line():
    client = Client()
    assert client.send("report ".ljust(1024, "\udcff"))[0].startswith("ERR encoding")

    # Each possessive is compared with every part of the name, and then the address is too long.
    name = " ".join(a + b for a in "abcdefg" for b in "abcdefghijklmnopqrstuvw")
    possessives = f"report {name}|555-0101|now|-5,-5|".ljust(1018, "#").replace("###", "z' ") + "|music"
    assert timed("many possessives", lambda: client.send(possessives))[0].startswith("ERR address")

    line = report(0, timedelta(0), "-5,-5", "é" * 100).encode().ljust(1024).decode()
    assert Client().send(line)[0].startswith("OK complaint")
    assert Client().send(line + " ")[0].startswith("ERR too_long")


server = start()
try:
    one_concert()
    a_month()
    longest_line()
    assert Client().send("close 2")[0].startswith("ERR merged")
    assert Client().send("close 1") == ["OK closed incident 1\n"]
    listed = Client().all_pages("list")
    assert sum(line.startswith("incident") for line in listed) == SIZE // 3 * 3 + 1

    one_address()
    two_crowds()
    road = one_road()
    listed = Client().all_pages("list")
    assert "".join(Client().all_pages("list busiest")) == "".join(busiest_first(listed))

    assert subprocess.run(COMMAND, capture_output=True, timeout=60).returncode == 3
    for bad in (["--threshold", "0"], ["--gap=-1h"], ["--distance=-1"]):
        assert subprocess.run(COMMAND + bad, capture_output=True, timeout=60).returncode == 2

    server.kill()
    server.wait()
    server = timed("restart", lambda: start("--distance", "10"))
    assert Client().all_pages("list") == listed

    # With that distance, the road falls into as many parts as it can.
    parts = ", ".join(str(road + n) for n in range(1, MENDED))
    assert mend(f"withdraw {road}") == f"OK withdrew complaint {road}, leaving incidents {parts}"

    server.terminate()
    assert server.wait(30) == 0
    with open("log") as log:
        logged = log.read()
    assert "complaint filed" in logged and "Zelda" not in logged and "555-" not in logged
    assert "complaint corrected" in logged and "elm st" not in logged.lower() and "long rd" not in logged.lower()

    # The busy city starts from no data, and is listed from what was saved.
    shutil.rmtree("data")
    server = start()
    busy_city()
    server.kill()
    server.wait()
    server = start()
    check_busy_city()
finally:
    server.kill()
