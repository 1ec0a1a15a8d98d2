#!/usr/bin/env python3
"""Runs the built server with real sockets, many clients and a large amount of data.

The test runner sets PROGRAM and PORT. SIZE is the number of complaints in each load.
"""
import os
import socket
import subprocess
import time
from concurrent.futures import ThreadPoolExecutor
from datetime import datetime, timedelta, timezone

PORT = int(os.environ["PORT"])
SIZE = int(os.environ.get("SIZE", 3000))
CLIENTS = 50
COMMAND = [os.environ["PROGRAM"], "--listen", f"127.0.0.1:{PORT}", "--data", "data"]
NOW = datetime.now(timezone.utc)


class Client:
    def __init__(self):
        self.socket = socket.create_connection(("127.0.0.1", PORT), timeout=120)
        self.lines = self.socket.makefile(encoding="utf-8")

    def send(self, line):
        self.socket.sendall(f"{line}\r\n".encode())
        reply = []
        while not reply or not reply[-1].startswith(("OK", "ERR")):
            reply.append(self.lines.readline())
            assert reply[-1], f"the server hung up after {line}"
        assert "Zelda" not in "".join(reply) and "555-" not in "".join(reply), reply
        return reply

    def all_pages(self, line):
        lines = []
        while line:
            *page, status = self.send(line)
            assert status.startswith("OK"), status
            lines += page
            line = status.partition("send: ")[2].strip()
        return lines


def start():
    with open("log", "a") as log:
        server = subprocess.Popen(COMMAND, stdout=subprocess.PIPE, stderr=log)
    assert server.stdout.readline().startswith(b"listening"), "the server didn't start"
    return server


def timed(name, work):
    began = time.monotonic()
    result = work()
    print(f"{name}: {time.monotonic() - began:.3f} s", flush=True)
    return result


def file_all(lines):
    def file_share(first):
        client = Client()
        for line in lines[first::CLIENTS]:
            reply = client.send(line)
            assert reply[0].startswith("OK complaint"), reply

    with ThreadPoolExecutor(CLIENTS) as pool:
        list(pool.map(file_share, range(CLIENTS)))


def report(caller, ago, position, address):
    return f"report Zelda Quux|555-{caller:07}|{(NOW - ago).isoformat()}|{position}|{address}|party"


def one_concert():
    """Every complaint is near every other, which is the most work that filing can be."""
    lines = [report(n, timedelta(milliseconds=n), "10,10", "1 Arena Way") for n in range(SIZE)]
    timed("file one incident", lambda: file_all(lines))
    head = timed("show", lambda: Client().send("show 1"))
    assert head[1].endswith(f"{SIZE:,} complaints, complainants: {SIZE:,}\n"), head[1]


def a_month():
    """Each of the houses, which are 1 km apart, has an incident on three nights."""
    houses = SIZE // 3
    lines = [
        report(0, timedelta(days=1 + 9 * night, minutes=n % 10_000), f"{n // 200 / 100},{n % 200 / 100}", f"{n} Oak St")
        for n in range(houses)
        for night in range(3)
    ]
    timed("file a month", lambda: file_all(lines))
    timed("list", lambda: Client().send("list"))
    timed("repeats", lambda: Client().send("repeats 0,0 20000000"))
    repeats = Client().all_pages("repeats 0,0 20000000")
    assert len(repeats) == houses and all("3 incidents" in line for line in repeats)


def one_address():
    """Three crowds share an address. Two are just over 1 km apart, and the third is along a road."""
    def position(n):
        step = n // 3
        if n % 3 == 2:
            return f"21,{step * 0.005:.6f}"
        return f"{20 + n % 3 / 100 + step % 500 / 1e6:.6f},{step // 500 / 1e6:.6f}"

    lines = [report(0, timedelta(days=1 + n // 3 % 3), position(n), "1 Main St") for n in range(SIZE)]
    timed("file one address", lambda: file_all(lines))
    repeats = timed("repeats", lambda: Client().all_pages("repeats 20,0 200000"))
    assert len(repeats) == 3 and f"{SIZE // 3:,} incidents" in repeats[0], repeats
    assert "1 Main St (20.00" in repeats[1] and "1 Main St (20.01" in repeats[2], repeats
    assert all(", 3 incidents" in line for line in repeats[1:]), repeats


def longest_line():
    line = report(0, timedelta(0), "-5,-5", "é" * 100).encode().ljust(1024).decode()
    assert Client().send(line)[0].startswith("OK complaint")
    assert Client().send(line + " ")[0].startswith("ERR too_long")


server = start()
try:
    one_concert()
    a_month()
    longest_line()
    assert Client().send("close 2")[0].startswith("ERR merged")
    assert Client().send("close 1") == ["OK closed incident 1\n"]
    listed = Client().all_pages("list")
    assert sum(line.startswith("incident") for line in listed) == SIZE // 3 * 3 + 1

    one_address()
    listed = Client().all_pages("list")

    assert subprocess.run(COMMAND, capture_output=True, timeout=60).returncode == 3
    for bad in (["--threshold", "0"], ["--gap=-1h"], ["--distance=-1"]):
        assert subprocess.run(COMMAND + bad, capture_output=True, timeout=60).returncode == 2

    server.kill()
    server.wait()
    server = timed("restart", start)
    assert Client().all_pages("list") == listed

    server.terminate()
    assert server.wait(30) == 0
    with open("log") as log:
        logged = log.read()
    assert "complaint filed" in logged and "Zelda" not in logged and "555-" not in logged
finally:
    server.kill()
