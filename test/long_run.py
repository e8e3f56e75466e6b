#!/usr/bin/env python3
"""Times the built program's latest in a run of ten timesteps and one of 100,000, nearly all unfinished."""
import http.client
import sys
import time
from concurrent.futures import ThreadPoolExecutor

sys.dont_write_bytecode = True
from service import PORT, call, check_file, kill, start, upload, view

SENDERS = 64


def declare(run, numbers):
    connection = http.client.HTTPConnection("127.0.0.1", PORT, timeout=120)
    for number in numbers:
        connection.request("PUT", f"/runs/{run}/timesteps/{number}/slabs/0", b'{"ranks": 2, "size": 1}', {"content-type": "application/json"})
        reply = connection.getresponse()
        assert reply.status == 201, reply.status
        reply.read()


def seconds(path):
    began = time.monotonic()
    assert call("GET", path)[0] == 200
    return time.monotonic() - began


start()
try:
    for run, count in (("short", 10), ("long", 100_000)):
        assert upload(f"/runs/{run}/timesteps/0", 0, 1, [b"first"]) == [201, 201]
        check_file(f"/runs/{run}/timesteps/0", b"first")
        with ThreadPoolExecutor(SENDERS) as pool:
            list(pool.map(lambda first: declare(run, range(first + 1, count, SENDERS)), range(SENDERS)))
        assert view(f"/runs/{run}/latest")["timestep"] == 0

    # The best of many tries leaves out the machine's noise.
    for address in ("latest", "latest/file"):
        tries = [(seconds(f"/runs/short/{address}"), seconds(f"/runs/long/{address}")) for _ in range(200)]
        short, long = map(min, zip(*tries))
        print(f"{address}: {short * 1000:.2f} ms of 10 timesteps, {long * 1000:.2f} ms of 100,000")
        assert long < 3 * short
finally:
    kill()
