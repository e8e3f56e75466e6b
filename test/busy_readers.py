#!/usr/bin/env python3
"""Has four readers download the built program's latest file without pause, through re-runs and rewinds."""
import http.client
import os
import re
import sys
import threading
from concurrent.futures import ThreadPoolExecutor

sys.dont_write_bytecode = True
from service import PORT, as_operator, check_file, kill, rewind, start, upload, view, wait_until

files = [os.urandom(280_000) for _ in range(150)]
rewinding, done = threading.Event(), threading.Event()


def read():
    while not done.is_set():
        connection = http.client.HTTPConnection("127.0.0.1", PORT, timeout=120)
        connection.request("GET", "/runs/r/latest/file")
        reply = connection.getresponse()
        assert reply.status == 200, (reply.status, reply.read())
        expected = files[int(re.search(r"r-(\d+)\.bin", reply.getheader("content-disposition"))[1])]
        try:
            assert reply.read() == expected
        except http.client.IncompleteRead as broken:
            assert rewinding.is_set() and expected.startswith(broken.partial)


start()
try:
    for number, contents in enumerate(files):
        assert upload(f"/runs/r/timesteps/{number}", 0, 1, [contents]) == [201, 201]
        check_file(f"/runs/r/timesteps/{number}", contents)

    with ThreadPoolExecutor(4) as pool:
        readers = [pool.submit(read) for _ in range(4)]
        try:
            for _ in range(300):
                assert as_operator("POST", "/runs/r/timesteps/149/assembly") == 202
                wait_until(lambda: view("/runs/r/timesteps/149")["status"] == "assembled")
            rewinding.set()
            for first in range(149, 0, -1):
                rewind("r", 151 - first, first)
        finally:
            done.set()
    for reader in readers:
        reader.result()
finally:
    kill()
