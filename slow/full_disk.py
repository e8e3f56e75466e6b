#!/usr/bin/env python3
"""Purges and rewinds large runs on a full disk of 256 MiB. Usage: slow/full_disk.py PROGRAM"""
import itertools
import json
import os
import sys
import tempfile
import threading
import time
from concurrent.futures import ThreadPoolExecutor

sys.dont_write_bytecode = True
sys.path.insert(0, os.path.abspath(os.path.join(os.path.dirname(__file__), "../test")))
os.environ["PROGRAM"] = os.path.abspath(sys.argv[1])
os.environ.setdefault("PORT", "18080")
import small_disk
from service import as_operator, call, check_file, kill, rewind, start, upload, wait_until

LONG_NAME = "r" * 100


def declare(run, timestep, rank, ranks, size, attempt=1):
    path = f"/runs/{run}/timesteps/{timestep}/slabs/{rank}?attempt={attempt}"
    return call("PUT", path, json.dumps({"ranks": ranks, "size": size}), {"content-type": "application/json"})[0]


def send_filler(size):
    number = next(numbers)
    return call("PUT", f"/runs/filler/timesteps/0/slabs/0/chunks/{number}?offset={number << 20}", bytes(size))[0]


def fill_disk(run, timesteps, ranks, size):
    assert upload("/runs/old/timesteps/0", 0, 1, [bytes(8 << 20)]) == [201, 201]
    check_file("/runs/old/timesteps/0", bytes(8 << 20))
    with ThreadPoolExecutor(32) as pool:
        assert set(pool.map(lambda at: declare(run, at // ranks, at % ranks, ranks, size), range(timesteps * ranks))) == {201}
    assert declare("filler", 0, 0, 1, 1 << 40) == 201
    if size == 0:
        wait_until(lambda: b"assembling" not in call("GET", "/")[1])
    for chunk_size in (1 << 20, 4096):
        while (status := send_filler(chunk_size)) != 507:
            assert status == 201, status


def purge(run):
    assert as_operator("DELETE", f"/runs/{run}") == 202
    wait_until(lambda: b"being purged" not in call("GET", "/runs")[1])


def purge_of_200_000_slabs():
    fill_disk("r", 500, 400, 1)
    purge("r")
    purge("old")
    assert upload("/runs/new/timesteps/0", 0, 1, [b"aa"]) == [201, 201]


def rewind_of_100_000_slabs():
    fill_disk("r", 250, 400, 1)
    rewind("r", 2, 0)
    purge("old")
    wait_until(lambda: call("PUT", "/runs/r/timesteps/0/slabs/0/chunks/0?offset=0&attempt=2", b"a")[0] != 503)
    assert declare("r", 0, 0, 1, 2, attempt=2) == 201


def purge_of_empty_files_while_ranks_take_any_room():
    fill_disk(LONG_NAME, 6000, 4, 0)
    done = threading.Event()

    def keep_sending(size):
        while not done.wait(0.1):
            assert send_filler(size) in (201, 507)

    with ThreadPoolExecutor(8) as pool:
        senders = pool.map(keep_sending, [4096, 65_536, 262_144, 1 << 20] * 2)
        try:
            purge(LONG_NAME)
            for left in range(5000, -1, -1000):  # The small disk is slow, at under 100 files a second.
                wait_until(lambda: len(os.listdir("data/assembled")) <= left + 1)
            purge("old")
        finally:
            done.set()
    list(senders)


for step in (purge_of_200_000_slabs, rewind_of_100_000_slabs, purge_of_empty_files_while_ranks_take_any_room):
    with tempfile.TemporaryDirectory() as folder:
        os.chdir(folder)
        numbers, began = itertools.count(), time.monotonic()
        start(small_disk.popen)
        try:
            step()
        finally:
            kill()
        print(f"{step.__name__}: {time.monotonic() - began:.1f} s")
