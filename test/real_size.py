#!/usr/bin/env python3
"""Runs the built program with hundreds of half-closing ranks, kills it, and sends its largest inputs."""
import glob
import http.client
import json
import os
import pathlib
import random
import shutil
import sys
import time
from concurrent.futures import ThreadPoolExecutor

sys.dont_write_bytecode = True
from service import PORT, as_operator, call, check_file, kill, rewind, start, upload, view, wait_until

MAX_CHUNK = 64 << 20

# slow/large_burst.sh raises these.
BURST_RANKS = int(os.environ.get("BURST_RANKS", 300))
BURST_CHUNK = int(os.environ.get("BURST_MIB", 2)) << 20


def hundreds_of_ranks_through_two_kills():
    timestep, rank_count, rng = "/runs/cmip/timesteps/0", 400, random.Random(1)
    slabs = [[rng.randbytes(rng.randint(1, 100_000)) for _ in range(3)] for _ in range(rank_count)]

    def send(rank):
        return upload(timestep, rank, rank_count, slabs[rank])

    with ThreadPoolExecutor(rank_count) as pool:
        first_tries = pool.map(send, range(rank_count - 1))
        wait_until(lambda: len(glob.glob("data/chunks/*/*")) > rank_count)
        kill()
        first_tries = list(first_tries)
        start()

        # Whatever was acknowledged before the kill is now a repeat.
        for first, second in zip(first_tries, list(pool.map(send, range(rank_count - 1)))):
            assert first == [201] * len(first) and second[: len(first)] == [200] * len(first), (first, second)
            assert len(second) == 4 and set(second) <= {200, 201}, second

    assert view(timestep)["missing_ranks"] == [rank_count - 1] and view(timestep)["incomplete_ranks"] == []
    assert send(rank_count - 1) == [201] * 4

    wait_until(lambda: os.path.isdir("data/assembled") and any(f.stat().st_size > 2 << 20 for f in os.scandir("data/assembled")))
    kill()
    start()
    check_file(timestep, b"".join(chunk for slab in slabs for chunk in slab))


def largest_chunk():
    timestep, chunk = "/runs/cmip/timesteps/1", os.urandom(MAX_CHUNK)
    assert upload(timestep, 0, 1, [chunk, b"end"]) == [201, 201, 201]
    check_file(timestep, chunk + b"end")
    assert call("GET", f"{timestep}/file", headers={"range": "bytes=-5"}) == (206, chunk[-2:] + b"end")
    assert call("GET", "/runs/cmip/latest/file") == (200, chunk + b"end")
    assert call("GET", "/runs/cmip/latest/file", headers={"range": "bytes=-5"})[0] == 428
    assert call("PUT", f"{timestep}/slabs/0/chunks/2?offset=0", chunk + b"!")[0] == 413


def mending_the_largest_chunk():
    timestep, chunk = "/runs/cmip/timesteps/4", os.urandom(MAX_CHUNK)
    chunk_path = f"{timestep}/slabs/0/chunks/0?offset=0"
    assert upload(timestep, 0, 1, [chunk]) == [201, 201]
    check_file(timestep, chunk)
    [stored] = map(pathlib.Path, glob.glob("data/chunks/*/4-0-0-*"))
    inode = stored.stat().st_ino
    assert call("PUT", chunk_path, chunk)[0] == 200 and stored.stat().st_ino == inode

    stored.write_bytes(chunk[:-1] + bytes([chunk[-1] ^ 1]))
    for coding in (b"gzip", b"\xff"):
        assert call("PUT", chunk_path, chunk, {"content-encoding": coding})[0] == 415
    assert as_operator("POST", f"{timestep}/assembly") == 202
    wait_until(lambda: view(timestep)["status"] == "failed")
    assert call("PUT", chunk_path, chunk)[0] == 200
    kill()
    assert stored.read_bytes() == chunk
    start()
    check_file(timestep, chunk)

    # The assembly is still reading this longer file when the repeat is acknowledged.
    os.truncate(stored, 8 * MAX_CHUNK)
    assert as_operator("POST", f"{timestep}/assembly") == 202
    assert call("PUT", chunk_path, chunk)[0] == 200
    check_file(timestep, chunk)


def hundreds_of_ranks_mend_a_lost_folder():
    timestep, rank_count = "/runs/lost/timesteps/0", 400
    slabs = [[os.urandom(10_000), os.urandom(1_000)] for _ in range(rank_count)]
    expected = b"".join(chunk for slab in slabs for chunk in slab)
    others = set(glob.glob("data/chunks/*"))

    def send(rank):
        return upload(timestep, rank, rank_count, slabs[rank])

    with ThreadPoolExecutor(rank_count) as pool:
        assert list(pool.map(send, range(rank_count))) == [[201] * 3] * rank_count
        check_file(timestep, expected)
        [folder] = set(glob.glob("data/chunks/*")) - others
        shutil.rmtree(folder)
        assert as_operator("POST", f"{timestep}/assembly") == 202
        assert list(pool.map(send, range(rank_count))) == [[200] * 3] * rank_count
        check_file(timestep, expected)

        def resend(rank):
            if rank == rank_count // 2:
                assert as_operator("DELETE", "/runs/lost") == 202
            return call("PUT", f"{timestep}/slabs/{rank}/chunks/0?offset=0", slabs[rank][0])[0]

        shutil.rmtree(folder)
        statuses = set(pool.map(resend, range(rank_count)))
        assert statuses <= {200, 404, 409}, statuses
    wait_until(lambda: not os.path.exists(folder))


def hundreds_of_ranks_race_a_rewind():
    run, rank_count = "/runs/rewound", 400
    old, new = ([[os.urandom(10_000) for _ in range(5)] for _ in range(rank_count)] for _ in range(2))
    others = set(glob.glob("data/chunks/*"))

    def send(number, slabs, attempt):
        return list(pool.map(lambda rank: upload(f"{run}/timesteps/{number}", rank, rank_count, slabs[rank], attempt), range(rank_count)))

    with ThreadPoolExecutor(rank_count) as pool, ThreadPoolExecutor(2) as jobs:
        assert send(1, old, 1) == [[201] * 6] * rank_count
        [folder] = set(glob.glob("data/chunks/*")) - others
        crashed, untouched = jobs.submit(send, 2, old, 1), jobs.submit(send, 0, old, 1)
        wait_until(lambda: len(glob.glob(f"{folder}/2-*")) > rank_count)
        rewind("rewound", 2, 1)
        for statuses in crashed.result():
            assert len(statuses) == 6 and statuses == sorted(statuses) and set(statuses) <= {201, 409}, statuses
        assert untouched.result() == [[201] * 6] * rank_count
        wait_until(lambda: len(os.listdir(folder)) == 5 * rank_count)

        wait_until(lambda: upload(f"{run}/timesteps/1", 0, rank_count, old[0], 2) == [201] * 6)
        crashed = jobs.submit(send, 1, old, 2)
        wait_until(lambda: len(glob.glob(f"{folder}/1-*")) > 3 * rank_count)
        rewind("rewound", 3, 1, 1)
        kill()
        crashed.result()
        start()
        assert call("GET", f"{run}/timesteps/1")[0] == 404
        wait_until(lambda: call("PUT", f"{run}/timesteps/1/slabs/0/chunks/0?offset=0&attempt=3", b"a")[0] == 404)
        assert send(1, new, 3) == [[201] * 6] * rank_count

    check_file(f"{run}/timesteps/0", b"".join(map(b"".join, old)))
    check_file(f"{run}/timesteps/1", b"".join(map(b"".join, new)))
    wait_until(lambda: len(os.listdir(folder)) == 10 * rank_count)
    assert as_operator("DELETE", run) == 202


def download_during_a_rewind():
    # A download reads the records of 1000 chunks at a time, and the first of these fills the socket.
    timestep, chunks = "/runs/cmip/timesteps/5", [os.urandom(MAX_CHUNK)] + [os.urandom(10) for _ in range(1100)]
    assert set(upload(timestep, 0, 1, chunks)) == {201}
    check_file(timestep, b"".join(chunks))
    connection = http.client.HTTPConnection("127.0.0.1", PORT, timeout=120)
    connection.request("GET", f"{timestep}/file")
    reply = connection.getresponse()

    rewind("cmip", 2, 5, 5)
    wait_until(lambda: upload(timestep, 0, 1, [], 2) == [201])
    try:
        reply.read()
        assert False, "it should have broken off"
    except http.client.IncompleteRead as broken:
        assert b"".join(chunks).startswith(broken.partial)


def damage_during_a_download():
    timestep, chunk = "/runs/cmip/timesteps/6", os.urandom(MAX_CHUNK)
    assert upload(timestep, 0, 1, [chunk]) == [201, 201]
    for headers, wanted in (({}, chunk), ({"range": f"bytes={1 << 20}-{62 << 20}"}, chunk[1 << 20 : (62 << 20) + 1])):
        check_file(timestep, chunk)
        connection = http.client.HTTPConnection("127.0.0.1", PORT, timeout=120)
        connection.request("GET", f"{timestep}/file", headers=headers)
        reply = connection.getresponse()
        received = reply.read(1000)
        with open("data/assembled/" + reply.getheader("etag").strip('"'), "r+b") as file:
            file.seek(60 << 20)
            file.write(bytes([chunk[60 << 20] ^ 1]))
        try:
            assert received + reply.read() == wanted, "a wrong byte was sent"
        except http.client.IncompleteRead as broken:
            assert wanted.startswith(received + broken.partial), "a wrong byte was sent"
        assert as_operator("POST", f"{timestep}/assembly") == 202


def a_thousand_attempts():
    assert upload("/runs/often/timesteps/0", 0, 2, []) == [201]
    for attempt in range(2, 1001):
        rewind("often", attempt, attempt, attempt)
    assert len(view("/runs/often/attempts")["attempts"]) == 1000
    assert upload("/runs/often/timesteps/2", 0, 2, [], 2) == [201]
    assert as_operator("DELETE", "/runs/often") == 202


def burst_larger_than_memory():
    timestep, rank_count, chunk = "/runs/cmip/timesteps/2", BURST_RANKS, os.urandom(BURST_CHUNK)
    with ThreadPoolExecutor(rank_count) as pool:
        replies = list(pool.map(lambda rank: upload(timestep, rank, rank_count, [chunk]), range(rank_count)))
    assert replies == [[201, 201]] * rank_count, [reply for reply in replies if reply != [201, 201]]
    wait_until(lambda: view(timestep).get("file_bytes") == rank_count * len(chunk))


def many_gaps_in_one_slab():
    timestep, contents = "/runs/cmip/timesteps/3", os.urandom(10_000)
    slab, size = f"{timestep}/slabs/0", len(contents)
    assert call("PUT", slab, json.dumps({"ranks": 1, "size": size}), {"content-type": "application/json"})[0] == 201

    def send(at):
        return call("PUT", f"{slab}/chunks/{at}?offset={at}", contents[at : at + 1])[0]

    with ThreadPoolExecutor(32) as pool:
        assert set(pool.map(send, range(0, size, 2))) == {201}
        assert view(slab)["gaps"] == [{"start": at, "end": at + 1} for at in range(1, size, 2)]
        assert set(pool.map(send, range(size - 1, 0, -2))) == {201}
    check_file(timestep, contents)
    assert call("GET", f"{timestep}/file", headers={"range": "bytes=999-3500"}) == (206, contents[999:3501])


def most_ranks_on_a_full_page():
    for number in range(50):
        declaration = json.dumps({"ranks": 65_536, "size": 1 << 40})
        path = f"/runs/wide/timesteps/{number}/slabs/7"
        assert call("PUT", path, declaration, {"content-type": "application/json"})[0] == 201
    assert len(view("/runs/wide/timesteps/0")["missing_ranks"]) == 65_535
    status, page = call("GET", "/")
    assert status == 200 and page.count(b"0-6,8-65535") == 50, status


def purge():
    assert as_operator("DELETE", "/runs/cmip") == 202
    wait_until(lambda: not os.listdir("data/assembled"))
    wait_until(lambda: not os.listdir("data/chunks"))


start()
try:
    for step in (hundreds_of_ranks_through_two_kills, largest_chunk, mending_the_largest_chunk, hundreds_of_ranks_mend_a_lost_folder, hundreds_of_ranks_race_a_rewind, download_during_a_rewind, damage_during_a_download, a_thousand_attempts, burst_larger_than_memory, many_gaps_in_one_slab, most_ranks_on_a_full_page, purge):
        began = time.monotonic()
        step()
        print(f"{step.__name__}: {time.monotonic() - began:.1f} s")
finally:
    kill()
