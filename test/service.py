"""Starts the built program and calls it, for the scripts here and in slow/. This isn't a test."""
import hashlib
import http.client
import json
import os
import socket
import subprocess
import time

PORT = int(os.environ["PORT"])
TOKEN = "a-token-for-this-script"
MEMORY = os.environ.get("MEMORY", "512M")  # slow/large_burst.sh raises this.


def call(method, path, body=None, headers={}):
    connection = http.client.HTTPConnection("127.0.0.1", PORT, timeout=120)
    connection.request(method, path, body, headers)
    reply = connection.getresponse()
    return reply.status, reply.read()


def wait_until(test):
    deadline = time.monotonic() + 120
    while not test():
        assert time.monotonic() < deadline, "it never happened"
        time.sleep(0.002)


def start(popen=subprocess.Popen):
    global server
    settings = dict(os.environ, DATA="data", STET_MEMORY=MEMORY, OPERATOR_TOKENS=f"olga:{TOKEN}", BATCH_BYTES="262144")
    server = popen([os.environ["PROGRAM"]], env=settings, stdout=subprocess.PIPE)
    assert server.stdout.readline().startswith(b"ready")


def kill():
    server.kill()
    server.wait()


def as_operator(method, path):
    return call(method, path, headers={"authorization": f"Bearer {TOKEN}"})[0]


def rewind(run, attempt, first, last=None):
    headers = {"authorization": f"Bearer {TOKEN}", "content-type": "application/json"}

    def begins():
        status, _ = call("PUT", f"/runs/{run}/attempts/{attempt}", json.dumps({"from": first, "through": last}), headers)
        assert status in (201, 503), status
        return status == 201

    wait_until(begins)


def raw_put(path, body):
    head = f"PUT {path} HTTP/1.1\r\nhost: localhost\r\ncontent-type: application/json\r\n"
    return f"{head}content-length: {len(body)}\r\n\r\n".encode() + body


def upload(timestep, rank, rank_count, chunks, attempt=1):
    """Sends a whole slab, half-closes, and returns the statuses that came before any failure."""
    slab = f"{timestep}/slabs/{rank}"
    declaration = json.dumps({"ranks": rank_count, "size": sum(map(len, chunks))}).encode()
    statuses, offset = [], 0
    try:
        with socket.create_connection(("127.0.0.1", PORT), timeout=120) as connection:
            connection.sendall(raw_put(f"{slab}?attempt={attempt}", declaration))
            for number, chunk in enumerate(chunks):
                connection.sendall(raw_put(f"{slab}/chunks/{number}?offset={offset}&attempt={attempt}", chunk))
                offset += len(chunk)
            connection.shutdown(socket.SHUT_WR)
            for line in connection.makefile("rb"):
                if b"HTTP/1.1 " in line:
                    statuses.append(int(line.split(b"HTTP/1.1 ")[1][:3]))
    except ConnectionError:
        pass
    return statuses


def view(timestep):
    return json.loads(call("GET", timestep)[1])


def check_file(timestep, expected):
    wait_until(lambda: view(timestep)["status"] == "assembled")
    status, body = call("GET", f"{timestep}/file")
    assert status == 200 and hashlib.sha256(body).digest() == hashlib.sha256(expected).digest()
