"""Starts a program whose folder `data` is on a small disk, with no mount: Linux hands its calls of
pwrite and fallocate to a thread here, which makes those that fit, and fails the rest with ENOSPC."""
import ctypes
import errno
import fcntl
import os
import socket
import struct
import subprocess
import threading

BLOCK = 4096
PWRITE, FALLOCATE, SECCOMP = 18, 285, 317  # on x86-64
RECEIVE, SEND = 0xC0502100, 0xC0182101

size = None  # With none, there's no limit.


def used(pid):
    """Counts the program's open files too, since some have no name."""
    paths = [f"{folder}/{name}" for folder, _, names in os.walk("data") for name in names]
    paths += [f"/proc/{pid}/fd/{fd}" for fd in os.listdir(f"/proc/{pid}/fd")]
    blocks = {}
    for path in paths:
        try:
            if os.path.realpath(path).startswith(os.path.realpath("data")) and os.path.isfile(path):
                found = os.stat(path)
                blocks[found.st_ino] = found.st_blocks
        except FileNotFoundError:
            pass
    return 512 * sum(blocks.values())


def new_bytes(file, at, count):
    def is_hole(block):
        try:
            return os.lseek(file, block, os.SEEK_DATA) != block
        except OSError:
            return True

    return BLOCK * sum(map(is_hole, range(at - at % BLOCK, at + count, BLOCK)))


def make_call(pid, call, arguments):
    at, count = (arguments[3], arguments[2]) if call == PWRITE else arguments[2:4]
    with open(f"/proc/{pid}/fd/{arguments[0]}", "r+b", 0) as file, open(f"/proc/{pid}/mem", "rb", 0) as memory:
        needed = new_bytes(file.fileno(), at, count)
        if needed and used(pid) + needed > size:
            raise OSError(errno.ENOSPC, "full")
        if call == PWRITE:
            return os.pwrite(file.fileno(), os.pread(memory.fileno(), count, arguments[1]), at)
        os.posix_fallocate(file.fileno(), at, count)
        return 0


def answer_calls(listener):
    while True:
        notice = bytearray(80)
        try:
            fcntl.ioctl(listener, RECEIVE, notice)
            number, pid, _, call, _, _, *arguments = struct.unpack("QIIiIQ6Q", notice)
            try:
                answer = (0, 0, 1) if size is None else (make_call(pid, call, arguments), 0, 0)
            except OSError as failure:
                answer = (0, -failure.errno, 0)
            fcntl.ioctl(listener, SEND, struct.pack("QqiI", number, *answer))
        except FileNotFoundError:  # The program has ended.
            return


def popen(*arguments, **options):
    ours, theirs = socket.socketpair()

    def hand_over_calls():
        steps = [(0x20, 0, 0, 0), (0x15, 2, 0, PWRITE), (0x15, 1, 0, FALLOCATE), (6, 0, 0, 0x7FFF0000), (6, 0, 0, 0x7FC00000)]
        code = ctypes.create_string_buffer(b"".join(struct.pack("HBBI", *step) for step in steps))
        libc = ctypes.CDLL(None)
        libc.prctl(38, 1, 0, 0, 0)  # no new privileges
        listener = libc.syscall(SECCOMP, 1, 8, struct.pack("HP", len(steps), ctypes.addressof(code)))
        socket.send_fds(theirs, [b"."], [listener])

    def receive():
        answer_calls(socket.recv_fds(ours, 1, 1)[1][0])

    threading.Thread(target=receive, daemon=True).start()
    return subprocess.Popen(*arguments, preexec_fn=hand_over_calls, **options)
