"""Starts a program whose folder `data` is on a small disk, with no mount. Linux hands its calls of
pwrite, fallocate and fstatfs to a thread here, which makes them as that disk would."""
import contextlib
import ctypes
import errno
import fcntl
import glob
import os
import socket
import struct
import subprocess
import threading

SIZE, BLOCK = 256 << 20, 4096
PWRITE, FALLOCATE, FSTATFS, SECCOMP = 18, 285, 138, 317  # on x86-64
RECEIVE, SEND = 0xC0502100, 0xC0182101
libc = ctypes.CDLL(None)


def new_bytes(file, at, count):
    def is_hole(block):
        try:
            return os.lseek(file, block, os.SEEK_DATA) != block
        except OSError:
            return True

    return BLOCK * sum(map(is_hole, range(at - at % BLOCK, at + count, BLOCK)))


class Disk:
    def __init__(self):
        self.folder = os.path.abspath("data")
        self.written = set()  # The other files are empty.
        self.chunks = {}  # the blocks of each chunk's file, which never changes
        self.free = SIZE  # It's at least this, since removals are noticed only by `measure`.

    def measure(self, pid):
        """Counts the program's open files too, since some have no name."""
        blocks = {}
        for folder in glob.glob(f"{self.folder}/chunks/*"):
            with contextlib.suppress(FileNotFoundError):
                for entry in os.scandir(folder):
                    if (folder, entry.name) not in self.chunks:
                        self.chunks[folder, entry.name] = entry.stat().st_blocks
                    blocks[entry.inode()] = self.chunks[folder, entry.name]
        for path in [*self.written, *glob.glob(f"/proc/{pid}/fd/*")]:
            with contextlib.suppress(FileNotFoundError):
                if path.startswith(self.folder) or os.readlink(path).startswith(self.folder):
                    found = os.stat(path)
                    blocks[found.st_ino] = found.st_blocks
        self.free = SIZE - 512 * sum(blocks.values())

    def make_call(self, pid, call, arguments):
        link = f"/proc/{pid}/fd/{arguments[0]}"
        if call == FSTATFS:
            self.measure(pid)
            found = ctypes.create_string_buffer(120)
            libc.statfs(link.encode(), found)
            struct.pack_into("4Q", found, 8, BLOCK, SIZE // BLOCK, *[max(self.free, 0) // BLOCK] * 2)
            with open(f"/proc/{pid}/mem", "r+b", 0) as memory:
                os.pwrite(memory.fileno(), found.raw, arguments[1])
            return 0

        at, count = (arguments[3], arguments[2]) if call == PWRITE else arguments[2:4]
        with open(link, "r+b", 0) as file, open(f"/proc/{pid}/mem", "rb", 0) as memory:
            needed = new_bytes(file.fileno(), at, count)
            if needed > max(self.free, 0):
                self.measure(pid)
            if needed > max(self.free, 0):
                raise OSError(errno.ENOSPC, "full")
            self.free -= needed
            if os.fstat(file.fileno()).st_nlink:
                self.written.add(os.readlink(link))
            if call == PWRITE:
                return os.pwrite(file.fileno(), os.pread(memory.fileno(), count, arguments[1]), at)
            os.posix_fallocate(file.fileno(), at, count)
            return 0

    def answer_calls(self, listener):
        with contextlib.suppress(FileNotFoundError):  # The program has ended.
            while True:
                notice = bytearray(80)
                fcntl.ioctl(listener, RECEIVE, notice)
                number, pid, _, call, _, _, *arguments = struct.unpack("QIIiIQ6Q", notice)
                try:
                    answer = (self.make_call(pid, call, arguments), 0)
                except OSError as failure:
                    answer = (0, -failure.errno)
                fcntl.ioctl(listener, SEND, struct.pack("QqiI", number, *answer, 0))


def popen(*arguments, **options):
    ours, theirs = socket.socketpair()

    def hand_over_calls():
        # A filter that loads the call's number, hands over these three, and allows the rest.
        tests = [(0x15, 3 - at, 0, call) for at, call in enumerate((PWRITE, FALLOCATE, FSTATFS))]
        steps = [(0x20, 0, 0, 0), *tests, (6, 0, 0, 0x7FFF0000), (6, 0, 0, 0x7FC00000)]
        code = ctypes.create_string_buffer(b"".join(struct.pack("HBBI", *step) for step in steps))
        libc.prctl(38, 1, 0, 0, 0)  # no new privileges
        listener = libc.syscall(SECCOMP, 1, 8, struct.pack("HP", len(steps), ctypes.addressof(code)))
        socket.send_fds(theirs, [b"."], [listener])

    threading.Thread(target=lambda: Disk().answer_calls(socket.recv_fds(ours, 1, 1)[1][0]), daemon=True).start()
    return subprocess.Popen(*arguments, preexec_fn=hand_over_calls, **options)
