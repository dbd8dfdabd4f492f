#!/usr/bin/env python3
"""Has the built program, $PROGRAM, move a 500 MB transaction to the next part, and refuse one."""
import hashlib
import os
import resource
import subprocess

MIB = 1 << 20
MEMORY_MIB = 24  # as in memory.py
ROWS = b"INSERT INTO t VALUES (1, 'some text, which comes to 64 bytes');\n" * (MIB // 64)
assert len(ROWS) == MIB

FIRST = [b"SET a = 1;\n"] + [ROWS] * 200
WORK = [b"BEGIN;\nSET a = 2;\n"] + [ROWS] * 480 + [b"COMMIT;\n"]


def run(limit):
    """Returns the exit code and the message. No file, even for scratch, may outgrow the limit."""
    child = subprocess.Popen(
        [os.environ["PROGRAM"], "-", "place/parts", "--limit", str(limit)],
        stdin=subprocess.PIPE, stdout=subprocess.PIPE, stderr=subprocess.STDOUT,
        preexec_fn=lambda: resource.setrlimit(resource.RLIMIT_FSIZE, (limit, limit)),
    )

    child.stdin.writelines(FIRST + WORK)
    child.stdin.close()
    message = child.stdout.read().decode()
    _, status, usage = os.wait4(child.pid, 0)
    print(f"--limit {limit} took {usage.ru_maxrss // 1024} MiB: {message}", end="")
    assert usage.ru_maxrss <= MEMORY_MIB * 1024
    return os.waitstatus_to_exitcode(status), message


def digest(pieces):
    total = hashlib.sha1()
    for piece in pieces:
        total.update(piece)
    return total.digest()


def part(number):
    with open(f"place/parts/part-00000{number}.sql", "rb") as file:
        yield from iter(lambda: file.read(MIB), b"")


os.mkdir("place")
second = FIRST[:1] + WORK
size = sum(map(len, second))

where = f"line {2 + 200 * MIB // 64}, byte {sum(map(len, FIRST)) + 1}"
reason = f"this needs a part of {size:,} bytes, which is over the limit"
assert run(300 * MIB) == (1, f"dump-split: {where}: {reason}\n")
assert os.listdir("place") == []

assert run(600 * MIB) == (0, f"Wrote 2 parts. The largest is part-000002.sql, with {size:,} bytes.\n")
assert os.listdir("place") == ["parts"] and len(os.listdir("place/parts")) == 2
assert digest(part(1)) == digest(FIRST) and digest(part(2)) == digest(second)
