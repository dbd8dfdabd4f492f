#!/usr/bin/env python3
"""Checks the peak memory of the built program, $PROGRAM, on dumps that have one huge thing each."""
import contextlib
import itertools
import os
import shutil
import subprocess

MIB = 1 << 20
DUMP_MIB = 96

# The program takes about 4 MiB, but a child's peak starts at the size of this script's process.
LIMIT_MIB = 24

# Each has a start, a middle that's repeated, an end, and the exit code.
DUMPS = {
    "string": (b"INSERT INTO t VALUES (1),('", b"some text ", b"'),(2);", 0),
    "row": (b"INSERT INTO t VALUES (0", b", f(12345)", b");", 0),
    "insert": (b"INSERT INTO t VALUES (0)", b",\n(1, 'some text')", b";", 0),
    "comment": (b"a; /*", b"some text ", b"*/ b;", 0),
    "line comment": (b"a; --", b"some text ", b"\nb;", 0),
    "word": (b"a; ", b"long_word_", b";", 0),
    "transaction": (b"BEGIN;", b"INSERT INTO t VALUES (1, 'some text');\n", b"COMMIT;", 0),
    "block": (b"BEGIN ", b"CALL p(1, 'some text');\n", b"END;", 0),
    "run of settings": (b"", b"SET a = '" + b"x" * 200 + b"';\n", b"", 0),
    "subquery": (b"INSERT INTO t (SELECT 0", b", 'some text'", b");", 0),
    "header": (b"INSERT INTO t /*", b"some text ", b"*/ VALUES (1);", 1),
    "setting": (b"SET a = '", b"some text ", b"';", 1),
}


@contextlib.contextmanager
def open_input(source):
    if source == "piped":
        with subprocess.Popen(["cat", "dump.sql"], stdout=subprocess.PIPE) as cat:
            yield cat.stdout
    else:
        with open("dump.sql", "rb") as dump:
            yield dump


def run(source, options):
    """Returns the exit code and the peak memory in MiB."""
    command = [os.environ["PROGRAM"], "dump.sql" if source == "named" else "-", "parts", *options]
    with open_input(source) as stdin:
        child = subprocess.Popen(command, stdin=stdin)
        _, status, usage = os.wait4(child.pid, 0)

    return os.waitstatus_to_exitcode(status), usage.ru_maxrss / 1024


for name, (start, middle, end, expected_code) in DUMPS.items():
    with open("dump.sql", "wb") as dump:
        dump.write(start)
        dump.writelines([middle * (MIB // len(middle))] * DUMP_MIB)
        dump.write(end)

    # Only a pipe is read as a stream. A redirected file is read as a named one is.
    for source, options in itertools.product(["named", "redirected", "piped"], [[], ["--limit", "100M"]]):
        code, peak_mib = run(source, options)
        outcome = f"a huge {name}, {source}, {options}: exit code {code}, and {peak_mib:.0f} MiB"
        print(outcome)
        assert code == expected_code and peak_mib <= LIMIT_MIB, outcome
        if code == 0:
            shutil.rmtree("parts")
