#!/usr/bin/env python3
"""Checks the peak memory of the built program, $PROGRAM, on dumps that have one huge thing each."""
import itertools
import os
import shutil
import subprocess

MIB = 1 << 20
DUMP_MIB = 96

# The program takes about 4 MiB, but a child's peak starts at the size of this script's process.
LIMIT_MIB = 24

# Each has a start, a middle that's repeated, an end, and the exit code.
DUMPS = {
    "string": (b"INSERT INTO t VALUES (1),('", b"some text ", b"'),(2);", 0),
    "row": (b"INSERT INTO t VALUES (0", b", f(12345)", b");", 0),
    "insert": (b"INSERT INTO t VALUES (0)", b",\n(1, 'some text')", b";", 0),
    "comment": (b"a; /*", b"some text ", b"*/ b;", 0),
    "line comment": (b"a; --", b"some text ", b"\nb;", 0),
    "word": (b"a; ", b"long_word_", b";", 0),
    "transaction": (b"BEGIN;", b"INSERT INTO t VALUES (1, 'some text');\n", b"COMMIT;", 0),
    "block": (b"BEGIN ", b"CALL p(1, 'some text');\n", b"END;", 0),
    "run of settings": (b"", b"SET a = '" + b"x" * 200 + b"';\n", b"", 0),
    "subquery": (b"INSERT INTO t (SELECT 0", b", 'some text'", b");", 0),
    "header": (b"INSERT INTO t /*", b"some text ", b"*/ VALUES (1);", 1),
    "setting": (b"SET a = '", b"some text ", b"';", 1),
}

for name, (start, middle, end, expected_code) in DUMPS.items():
    with open("dump.sql", "wb") as dump:
        dump.write(start)
        dump.writelines([middle * (MIB // len(middle))] * DUMP_MIB)
        dump.write(end)

    # A large file and standard input are read in different ways.
    for source, options in itertools.product(["dump.sql", "-"], [[], ["--limit", "100M"]]):
        with open("dump.sql", "rb") as dump:
            child = subprocess.Popen([os.environ["PROGRAM"], source, "parts", *options], stdin=dump)
            _, status, usage = os.wait4(child.pid, 0)

        code, peak_mib = os.waitstatus_to_exitcode(status), usage.ru_maxrss / 1024
        outcome = f"a huge {name} from {source} {options}: exit code {code}, and {peak_mib:.0f} MiB"
        print(outcome)
        assert code == expected_code and peak_mib <= LIMIT_MIB, outcome
        if code == 0:
            shutil.rmtree("parts")
