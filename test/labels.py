#!/usr/bin/env python3
"""Follows every label that the built program, $PROGRAM, writes for a dump of about 60 MB."""
import os
import re
import shutil
import subprocess

MIB = 1 << 20
MARK = "\ufeff".encode()
LABEL = re.compile(rb"-- part (\d+): line (\d+) here is line (\d+) of the dump")
ROW = re.compile(rb"\((\d+), ")

lines = [b"SET note = 'a", b"b';"]


def add_rows(count, start, end):
    """Each row holds the number of the line that it's on."""
    for _ in range(count):
        lines.append(start + b"(%d, 'some text, which has a \r in it" % (len(lines) + 1))
        lines.append(b"and a line feed')" + end)


for _ in range(4):
    lines.extend([b"INSERT INTO t", b"VALUES"])
    add_rows(100_000, b"", b",")
    add_rows(1, b"", b";")
    add_rows(70_000, b"INSERT INTO u VALUES ", b";")

    # Under the limit, this moves to the next part through the scratch file.
    lines.append(b"BEGIN;")
    add_rows(50_000, b"INSERT INTO u VALUES ", b";")
    lines.append(b"COMMIT;")

with open("dump.sql", "wb") as dump:
    dump.write(MARK + b"\n".join(lines))

rows = [number for number, line in enumerate(lines, 1) if ROW.search(line)]

# Only a pipe is read as a stream. A redirected file is read as a named one is.
for start, option in [
    ('"$PROGRAM" dump.sql', "--size"),
    ('< dump.sql "$PROGRAM" -', "--limit"),
    ('cat dump.sql | "$PROGRAM" -', "--limit"),
]:
    subprocess.run(f"{start} parts {option} 5M --label", shell=True, check=True)

    found = []
    for number, name in enumerate(sorted(os.listdir("parts")), 1):
        with open(f"parts/{name}", "rb") as file:
            part = file.read()

        assert option == "--size" or len(part) <= 5 * MIB, name
        assert part.startswith(MARK) == (number == 1), name
        part_lines = part.removeprefix(MARK).split(b"\n")
        labeled_number, here, there = map(int, LABEL.fullmatch(part_lines[0]).groups())
        assert labeled_number == number, name
        for dump_line, line in enumerate(part_lines[here - 1:], there):
            if row := ROW.search(line):
                assert int(row[1]) == dump_line, (name, line)
                found.append(dump_line)

    assert found == rows
    shutil.rmtree("parts")
