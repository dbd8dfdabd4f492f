#!/usr/bin/env python3
"""Changes a part on a real disk while the built program, $PROGRAM, waits for more of its dump."""
import os
import pathlib
import shutil
import subprocess
import time

HALF = b"CALL x();\n" * 100_000


def append(part):
    with part.open("ab") as file:
        file.write(b"x")


def replace_with_link(part):
    part.unlink()
    part.symlink_to("part-000001.sql")  # which has the same size


def replace_with_pipe(part):
    part.unlink()
    os.mkfifo(part)


def run(folder, option, change):
    command = [os.environ["PROGRAM"], "-", f"place/{folder}", option, "300K"]
    child = subprocess.Popen(command, stdin=subprocess.PIPE, stdout=subprocess.PIPE, stderr=subprocess.PIPE)
    child.stdin.write(HALF)
    child.stdin.flush()
    while not (third := list(pathlib.Path("place").glob("*/*/part-000003.sql"))):
        assert child.poll() is None
        time.sleep(0.01)

    change(third[0].with_name("part-000002.sql"))
    out, err = child.communicate(HALF)
    print(option, child.returncode, out + err)
    return child.returncode, out, err


os.mkdir("place")
for folder in ["parts", "p" * 250]:
    for option in ["--size", "--limit"]:
        for change in [
            os.remove,
            lambda part: part.rename(part.with_name("other.sql")),
            lambda part: os.truncate(part, 10),
            append,
            replace_with_link,
            replace_with_pipe,
        ]:
            code, out, err = run(folder, option, change)
            assert code == 3 and out == b"" and b"part-000002.sql" in err
            assert os.listdir("place") == []

        assert run(folder, option, lambda part: None)[0] == 0
        parts = sorted(pathlib.Path("place", folder).iterdir())
        assert b"".join(part.read_bytes() for part in parts) == HALF * 2
        shutil.rmtree(f"place/{folder}")
