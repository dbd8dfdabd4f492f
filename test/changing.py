#!/usr/bin/env python3
"""Changes a dump on a real disk while the built program, $PROGRAM, is reading it."""
import itertools
import os
import shutil
import signal
import subprocess
import time


def append(dump):
    dump.seek(0, os.SEEK_END)
    dump.write(b"INSERT INTO late VALUES (1),(2);")


def overwrite(dump):
    dump.write(b"b")


def start(source, *options):
    with open("dump.sql" if source == "-" else os.devnull, "rb") as stdin:
        command = [os.environ["PROGRAM"], source, "place/parts", *options]
        return subprocess.Popen(command, stdin=stdin, stdout=subprocess.PIPE, stderr=subprocess.PIPE)


os.mkdir("place")

# A file of up to 256 KiB is read in another way. Each statement gets a part, so a run is slow.
for source, count in itertools.product(["dump.sql", "-"], [26_000, 40_000]):
    for change in [append, overwrite]:
        with open("dump.sql", "wb") as dump:
            dump.write(b"CALL x();\n" * count)

        # So the change has a later time, however slowly the disk's clock ticks.
        os.utime("dump.sql", (0, 0))
        child = start(source, "-s", "1")

        # The hidden folder is begun once the dump is open.
        while child.poll() is None and not os.listdir("place"):
            time.sleep(0.001)

        child.send_signal(signal.SIGSTOP)
        with open("dump.sql", "r+b") as dump:
            change(dump)

        child.send_signal(signal.SIGCONT)
        out, err = child.communicate()
        outcome = f"{source}, {change.__name__}, {count} statements: exit code {child.returncode}, {out + err}"
        print(outcome)
        assert child.returncode == 2 and out == b"" and b"the dump changed" in err, outcome
        assert os.listdir("place") == [], outcome

        assert start(source).wait() == 0
        with open("dump.sql", "rb") as dump, open("place/parts/part-000001.sql", "rb") as part:
            assert part.read() == dump.read()

        shutil.rmtree("place/parts")
