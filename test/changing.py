#!/usr/bin/env python3
"""Changes a dump on a real disk while the built program, $PROGRAM, is reading it."""
import os
import shutil
import subprocess
import time


def append(dump):
    dump.seek(0, os.SEEK_END)
    dump.write(b"INSERT INTO late VALUES (1),(2);")


def overwrite(dump):
    dump.write(b"b")


command = [os.environ["PROGRAM"], "dump.sql", "place/parts"]
os.mkdir("place")

# A file of up to 256 KiB is read in another way. Each statement gets a part, so a run is slow.
for count in [100_000, 200_000]:
    for change in [append, overwrite]:
        with open("dump.sql", "wb") as dump:
            dump.write(b"a;" * count)

        # So the change has a later time, however slowly the disk's clock ticks.
        os.utime("dump.sql", (0, 0))
        child = subprocess.Popen(command + ["-s", "1"], stdout=subprocess.PIPE, stderr=subprocess.PIPE)

        # The hidden folder is begun once the dump is open.
        while child.poll() is None and not os.listdir("place"):
            time.sleep(0.001)

        with open("dump.sql", "r+b") as dump:
            change(dump)

        out, err = child.communicate()
        outcome = f"{change.__name__}, {count} statements: exit code {child.returncode}, {out + err}"
        print(outcome)
        assert child.returncode == 2 and out == b"" and b"the dump changed" in err, outcome
        assert os.listdir("place") == [], outcome

        subprocess.run(command, check=True)
        with open("dump.sql", "rb") as dump, open("place/parts/part-000001.sql", "rb") as part:
            assert part.read() == dump.read()

        shutil.rmtree("place/parts")
