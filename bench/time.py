"""Times builds on a large invitational: python3 bench/time.py [--rounds N] PROGRAM...

The builds take turns, write to a file, and have to print the same bytes.
"""
import argparse
import hashlib
import os
import statistics
import subprocess
import tempfile
import time

from invitational import write_meet

parser = argparse.ArgumentParser()
parser.add_argument("--rounds", type=int, default=11)
parser.add_argument("--schools", type=int, default=1000)
parser.add_argument("programs", nargs="+")
arguments = parser.parse_args()


def run(command, path):
    """Returns the milliseconds that the command takes to fill a new file, and its errors."""
    if os.path.exists(path):
        os.remove(path)
    with open(path, "wb") as out:
        start = time.perf_counter()
        done = subprocess.run(command, stdout=out, stderr=subprocess.PIPE, check=True)
        return 1000 * (time.perf_counter() - start), done.stderr


with tempfile.TemporaryDirectory() as folder:
    first, second = write_meet(folder, arguments.schools)
    meet = [f"{folder}/entries.csv", f"{folder}/finish.txt", "--tie-break", "next-runner"]
    out = f"{folder}/out"
    for options in [[], ["--dq", str(first), "--dq", str(second)], ["--dq-each"]]:
        print(" ".join(options) or "results")
        times = {program: [] for program in arguments.programs}
        for _ in range(arguments.rounds):
            for program in times:
                times[program].append(run([program, *meet, *options], out)[0])

        digests = set()
        for program, samples in times.items():
            _, peak = run(["/usr/bin/time", "-f", "%M", program, *meet, *options], out)
            with open(out, "rb") as printed:
                digests.add(hashlib.sha256(printed.read()).digest())
            print(f"  {statistics.median(samples):8.1f} ms  {int(peak):6} KB  {program}")
        assert len(digests) == 1, "the builds' outputs differ"
