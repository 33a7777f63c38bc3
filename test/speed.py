#!/usr/bin/env python3
"""Checks that how the files are sorted and cut doesn't decide how long a run takes.

Each case is a run, and a plainer one with the same results. The first may take twice as much
processor time as the second, or a second if that's more.
"""
import filecmp
import os
import pathlib
import resource
import shutil
import subprocess
import sys

SOURCE = pathlib.Path(__file__).parent.parent / "src" / "territories.stet"
COUNTRIES = SOURCE.read_text().split('"""')[1].split()
failures = []


def write(name, header, rows):
    with open(name, "w") as file:
        file.write(header + "\n")
        file.writelines(row + "\n" for row in rows)
    return name


def register(name, songs, claims):
    """Writes a register in which every song has these claims."""
    return write(name, "song,publisher,share,rights,territories,from,to",
                 (f"S{song},{claim}" for claim in claims for song in range(songs)))


def sales(name, rows):
    return ["--sales", write(name, "date,seller,buyer,song,rights,territories", rows)]


def seconds(arguments, out, timeout):
    shutil.rmtree(out, ignore_errors=True)
    before = resource.getrusage(resource.RUSAGE_CHILDREN)
    subprocess.run([os.environ["PROGRAM"], *arguments, "--out", out],
                   check=True, timeout=timeout, stdout=subprocess.DEVNULL)
    after = resource.getrusage(resource.RUSAGE_CHILDREN)
    return after.ru_utime + after.ru_stime - before.ru_utime - before.ru_stime


def compare(case, awkward, plain):
    # A busy machine can slow down any one run, so a case has three tries.
    for _ in range(3):
        quick = seconds(plain, "plain", timeout=60)
        try:
            slow = seconds(awkward, "awkward", timeout=max(10 * quick, 10))
        except subprocess.TimeoutExpired as stopped:
            failures.append(f"{case}: stopped after {stopped.timeout:.0f} s, against {quick:.1f} s")
            return
        assert all(filecmp.cmp(f"plain/{name}", f"awkward/{name}", shallow=False)
                   for name in os.listdir("plain")), f"{case}: the results differ"
        times = f"{case}: {slow:.1f} s, against {quick:.1f} s"
        if slow <= max(2 * quick, 1):
            print(times, flush=True)
            return
    failures.append(times)


def sorted_sales(case, songs, claims, rows):
    """The rows are in order of country. The plain run has each deal's rows together."""
    both = [register("a.csv", songs, claims)] * 2
    deals = [row.split(",")[:4] for row in rows]
    places = {tuple(deal): at for at, deal in reversed(list(enumerate(deals)))}
    together = sorted(rows, key=lambda row: places[tuple(row.split(",")[:4])])
    compare(case, both + sales("s.csv", rows), both + sales("together.csv", together))


def sales_sorted_by_country():
    halves = ["Ash,50,all,WORLD,,", "Oak,50,all,WORLD,,"]
    sorted_sales("two sellers", 10_000, halves,
                 [f"2024-01-01,{seller},Elm,,all,{c}" for c in COUNTRIES for seller in ["Ash", "Oak"]])


sales_sorted_by_country()
sys.exit("\n".join(failures) or 0)
