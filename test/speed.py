#!/usr/bin/env python3
"""Checks that how the files are sorted and cut doesn't decide how long a run takes.

Each case is a run, and a plainer one with the same results. The first may take twice as much
processor time as the second, or a second if that's more.
"""
import filecmp
import os
import pathlib
import random
import resource
import shutil
import subprocess
import sys

SOURCE = pathlib.Path(__file__).parent.parent / "src" / "territories.stet"
COUNTRIES = SOURCE.read_text().split('"""')[1].split()
RIGHTS = ["performance", "mechanical", "sync", "print"]
failures = []


def write(name, header, rows):
    with open(name, "w") as file:
        file.write(header + "\n")
        file.writelines(row + "\n" for row in rows)
    return name


def register(name, songs, claims):
    """Writes a register in which every song has these claims."""
    return write(name, "song,publisher,share,rights,territories,from,to",
                 (f"S{song},{claim}" for claim in claims for song in range(songs)))


def sales(name, rows):
    return ["--sales", write(name, "date,seller,buyer,song,rights,territories", rows)]


def seconds(arguments, out, refusal, timeout):
    shutil.rmtree(out, ignore_errors=True)
    before = resource.getrusage(resource.RUSAGE_CHILDREN)
    result = subprocess.run([os.environ["PROGRAM"], *arguments, "--out", out],
                            capture_output=True, text=True, timeout=timeout)
    after = resource.getrusage(resource.RUSAGE_CHILDREN)
    assert (result.returncode, result.stderr) == (2 if refusal else 0, refusal), result.stderr
    return after.ru_utime + after.ru_stime - before.ru_utime - before.ru_stime


def compare(case, awkward, plain, refusal=""):
    # A busy machine can slow down any one run, so a case has three tries.
    for _ in range(3):
        quick = seconds(plain, "plain", refusal, timeout=60)
        try:
            slow = seconds(awkward, "awkward", refusal, timeout=max(10 * quick, 10))
        except subprocess.TimeoutExpired as stopped:
            failures.append(f"{case}: stopped after {stopped.timeout:.0f} s, against {quick:.1f} s")
            return
        assert refusal or all(filecmp.cmp(f"plain/{name}", f"awkward/{name}", shallow=False)
                              for name in os.listdir("plain")), f"{case}: the results differ"
        times = f"{case}: {slow:.1f} s, against {quick:.1f} s"
        if slow <= max(2 * quick, 1):
            print(times, flush=True)
            return
    failures.append(times)


def scattered_sales(case, songs, deals_in):
    """`deals_in` gives each country's deals. The plain run has each deal's rows together."""
    both = [register("a.csv", songs, ["Ash,50,all,WORLD,,", "Oak,50,all,WORLD,,"])] * 2
    rows = [(f"2024-01-01,{deal}", country)
            for at, country in enumerate(COUNTRIES) for deal in deals_in(at)]
    deals = {}
    for deal, country in rows:
        deals.setdefault(deal, []).append(f"{deal},{country}")
    compare(case, both + sales("s.csv", (",".join(row) for row in rows)),
            both + sales("together.csv", (row for deal in deals.values() for row in deal)))


def sales_sorted_by_country():
    rng = random.Random(1)
    itemized = [f"{seller},Elm,,{right}" for right in RIGHTS for seller in ["Ash", "Oak"]]
    scattered_sales("two sellers", 10_000, lambda _: ["Ash,Elm,,all", "Oak,Elm,,all"])
    scattered_sales("some rights, in any order", 1000, lambda _: rng.sample(itemized, 7))
    scattered_sales("a chain", 10_000, lambda _: ["Ash,Elm,,all", "Elm,Oak,,all", "Oak,Fir,,all"])
    scattered_sales("a swap of countries", 10_000,
                    lambda at: [["Ash,Oak,,all", "Oak,Ash,,all"][at % 2]])
    scattered_sales("a song, then the rest", 10_000, lambda _: ["Ash,Fir,S0,all", "Ash,Elm,,all"])
    scattered_sales("song by song", 400, lambda _: [
        f"{seller},Elm,S{song},all" for song in range(400) for seller in ["Ash", "Oak"]])


def cut(owners, countries=("WORLD",), rights=("all",), periods=("2000-01-01,2026-12-31",)):
    return [f"{owner},{right},{country},{period}"
            for period in periods for country in countries for right in rights for owner in owners]


def cut_registers(case, songs, first, second, plain_second):
    name = register("a.csv", songs, first)
    compare(case, [name, register("b.csv", songs, second)],
            [name, register("c.csv", songs, plain_second)])


def registers_cut_differently():
    four = ["Ash,25", "Elm,25", "Fir,25", "Oak,25"]
    years = [f"{year}-01-01,{year}-12-31" for year in range(2000, 2027)]
    cut_registers("by country and by year", 50,
                  cut(four, COUNTRIES, RIGHTS), cut(four, periods=years), cut(four))

    # Only one of the two registers can be said in fewer rows.
    local = [row for country in COUNTRIES
             for row in cut([f"Sub-{country},50", "Ash,50"], [country])]
    ash = ["Ash,50"]
    cut_registers("local publishers", 300, local, cut(ash, periods=years), cut(ash))
    changing = [row for at, year in enumerate(years)
                for row in cut([f"Ash,{at + 1}"], periods=[year])]
    cut_registers("changing shares", 300, changing, cut(ash, COUNTRIES), cut(ash))

    halves = cut(["Ash,25", "Ash,25"], periods=years)
    random.Random(2).shuffle(halves)
    cut_registers("repeated rows, in any order", 300, local, halves, cut(ash))
    uneven = [row for at, year in enumerate(years) for row in cut(
        ash, [COUNTRIES[at], f"WORLD except {COUNTRIES[at]}"],
        RIGHTS if at % 2 else ["all"], [year])]
    cut_registers("each year cut its own way", 100, local, uneven, cut(ash))


def followed_sales(case, songs, stale, rows, current):
    """The plain run has no sales, and registers that already show them."""
    compare(case, [register("a.csv", songs, stale)] * 2 + sales("s.csv", rows),
            [register("b.csv", songs, current)] * 2)


def sales_that_differ_by_country():
    before = ["Ash,100,all,WORLD,,2023-12-31"]
    to_locals = [f"2024-01-01,Ash,Sub-{country},,all,{country}" for country in COUNTRIES]
    local = [f"Sub-{country},100,all,{country},2024-01-01," for country in COUNTRIES]
    followed_sales("a buyer in each country", 1000, ["Ash,100,all,WORLD,,"],
                   to_locals, before + local)
    followed_sales("a seller in each country", 1000,
                   [f"Sub-{country},100,all,{country},," for country in COUNTRIES],
                   [f"2024-01-01,Sub-{country},Elm,,all,{country}" for country in COUNTRIES],
                   [f"Sub-{country},100,all,{country},,2023-12-31" for country in COUNTRIES]
                   + ["Elm,100,all,WORLD,2024-01-01,"])

    years = list(zip(COUNTRIES, range(2001, 3000)))
    closings = [f"{year}-01-01,Ash,Elm,,all,{country}" for country, year in years]
    until = [f"Ash,100,all,{country},,{year - 1}-12-31" for country, year in years]

    def since(owner):
        return [f"{owner},all,{country},{year}-01-01," for country, year in years]

    followed_sales("a date in each country", 500, ["Ash,100,all,WORLD,,"],
                   closings, until + since("Elm,100"))
    partly_sold = until + since("Ash,40") + since("Elm,60")
    followed_sales("a kept part in each country", 20, partly_sold, closings, partly_sold)


def many_earnings_files():
    header, line = "song,right,country,date,amount", "S0,sync,US,2024-01-01,1.00"
    both = [register("a.csv", 1, ["Ash,100,all,WORLD,,"])] * 2
    os.mkdir("months")
    files = [f"--earnings={write(f'months/{at}.csv', header, [line])}" for at in range(4000)]
    compare("a file for each line", both + files,
            both + ["--earnings", write("e.csv", header, [line] * len(files))])

    # A long list is refused as quickly, and under any name, as a short one.
    os.symlink("months/0.csv", "linked.csv")
    os.link("months/0.csv", "hard-linked.csv")
    for again in ["months/0.csv", "./months/../months/0.csv", "linked.csv", "hard-linked.csv"]:
        compare(f"a file again as {again}", both + files + ["--earnings", again],
                both + files[:1] + ["--earnings", again],
                refusal=f"who-owns: --earnings names {again} twice\n")


sales_sorted_by_country()
registers_cut_differently()
sales_that_differ_by_country()
many_earnings_files()
sys.exit("\n".join(failures) or 0)
