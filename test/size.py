#!/usr/bin/env python3
"""Runs the built program on large catalogs, a song with many claims, spellings and two months."""
import csv
import filecmp
import os
import random
import subprocess
import sys
import time

SONGS = int(sys.argv[1]) if len(sys.argv) > 1 else 100_000
COUNTRIES = "AR AU BE BR CA CH DE DK ES FI FR GB IE IN IT JP KR MX NL NO NZ PL SE US ZA".split()
REGISTER = "song,publisher,share,rights,territories,from,to"
SALES = "date,seller,buyer,song,rights,territories"
EARNINGS = "song,right,country,date,amount"
rng = random.Random(1)


def some_date():
    return f"{rng.randint(2000, 2026)}-{rng.randint(1, 12):02}-{rng.randint(1, 28):02}"


def write(name, header, rows):
    with open(name, "w") as file:
        file.write(header + "\n")
        file.writelines(row + "\n" for row in rows)


def cents(name, column="amount"):
    with open(name) as file:
        return sum(int(row[column].replace(".", "")) for row in csv.DictReader(file))


def run(out, first, second, sales, songs, line_count, timeout=None):
    write("a.csv", REGISTER, first)
    write("b.csv", REGISTER, second)
    write("sales.csv", SALES, sales)
    write("earnings.csv", EARNINGS, (
        f"S{rng.randrange(songs)},performance,{rng.choice(COUNTRIES)},{some_date()},"
        f"{rng.randrange(20)}.{rng.randrange(100):02}" for _ in range(line_count)))
    start = time.time()
    subprocess.run([os.environ["PROGRAM"], "a.csv", "b.csv", "--sales", "sales.csv",
                    "--earnings", "earnings.csv", "--out", out], check=True, timeout=timeout)
    print(f"{out} took {time.time() - start:.1f} s", flush=True)
    paid, held = cents(f"{out}/payable.csv"), cents(f"{out}/held.csv")
    assert paid > 0 and held > 0 and paid + held == cents("earnings.csv")


def large_catalog():
    first, second = [], []
    sales = [f"{some_date()},P{n},P{n + rng.randint(1, 50)},,all,WORLD" for n in range(0, 1000, 3)]
    for song in range(SONGS):
        for _ in range(4):
            publisher = f"P{rng.randrange(1000)}"
            stake = f"S{song},{publisher},25,all"
            first.append(f"{stake},WORLD,,")
            second.append(f"{stake},WORLD,," if rng.random() < 0.9 else
                          f"{stake},WORLD except {' '.join(rng.sample(COUNTRIES, 2))},{some_date()},")
        if song % 10 == 0:
            sales.append(f"2026-12-30,{publisher},Collector,S{song},all,US CA")
    run("catalog", first, second, sales, SONGS, SONGS * 10)


def respelled_catalog():
    """Runs the files that large_catalog has just written, with 5,000 spellings of its publishers."""
    def respell(name, columns):
        with open(name) as file, open(f"respelled-{name}", "w") as respelled:
            respelled.write(next(file))
            for line in file:
                cells = line.split(",")
                for at in columns:
                    cells[at] = spell.choice(spellings.get(cells[at], []) + [cells[at]])
                respelled.write(",".join(cells))
        return respelled.name

    spell = random.Random(2)
    endings = ["Ltd", "Limited", "Songs", "Music Publishing", "Music Publishing Company"]
    spellings = {f"P{n}": [f"P{n} {ending}" for ending in endings] for n in range(1000)}
    write("names.csv", "spelling,publisher",
          (f"{spelling},{publisher}" for publisher in spellings for spelling in spellings[publisher]))
    files = [respell("a.csv", [1]), respell("b.csv", [1]), "--sales", respell("sales.csv", [1, 2])]
    start = time.time()
    subprocess.run([os.environ["PROGRAM"], *files, "--names", "names.csv",
                    "--earnings", "earnings.csv", "--out", "respelled"],
                   check=True, timeout=60 * max(SONGS / 100_000, 1))
    print(f"respelled took {time.time() - start:.1f} s", flush=True)
    for name in ["agreed.csv", "conflicts.csv", "payable.csv", "held.csv"]:
        assert filecmp.cmp(f"catalog/{name}", f"respelled/{name}", shallow=False)


def tangled_song():
    def claim():
        start, end = sorted([some_date(), some_date()])
        countries = " ".join(rng.sample(COUNTRIES, 3))
        return f"S0,P{rng.randrange(40)},0.5,{rng.choice(['all', 'performance'])},{countries},{start},{end}"

    common = [claim() for _ in range(1000)]
    sales = [f"{some_date()},P{n},P{n + 1},,all,WORLD" for n in range(20)]
    run("tangle", common + [claim() for _ in range(50)], common, sales, 1, 100_000)


def itemized_sale():
    """This takes about a second, but minutes if each row of the sale is followed for each song."""
    register = [f"S{song},Seller,90,all,WORLD,," for song in range(SONGS)]
    sales = [f"2020-01-01,Seller,Buyer{at % 2},,{right},{country}"
             for at, country in enumerate(COUNTRIES)
             for right in ["performance", "mechanical", "sync", "print"]]
    run("itemized", register, register, sales, SONGS, SONGS, timeout=20 * max(SONGS / 100_000, 1))


def partial_sale():
    """One register shows that the seller kept a part of every song, in a few countries."""
    stale = [f"S{song},Seller,100,all,WORLD,," for song in range(SONGS)]
    current = []
    for song in range(SONGS):
        countries = " ".join(rng.sample(COUNTRIES, 3))
        current += [f"S{song},Seller,100,all,WORLD except {countries},,",
                    f"S{song},Seller,100,all,{countries},,2019-12-31",
                    f"S{song},Seller,40,all,{countries},2020-01-01,",
                    f"S{song},Buyer,60,all,{countries},2020-01-01,"]
    run("partial", current, stale, ["2020-01-01,Seller,Buyer,,all,WORLD"], SONGS, SONGS)
    with open("partial/conflicts.csv") as file:
        shares = [row["shares"] for row in csv.DictReader(file)]
    assert shares == ["Buyer 60% vs 100% | Seller 40% vs 0%"] * SONGS


def two_months():
    """Pays 600,000 rows, and then corrects a tenth of the songs. A third of the names need a '."""
    def register(is_corrected):
        return (f"S{song},{'=' * (at % 3 == 0)}P{(song + at + (is_corrected and song % 10 == 0)) % 997},"
                "16,all,WORLD,," for song in range(SONGS) for at in range(6))

    def pay(out, claims, months, paid):
        start = time.time()
        earnings = [f"--earnings={month}" for month in months]
        subprocess.run([os.environ["PROGRAM"], claims, claims, *earnings, "--paid", paid, "--out", out],
                       check=True, timeout=60 * max(SONGS / 100_000, 1))
        print(f"{out} took {time.time() - start:.1f} s", flush=True)
        return cents(f"{out}/payments.csv", "due"), cents(f"{out}/payments.csv", "overpaid")

    write("a.csv", REGISTER, register(False))
    write("b.csv", REGISTER, register(True))
    write("none.csv", "song,publisher,amount", [])
    write("jan.csv", EARNINGS, (f"S{song},sync,US,2024-01-31,100.01" for song in range(SONGS)))
    write("feb.csv", EARNINGS, (f"S{song},sync,US,2024-02-29,0.07" for song in range(SONGS)))
    assert pay("january", "a.csv", ["jan.csv"], "none.csv") == (SONGS * 9600, 0)
    due, overpaid = pay("february", "b.csv", ["jan.csv", "feb.csv"], "january/paid.csv")
    assert overpaid > 0 and due - overpaid == SONGS * 6
    assert cents("february/paid.csv") == SONGS * 9600 + due
    assert pay("rerun", "b.csv", ["jan.csv", "feb.csv"], "february/paid.csv") == (0, overpaid)


large_catalog()
respelled_catalog()
tangled_song()
itemized_sale()
partial_sale()
two_months()
