#!/usr/bin/env python3
# Runs the built program, $PROGRAM, on very large buildings and on the largest numbers that it
# accepts, and checks each schedule against the rules in exact fractions.
import csv
import io
import os
import random
import re
import subprocess
import time
from fractions import Fraction

SIZES = [1.5, 2.5, 4, 6, 10, 16, 25, 35, 50, 70, 95, 120, 150, 185, 240, 300, 400, 500, 630]
RATINGS = [6, 10, 16, 20, 25, 32, 40, 50, 63, 80, 100, 125, 160, 200, 250, 400, 630]
CABLES = {str(size): (round(15 * size**0.63), f"{44 / size:.4f}") for size in SIZES}
BREAKERS = {f"{curve}{rating}": rating for rating in RATINGS for curve in "BCD"}
PAIRS = {(a, b) for a in BREAKERS for b in BREAKERS if BREAKERS[a] >= 1.6 * BREAKERS[b]}


def write(name, header, rows):
    with open(name, "w", newline="") as file:
        csv.writer(file).writerows([header.split(","), *rows])


# Each run is (name, fed_from, length, load), and comes after its feeder. If `restrictions` is
# given, it has each run's four optional cells by its name. The runs that are named in `blank` have
# their loads left out of the file.
def check(title, runs, volts, cables=CABLES, breakers=BREAKERS, pairs=PAIRS, heat="0.87",
          restrictions=None, blank=()):
    write("cables.csv", "method,size_mm2,capacity_a,mv_per_a_m",
          [("C", size, *values) for size, values in cables.items()])
    write("temperature.csv", "method,from_c,to_c,factor", [("*", 40, 40, heat)])
    write("grouping.csv", "method,from_bundled,to_bundled,factor", [("*", 1, 1, 0.8)])
    write("breakers.csv", "breaker,rating_a", breakers.items())
    write("coordination.csv", "upstream,downstream", sorted(pairs))
    header = "run,fed_from,length_m,load_a,method,ambient_c,bundled_with"
    rows = [(name, fed_from, length, "" if name in blank else load, "C", 40, 1)
            for name, fed_from, length, load in runs]
    if restrictions:
        header += ",fixed_size_mm2,min_size_mm2,max_size_mm2,allowed_breakers"
        rows = [row + restrictions[row[0]] for row in rows]
    write("runs.csv", header, rows)

    started = time.monotonic()
    command = [os.environ["PROGRAM"], "runs.csv", "--tables", ".", "--max-drop", f"{volts}V", "--csv"]
    output = subprocess.run(command, check=True, stdout=subprocess.PIPE, text=True).stdout
    print(f"{title}: {len(runs)} runs in {time.monotonic() - started:.1f} s")

    lines = list(csv.DictReader(io.StringIO(output)))
    by_name = {line["run"]: line for line in lines}
    assert len(lines) == len(runs)
    drops = {"supply": 0}
    for name, fed_from, length, load in runs:
        line = by_name[name]
        capacity, millivolts = cables[line["size_mm2"]]
        derated = capacity * Fraction(heat) * Fraction("0.8")
        assert Fraction(line["load_a"]) == load, line
        assert load <= breakers[line["breaker"]] <= derated, line
        assert fed_from == "supply" or (by_name[fed_from]["breaker"], line["breaker"]) in pairs, line
        drops[name] = drops[fed_from] + load * length * Fraction(millivolts) / 1000
        assert drops[name] <= volts, line
        assert 0 <= Fraction(line["total_drop_v"]) - drops[name] < Fraction(1, 1000), line
        if restrictions:
            fixed, low, high, names = restrictions[name]
            size = float(line["size_mm2"])
            assert (low or size) <= size == (fixed or size) <= (high or size), line
            assert not names or line["breaker"] in names.split(";"), line


rng = random.Random(1)

tower, level = [], ["supply"]
for count, load in [(5, 300), (20, 120), (20, 40), (25, 16)]:
    runs = [
        (f"{feeder}.{branch}", feeder, rng.randint(5, 60), rng.randint(load // 2, load))
        for feeder in level
        for branch in range(count)
    ]
    tower += runs
    level = [run[0] for run in runs]
check("four levels", tower, 9)

board = [("main", "supply", 50, 300)]
board += [(f"r{at}", "main", rng.randint(1, 200), rng.randint(1, 30)) for at in range(50_000)]
check("one board", board, 9)

# With the same files and a tight limit, just the outlets that the best cables can't save are named.
best = min(Fraction(millivolts) for _, millivolts in CABLES.values()) / 1000
too_far = [name for name, _, length, load in board[1:] if (50 * 300 + length * load) * best > 1.25]
command = [os.environ["PROGRAM"], "runs.csv", "--tables", ".", "--max-drop", "1.25V"]
refusal = subprocess.run(command, capture_output=True, text=True)
assert (refusal.returncode, refusal.stdout) == (1, "") and 0 < len(too_far) < 50_000
assert re.findall(r"^  run (\w+): the drop", refusal.stderr, re.MULTILINE) == too_far

choices = [(50, "", "", ""), ("", 5, "", "C32;C16"), ("", "", 60, "D40"), ("", "", "", "")]
specified = {run[0]: rng.choice(choices) for run in board} | {"main": (400, "", "", "D400")}
check("one board, restricted", board, 9, restrictions=specified)

# Every outlet is far below the one fixed cable, so walking each path would take too long.
comb = [("s0", "supply", 10, 5, "C", 40, 1, 1.5)]
comb += [(f"s{at}", f"s{at - 1}", 1, 5, "C", 40, 1, "") for at in range(1, 25_000)]
comb += [(f"o{at}", f"s{at}", 1, 5, "C", 40, 1, "") for at in range(25_000)]
write("runs.csv", "run,fed_from,length_m,load_a,method,ambient_c,bundled_with,fixed_size_mm2", comb)
write("coordination.csv", "upstream,downstream", [("B6", "B6")])
refusal = subprocess.run(command, capture_output=True, text=True)
assert (refusal.returncode, refusal.stdout) == (1, "")
assert refusal.stderr.count("; the size allowed for s0 costs the most drop\n") == 25_000

chain = [(f"r{at}", f"r{at - 1}" if at else "supply", rng.randint(1, 30), 5) for at in range(2_000)]
check("one chain", chain, 200, pairs={("B6", "B6")})

# Every feeder's load is blank, 25,000 deep, so adding up each one on its own would take too long.
spine = [(f"s{at}", f"s{at - 1}" if at else "supply", 0, 5 - at // 5_000) for at in range(25_000)]
outlets = [(f"o{at}", f"s{at}", 1, 1 if at % 5_000 == 4_999 else 0) for at in range(25_000)]
check("blank loads", spine + outlets, 9, pairs={("B6", "B6")}, blank={run[0] for run in spine})

# With the same files, long tables that no run uses, in which every thousandth row has a slip.
with open("cables.csv", "a") as file:
    file.writelines(f"X,{at + 1},{9 if at % 1000 == 1 else 5},1\n" for at in range(20_000))
with open("temperature.csv", "a") as file:
    file.writelines(f"X,{at + 50},{at + 50},{0.6 if at % 1000 == 1 else 0.5}\n" for at in range(20_000))
write("runs.csv", "run,fed_from,length_m,load_a,method,ambient_c,bundled_with",
      [("a", "supply", 1, 1, "C", 40, 1)])
warnings = subprocess.run(command, check=True, capture_output=True, text=True).stderr
slips = range(1, 20_000, 1000)
first = len(CABLES) + 2
assert re.findall(r"warning: (\w+).csv, line (\d+): .* line (\d+)", warnings) == (
    [("cables", str(first + at), str(first + at + 1)) for at in slips]
    + [("temperature", str(3 + at), "3") for at in slips])

million = 1_000_000
extremes = [("a", "supply", million, million), ("b", "a", 0, million)]
cables = {"1": (million, "1000000"), "1000000": (million, "0.001")}
check("extremes", extremes, million, cables, {"X": million}, {("X", "X")}, heat="2")
