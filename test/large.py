#!/usr/bin/env python3
# Runs the built program, $PROGRAM, on very large buildings and on the largest numbers that it
# accepts, and checks each schedule against the rules in exact fractions. Every check makes its own
# input, and runs in a folder of its own.
import csv
import io
import os
import random
import re
import subprocess
import tempfile
import time
from fractions import Fraction
from typing import NamedTuple

SIZES = [1.5, 2.5, 4, 6, 10, 16, 25, 35, 50, 70, 95, 120, 150, 185, 240, 300, 400, 500, 630]
RATINGS = [6, 10, 16, 20, 25, 32, 40, 50, 63, 80, 100, 125, 160, 200, 250, 400, 630]
CABLES = {str(size): (round(15 * size**0.63), f"{44 / size:.4f}") for size in SIZES}
BREAKERS = {f"{curve}{rating}": rating for rating in RATINGS for curve in "BCD"}
PAIRS = {(a, b) for a in BREAKERS for b in BREAKERS if BREAKERS[a] >= 1.6 * BREAKERS[b]}

# Breakers that step down at each level would run out on a long chain.
CHAIN_PAIRS = {("B6", "B6")}

# Every run is installed in the same way.
METHOD, AMBIENT, BUNDLED_WITH = "C", 40, 1

OPTIONAL_COLUMNS = ["fixed_size_mm2", "min_size_mm2", "max_size_mm2", "allowed_breakers"]


class Tables(NamedTuple):
    cables: dict = CABLES  # Each size's capacity and drop.
    breakers: dict = BREAKERS
    pairs: set = PAIRS
    heat: str = "0.87"
    grouping: str = "0.8"
    unused_cables: list = []  # These two are whole rows, for the end of their files.
    unused_temperature: list = []


# In a list of runs, each comes after its feeder.
class Run(NamedTuple):
    name: str
    fed_from: str
    length: int
    load: int
    is_load_blank: bool = False  # If so, the file leaves `load` for the program to work out.
    restrictions: dict = {}  # The optional cells that are filled, by column.


def write_csv(path, header, rows):
    with open(path, "w", newline="") as file:
        csv.writer(file).writerows([header.split(","), *rows])


def write_tables(folder, tables):
    cables = [(METHOD, size, *figures) for size, figures in tables.cables.items()]
    write_csv(f"{folder}/cables.csv", "method,size_mm2,capacity_a,mv_per_a_m",
              cables + tables.unused_cables)
    write_csv(f"{folder}/temperature.csv", "method,from_c,to_c,factor",
              [("*", AMBIENT, AMBIENT, tables.heat)] + tables.unused_temperature)
    write_csv(f"{folder}/grouping.csv", "method,from_bundled,to_bundled,factor",
              [("*", BUNDLED_WITH, BUNDLED_WITH, tables.grouping)])
    write_csv(f"{folder}/breakers.csv", "breaker,rating_a", tables.breakers.items())
    write_csv(f"{folder}/coordination.csv", "upstream,downstream", sorted(tables.pairs))


# The file has just those optional columns that some run fills.
def write_runs(folder, runs):
    optional = [name for name in OPTIONAL_COLUMNS if any(name in run.restrictions for run in runs)]
    header = ",".join(["run,fed_from,length_m,load_a,method,ambient_c,bundled_with", *optional])
    write_csv(f"{folder}/runs.csv", header, [
        (run.name, run.fed_from, run.length, "" if run.is_load_blank else run.load,
         METHOD, AMBIENT, BUNDLED_WITH, *(run.restrictions.get(name, "") for name in optional))
        for run in runs
    ])


def run_program(title, runs, volts, tables, *options):
    with tempfile.TemporaryDirectory(dir=".") as folder:
        write_tables(folder, tables)
        write_runs(folder, runs)
        command = [os.environ["PROGRAM"], f"{folder}/runs.csv", "--tables", folder,
                   "--max-drop", f"{volts}V", *options]
        started = time.monotonic()
        outcome = subprocess.run(command, capture_output=True, text=True)
        print(f"{title}: {len(runs)} runs in {time.monotonic() - started:.1f} s")
        return outcome


# Returns what the program says on standard error.
def expect_refusal(title, runs, volts, tables=Tables()):
    outcome = run_program(title, runs, volts, tables)
    assert (outcome.returncode, outcome.stdout) == (1, ""), outcome.stderr
    return outcome.stderr


def expect_schedule(title, runs, volts, tables=Tables()):
    outcome = run_program(title, runs, volts, tables, "--csv")
    assert outcome.returncode == 0, outcome.stderr

    lines = list(csv.DictReader(io.StringIO(outcome.stdout)))
    by_name = {line["run"]: line for line in lines}
    assert len(lines) == len(runs)
    drops = {"supply": 0}
    for run in runs:
        line = by_name[run.name]
        capacity, millivolts = tables.cables[line["size_mm2"]]
        derated = capacity * Fraction(tables.heat) * Fraction(tables.grouping)
        assert Fraction(line["load_a"]) == run.load, line
        assert run.load <= tables.breakers[line["breaker"]] <= derated, line
        if run.fed_from != "supply":
            assert (by_name[run.fed_from]["breaker"], line["breaker"]) in tables.pairs, line

        drops[run.name] = drops[run.fed_from] + run.load * run.length * Fraction(millivolts) / 1000
        assert drops[run.name] <= volts, line
        assert 0 <= Fraction(line["total_drop_v"]) - drops[run.name] < Fraction(1, 1000), line

        fixed, low, high, names = (run.restrictions.get(name) for name in OPTIONAL_COLUMNS)
        size = float(line["size_mm2"])
        assert (low or size) <= size == (fixed or size) <= (high or size), line
        assert not names or line["breaker"] in names.split(";"), line


# Returns a main, and the 50,000 outlets that it feeds.
def wide_board():
    rng = random.Random(2)
    outlets = [Run(f"r{at}", "main", rng.randint(1, 200), rng.randint(1, 30)) for at in range(50_000)]
    return Run("main", "supply", 50, 300), outlets


def check_four_levels():
    rng = random.Random(1)
    tower, feeders = [], ["supply"]
    for count, load in [(5, 300), (20, 120), (20, 40), (25, 16)]:
        level = [
            Run(f"{feeder}.{branch}", feeder, rng.randint(5, 60), rng.randint(load // 2, load))
            for feeder in feeders
            for branch in range(count)
        ]
        tower += level
        feeders = [run.name for run in level]
    expect_schedule("four levels", tower, 9)


def check_one_board():
    main, outlets = wide_board()
    expect_schedule("one board", [main, *outlets], 9)


def check_restricted_board():
    main, outlets = wide_board()
    rng = random.Random(3)
    choices = [
        {"fixed_size_mm2": 50},
        {"min_size_mm2": 5, "allowed_breakers": "C32;C16"},
        {"max_size_mm2": 60, "allowed_breakers": "D40"},
        {},
    ]
    runs = [main._replace(restrictions={"fixed_size_mm2": 400, "allowed_breakers": "D400"})]
    runs += [outlet._replace(restrictions=rng.choice(choices)) for outlet in outlets]
    expect_schedule("one board, restricted", runs, 9)


def check_one_chain():
    rng = random.Random(4)
    chain = [Run(f"r{at}", f"r{at - 1}" if at else "supply", rng.randint(1, 30), 5)
             for at in range(2_000)]
    expect_schedule("one chain", chain, 200, Tables(pairs=CHAIN_PAIRS))


# Every feeder's load is blank, 25,000 deep, so adding up each one on its own would take too long.
def check_blank_loads():
    spine = [Run(f"s{at}", f"s{at - 1}" if at else "supply", 0, 5 - at // 5_000, is_load_blank=True)
             for at in range(25_000)]
    outlets = [Run(f"o{at}", f"s{at}", 1, 1 if at % 5_000 == 4_999 else 0) for at in range(25_000)]
    expect_schedule("blank loads", spine + outlets, 9, Tables(pairs=CHAIN_PAIRS))


def check_extremes():
    million = 1_000_000
    runs = [Run("a", "supply", million, million), Run("b", "a", 0, million)]
    cables = {"1": (million, "1000000"), "1000000": (million, "0.001")}
    tables = Tables(cables, breakers={"X": million}, pairs={("X", "X")}, heat="2")
    expect_schedule("extremes", runs, million, tables)


# Just the outlets that the best cables can't save are named.
def check_tight_limit():
    main, outlets = wide_board()
    volts = 1.25
    best = min(Fraction(millivolts) for _, millivolts in CABLES.values()) / 1000
    too_far = [outlet.name for outlet in outlets
               if (main.length * main.load + outlet.length * outlet.load) * best > volts]
    assert 0 < len(too_far) < len(outlets)
    refusal = expect_refusal("tight limit", [main, *outlets], volts)
    assert re.findall(r"^  run (\w+): the drop", refusal, re.MULTILINE) == too_far


# Every outlet is far below the one fixed cable, so walking each path would take too long.
def check_costly_restriction():
    comb = [Run("s0", "supply", 10, 5, restrictions={"fixed_size_mm2": 1.5})]
    comb += [Run(f"s{at}", f"s{at - 1}", 1, 5) for at in range(1, 25_000)]
    comb += [Run(f"o{at}", f"s{at}", 1, 5) for at in range(25_000)]
    refusal = expect_refusal("costly restriction", comb, 1.25, Tables(pairs=CHAIN_PAIRS))
    assert refusal.count("; the size allowed for s0 costs the most drop\n") == 25_000


# Long tables that no run uses, in which every thousandth row has a slip.
def check_long_tables():
    rows, slips = range(20_000), range(1, 20_000, 1000)
    tables = Tables(
        unused_cables=[("X", at + 1, 9 if at in slips else 5, 1) for at in rows],
        unused_temperature=[("X", at + 50, at + 50, 0.6 if at in slips else 0.5) for at in rows],
    )
    outcome = run_program("long tables", [Run("a", "supply", 1, 1)], 1.25, tables)
    assert outcome.returncode == 0, outcome.stderr

    first_cable, first_factor = len(CABLES) + 2, 3  # The lines where the unused rows begin.
    assert re.findall(r"warning: (\w+).csv, line (\d+): .* line (\d+)", outcome.stderr) == (
        [("cables", str(first_cable + at), str(first_cable + at + 1)) for at in slips]
        + [("temperature", str(first_factor + at), str(first_factor)) for at in slips])


check_four_levels()
check_one_board()
check_restricted_board()
check_one_chain()
check_blank_loads()
check_extremes()
check_tight_limit()
check_costly_restriction()
check_long_tables()
