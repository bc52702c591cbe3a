#!/usr/bin/env python3
"""Runs the built program, $PROGRAM, on a large group, and checks each line of the group and of each
branch against Python's own fractions, in full and in thousands. One line of each branch has ten
years of daily historical rates. Then it starts the next year, and checks that each line opens where
it closed.

Usage: large.py [BRANCHES]. It writes its input in the current folder."""
import csv
import datetime
import io
import os
import random
import subprocess
import sys
from collections import defaultdict
from fractions import Fraction

BRANCHES = int(sys.argv[1]) if len(sys.argv) > 1 else 12
LINES = 2000
PLACES = {"JPY": 0, "GBP": 2, "KWD": 3}
DAYS = [str(datetime.date(2016, 1, 1) + datetime.timedelta(n)) for n in range(3650)]
OPENING, AVERAGE, CLOSING = "closing,2025-12-31", "average,2026", "closing,2026-12-31"
COLUMNS = ["opening", "activity", "exchange", "rounding", "closing"]
rng = random.Random(1)


def written(units, places):
    whole, part = divmod(abs(units), 10**places)
    return "-" * (units < 0) + str(whole) + (f".{part:0{places}}" if places else "")


def nearest(value):
    return (1 if value > 0 else -1) * int(abs(value) + Fraction(1, 2))


def bridge(opening, activity, closing):
    exchange = nearest(closing - opening - activity)
    opening, activity, closing = nearest(opening), nearest(activity), nearest(closing)
    return [opening, activity, exchange, closing - opening - activity - exchange, closing]


files = {
    "currencies": ["currency,decimals,via", "EUR,2,", "USD,2,"]
    + [f"{code},{places},USD" for code, places in PLACES.items()],
    "rates": ["kind,when,from,to,rate"],
    "lines": ["line,name,heading,rule", "land,,,historical", "fx,,,reserve", "odd,,,rounding"]
    + [f"{n},Line {n},Part {n % 7} > Note {n % 50},closing" for n in range(LINES)],
    "branches": ["branch,currency,period"],
    "opening": ["branch,line,amount,when"],
    "movements": ["branch,line,amount,when"],
}

# What a currency's smallest unit is worth in cents.
cents = {}
for basis in [OPENING, AVERAGE, CLOSING] + [f"historical,{day}" for day in DAYS]:
    dollars = {code: rng.randrange(500_000, 2_000_000) for code in ["EUR", *PLACES]}
    files["rates"] += [f"{basis},{code},USD,{written(rate, 6)}" for code, rate in dollars.items()]
    for code, places in PLACES.items():
        cents[basis, code] = Fraction(dollars[code] * 100, dollars["EUR"] * 10**places)

expected = {}
for number in range(BRANCHES):
    branch, code = f"B{number}", list(PLACES)[number % 3]
    files["branches"].append(f"{branch},{code},2026")
    opening, moved, land = defaultdict(int), defaultdict(int), 0

    def post(file, line, units, when=""):
        files[file].append(f"{branch},{line},{written(units, PLACES[code])},{when}")

    # The amounts don't fit in 64 bits.
    for day in DAYS:
        units, line = rng.randrange(10**21), rng.randrange(LINES)
        post("opening", "land", units, day)
        post("opening", line, -units)
        land += units * cents[f"historical,{day}", code]
        opening[line] -= units
    for _ in range(LINES):
        units = rng.randrange(10**21)
        for line, sign in zip(rng.sample(range(LINES), 2), [1, -1]):
            post("movements", line, sign * units)
            moved[line] += sign * units

    def at_closing(before, during):
        return [
            before * cents[OPENING, code],
            during * cents[AVERAGE, code],
            (before + during) * cents[CLOSING, code],
        ]

    rows = {str(n): bridge(*at_closing(opening[n], moved[n])) for n in {*opening, *moved}}
    rows["land"] = bridge(land, 0, land)
    start, _, end = at_closing(sum(opening.values()), 0)
    rows["fx"] = bridge(-start - land, 0, -end - land)
    first, last = (-sum(row[column] for row in rows.values()) for column in [0, 4])
    rows["odd"] = [first, 0, 0, last - first, last]
    expected.update({(branch, line): row for line, row in rows.items()})
    for line, row in rows.items():  # The group has a blank name.
        expected["", line] = [a + b for a, b in zip(expected.get(("", line), [0] * 5), row)]

for name, rows in files.items():
    with open(f"{name}.csv", "w") as file:
        file.write("\n".join(rows) + "\n")


def run(folder, *options):
    command = [os.environ["PROGRAM"], folder, "--into", "EUR", *options]
    return subprocess.run(command, check=True, stdout=subprocess.PIPE, text=True).stdout


def report_lines(folder, *options):
    found = {}
    for row in csv.DictReader(io.StringIO(run(folder, "--format", "csv", *options))):
        amounts = [int(row[column].replace(".", "")) for column in COLUMNS]
        assert sum(amounts[:4]) == amounts[4], row
        if row["row"] == "line":
            found[row["branch"], row["line"]] = amounts
    return found


run(".", "--next", "2027", "--to", "next")
found = report_lines(".")
for key in found.keys() | expected.keys():
    assert found.get(key) == expected.get(key), (key, found.get(key), expected.get(key))

scaled = report_lines(".", "--scale", "thousands")
assert scaled.keys() == expected.keys()
balances = defaultdict(int)
for (branch, line), row in scaled.items():
    for column in [0, 4]:
        balances[branch, column] += row[column]
    for column in [0, 1, 2, 4]:
        if line != "odd" or column in [1, 2]:
            full = expected[branch, line][column]
            assert row[column] == nearest(Fraction(full, 100_000)), (branch, line, row)
assert not any(balances.values())

with open("next/rates.csv", "a") as file:
    file.writelines(f"closing,2027-12-31,{code},USD,1.5\n" for code in ["EUR", *PLACES])
opened = {key: row[0] for key, row in report_lines("next").items() if row[0]}
assert opened == {key: row[4] for key, row in expected.items() if row[4]}
