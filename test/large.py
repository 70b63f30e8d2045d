#!/usr/bin/env python3
"""Runs the built program on large made-up markets, and checks what it prints with exact fractions."""

import os
import random
import re
import subprocess
from fractions import Fraction

HEADER = "seller,grade,loads,tonnes_per_load,price_per_load,moisture,strong_fiber,contamination"
rng = random.Random(1)


def ordinary_offer():
    tonnes, moisture = rng.uniform(15, 24), rng.uniform(6, 16)
    strong, dirt = rng.uniform(25, 92), rng.uniform(0.2, 5)
    price = tonnes * (1 - moisture / 100) * (50 + 1.5 * strong - 8 * dirt) * rng.uniform(0.9, 1.1)
    return [str(rng.randint(1, 12))] + [f"{x:.2f}" for x in (tonnes, price, moisture, strong, dirt)]


def largest_offer():
    return ["1000000", "1000", str(10**9 - rng.randrange(10**8))] + ordinary_offer()[3:]


def number(text):
    return Fraction(text.replace(",", ""))


def run(offers, dry_tonnes, max_nodes):
    """Returns the report, once its purchases are seen to meet the recipe and add up to its bill."""
    with open("offers.csv", "w") as file:
        print(HEADER, *(f"S{i},paper," + ",".join(o) for i, o in enumerate(offers)), sep="\n", file=file)
    options = f"--dry-tonnes {dry_tonnes} --max-nodes {max_nodes}"
    options += " --min-strong-fiber 65 --max-contamination 2.2 --max-moisture 11"
    report = subprocess.check_output([os.environ["PROGRAM"], "offers.csv", *options.split()], text=True)

    bill = wet = dry = strong = dirt = 0
    for index, bought in re.findall(r"^S(\d+) +paper +([\d,]+) ", report, re.MULTILINE):
        offered, tonnes, price, moisture, its_strong, its_dirt = map(number, offers[int(index)])
        loads = number(bought)
        assert 0 < loads <= offered
        its_dry = loads * tonnes * (1 - moisture / 100)
        bill += loads * price
        wet += loads * tonnes
        dry += its_dry
        strong += its_dry * its_strong
        dirt += its_dry * its_dirt

    assert dry >= dry_tonnes and strong / dry >= 65 and dirt / dry <= Fraction("2.2")
    assert (wet - dry) / wet <= Fraction(11, 100)
    assert bill == number(re.search(r"^New bill +(\S+)", report, re.MULTILINE)[1])
    assert bill <= number(re.search(r"^Old bill +(\S+)$", report, re.MULTILINE)[1])

    # Where the search is cut short, it has to have come within a thousandth of its bound.
    if gap := re.search(r"save at most (\S+) more", report):
        assert number(gap[1]) < bill / 1000
    return report


assert run([ordinary_offer() for _ in range(40)], 500, 100_000).startswith("This is the cheapest")
assert "cut short" in run([ordinary_offer() for _ in range(10_000)], 100_000, 1_000)
run([largest_offer() for _ in range(1_000)], 10**9, 1_000)
