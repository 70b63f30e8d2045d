"""Runs the built program, and works its whole report out again in exact fractions.

This is written from README.md and NOTES.md. It covers what the proofs take on trust: the columns of
the file, the names of the options, the calls into the old module, and how the tables are lined up.
"""

import csv
import math
import os
import re
import subprocess
import sys
import unicodedata
from collections import Counter, namedtuple
from decimal import Decimal
from fractions import Fraction
from pathlib import Path

sys.path.insert(0, str(Path(__file__).resolve().parent.parent / "legacy"))
import wastepaper

# An offer's figures are text, as they are in the file. A recipe maps each option's name to its text.
Offer = namedtuple(
    "Offer",
    "loads tonnes_per_load price_per_load moisture strong_fiber contamination contracted min_order seller",
    defaults=["", "", "Ames"],
)

LIMITS = {
    "dry-tonnes": ("dry weight", "at least", "t"),
    "max-dry-tonnes": ("dry weight", "at most", "t"),
    "min-strong-fiber": ("strong fiber", "at least", "%"),
    "max-contamination": ("contamination", "at most", "%"),
    "max-moisture": ("moisture", "at most", "%"),
    "max-seller-share": ("seller share", "at most", "%"),
}
CHEAPEST = "This is the cheapest blend that meets the recipe."
CUT_SHORT = (
    r"This blend meets the recipe, but the search was cut short\.\n"
    r"Raising --max-nodes could save at most (\S+) more\."
)
NO_BLEND = {
    1: "No blend of whole loads from these offers meets the recipe.",
    3: "The search was cut short before it found a blend.\n"
    "There may still be one, so try raising --max-nodes.",
}
ROW_CUT_SHORT = "the search was cut short, so try raising --max-nodes"

# `bill` is none if there's no blend, `gap` unless it's the best so far, and `old_bill` if the old
# blend misses the recipe. `without` maps each option that has a row to the result of leaving it out.
Result = namedtuple("Result", "exit_code bill gap old_bill without", defaults=[{}])


def terms(offer):
    return int(offer.contracted or 0), int(offer.min_order or 0)


def seller(offer):
    return unicodedata.normalize("NFC", " ".join(offer.seller.split()))


class Blend:
    def __init__(self, offers, loads):
        self.bill = self.dry = wet = strong = dirt = Fraction(0)
        self.by_seller, self.keeps_min_orders = Counter(), True
        for offer, bought in zip(offers, loads, strict=True):
            offered, tonnes, price, moisture, its_strong, its_dirt = map(Fraction, offer[:6])
            contracted, min_order = terms(offer)
            assert contracted <= bought <= offered
            self.keeps_min_orders &= not 0 < bought < min_order
            its_dry = bought * tonnes * (1 - moisture / 100)
            self.bill += bought * price
            self.dry += its_dry
            self.by_seller[seller(offer)] += its_dry
            wet += bought * tonnes
            strong += its_dry * its_strong
            dirt += its_dry * its_dirt

        # A blend of nothing has no shares.
        self.figures = {"dry weight": self.dry}
        if wet:
            self.figures["strong fiber"] = strong / self.dry
            self.figures["contamination"] = dirt / self.dry
            self.figures["moisture"] = 100 * (wet - self.dry) / wet
            self.figures["seller share"] = 100 * max(self.by_seller.values()) / self.dry

    def rooms(self, recipe):
        rooms = {}
        for option, (subject, side, _) in LIMITS.items():
            if option in recipe and subject in self.figures:
                excess = self.figures[subject] - Fraction(recipe[option])
                rooms[option] = excess if side == "at least" else -excess
        return rooms

    def misses(self, recipe):
        limits = [LIMITS[option][0] for option, room in self.rooms(recipe).items() if room < 0]
        return limits if self.keeps_min_orders else [*limits, "minimum orders"]


def has_spare_free_loads(offers, recipe, loads):
    return any(
        not Blend(offers, [*loads[:index], left, *loads[index + 1 :]]).misses(recipe)
        for index, (offer, bought) in enumerate(zip(offers, loads))
        if bought and Fraction(offer.price_per_load) == 0
        for left in {0, bought - 1}
        if left >= terms(offer)[0]
    )


def number(text):
    return Fraction(text.replace(",", ""))


def shown(figure, places):
    whole, part = divmod(math.floor(figure * 10**places + Fraction(1, 2)), 10**places)
    return f"{whole:,}.{part:0{places}}"


def cells(table):
    return [re.split(r"  +", line) for line in table.splitlines()]


def old_blend(offers, recipe):
    known = ["min-strong-fiber", "max-contamination", "max-moisture"]
    quality = {option.replace("-", "_"): Decimal(recipe[option]) for option in known if option in recipe}
    old_offers = [wastepaper.Offer(int(offer.loads), *map(Decimal, offer[1:6]), terms(offer)[0]) for offer in offers]
    return Blend(offers, wastepaper.buy(old_offers, wastepaper.Recipe(Decimal(recipe["dry-tonnes"]), **quality)))


def purchase_rows(offers, loads, blend):
    has_terms = any(any(terms(offer)) for offer in offers)
    rows = [["Seller", "Grade", "Loads", "Offered", *(["Contracted", "Min order"] if has_terms else []), "Dry tonnes", "Cost"]]
    for index, (offer, bought) in enumerate(zip(offers, loads)):
        if bought:
            part = Blend([offer], [bought])
            counts = [f"{count:,}" for count in (bought, int(offer.loads), *(terms(offer) if has_terms else []))]
            rows.append([seller(offer), f"G{index}", *counts, shown(part.dry, 3), shown(part.bill, 2)])
    return rows + [["Total", f"{sum(loads):,}", shown(blend.dry, 3), shown(blend.bill, 2)]]


def limit_rows(recipe, blend):
    rooms = blend.rooms(recipe)

    def tightness(option):
        if Fraction(recipe[option]) == 0:
            return math.inf if LIMITS[option][1] == "at least" else 0
        return math.floor(10**6 * rooms[option] / Fraction(recipe[option]))

    rows = [["Tightest limits first", "Recipe", "Blend", "Room"]]
    for option in sorted(rooms, key=tightness):
        subject, side, unit = LIMITS[option]
        allowed, actual = Fraction(recipe[option]), number(shown(blend.figures[subject], 3))
        figures = [f"{shown(figure, 3)} {unit}" for figure in (allowed, actual, abs(actual - allowed))]
        if option == "max-seller-share":
            subject = f"share from {max(blend.by_seller, key=blend.by_seller.get)}"
        rows.append([f"{subject}, {side}", *figures])
    return rows


def left_out(recipe, option):
    return {name: limit for name, limit in recipe.items() if name != option}


def without_row(option, result):
    if result.bill is None:
        answer = ["no blend"] if result.exit_code == 1 else ["not known", ROW_CUT_SHORT]
    elif result.gap is None:
        answer = [shown(result.bill, 2)]
    else:
        answer = [f"at most {shown(result.bill, 2)}", ROW_CUT_SHORT]
    return [f"--{option}", *answer]


def run_program(offers, recipe, max_nodes):
    # The columns aren't in the README's order, and one of them is to be ignored.
    with open("offers.csv", "w", newline="", encoding="utf-8") as file:
        writer = csv.DictWriter(file, sorted(["grade", "note", *Offer._fields]))
        writer.writeheader()
        for index, offer in enumerate(offers):
            writer.writerow({"grade": f"G{index}", "note": "1", **offer._asdict()})
    options = [word for option, limit in recipe.items() for word in (f"--{option}", limit)]
    command = [os.environ["PROGRAM"], "offers.csv", "--max-nodes", str(max_nodes), *options]
    done = subprocess.run(command, capture_output=True, encoding="utf-8")
    assert done.stderr == "", done.stderr
    return done.returncode, done.stdout


def audit(offers, recipe, max_nodes, is_rerun=False):
    """Returns what the report says, once every cell of it is seen to be right.

    A row of the Without table has to agree with a rerun without its option, whose own rows are skipped.
    """
    exit_code, report = run_program(offers, recipe, max_nodes)
    headline, *tables = report.split("\n\n")
    old = old_blend(offers, recipe)
    old_misses = ", ".join(old.misses(recipe))
    old_row = ["Old bill", shown(old.bill, 2)]
    if old_misses:
        old_row.append(f"for a blend that misses the recipe on {old_misses}")

    if exit_code != 0:
        assert headline == NO_BLEND[exit_code] and old_misses, report
        options = [option for option in list(LIMITS)[1:] if option in recipe and exit_code == 1]
        assert cells(tables[0]) == [old_row] and len(tables) == (2 if options else 1), report
        without = {}
        if options and not is_rerun:
            without = {option: audit(offers, left_out(recipe, option), max_nodes, True) for option in options}
            rows = [without_row(option, result) for option, result in without.items()]
            assert cells(tables[1]) == [["Without", "Cheapest bill"], *rows], (report, rows)
        return Result(exit_code, None, None, None, without)

    loads = [0] * len(offers)
    for _, grade, bought, *_ in cells(tables[0])[1:-1]:
        loads[int(grade[1:])] = int(number(bought))
    blend = Blend(offers, loads)
    assert not blend.misses(recipe), report
    assert not has_spare_free_loads(offers, recipe, loads), report

    bills = [["New bill", shown(blend.bill, 2)], old_row]
    if not old_misses:
        assert blend.bill <= old.bill, report
        bills.append(["Saving", shown(old.bill - blend.bill, 2)])
    expected = [purchase_rows(offers, loads, blend), bills, limit_rows(recipe, blend)]
    assert list(map(cells, tables)) == expected, (report, expected)

    gap = None if headline == CHEAPEST else number(re.fullmatch(CUT_SHORT, headline)[1])
    return Result(exit_code, blend.bill, gap, None if old_misses else old.bill)
