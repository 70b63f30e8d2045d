#!/usr/bin/env python3
"""Runs the built program on large made-up markets, and checks what it prints with exact fractions."""

import random
import sys

sys.dont_write_bytecode = True
from audit import Offer, audit

rng = random.Random(1)


def ordinary_offer():
    tonnes, moisture = rng.uniform(15, 24), rng.uniform(6, 16)
    strong, dirt = rng.uniform(25, 92), rng.uniform(0.2, 5)
    price = tonnes * (1 - moisture / 100) * (50 + 1.5 * strong - 8 * dirt) * rng.uniform(0.9, 1.1)
    return Offer(str(rng.randint(1, 12)), *(f"{x:.2f}" for x in (tonnes, price, moisture, strong, dirt)))


def largest_offer():
    return Offer("1000000", "1000", str(10**9 - rng.randrange(10**8)), *ordinary_offer()[3:6])


def offers_of_few_kinds(count, kind_count):
    kinds = [ordinary_offer() for _ in range(kind_count)]
    return [
        kind._replace(price_per_load=f"{float(kind.price_per_load) + 10 * rng.randint(-5, 5):.2f}")
        for kind in rng.choices(kinds, k=count)
    ]


def with_terms(offers, sellers):
    def line(index, offer):
        loads = int(offer.loads)
        contracted = rng.randint(1, min(loads, 3)) if rng.random() < 0.1 else ""
        min_order = rng.randint(0, loads) if rng.random() < 0.5 else ""
        return offer._replace(contracted=str(contracted), min_order=str(min_order), seller=f"S{index % sellers}")

    return [line(index, offer) for index, offer in enumerate(offers)]


QUALITY = {"min-strong-fiber": "65", "max-contamination": "2.2", "max-moisture": "11"}


def run_capped(offers, dry_tonnes, cap, max_nodes):
    result = audit(offers, {"dry-tonnes": str(dry_tonnes), "max-seller-share": cap, **QUALITY}, max_nodes)
    assert result.exit_code == 0 and (result.gap is None or result.gap < result.bill / 100), result


def run(offers, dry_tonnes, max_nodes):
    result = audit(offers, {"dry-tonnes": str(dry_tonnes), **QUALITY}, max_nodes)
    assert result.bill <= result.old_bill

    # Where the search is cut short, it has to have come within a thousandth of its bound.
    assert result.gap is None or result.gap < result.bill / 1000
    return result


assert run([ordinary_offer() for _ in range(40)], 500, 100_000).gap is None
assert run([ordinary_offer() for _ in range(10_000)], 100_000, 1_000).gap is not None
run([largest_offer() for _ in range(1_000)], 10**9, 1_000)
run(offers_of_few_kinds(1_000, 30), 20_000, 10_000)
assert run(offers_of_few_kinds(1_000, 10), 20_000, 100_000).gap is None

run_capped(with_terms([ordinary_offer() for _ in range(60)], 20), 1_500, "10", 100_000)
run_capped(with_terms([ordinary_offer() for _ in range(10_000)], 2_000), 100_000, "1", 300)
run_capped(with_terms([largest_offer() for _ in range(1_000)], 100), 10**9, "5", 1_000)


def run_without(offers, dry_tonnes, cap, max_nodes):
    """No offer is strong enough, so there's a blend just when that limit is left out."""
    limits = {"max-dry-tonnes": str(10**9), "max-seller-share": cap, **QUALITY, "min-strong-fiber": "95"}
    result = audit(offers, {"dry-tonnes": str(dry_tonnes), **limits}, max_nodes)
    assert [row.exit_code for row in result.without.values()] == [1, 0, 1, 1, 1], result


run_without(with_terms([ordinary_offer() for _ in range(10_000)], 2_000), 100_000, "1", 100)
run_without([largest_offer()._replace(seller=f"S{index % 100}") for index in range(1_000)], 9 * 10**8, "5", 3_000)

# These two searches get far enough to try ceilings. In the second, five sellers each have to supply a fifth.
run_capped(with_terms([largest_offer() for _ in range(300)], 100), 10**9, "1.5", 2_048)
five = [
    Offer("20", *figures, seller=f"S{index}")
    for index in range(1, 6)
    for figures in [
        ("20", "2000", "10", "75", "2"),
        (f"18.{index}", "1200", "12", "40", "3"),
        (f"19.{index}", "1200", "13", "40", "3"),
    ]
]
assert audit(five, {"dry-tonnes": "1000", "max-seller-share": "20"}, 100_000).bill <= 120_000
