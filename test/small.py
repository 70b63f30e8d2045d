#!/usr/bin/env python3
"""Runs the built program on small markets, and compares its reports with trying every purchase.

For a longer run, pass a number of markets and a seed.
"""

import itertools
import random
import sys
from collections import Counter
from fractions import Fraction

sys.dont_write_bytecode = True
from audit import Blend, Offer, audit, left_out, shown, terms

markets, seed = map(int, sys.argv[1:] or [120, 1])
rng, spelling = random.Random(seed), random.Random(seed)

# Three sellers, each with the ways that its name may be typed.
SELLERS = [
    ["M\xfcller", "Mu\u0308ller", "M\xfcller\xa0"],
    ["m\xfcller", "\u3000mu\u0308ller"],
    ["Birch Street", "Birch  Street", "Birch\u202fStreet", "Birch\t\nStreet"],
]


def figure(low, high, places, extremes):
    if rng.random() < 0.15:
        return rng.choice(extremes)
    return f"{rng.uniform(low, high):.{rng.choice([0, places])}f}"


def any_offer():
    strong = figure(25, 92, 2, ["0", "100"])
    dirt = figure(0, 5, 2, ["0", "0.01", "100"])
    return Offer(
        loads=str(rng.randrange(4)),
        tonnes_per_load=figure(15, 24, 3, ["0.001", "1000"]),
        price_per_load=figure(900, 3500, 2, ["0", "0.01", "1000000000"]),
        moisture=figure(6, 16, 2, ["0", "99.99"]),
        strong_fiber=strong,
        contamination=dirt if Fraction(strong) + Fraction(dirt) <= 100 else "0",
    )


def with_terms(offer):
    loads = int(offer.loads)
    contracted = rng.choice([0, 0, rng.randint(0, loads)])
    min_order = rng.choice([0, rng.randint(0, loads + (not contracted))])
    seller = spelling.choice(rng.choice(SELLERS))
    return offer._replace(contracted=str(contracted or ""), min_order=str(min_order), seller=seller)


def choices(offer):
    return range(terms(offer)[0], int(offer.loads) + 1)


def any_recipe(offers, may_cap):
    """Sets the limits around some purchase's figures, so that they're often only just met or missed."""
    figures = Blend(offers, [rng.choice(choices(offer)) for offer in offers]).figures

    def near(subject, slack, places, least, most):
        limit = figures.get(subject, 0) + rng.choice([0, slack, slack * rng.random()])
        return shown(min(max(Fraction(limit), Fraction(least)), most), places).replace(",", "")

    least_dry = near("dry weight", -20, 3, "0.001", 10**9)
    optional = {
        "max-dry-tonnes": near("dry weight", 20, 3, least_dry, 10**9),
        "min-strong-fiber": near("strong fiber", -10, 2, 0, 100),
        "max-contamination": near("contamination", 1, 2, 0, 100),
        "max-moisture": near("moisture", 3, 2, 0, 100),
    }
    if may_cap:
        optional["max-seller-share"] = near("seller share", 15, 2, 0, 100)
    return {"dry-tonnes": least_dry, **{name: limit for name, limit in optional.items() if rng.random() < 0.6}}


def least_bill(offers, recipe):
    purchases = itertools.product(*map(choices, offers))
    blends = (Blend(offers, loads) for loads in purchases)
    return min((blend.bill for blend in blends if not blend.misses(recipe)), default=None)


def check(result, offers, recipe, max_nodes):
    """Returns whether the search was settled."""
    least = least_bill(offers, recipe)
    is_settled = result.exit_code != 3 and result.gap is None
    assert is_settled or max_nodes < 100_000
    if is_settled:
        assert result.bill == least
    elif result.bill is not None:
        assert result.gap > 0 and result.bill - result.gap <= least
    return is_settled


verdicts, rows = Counter(), Counter()
for has_terms in [False] * markets + [True] * markets:
    offers = [any_offer() for _ in range(rng.randrange(6))]
    if has_terms:
        offers = list(map(with_terms, offers))
    recipe = any_recipe(offers, may_cap=has_terms)
    max_nodes = rng.choice([0, 1, 2, 100_000, 100_000])
    try:
        result = audit(offers, recipe, max_nodes)
        is_settled = check(result, offers, recipe, max_nodes)
        for option, row in result.without.items():
            rows[row.exit_code, check(row, offers, left_out(recipe, option), max_nodes)] += 1
    except Exception:
        print(offers, recipe, max_nodes, file=sys.stderr)
        raise
    verdicts[has_terms, result.exit_code, is_settled] += 1

assert len(verdicts) == 8 and min(verdicts.values()) >= 5, verdicts
assert len(rows) == 4, rows
