#!/usr/bin/env python3
"""Tests the old Python buyer by itself."""

import random
import sys
import unittest
from dataclasses import replace
from decimal import Decimal
from pathlib import Path

sys.dont_write_bytecode = True
sys.path.insert(0, str(Path(__file__).resolve().parent.parent / "legacy"))
from wastepaper import Offer, Recipe, buy, dry_tonnes


def offer(loads, price, tonnes=20, moisture=0, strong=50, contamination=0, contracted=0):
    return Offer(loads, *map(Decimal, [tonnes, price, moisture, strong, contamination]), contracted)


def any_market(seed):
    rng = random.Random(seed)

    def any_offer():
        loads = rng.choice([0, 1, 2, 5, 1000])
        quality = rng.randrange(20), rng.randrange(30, 90), rng.randrange(5)
        return offer(loads, rng.randrange(900, 3000), rng.choice([5, 18, 20, 24]), *quality)

    recipe = Recipe(Decimal(rng.choice([10, 80, 200, 15_000])), rng.randrange(70), rng.randrange(1, 5), 14)
    return [any_offer() for _ in range(rng.randrange(7))], recipe


class OldBuyer(unittest.TestCase):
    def test_dry_weight_is_exact(self):
        load = offer(1, 1, tonnes="21.337", moisture="11.11")
        self.assertEqual(dry_tonnes(load), Decimal("18.9664593"))

    def test_cheapest_means_per_dry_tonne(self):
        offers = [offer(9, 1000, moisture=50), offer(2, 1500)]
        self.assertEqual(buy(offers, Recipe(Decimal(45))), [1, 2])

    def test_an_exact_weight_needs_no_extra_load(self):
        self.assertEqual(buy([offer(9, 1000)], Recipe(Decimal(60))), [3])

    def test_each_limit_is_patched_with_premium_loads(self):
        offers = [offer(9, 1000, strong=40), offer(9, 2000, strong=80)]
        self.assertEqual(buy(offers, Recipe(Decimal(80), min_strong_fiber=60)), [2, 2])
        offers = [offer(9, 1000, contamination=4), offer(9, 2000)]
        self.assertEqual(buy(offers, Recipe(Decimal(80), max_contamination=1)), [1, 3])
        offers = [offer(9, 1000, moisture=20), offer(9, 2000)]
        self.assertEqual(buy(offers, Recipe(Decimal(80), max_moisture=12)), [3, 2])

    def test_the_worst_load_goes_first(self):
        offers = [offer(1, 900, strong=50), offer(1, 1000, strong=10), offer(9, 2000, strong=80)]
        self.assertEqual(buy(offers, Recipe(Decimal(40), min_strong_fiber=60)), [1, 0, 1])

    def test_a_huge_order_is_patched_in_batches(self):
        offers = [offer(10**6, 1000, strong=40), offer(10**6, 2000, strong=80)]
        cheap, premium = buy(offers, Recipe(Decimal(20 * 10**6), min_strong_fiber=60))
        self.assertEqual(cheap + premium, 10**6)
        self.assertTrue(495_000 <= cheap <= 500_000)

    def test_it_stops_when_the_loads_run_out(self):
        self.assertEqual(buy([], Recipe(Decimal(80))), [])
        self.assertEqual(buy([offer(2, 1000), offer(0, 1)], Recipe(Decimal(80))), [2, 0])
        offers = [offer(9, 1000, strong=40), offer(1, 2000, strong=80)]
        self.assertEqual(buy(offers, Recipe(Decimal(80), min_strong_fiber=60)), [3, 1])

    def test_a_load_is_kept_if_nothing_can_replace_it(self):
        recipe = Recipe(Decimal(80), min_strong_fiber=60)
        weak = offer(9, 1000, strong=40)
        self.assertEqual(buy([weak, offer(0, 2000, strong=80)], recipe), [4, 0])
        self.assertEqual(buy([weak, offer(1, 900, strong=80)], recipe), [3, 1])
        self.assertEqual(buy([weak, offer(1, 2000, tonnes=5, strong=80)], recipe), [4, 0])

    def test_it_buys_the_whole_weight_or_else_all_that_there_is(self):
        for seed in range(3000):
            offers, recipe = any_market(seed)
            loads = buy(offers, recipe)
            bought = sum(count * dry_tonnes(one) for one, count in zip(offers, loads))
            self.assertTrue(bought >= recipe.dry_tonnes or loads == [one.loads for one in offers], seed)

    def test_contracted_loads_count_toward_the_weight_even_if_they_are_dear_or_too_many(self):
        offers = [offer(9, 1000), offer(9, 2000, contracted=3)]
        self.assertEqual(buy(offers, Recipe(Decimal(80))), [1, 3])
        self.assertEqual(buy(offers, Recipe(Decimal(20))), [0, 3])

    def test_only_loads_beyond_the_contract_are_given_up(self):
        recipe = Recipe(Decimal(80), min_strong_fiber=70)
        premium = offer(9, 2000, strong=80)
        self.assertEqual(buy([offer(9, 1000, strong=40), premium], recipe), [1, 3])
        self.assertEqual(buy([offer(9, 1000, strong=40, contracted=2), premium], recipe), [2, 2])

    def test_a_contracted_premium_load_is_not_there_to_replace_another(self):
        offers = [offer(9, 1000, strong=40), offer(1, 2000, strong=80, contracted=1)]
        self.assertEqual(buy(offers, Recipe(Decimal(80), min_strong_fiber=60)), [3, 1])

    def test_it_keeps_every_contract_and_still_buys_the_whole_weight(self):
        for seed in range(3000):
            offers, recipe = any_market(seed)
            rng = random.Random(seed)
            offers = [replace(one, contracted=rng.choice([0, rng.randint(0, one.loads)])) for one in offers]
            loads = buy(offers, recipe)
            self.assertTrue(all(one.contracted <= count <= one.loads for one, count in zip(offers, loads)), seed)
            bought = sum(count * dry_tonnes(one) for one, count in zip(offers, loads))
            self.assertTrue(bought >= recipe.dry_tonnes or loads == [one.loads for one in offers], seed)

    def test_an_offer_of_no_loads_changes_nothing(self):
        for seed in range(3000):
            offers, recipe = any_market(seed)
            loads = [count for one, count in zip(offers, buy(offers, recipe)) if one.loads]
            self.assertEqual(loads, buy([one for one in offers if one.loads], recipe), seed)


unittest.main()
