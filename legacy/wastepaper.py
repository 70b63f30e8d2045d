"""The mill's old wastepaper buyer.

It converts each offer to dry weight, starts with the contracted loads, buys the cheapest dry tonnes,
and then patches the blend by swapping its worst loads for premium ones. It never looks back, so it
may overpay, and its blend may miss the recipe even though another blend would meet it.

Amounts are Decimals, and shares are percentages. The default 28 digits hold every product and sum
here exactly, for any order that a mill could take in.
"""

from dataclasses import dataclass
from decimal import Decimal


@dataclass(frozen=True)
class Offer:
    loads: int
    tonnes_per_load: Decimal
    price_per_load: Decimal
    moisture: Decimal  # of the delivered weight
    strong_fiber: Decimal  # of the dry weight
    contamination: Decimal  # of the dry weight
    contracted: int = 0  # bought from the start, and never given up


@dataclass(frozen=True)
class Recipe:
    dry_tonnes: Decimal
    min_strong_fiber: Decimal = Decimal(0)
    max_contamination: Decimal = Decimal(100)
    max_moisture: Decimal = Decimal(100)


def dry_tonnes(offer):
    """Returns what one load weighs without its water."""
    return offer.tonnes_per_load * (100 - offer.moisture) / 100


def margins(offer, recipe):
    """Returns what one load has to spare on each quality limit. A negative margin is a shortfall."""
    dry = dry_tonnes(offer)
    return [
        dry * (offer.strong_fiber - recipe.min_strong_fiber),
        dry * (recipe.max_contamination - offer.contamination),
        offer.tonnes_per_load * (recipe.max_moisture - offer.moisture),
    ]


class Order:
    """The loads bought from each offer, with their running totals."""

    def __init__(self, offers, recipe):
        self.offers = offers
        self.load_dry = [dry_tonnes(offer) for offer in offers]
        self.load_margins = [margins(offer, recipe) for offer in offers]
        self.loads = [0] * len(offers)
        self.missing_dry = recipe.dry_tonnes
        self.margins = [0, 0, 0]

        # A premium load is one that meets every quality limit by itself.
        self.is_premium = [min(margin) >= 0 for margin in self.load_margins]
        self.unsold_premium_dry = sum(
            offer.loads * self.load_dry[i] for i, offer in enumerate(offers) if self.is_premium[i]
        )

        for index, offer in enumerate(offers):
            if offer.contracted:
                self.add(index, offer.contracted)

    def add(self, index, count):
        self.loads[index] += count
        self.missing_dry -= count * self.load_dry[index]
        if self.is_premium[index]:
            self.unsold_premium_dry -= count * self.load_dry[index]
        self.margins = [
            total + count * margin for total, margin in zip(self.margins, self.load_margins[index])
        ]

    def fill(self, stack):
        """Buys from the top of a stack of offers until the weight is met, popping any that sell out."""
        while stack and self.missing_dry > 0:
            index = stack[-1]
            left = self.offers[index].loads - self.loads[index]
            whole, part = divmod(self.missing_dry, self.load_dry[index])
            wanted = int(whole) + (part > 0)
            self.add(index, min(wanted, left))
            if wanted >= left:
                stack.pop()

    def replaceable(self, index):
        """Returns how many of an offer's loads can be given up, with the weight still made up."""
        spare_dry = max(0, self.unsold_premium_dry - self.missing_dry)
        uncontracted = self.loads[index] - self.offers[index].contracted
        return min(uncontracted, int(spare_dry // self.load_dry[index]))

    def patch(self, limit, premium):
        """Swaps the worst loads for premium ones, until one limit is met or the premium runs out."""
        off_spec = [i for i, margin in enumerate(self.load_margins) if margin[limit] < 0]
        off_spec.sort(key=lambda i: self.load_margins[i][limit] / self.load_dry[i])
        for index in off_spec:
            while self.margins[limit] < 0 and (most := self.replaceable(index)) > 0:
                # One load at a time, unless there are so many that it would take all day.
                self.add(index, -min(most, max(1, self.loads[index] // 100)))
                self.fill(premium)


def buy(offers, recipe):
    """Returns how many loads to buy from each offer."""
    order = Order(offers, recipe)
    by_price = sorted(range(len(offers)), key=lambda i: offers[i].price_per_load / order.load_dry[i])
    order.fill(by_price[::-1])

    premium = [i for i in reversed(by_price) if order.is_premium[i]]
    for limit in range(len(order.margins)):
        order.patch(limit, premium)
    return order.loads
