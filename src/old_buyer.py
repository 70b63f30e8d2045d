"""The Python side of old_buyer.stet, which passes its calls on to the old module."""

import wastepaper


def old_offer(offer):
    """Leaves out the minimum order, which the old module knows nothing about."""
    return wastepaper.Offer(
        loads=offer.loads,
        tonnes_per_load=offer.tonnes_per_load,
        price_per_load=offer.price_per_load,
        moisture=offer.moisture,
        strong_fiber=offer.strong_fiber,
        contamination=offer.contamination,
        contracted=offer.contracted or 0,
    )


def old_recipe(recipe):
    """Leaves out the greatest dry weight and the cap, which the old module knows nothing about."""
    limits = {
        "min_strong_fiber": recipe.min_strong_fiber,
        "max_contamination": recipe.max_contamination,
        "max_moisture": recipe.max_moisture,
    }
    given = {name: limit for name, limit in limits.items() if limit is not None}
    return wastepaper.Recipe(recipe.min_dry, **given)


def dry_weights(offers):
    return [wastepaper.dry_tonnes(old_offer(offer)) for offer in offers]


def buy(offers, recipe):
    return wastepaper.buy([old_offer(offer) for offer in offers], old_recipe(recipe))
