// A slow model of the recipe, for the tests to compare with. It calls none of the program's code.
import ./offer { Offer }
import ./recipe { Recipe }

// Returns the bill in cents, or none if the loads miss the recipe.
pub fn model_bill(offers: [Offer], recipe: Recipe, loads: [Int]) -> i128? {
  var bill: i128 = 0, wet: i128 = 0, water: i128 = 0, strong: i128 = 0, dirt: i128 = 0
  var by_seller = Map<Text, i128>()
  for at, offer in offers {
    if not (0 <= loads[at] <= offer.loads) { return none }
    if loads[at] < (offer.contracted else 0) { return none }
    if 0 < loads[at] < (offer.min_order else 0) { return none }
    weight = i128(loads[at]) * offer.tonnes_per_load.units * 100_000_000
    its_water = weight * offer.moisture.units / 10_000
    bill += i128(loads[at]) * offer.price_per_load.units
    wet += weight
    water += its_water
    by_seller.get_or_insert(offer.seller, 0) += weight - its_water
    strong += (weight - its_water) * offer.strong_fiber.units / 10_000
    dirt += (weight - its_water) * offer.contamination.units / 10_000
  }

  dry = wet - water
  if dry < i128(recipe.min_dry.units) * 100_000_000 { return none }
  if recipe.max_dry is some(most) and dry > i128(most.units) * 100_000_000 { return none }
  if recipe.min_strong_fiber is some(least) and strong * 10_000 < dry * least.units { return none }
  if recipe.max_contamination is some(most) and dirt * 10_000 > dry * most.units { return none }
  if recipe.max_moisture is some(most) and water * 10_000 > wet * most.units { return none }
  if recipe.max_seller_share is some(most)
      and by_seller.values().any(own => own * 10_000 > dry * most.units) {
    return none
  }

  bill
}
