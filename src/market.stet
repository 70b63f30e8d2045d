// The offers with their dry weights. The old Python module converts them. Nothing can be proved
// about that code, so its answers are checked here.
import ./offer { Offer }
import ./old_buyer { DryTonnes, OldBuyer }
import ./recipe { Recipe }
import ./rules
import ./sellers { Sellers, only_from }
import ./units { whole_share }

// An offer, and the dry weight of one of its loads.
pub type Lot { pub readonly offer: Offer, pub readonly dry: DryTonnes }
  claim @dry.units == rules.dry_weight(@offer)

pub type PythonError =
  | raised(Text)
  | no_answer
  | wrong_dry_weight
  | loads_not_on_offer
  | broken_contract

pub fn convert(offers: [Offer]) -> List<Lot> {
  claim if succeeds { result.map(lot => lot.offer) == offers }

  weights = match OldBuyer.dry_weights(offers) {
    :ok(weights) => weights
    :failed(error) => fail PythonError.raised(error.message)
    else => fail PythonError.no_answer
  }

  if weights.size != offers.size { fail PythonError.wrong_dry_weight }
  var lots = List<Lot>()
  for at, offer in offers {
    if weights[at].units != offer.tonnes_per_load.units * (whole_share - offer.moisture.units) {
      fail PythonError.wrong_dry_weight
    }

    lots.push(Lot { offer, dry: weights[at] })
  }

  lots
}

pub fn sellers_of(lots: [Lot]) -> Sellers {
  claim result.of_offer.size == lots.size
  claim every seller in 0..result.count { result.of_offer.has(seller) }
  claim every at in 0..lots.size {
    only_from(result, result.of_offer[at], rules.dry_weights(lots))
      == rules.dry_weights_from(lots[at].offer.seller, lots)
  }

  Sellers.named(lots.map(lot => lot.offer.seller))
}

// Returns how many loads the old buyer takes from each offer. They may miss the recipe.
pub fn old_purchase(offers: [Offer], recipe: Recipe) -> List<Int> {
  claim before OldBuyer.buy(shown, wanted) { shown == offers and wanted == recipe }
  claim if succeeds { last OldBuyer.buy returned :ok(loads) and loads == result }
  claim if succeeds {
    result.size == offers.size and every at in 0..result.size {
      (offers[at].contracted else 0) <= result[at] <= offers[at].loads
    }
  }

  loads = match OldBuyer.buy(offers, recipe) {
    :ok(loads) => loads
    :failed(error) => fail PythonError.raised(error.message)
    else => fail PythonError.no_answer
  }

  is_on_offer = loads.size == offers.size
    and every at in 0..loads.size { 0 <= loads[at] <= offers[at].loads }
  if not is_on_offer { fail PythonError.loads_not_on_offer }
  if any at in 0..loads.size { loads[at] < (offers[at].contracted else 0) } {
    fail PythonError.broken_contract
  }

  loads
}

pub fn explain(error: PythonError) -> Text {
  match error {
    :raised(message) => "failed: {message}"
    :no_answer => "didn't answer"
    :wrong_dry_weight => "gave a wrong dry weight"
    :loads_not_on_offer => "bought loads that aren't on offer"
    :broken_contract => "left out contracted loads"
  }
}
