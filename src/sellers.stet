// Which offers come from the same seller, and how much each seller supplies.
import ./problem { exact_total }

// The sellers are numbered from 0.
pub data Sellers { of_offer: List<Int>, count: Size }
  where of_offer.all(seller => 0 <= seller < count)

// Takes each offer's seller's name.
pub fn Sellers.named(names: [Text]) -> Sellers {
  claim result.of_offer.size == names.size
  claim every seller in 0..result.count { result.of_offer.has(seller) }
  claim every a in 0..names.size {
    every b in 0..names.size {
      (result.of_offer[a] == result.of_offer[b]) == (names[a] == names[b])
    }
  }

  var numbers = Map<Text, Int>(), of_offer = List<Int>()
  for done, name in names {
    invariant of_offer.size == done
    invariant every at in 0..done { numbers.get(names[at]) == of_offer[at] }
    invariant every a in 0..done {
      every b in 0..done { (of_offer[a] == of_offer[b]) == (names[a] == names[b]) }
    }

    invariant every seller in of_offer { 0 <= seller < numbers.size }
    invariant every known, _ in numbers { names[..done].has(known) }

    if not numbers.has(name) { numbers[name] = numbers.size }
    of_offer.push(numbers[name])
  }

  Sellers { of_offer, count: numbers.size }
}

// What each load counts for, if only one seller's loads count.
pub spec fn only_from(sellers: Sellers, seller: Int, per_load: [Int]) -> [Int] {
  range_list(0, per_load.size).map(at => {
    if sellers.of_offer.get(at) == seller { per_load[at] } else { 0 }
  })
}

// Returns each seller's total.
pub fn Sellers.totals(self, per_load: [Int], loads: [Int]) -> List<i128> {
  require per_load.size == @of_offer.size, loads.size == @of_offer.size
  claim result.size == @count
  claim every seller in 0..@count {
    result[seller] == exact_total(only_from(self, seller, per_load), loads)
  }

  var totals = List.filled(@count, i128(0))
  for at, taken in loads { totals[@of_offer[at]] += i128(per_load[at]) * taken }

  totals
}
