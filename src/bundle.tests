import ./problem { Row }
import ./sellers { Sellers }
import ./small_problems { every_purchase, plain_problem, small_problem, with_cap, with_terms }

test "with room for them all, a menu has just the purchases that are on offer and keep the terms" {
  for seed in 0..300 {
    given = with_cap(with_terms(small_problem(u32(seed)), u32(seed)), u32(seed))
    cap = given.cap else panic("it has a cap")
    for menu in menus(given, cap, given.offered.map(most => F64(most) / 3.0), count: 1_000) {
      wanted = every_purchase(menu.offers.map(offer => given.offered[offer])).filter(loads => {
        every line in 0..loads.size { given.terms[menu.offers[line]].allow(loads[line]) }
      })

      expect menu.bundles.map(bundle => bundle.loads).sorted() == wanted
      expect menu.bundles.map(bundle => bundle.weight()).is_sorted()
    }
  }
}

test "a short menu has nothing, the fractional blend's loads, and each line alone on the cap" {
  rows: List<Row> = [Row { per_load: [2, 5, 2], least: 2_000 }]
  given = plain_problem(prices: [1, 9, 1], offered: [9_000, 9_000, 9_000], rows: rows)
  sellers = Sellers { of_offer: [0, 0, 1], count: 2 }
  cap = Cap { share: 5_000, per_load: [2, 5, 2], sellers }
  listed = menus(given, cap, [250.2, 99.9, 500.0], count: 8)[0].bundles.map(bundle => bundle.loads)
  wanted: List<List<Int>> = [[0, 0], [250, 100], [500, 0], [0, 200]]
  expect listed.size <= 16 and wanted.all(loads => listed.has(loads))
}
