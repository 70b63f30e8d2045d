const listed: List<Text> = ["Birch", "Ames", "ames", "Birch"]

test "lines have the same seller only if the names are exactly the same" {
  expect Sellers.named(listed) == Sellers { of_offer: [0, 1, 2, 0], count: 3 }
}

test "a seller's lines are added up" {
  expect Sellers.named(listed).totals([10, 20, 30, 40], [1, 2, 0, 3]) == [130, 40, 0]
}
