// Our terms for one offer, as the search sees them.
import ./problem { Range }

// We take at least `least` loads, and either none or at least `min_order`.
pub data Terms { least: Size = 0, min_order: Size = 0 }

pub spec fn keeps(terms: Terms, loads: Int) -> Bool {
  loads >= terms.least and (loads == 0 or loads >= terms.min_order)
}

pub fn Terms.allow(self, loads: Int) -> Bool {
  claim result == keeps(self, loads)

  loads >= @least and (loads == 0 or loads >= @min_order)
}

// Whether the minimum order rules out some number of loads above the least.
pub fn Terms.have_gap(self) -> Bool { @min_order > max(@least, 1) }

// Moves a range's ends in to numbers that the terms allow. A gap between them is left for a split.
pub fn Terms.narrow(self, range: Range) -> Range {
  claim range.low <= result.low and result.high <= range.high
  claim every loads: Int {
    if keeps(self, loads) and range.low <= loads <= range.high {
      result.low <= loads <= result.high
    }
  }

  low = max(range.low, @least)
  Range {
    low: if low > 0 { max(low, @min_order) } else { low },
    high: if range.high < @min_order { min(range.high, 0) } else { range.high },
  }
}

// How far a fractional number of loads is inside the gap below the minimum order, or else 0.
pub fn Terms.depth_in_gap(self, taken: F64) -> F64 {
  if 0 < taken < F64(@min_order) { min(taken, F64(@min_order) - taken) } else { 0.0 }
}
