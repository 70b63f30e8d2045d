// What the mill needs of a blend. Every limit includes its own value.
import ./offer { Share, Tonnes }

pub type OrderWeight = Tonnes
  where 0 < it <= 1_000_000_000, "must be above 0 and at most 1,000,000,000"

pub data Recipe {
  min_dry: OrderWeight,
  max_dry: OrderWeight? = none,
  min_strong_fiber: Share? = none,
  max_contamination: Share? = none,
  max_moisture: Share? = none,
  max_seller_share: Share? = none,  // of the dry weight, from any one seller
}

pub table Limit     | is_minimum: Bool | subject: Str {
  min_dry           | true             | "dry weight"
  max_dry           | false            | "dry weight"
  min_strong_fiber  | true             | "strong fiber"
  max_contamination | false            | "contamination"
  max_moisture      | false            | "moisture"
  max_seller_share  | false            | "seller share"
}

// Returns a limit's value, in kilograms or in hundredths of a percent, or none if it isn't set.
pub fn Recipe.allowed(self, limit: Limit) -> Int? {
  match limit {
    :min_dry => @min_dry.units
    :max_dry => @max_dry?.units
    :min_strong_fiber => @min_strong_fiber?.units
    :max_contamination => @max_contamination?.units
    :max_moisture => @max_moisture?.units
    :max_seller_share => @max_seller_share?.units
  }
}
