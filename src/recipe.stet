// What the mill needs of a blend. Every limit includes its own value.
import ./offer { Share, Tonnes }

pub type OrderWeight = Tonnes
  where 0 < it <= 1_000_000_000, "must be above 0 and at most 1,000,000,000"

pub data Recipe {
  min_dry: OrderWeight,
  max_dry: OrderWeight? = none,
  min_strong_fiber: Share? = none,
  max_contamination: Share? = none,
  max_moisture: Share? = none,
  max_seller_share: Share? = none,  // of the dry weight, from any one seller
}

pub table Limit     | is_minimum: Bool | subject: Str    | option: Str {
  min_dry           | true             | "dry weight"    | "--dry-tonnes"
  max_dry           | false            | "dry weight"    | "--max-dry-tonnes"
  min_strong_fiber  | true             | "strong fiber"  | "--min-strong-fiber"
  max_contamination | false            | "contamination" | "--max-contamination"
  max_moisture      | false            | "moisture"      | "--max-moisture"
  max_seller_share  | false            | "seller share"  | "--max-seller-share"
}

// Returns a limit's value, in kilograms or in hundredths of a percent, or none if it isn't set.
pub fn Recipe.allowed(self, limit: Limit) -> Int? {
  match limit {
    :min_dry => @min_dry.units
    :max_dry => @max_dry?.units
    :min_strong_fiber => @min_strong_fiber?.units
    :max_contamination => @max_contamination?.units
    :max_moisture => @max_moisture?.units
    :max_seller_share => @max_seller_share?.units
  }
}

// Returns none if there's nothing to leave out: the limit isn't set, or every recipe needs it.
pub fn Recipe.without(self, limit: Limit) -> Recipe? {
  if @allowed(limit) is none { return none }
  match limit {
    :min_dry => none
    :max_dry => Recipe { ..self, max_dry: none }
    :min_strong_fiber => Recipe { ..self, min_strong_fiber: none }
    :max_contamination => Recipe { ..self, max_contamination: none }
    :max_moisture => Recipe { ..self, max_moisture: none }
    :max_seller_share => Recipe { ..self, max_seller_share: none }
  }
}
