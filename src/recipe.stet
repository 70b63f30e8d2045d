// What the mill needs of a blend. Every limit includes its own value.
import ./offer { Share, Tonnes }

pub type OrderWeight = Tonnes
  where 0 < it <= 1_000_000_000, "must be above 0 and at most 1,000,000,000"

pub data Recipe {
  min_dry: OrderWeight,
  max_dry: OrderWeight? = none,
  min_strong_fiber: Share? = none,
  max_contamination: Share? = none,
  max_moisture: Share? = none,
}
