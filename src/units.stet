// The scales of the whole numbers that the exact arithmetic uses. The two are only equal because a
// dry weight is a number of kilograms times a share.
//
// rules.stet, standing.stet and wording.stet have their own figures, so a slip here fails a proof.

// A share counts hundredths of a percent, so this is 100%.
pub const whole_share = 10_000

// A dry weight counts the units of DryTonnes.
pub const dry_units_per_kilogram = 10_000
