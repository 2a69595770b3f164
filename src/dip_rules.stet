// The curve's two rules still hold of a dip once it's corrected, and once it's rounded. Nothing
// here runs.
part of period

import ./curve

pub proof fn deeper_dip_is_never_less_fuel(tank: Tank, shallow: Dip, deep: Dip) {
  require tank.curve.covers(shallow.depth) and tank.curve.covers(deep.depth)
  require shallow.depth <= deep.depth and shallow.temperature == deep.temperature

  claim tank.stock(shallow).amount <= tank.stock(deep).amount

  curve.deeper_is_never_less(tank.curve, shallow.depth, deep.depth)
}

// Rounding for the report can't make a deeper dip show less fuel either.
pub proof fn deeper_dip_never_shows_less(tank: Tank, shallow: Dip, deep: Dip) {
  require tank.curve.covers(shallow.depth) and tank.curve.covers(deep.depth)
  require shallow.depth <= deep.depth and shallow.temperature == deep.temperature

  claim rounded(tank.stock(shallow)).liters <= rounded(tank.stock(deep)).liters

  deeper_dip_is_never_less_fuel(tank, shallow, deep)
}

pub proof fn dip_at_an_entry_gives_its_volume(tank: Tank, dip: Dip, index: Int) {
  require 0 <= index < tank.curve.entries.size and dip.depth == tank.curve.entries[index].depth
  require dip.temperature == tank.correction.reference

  claim tank.stock(dip).amount == tank.curve.entries[index].volume.units * picoliters_per_milliliter
}

// This ties the printed liters to the table's own, without the constants that the code shares with
// the other claims. A volume's units are milliliters, so 50 is half of the last printed digit.
pub proof fn dip_at_an_entry_shows_its_volume(tank: Tank, dip: Dip, index: Int) {
  require 0 <= index < tank.curve.entries.size and dip.depth == tank.curve.entries[index].depth
  require dip.temperature == tank.correction.reference

  spec shown = rounded(tank.stock(dip)).liters
  claim -50 < shown.units * 100 - tank.curve.entries[index].volume.units <= 50

  dip_at_an_entry_gives_its_volume(tank, dip, index)
}
