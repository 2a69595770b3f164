// Checks the dips as they were written down, before any period is made from them.
import ./curve { Curve }
import ./reconcile { can_reconcile }
import ./tank { Dip }

// An index names the dip that's refused.
pub type DipProblem = too_few | outside_table(index: Int) | not_later(index: Int)

// Dips that are out of order aren't sorted, since a mistyped date would then look like a leak.
pub fn check_dips(curve: Curve, dips: [Dip]) {
  claim succeeds == can_reconcile(curve, dips)

  for index, dip in dips {
    if not curve.covers(dip.depth) { fail DipProblem.outside_table(index) }
    if index > 0 and dip.time <= dips[index - 1].time { fail DipProblem.not_later(index) }
  }

  if dips.size < 2 { fail DipProblem.too_few }
}
