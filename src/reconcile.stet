// Splits a tank's history into periods, one from each dip to the next.
import ./curve { Curve }
import ./period { Period }
import ./tank { Dip, Movement, Tank }

pub spec fn is_in_order(dips: [Dip]) -> Bool {
  every later in 0..dips.size {
    every earlier in 0..later { dips[earlier].time < dips[later].time }
  }
}

pub spec fn is_inside_table(curve: Curve, dips: [Dip]) -> Bool {
  every dip in dips {
    curve.entries[0].depth <= dip.depth <= curve.entries[curve.entries.size - 1].depth
  }
}

pub spec fn can_reconcile(curve: Curve, dips: [Dip]) -> Bool {
  dips.size >= 2 and is_in_order(dips) and is_inside_table(curve, dips)
}

pub spec fn between(opening: Dip, closing: Dip, movements: [Movement]) -> [Movement] {
  movements.filter(movement => opening.time < movement.time <= closing.time)
}

pub fn periods(tank: Tank, dips: [Dip], deliveries: [Movement], sales: [Movement]) -> List<Period> {
  proved require can_reconcile(tank.curve, dips)

  claim result.size == dips.size - 1
  claim every i in 0..result.size {
    result[i] == Period(
      tank,
      dips[i],
      between(dips[i], dips[i + 1], deliveries),
      between(dips[i], dips[i + 1], sales),
      dips[i + 1],
    )
  }

  delivered = by_period(dips, deliveries)
  sold = by_period(dips, sales)
  List.filled_by(dips.size - 1, i => Period(tank, dips[i], delivered[i], sold[i], dips[i + 1]))
}

// How many periods count a movement that's made at this time.
pub spec fn times_counted(dips: [Dip], time: Moment) -> Int {
  range_list(0, dips.size - 1).count(i => dips[i].time < time <= dips[i + 1].time)
}

// How many movements the periods count, all together.
pub spec fn counted(dips: [Dip], movements: [Movement]) -> Int {
  range_list(0, dips.size - 1).sum(i => between(dips[i], dips[i + 1], movements).size)
}

// Counts the movements that no period has, because they're too early or too late.
pub fn uncounted(dips: [Dip], movements: [Movement]) -> Int {
  proved require dips.size >= 2 and is_in_order(dips)

  claim never panics
  claim result == movements.count(movement => times_counted(dips, movement.time) == 0)
  claim counted(dips, movements) + result == movements.size

  prove every movement in movements {
    (times_counted(dips, movement.time) == 0)
      == not (dips[0].time < movement.time <= dips[dips.size - 1].time)
  } by {
    counted_once(dips, movement.time)
  }

  proof periods_share_out(dips, movements, dips.size - 1)
  movements.count(movement => not (dips[0].time < movement.time <= dips[dips.size - 1].time))
}

// No movement is counted twice, and none between the first dip and the last is left out.
pub proof fn counted_once(dips: [Dip], time: Moment) {
  require dips.size >= 2 and is_in_order(dips)

  claim times_counted(dips, time) == Int(dips[0].time < time <= dips[dips.size - 1].time)

  counted_once_up_to(dips, time, dips.size - 1)
}

proof fn counted_once_up_to(dips: [Dip], time: Moment, last: Int) {
  require 0 <= last < dips.size and is_in_order(dips)

  claim range_list(0, last).count(i => dips[i].time < time <= dips[i + 1].time)
    == Int(dips[0].time < time <= dips[last].time)

  if last > 0 { counted_once_up_to(dips, time, last - 1) }
}

proof fn periods_share_out(dips: [Dip], movements: [Movement], last: Int) {
  require 0 <= last < dips.size and is_in_order(dips)

  claim range_list(0, last).sum(i => between(dips[i], dips[i + 1], movements).size)
    == between(dips[0], dips[last], movements).size

  if last > 0 { periods_share_out(dips, movements, last - 1) }
}

fn by_period(dips: [Dip], movements: [Movement]) -> List<List<Movement>> {
  proved require dips.size >= 2 and is_in_order(dips)

  claim result.size == dips.size - 1
  claim every i in 0..result.size { result[i] == between(dips[i], dips[i + 1], movements) }

  var groups = List.filled(dips.size - 1, List<Movement>())
  for at, movement in movements {
    invariant every i in 0..groups.size {
      groups[i] == between(dips[i], dips[i + 1], movements[..at])
    }

    if period_index(dips, movement.time) is some(index) { groups[index].push(movement) }
  }

  groups
}

// Returns the one period that has this time. A period has its closing dip's time, and not its
// opening dip's.
fn period_index(dips: [Dip], time: Moment) -> Int? {
  proved require dips.size >= 2 and is_in_order(dips)

  claim (result is not none) == (dips[0].time < time <= dips[dips.size - 1].time)
  claim if result is some(index) { 0 <= index < dips.size - 1 }
  claim every i in 0..dips.size - 1 {
    (result == some(i)) == (dips[i].time < time <= dips[i + 1].time)
  }

  earlier_dips = dips.partition_point(dip => dip.time < time)
  if 0 < earlier_dips < dips.size { earlier_dips - 1 } else { none }
}
