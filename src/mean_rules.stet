// The rules for repeated dips, as README.md gives them. Nothing here runs.
part of readings

spec fn depths_disagree(tank: Tank, one: Dip, other: Dip) -> Bool {
  one.time == other.time
    and (one.depth.units - other.depth.units).abs() > 2 * tank.tolerances.dipstick.units
}

spec fn temperatures_disagree(tank: Tank, one: Dip, other: Dip) -> Bool {
  one.time == other.time
    and (one.temperature.units - other.temperature.units).abs()
      > 2 * tank.tolerances.thermometer.units
}

// Each reading is inside the table, and is neither earlier than one above it nor at odds with it.
pub spec fn are_sound(tank: Tank, readings: [Dip]) -> Bool {
  is_inside_table(tank.curve, readings) and every later in 0..readings.size {
    every earlier in 0..later {
      readings[earlier].time <= readings[later].time
        and not depths_disagree(tank, readings[earlier], readings[later])
        and not temperatures_disagree(tank, readings[earlier], readings[later])
    }
  }
}

pub spec fn has_two_times(readings: [Dip]) -> Bool {
  any reading in readings { reading.time != readings[0].time }
}

// The reading that's named has that fault, and none above it has any.
pub spec fn is_first_problem(problem: DipProblem, tank: Tank, readings: [Dip]) -> Bool {
  match problem {
    :too_few => not has_two_times(readings)
    :outside_table(at) =>
      is_sound_above(at, tank, readings) and not is_inside_table(tank.curve, [readings[at]])
    :earlier(at) =>
      is_sound_above(at, tank, readings) and at > 0 and readings[at].time < readings[at - 1].time
    :depth_disagrees(at) => is_sound_above(at, tank, readings)
      and any above in readings[..at] { depths_disagree(tank, above, readings[at]) }
    :temperature_disagrees(at) => is_sound_above(at, tank, readings)
      and any above in readings[..at] { temperatures_disagree(tank, above, readings[at]) }
  }
}

spec fn is_sound_above(index: Int, tank: Tank, readings: [Dip]) -> Bool {
  0 <= index < readings.size and are_sound(tank, readings[..index])
}

spec fn at_time(readings: [Dip], time: Moment) -> [Dip] {
  readings.filter(reading => reading.time == time)
}

// It's at most half a unit above the exact mean, and less than half a unit below.
spec fn is_rounded_mean(rounded: Int, total: Int, count: Int) -> Bool {
  -count < 2 * (rounded * count - total) <= count
}

spec fn is_mean_of(dip: Dip, repeats: [Dip]) -> Bool {
  repeats.size > 0
    and is_rounded_mean(dip.depth.units, repeats.sum(one => one.depth.units), repeats.size)
    and is_rounded_mean(
      dip.temperature.units,
      repeats.sum(one => one.temperature.units),
      repeats.size,
    )
}

// Each time has one dip, which is the mean of all the readings at that time.
pub spec fn are_means(dips: [Dip], readings: [Dip]) -> Bool {
  is_in_order(dips)
    and (every dip in dips { is_mean_of(dip, at_time(readings, dip.time)) })
    and every reading in readings {
      any dip in dips { dip.time == reading.time }
    }
}

proof fn mean_depth_is_between(dip: Dip, repeats: [Dip], low: Int, high: Int) {
  require is_mean_of(dip, repeats), every one in repeats { low <= one.depth.units <= high }

  claim low <= dip.depth.units <= high

  sum_bounds(repeats, one => one.depth.units, low, high)
}

proof fn chunks_are_by_time(readings: [Dip]) {
  require every later in 0..readings.size {
    every earlier in 0..later { readings[earlier].time <= readings[later].time }
  }

  spec groups = readings.chunks_by(reading => reading.time)
  claim every group in groups { group == at_time(readings, group[0].time) }
  claim every later in 0..groups.size {
    every earlier in 0..later { groups[earlier][0].time < groups[later][0].time }
  }

  claim every reading in readings {
    any group in groups { group[0].time == reading.time }
  }

  if readings.size > 0 {
    first = readings[..groups[0].size]
    rest = readings[groups[0].size..]
    later_groups = rest.chunks_by(reading => reading.time)
    time = readings[0].time
    prove groups == [first] + later_groups

    // The readings are in order, so the first chunk's time never comes again.
    prove every reading in rest { reading.time > time }
    chunks_are_by_time(rest)
    prove at_time(readings, time) == first by {
      filter_all(first, reading => reading.time == time)
      filter_none(rest, reading => reading.time == time)
    }

    prove every group in later_groups { group == at_time(readings, group[0].time) } by {
      filter_none(first, reading => reading.time == group[0].time)
    }
  }
}
