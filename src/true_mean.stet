// What taking the mean can and can't do to a report. Nothing here runs.
part of readings

// A report is made from the means alone, so the order of the rows at each time can't change it, nor
// whether there is one.
pub proof fn order_at_a_time_is_ignored(tank: Tank, readings: [Dip], shuffled: [Dip]) {
  require is_permutation(readings, shuffled)
  require every i in 0..readings.size { shuffled[i].time == readings[i].time }

  claim if mean_dips(tank, readings) returns dips {
    mean_dips(tank, shuffled) returns others and others == dips
  }

  if mean_dips(tank, readings) returns dips {
    prove are_sound(tank, shuffled) and has_two_times(shuffled)
    prove are_means(dips, shuffled) by {
      prove every dip in dips { is_mean_of(dip, at_time(shuffled, dip.time)) } by {
        permutation_filter(readings, shuffled, reading => reading.time == dip.time)
      }
    }

    if mean_dips(tank, shuffled) returns others { means_are_unique(dips, others, shuffled) }
  }
}

// This covers every file that has no repeats, and so also one whose means were written by hand.
pub proof fn single_dips_are_unchanged(tank: Tank, readings: [Dip]) {
  require can_reconcile(tank.curve, readings)

  claim mean_dips(tank, readings) returns dips and dips == readings

  prove readings[1].time != readings[0].time
  prove every i in 0..readings.size {
    is_mean_of(readings[i], at_time(readings, readings[i].time))
  } by {
    time = readings[i].time
    prove readings == readings[..i] + [readings[i]] + readings[i + 1..]
    filter_none(readings[..i], reading => reading.time == time)
  }

  if mean_dips(tank, readings) returns dips { means_are_unique(dips, readings, readings) }
}

// If every reading at a time is within its tolerances of the truth, then so is their mean, despite
// its rounding. So all that's proved of a single dip's verdicts holds for a mean.
pub proof fn mean_allows_the_truth(tank: Tank, readings: [Dip], index: Int, truth: TrueDip) {
  claim if mean_dips(tank, readings) returns dips and 0 <= index < dips.size {
    if every reading in at_time(readings, dips[index].time) { tank.could_dip(reading, truth) } {
      tank.could_dip(dips[index], truth)
    }
  }

  if mean_dips(tank, readings) returns dips and 0 <= index < dips.size {
    repeats = at_time(readings, dips[index].time)
    if every reading in repeats { tank.could_dip(reading, truth) } {
      dipstick = tank.tolerances.dipstick.units
      thermometer = tank.tolerances.thermometer.units
      prove tank.could_dip(repeats[0], truth)
      mean_depth_is_between(
        dips[index],
        repeats,
        truth.depth.units - dipstick,
        truth.depth.units + dipstick,
      )
      sum_bounds(
        repeats,
        one => one.temperature.units,
        truth.temperature.units - thermometer,
        truth.temperature.units + thermometer,
      )
    }
  }
}

// Readings that are within their tolerances of one truth are never taken for a typing mistake.
pub proof fn true_readings_agree(tank: Tank, one: Dip, other: Dip, truth: TrueDip) {
  require tank.could_dip(one, truth) and tank.could_dip(other, truth)

  claim not depths_disagree(tank, one, other) and not temperatures_disagree(tank, one, other)
}

proof fn means_are_unique(dips: [Dip], others: [Dip], readings: [Dip]) {
  require are_means(dips, readings) and are_means(others, readings)

  claim dips == others

  // Each list has all of the other's dips, and both are in order.
  prove every dip in dips { others.has(dip) } by { has_the_mean(others, readings, dip) }
  prove every dip in others { dips.has(dip) } by {
    has_the_mean(dips, readings, dip)  // The same lemma gives the other direction.
  }
}

proof fn has_the_mean(dips: [Dip], readings: [Dip], dip: Dip) {
  require are_means(dips, readings) and is_mean_of(dip, at_time(readings, dip.time))

  claim dips.has(dip)

  prove every other in dips {
    if other.time == dip.time { other == dip }
  }
}
