// A slow model in floating point, written from README.md's formulas and Steffen's paper. It shares
// no code with the program, and it also checks that the uncertainty is no larger than documented.
import random
import ./correction { Correction }
import ./curve { Entry }
import ./depots { Scale }
import ./fixtures { curve_through }
import ./reconcile
import ./tank { Dip, Movement, Tank, Tolerances }
import ./units { Degrees, Liters, Millimeters }

type Count = Int where 0 <= it <= 30
type Step = Int where 1 <= it <= 900
type Amount = Int where 0 <= it <= 20_000
type Warmth = Int where -30 <= it <= 50
type PerMille = Int where 0 <= it <= 1000

data Band { height: Step, liters: Amount }
data DipCase { hours_later: Count, fill: PerMille, temperature: Warmth }
data MovementCase { hour: Count, liters: Amount, temperature: Warmth }

// The thermometer's tolerance is in tenths of a degree, and the meters' in tenths of a percent.
data Model {
  bottom: Band,
  bands: List<Band>,
  expansion_per_10000: Count,
  reference: Count,
  dipstick: Count,
  thermometer: Count,
  delivery_meter: Count,
  sales_meter: Count,
}

fn Model.points(self) -> List<(Int, Int)> {
  var points: List<(Int, Int)> = [(0, 0)]
  for band in ([@bottom] + @bands).first_items(20) {
    (depth, liters) = points[points.size - 1]
    points.push((depth + band.height, liters + band.liters))
  }

  points
}

fn end_slope(own: F64, own_width: F64, next: F64, next_width: F64) -> F64 {
  share = own_width / (own_width + next_width)
  (own * (1.0 + share) - next * share).clamp(0.0, 2.0 * own)
}

fn steffen_liters(entries: [Entry], depth: F64) -> F64 {
  x = entries.map(entry => F64(entry.depth.units))
  y = entries.map(entry => F64(entry.volume.units))
  n = x.size - 1
  h = List.filled_by(n, i => x[i + 1] - x[i])
  s = List.filled_by(n, i => (y[i + 1] - y[i]) / h[i])
  slopes = List.filled_by(n + 1, i => {
    if n == 1 { return s[0] }
    if i == 0 { return end_slope(s[0], h[0], s[1], h[1]) }
    if i == n { return end_slope(s[n - 1], h[n - 1], s[n - 2], h[n - 2]) }
    parabola = (s[i - 1] * h[i] + s[i] * h[i - 1]) / (h[i - 1] + h[i])
    2.0 * min(min(s[i - 1], s[i]), parabola / 2.0)
  })

  inside = (depth * 1000.0).round().clamp(x[0], x[n])
  i = x[..n].count(start => start <= inside) - 1
  a = (slopes[i] + slopes[i + 1] - 2.0 * s[i]) / (h[i] * h[i])
  b = (3.0 * s[i] - 2.0 * slopes[i] - slopes[i + 1]) / h[i]
  t = inside - x[i]
  (a * t * t * t + b * t * t + slopes[i] * t + y[i]) / 1000.0
}

test "the curve is within a milliliter of Steffen's, for tables of every size" (
  scale: Scale,
  seed: u64,
) {
  var rng = random.new(seed)
  curve = depots.draw_curve(edit rng, scale)
  for _ in 0..20 {
    depth = depots.draw_depth(edit rng, curve.entries)

    // Rounding the height moves it by up to 0.5 ml, and rounding the handles by up to 0.375 ml.
    expect (F64(curve.volume_at(depth)) - steffen_liters(curve.entries, F64(depth))).abs() < 0.00088
  }
}

fn Model.volume(self, depth: F64) -> F64 { steffen_liters(curve_through(@points()).entries, depth) }

data Reading { liters: F64, uncertainty: F64 }

fn Model.corrected(self, liters: F64, temperature: F64) -> F64 {
  liters * (1.0 - F64(@expansion_per_10000) / 10_000.0 * (temperature - F64(@reference)))
}

// Tries every pairing of a volume's errors with the thermometer's.
fn Model.reading(self, volume: F64, extremes: [F64], temperature: F64) -> Reading {
  liters = @corrected(volume, temperature)
  var uncertainty = 0.0
  for extreme in extremes {
    for sign in [-1.0, 1.0] {
      worst = @corrected(extreme, temperature + sign * F64(@thermometer) / 10.0)
      uncertainty = max(uncertainty, (worst - liters).abs())
    }
  }

  Reading { liters, uncertainty }
}

fn Model.stock(self, dip: Dip) -> Reading {
  depth = F64(dip.depth)
  extremes = [@volume(depth - F64(@dipstick)), @volume(depth + F64(@dipstick))]
  @reading(@volume(depth), extremes, F64(dip.temperature))
}

fn Model.moved(self, movements: [Movement], meter: Int, from: Moment, to: Moment) -> Reading {
  var total = Reading { liters: 0.0, uncertainty: 0.0 }
  for movement in movements {
    if movement.time <= from or movement.time > to { continue }
    volume = F64(movement.volume)
    error = volume * F64(meter) / 1000.0
    one = @reading(volume, [volume - error, volume + error], F64(movement.temperature))
    total.liters += one.liters
    total.uncertainty += one.uncertainty
  }

  total
}

fn Model.tank(self) -> Tank {
  Tank {
    curve: curve_through(@points()),
    correction: Correction {
      expansion: units.PerDegree.units(@expansion_per_10000 * 1000),
      reference: Degrees(@reference),
    },
    tolerances: Tolerances {
      dipstick: Millimeters(@dipstick),
      thermometer: Degrees.units(@thermometer * 10),
      delivery_meter: units.Percent.units(@delivery_meter * 100),
      sales_meter: units.Percent.units(@sales_meter * 100),
    },
  }
}

fn Model.dips(self, cases: [DipCase]) -> List<Dip> {
  points = @points()
  var time = Moment.epoch(), dips = List<Dip>()
  for case in cases {
    time += 1h * (1 + case.hours_later)
    depth = Millimeters.units(points[points.size - 1].0 * case.fill)
    dips.push(Dip { time, depth, temperature: Degrees(case.temperature) })
  }

  dips
}

fn movements(cases: [MovementCase]) -> List<Movement> {
  cases.map(case => Movement {
    time: Moment.epoch() + 1h * case.hour,
    volume: Liters(case.liters),
    temperature: Degrees(case.temperature),
  })
}

test "the loss and the uncertainty match a plain model" (
  model: Model,
  first_dips: [DipCase; 2],
  later_dips: List<DipCase>,
  delivery_cases: List<MovementCase>,
  sale_cases: List<MovementCase>,
) {
  dips = model.dips(copy first_dips[..] + later_dips)
  deliveries = movements(delivery_cases)
  sales = movements(sale_cases)
  periods = reconcile.periods(model.tank(), dips, deliveries, sales)
  expect periods.size == dips.size - 1

  for i, period in periods {
    opening = model.stock(dips[i])
    closing = model.stock(dips[i + 1])
    delivered = model.moved(deliveries, model.delivery_meter, dips[i].time, dips[i + 1].time)
    sold = model.moved(sales, model.sales_meter, dips[i].time, dips[i + 1].time)
    loss = opening.liters + delivered.liters - sold.liters - closing.liters
    uncertainty =
      opening.uncertainty + delivered.uncertainty + sold.uncertainty + closing.uncertainty

    // Each of the four figures is rounded by up to 0.05, and its uncertainty grows by up to 0.15.
    // The last 0.005 is for the curve's rounding to a milliliter.
    expect (F64(period.loss()) - loss).abs() <= 0.205
    expect -0.005 <= F64(period.uncertainty()) - uncertainty <= 0.605
  }
}
