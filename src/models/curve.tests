// A slow model of the curve, in floating point, from Steffen's paper.
import random
import /src/curve { Entry }
import /src/depots { Scale }

fn end_slope(own: F64, own_width: F64, next: F64, next_width: F64) -> F64 {
  share = own_width / (own_width + next_width)
  (own * (1.0 + share) - next * share).clamp(0.0, 2.0 * own)
}

// Works in micrometers and milliliters.
fn steffen_volume(entries: [Entry], depth: F64) -> F64 {
  x = entries.map(entry => F64(entry.depth.units))
  y = entries.map(entry => F64(entry.volume.units))
  n = x.size - 1
  h = List.filled_by(n, i => x[i + 1] - x[i])
  s = List.filled_by(n, i => (y[i + 1] - y[i]) / h[i])
  slopes = List.filled_by(n + 1, i => {
    if n == 1 { return s[0] }
    if i == 0 { return end_slope(s[0], h[0], s[1], h[1]) }
    if i == n { return end_slope(s[n - 1], h[n - 1], s[n - 2], h[n - 2]) }
    parabola = (s[i - 1] * h[i] + s[i] * h[i - 1]) / (h[i - 1] + h[i])
    2.0 * min(min(s[i - 1], s[i]), parabola / 2.0)
  })

  i = x[..n].count(start => start <= depth) - 1
  a = (slopes[i] + slopes[i + 1] - 2.0 * s[i]) / (h[i] * h[i])
  b = (3.0 * s[i] - 2.0 * slopes[i] - slopes[i + 1]) / h[i]
  t = depth - x[i]
  a * t * t * t + b * t * t + slopes[i] * t + y[i]
}

test "the curve is within a milliliter of Steffen's, for tables of every size" (
  scale: Scale,
  seed: u64,
) {
  var rng = random.new(seed)
  curve = depots.draw_curve(edit rng, scale)
  for _ in 0..20 {
    depth = depots.draw_depth(edit rng, curve.entries)

    // Rounding the height moves it by up to 0.5 ml, and rounding the handles by up to 0.375 ml.
    expected = steffen_volume(curve.entries, F64(depth.units))
    expect (F64(curve.volume_at(depth).units) - expected).abs() < 0.88
  }
}
