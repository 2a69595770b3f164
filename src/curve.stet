// The smooth curve through a strapping table, by Steffen's monotone cubic interpolation
// (M. Steffen, Astronomy and Astrophysics 239, 443, 1990).
import ./cubic { Cubic, Rise, Width }
import ./rounding { divide_to_nearest }
import ./units { Depth, Liters, Volume }

pub data Entry { depth: Depth, volume: Volume }

// An index names the entry that's out of line with the one before it.
pub type TableProblem = too_short | not_deeper(index: Int) | less_volume(index: Int)

pub type Curve { pub readonly entries: List<Entry> }
  claim is_strapping_table(@entries)

pub spec fn is_strapping_table(entries: [Entry]) -> Bool {
  entries.size >= 2 and every later in 0..entries.size {
    every earlier in 0..later {
      entries[earlier].depth < entries[later].depth
        and entries[earlier].volume <= entries[later].volume
    }
  }
}

pub fn Curve.new(entries: [Entry]) -> Curve {
  claim succeeds == is_strapping_table(entries)
  claim if succeeds { result.entries == entries }

  if entries.size < 2 { fail TableProblem.too_short }
  for index in 1..entries.size {
    if entries[index].depth <= entries[index - 1].depth { fail TableProblem.not_deeper(index) }
    if entries[index].volume < entries[index - 1].volume { fail TableProblem.less_volume(index) }
  }

  Curve { entries: copy entries }
}

pub fn Curve.shallowest(self) -> Depth { @entries[0].depth }
pub fn Curve.deepest(self) -> Depth { @entries[@entries.size - 1].depth }
pub fn Curve.covers(self, depth: Depth) -> Bool { @shallowest() <= depth <= @deepest() }

// Returns the volume to the nearest milliliter.
pub fn Curve.volume_at(self, depth: Depth) -> Volume {
  proved require @covers(depth)

  claim never panics

  index = @piece_index(depth)
  start = @entries[index]
  Liters.units(start.volume.units + @piece(index).height_at(depth.units - start.depth.units))
}

pub proof fn passes_through_every_entry(curve: Curve, index: Int) {
  require 0 <= index < curve.entries.size

  claim curve.covers(curve.entries[index].depth)
  claim curve.volume_at(curve.entries[index].depth) == curve.entries[index].volume
}

pub proof fn deeper_is_never_less(curve: Curve, shallow: Depth, deep: Depth) {
  require curve.covers(shallow) and curve.covers(deep) and shallow <= deep

  claim curve.volume_at(shallow) <= curve.volume_at(deep)

  index = curve.piece_index(shallow)
  if index == curve.piece_index(deep) {
    start = curve.entries[index].depth.units
    cubic.further_is_never_lower(curve.piece(index), shallow.units - start, deep.units - start)
  }
}

// Piece i runs from entry i to entry i + 1.
fn Curve.piece_index(self, depth: Depth) -> Int {
  proved require @covers(depth)

  claim never panics
  claim @has_piece(result)
  claim @entries[result].depth <= depth <= @entries[result + 1].depth

  max(@entries.partition_point(entry => entry.depth < depth) - 1, 0)
}

fn Curve.has_piece(self, piece: Int) -> Bool { 0 <= piece < @entries.size - 1 }

fn Curve.width(self, piece: Int) -> Width {
  proved require @has_piece(piece)

  @entries[piece + 1].depth.units - @entries[piece].depth.units
}

fn Curve.rise(self, piece: Int) -> Rise {
  proved require @has_piece(piece)

  @entries[piece + 1].volume.units - @entries[piece].volume.units
}

fn Curve.piece(self, index: Int) -> Cubic {
  proved require @has_piece(index)

  claim never panics
  claim result.width == @width(index) and result.rise == @rise(index)

  width = @width(index)
  rise = @rise(index)
  Cubic {
    width,
    rise,
    start_handle: handle(@slope_at(index), width, rise),
    end_handle: handle(@slope_at(index + 1), width, rise),
  }
}

// A slope is in milliliters for this many micrometers, so that its rounding can't be noticed.
const slope_run = 1_000_000_000_000
type Slope = i128 where 0 <= it <= 2_000_000_000_000 * slope_run

fn average_slope(width: Width, rise: Rise) -> Slope {
  claim never panics
  claim result * width <= rise * slope_run and result <= rise * slope_run

  i128(rise) * slope_run / width
}

// Returns how far the slope climbs in a third of the width, to the nearest milliliter.
fn handle(slope: Slope, width: Width, rise: Rise) -> Rise {
  proved require slope <= 2 * average_slope(width, rise)

  claim never panics
  claim result <= rise

  Int(divide_to_nearest(slope * width, 3 * slope_run))
}

fn Curve.piece_slope(self, piece: Int) -> Slope {
  proved require @has_piece(piece)

  average_slope(@width(piece), @rise(piece))
}

// Both pieces that meet at an entry use this slope, which is why the curve has no corners. It's the
// slope of the parabola through the nearest three entries, limited so that no piece overshoots.
fn Curve.slope_at(self, entry: Int) -> Slope {
  proved require 0 <= entry < @entries.size

  claim never panics
  claim if @has_piece(entry) { result <= 2 * @piece_slope(entry) }
  claim if @has_piece(entry - 1) { result <= 2 * @piece_slope(entry - 1) }

  last_piece = @entries.size - 2
  if last_piece == 0 { return @piece_slope(0) }
  if entry == 0 { return @slope_at_end(0, 1) }
  if entry > last_piece { return @slope_at_end(last_piece, last_piece - 1) }

  limit = 2 * min(@piece_slope(entry - 1), @piece_slope(entry))
  min(@parabola_slope(entry - 1, entry), limit)
}

// A parabola's slopes at the two ends of a piece are equally far from the piece's average slope.
fn Curve.slope_at_end(self, piece: Int, neighbor: Int) -> Slope {
  proved require @has_piece(piece) and @has_piece(neighbor)

  claim never panics
  claim result <= 2 * @piece_slope(piece)

  max(2 * @piece_slope(piece) - @parabola_slope(piece, neighbor), 0)
}

// Returns the slope, where two pieces meet, of the parabola through their three entries.
fn Curve.parabola_slope(self, piece: Int, neighbor: Int) -> i128 {
  proved require @has_piece(piece) and @has_piece(neighbor)

  claim never panics
  claim result >= 0

  (@piece_slope(piece) * @width(neighbor) + @piece_slope(neighbor) * @width(piece))
    / (@width(piece) + @width(neighbor))
}
