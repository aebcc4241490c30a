// Ways to read a part's answers, so that tests can compare them.
import random

import calipers { Diameter, Fraction, Passage, Rectangle, Scan, Width }

// A width's square, its side, that side's end, and the opposite point.
pub fn width_facts(scan: Scan) -> (Fraction, Int, Int?, Int) {
  width = scan.width()
  (width.squared, width.edge, scan.side_end(width.edge), width.opposite)
}

pub fn rectangles(scan: Scan) -> List<Rectangle> {
  [scan.least_area_rectangle(), scan.least_perimeter_rectangle()]
}

pub fn in_degrees(passage: Passage) -> List<Text> {
  :within(ranges) = passage else panic("expected some ranges")
  ranges.map(range => {
    "{range.from.angle.to_degrees().to_fixed(1)} to {range.to.angle.to_degrees().to_fixed(1)}"
  })
}

// Returns gaps at and around the width and the diameter, some that are evenly spaced between them,
// and some that the seed picks.
pub fn telling_gaps(width: Width, diameter: Diameter, seed: u64 = 0) -> List<Int> {
  var rng = random.new(seed)
  low = width.length().to_int() else panic("a width is finite")
  high = diameter.squared.isqrt()
  spaced = List.filled_by(5, step => low + (high - low) * step / 4)
  picked = List.filled_by(3, _ => low + rng.below(high - low + 1))
  Set.of(spaced + picked + [low + 1, high - 1, high + 1]).keys()
}
