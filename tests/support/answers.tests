// Ways to read a part's answers, so that tests can compare them.
import random

import calipers { Dent, Diameter, Fraction, Outline, Passage, Rectangle, Scan, Vector, Width }

import ./shapes { numbers_of }

// A width's square, its side, that side's end, and the opposite point.
pub fn width_facts(scan: Scan) -> (Fraction, Int, Int?, Int) {
  width = scan.width()
  (width.squared, width.edge, scan.side_end(width.edge), width.opposite)
}

pub fn rectangles(scan: Scan) -> List<Rectangle> {
  [scan.least_area_rectangle(), scan.least_perimeter_rectangle()]
}

pub fn in_degrees(passage: Passage) -> List<Text> {
  :within(ranges) = passage else panic("expected some ranges")
  ranges.map(range => {
    "{range.from.angle.to_degrees().to_fixed(1)} to {range.to.angle.to_degrees().to_fixed(1)}"
  })
}

// Returns gaps at and around the width and the diameter, some that are evenly spaced between them,
// and some that the seed picks.
pub fn telling_gaps(width: Width, diameter: Diameter, seed: u64 = 0) -> List<Int> {
  var rng = random.new(seed)
  low = width.length().to_int() else panic("a width is finite")
  high = diameter.squared.isqrt()
  spaced = List.filled_by(5, step => low + (high - low) * step / 4)
  picked = List.filled_by(3, _ => low + rng.below(high - low + 1))
  Set.of(spaced + picked + [low + 1, high - 1, high + 1]).keys()
}

// Two parts have the same answers if these are equal. An outline has only the measurements.
pub data Answers {
  measurements: Measurements,
  wrap: List<Int>,
  side_ends: List<(Int, Int)>,
  dent: Dent?,
}

pub data Measurements {
  diameter: Diameter,
  width: Width,
  rectangles: List<RectangleFacts>,
  slots: List<(Int, Passage)>,
}

pub data RectangleFacts {
  named: [Int; 4],
  along: Vector,
  inward: Vector,
  corners: [(F64, F64); 4],
  area: Fraction,
  squared_half_perimeter: Fraction,
}

// Each point that's named goes by its entry in `numbers`.
pub fn answers_of(scan: Scan, numbers: [Int]) -> Answers {
  var side_ends = List<(Int, Int)>()
  for side, number in numbers {
    if scan.side_end(side) is some(end) { side_ends.push((number, numbers[end])) }
  }

  Answers {
    measurements: measurements(
      numbers,
      scan.diameter(),
      scan.width(),
      rectangles(scan),
      gap => scan.through_slot(gap),
    ),
    wrap: scan.wrap_corners().map(corner => numbers[corner]),
    side_ends,
    dent: scan.deepest_dent().map(dent => renumbered_dent(dent, numbers)),
  }
}

pub fn measurements_of(outline: Outline) -> Measurements {
  boxes = [outline.least_area_rectangle(), outline.least_perimeter_rectangle()]
  measurements(
    numbers_of(outline.corners),
    outline.diameter(),
    outline.width(),
    boxes,
    gap => outline.through_slot(gap),
  )
}

fn measurements(
  numbers: [Int],
  diameter: Diameter,
  width: Width,
  boxes: [Rectangle],
  through_slot: fn(Int) -> Passage,
) -> Measurements {
  Measurements {
    diameter: Diameter {
      ..diameter,
      first: numbers[diameter.first],
      second: numbers[diameter.second],
    },
    width: Width { ..width, edge: numbers[width.edge], opposite: numbers[width.opposite] },
    rectangles: boxes.map(box => RectangleFacts {
      named: [numbers[box.edge], numbers[box.behind], numbers[box.ahead], numbers[box.opposite]],
      along: box.along,
      inward: box.inward,
      corners: box.corners(),
      area: box.area(),
      squared_half_perimeter: box.squared_half_perimeter(),
    }),
    slots: telling_gaps(width, diameter)
      .map(gap => (gap, renumbered_passage(through_slot(gap), numbers))),
  }
}

pub fn renumbered_dent(dent: Dent, numbers: [Int]) -> Dent {
  Dent { ..dent, point: numbers[dent.point], contacts: renumbered_pair(dent.contacts, numbers) }
}

fn renumbered_passage(take passage: Passage, numbers: [Int]) -> Passage {
  if edit passage is :within(ranges) {
    for edit range in ranges {
      range.from.corners = renumbered_pair(range.from.corners, numbers)
      range.to.corners = renumbered_pair(range.to.corners, numbers)
    }
  }

  passage
}

fn renumbered_pair(pair: (Size, Size), numbers: [Int]) -> (Size, Size) {
  (numbers[pair.0], numbers[pair.1])
}
