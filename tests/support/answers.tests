// Ways to read a part's answers, so that tests can compare them.
import calipers { Fraction, Passage, Rectangle, Scan }

// A width's square, its side, that side's end, and the opposite point.
pub fn width_facts(scan: Scan) -> (Fraction, Int, Int?, Int) {
  width = scan.width()
  (width.squared, width.edge, scan.side_end(width.edge), width.opposite)
}

pub fn rectangles(scan: Scan) -> List<Rectangle> {
  [scan.least_area_rectangle(), scan.least_perimeter_rectangle()]
}

pub fn in_degrees(passage: Passage) -> List<Text> {
  :within(ranges) = passage else panic("expected some ranges")
  ranges.map(range => {
    "{range.from.angle.to_degrees().to_fixed(1)} to {range.to.angle.to_degrees().to_fixed(1)}"
  })
}

// Gaps from just under the width to just over the diameter.
pub fn gaps_for(scan: Scan) -> List<Int> {
  width = scan.width().length().to_int() else panic("a width is finite")
  diameter = scan.diameter().squared.isqrt()
  List.filled_by(5, step => width + (diameter - width) * step / 4) + [width + 1, diameter + 1]
}
