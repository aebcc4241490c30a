// Measures a scanned bracket that happened to lie at a slant. Its corners are in micrometers.
import calipers { Outline, Point, Rectangle }

fn millimeters(micrometers: F64) -> Text { "{(micrometers / 1000.0).to_fixed(3)} mm" }

fn degrees(radians: F64) -> Text { "{radians.to_degrees().to_fixed(2)}°" }

fn describe(rectangle: Rectangle) -> Text {
  size = "{millimeters(rectangle.base())} by {millimeters(rectangle.height())}"
  touching = "{rectangle.behind}, {rectangle.ahead} and {rectangle.opposite}"
  "{size}, on edge {rectangle.edge}, touching corners {touching}"
}

fn report(corners: [Point], gap: calipers.Gap) {
  outline = Outline(corners) catch refusal {
    Console.print("Can't measure it: {refusal}")
    return
  }

  diameter = outline.diameter()
  ends = "corners {diameter.first} and {diameter.second}"
  Console.print("Diameter: {millimeters(diameter.length())}, between {ends}")

  width = outline.width()
  jaws = "edge {width.edge} to corner {width.opposite}"
  Console.print("Width: {millimeters(width.length())}, from {jaws}")
  Console.print("Least area: {describe(outline.least_area_rectangle())}")
  Console.print("Least perimeter: {describe(outline.least_perimeter_rectangle())}")

  slot = "a slot of {millimeters(F64(gap))}"
  match outline.through_slot(gap) {
    :at_any_rotation => Console.print("It passes {slot} however it's turned")
    :at_no_rotation => Console.print("It can't pass {slot}")
    :within(ranges) => for range in ranges {
      turn = "{degrees(range.from.angle)} to {degrees(range.to.angle)}"
      Console.print("It passes {slot} if it's turned by {turn}")
    }
  }
}

fn main() {
  var corners: List<Point> = [
    Point { x: 0, y: 0 },
    Point { x: 32_000, y: 24_000 },
    Point { x: 29_500, y: 28_500 },
    Point { x: -14_000, y: 27_000 },
    Point { x: -18_000, y: 24_000 },
  ]

  report(corners, 31_000)

  // A second scan finds a nick in the first edge.
  corners.insert(1, Point { x: 16_000, y: 12_001 })
  report(corners, 31_000)
}
