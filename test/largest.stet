// Measures an outline with about as many true corners as the bounds have room for, and prints how
// long each call takes. Its edges are all the shortest steps that have different directions.
//
// It looks the same after a quarter turn, so each answer can be checked in one pass: opposite every
// corner is the one that's half the list away, and the tightest rectangles are squares.
import tasks

import calipers { Fraction, Outline, Point, Vector }

const longest_step = 1701

// Measuring takes a few seconds in all, and would take hours if any call were quadratic.
const cpu_limit = 60s

data WrongAnswer { call: Text }

fn largest_corners() -> List<Point> {
  var steps = List<Vector>()
  for x in 1..=longest_step {
    for y in 0..=longest_step - x {
      if x.gcd(y) == 1 { steps.push(Vector { x, y }) }
    }
  }

  steps.sort_with((a, b) => a.cross(b) > 0)

  var corners = List<Point>(), at = Point { x: 0, y: -calipers.max_coordinate }
  for _ in 0..4 {
    for edit step in steps {
      corners.push(at)
      at = Point { x: at.x + step.x, y: at.y + step.y }
      step = Vector { x: -step.y, y: step.x }
    }
  }

  corners
}

fn timed<T>(call: Str, work: fn() -> T) -> T {
  start = Clock.monotonic()
  answer = work()
  Console.print("{call}: {(Clock.monotonic() - start).ms()} ms")
  answer
}

fn measure(corners: [Point]) {
  var longest = 0, thinnest = Fraction(i128.max_value()), thinnest_edge = 0
  for edge in 0..corners.size / 4 {
    span = corners[edge].to(corners[edge + corners.size / 2])
    along = corners[edge].to(corners[edge + 1])
    longest = max(longest, span.dot(span))
    height = Fraction(i128(along.cross(span)) * along.cross(span), along.dot(along))
    if height.compare(thinnest) < 0 {
      thinnest = height
      thinnest_edge = edge
    }
  }

  start = Clock.monotonic()
  outline = Outline(corners)
  Console.print("accepting {corners.size} corners: {(Clock.monotonic() - start).ms()} ms")

  diameter = timed("diameter", () => outline.diameter())
  if diameter.squared != longest { fail WrongAnswer { call: "diameter" } }

  width = timed("width", () => outline.width())
  if (width.edge, width.squared) != (thinnest_edge, thinnest) { fail WrongAnswer { call: "width" } }

  smallest = timed("least area", () => outline.least_area_rectangle())
  if (smallest.edge, smallest.area()) != (thinnest_edge, thinnest) {
    fail WrongAnswer { call: "least_area_rectangle" }
  }

  shortest = timed("least perimeter", () => outline.least_perimeter_rectangle())
  if shortest.edge != thinnest_edge { fail WrongAnswer { call: "least_perimeter_rectangle" } }

  // It's a rounded square, which fits upright or on its side.
  passage = timed("slot", () => outline.through_slot(longest.isqrt() - 1_000_000))
  if not (passage is :within(ranges) and ranges.size == 2) {
    fail WrongAnswer { call: "through_slot" }
  }
}

fn main() {
  corners = largest_corners()
  tasks.isolated(limits: tasks.Limits { cpu: :total(cpu_limit) }, () => {
    measure(corners)
    measure(corners.reversed())
  })
}
