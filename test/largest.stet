// Measures an outline with about as many true corners as the bounds have room for, and prints how
// long each call takes. Its edges are all the shortest steps that have different directions.
//
// It looks the same after a quarter turn, so each answer can be checked in one pass: opposite every
// corner is the one that's half the list away, and the tightest rectangles are squares.
//
// Then it measures scans of a million points, in order and shuffled, leaves points out of one, and
// sets the tolerance of another.
import math { tau }
import random
import tasks

import calipers { Fraction, Outline, Point, Scan, Vector }

const longest_step = 1701

// This one gives just over a million corners.
const longest_scan_step = 907
const scan_size = 1_000_000

// Measuring takes a few seconds in all, and would take hours if any call were quadratic.
const cpu_limit = 60s

// Each scan takes under a second.
const scan_cpu_limit = 15s

data WrongAnswer { call: Text }

fn rounded_square(longest: Int) -> List<Point> {
  var steps = List<Vector>()
  for x in 1..=longest {
    for y in 0..=longest - x {
      if x.gcd(y) == 1 { steps.push(Vector { x, y }) }
    }
  }

  steps.sort_with((a, b) => a.cross(b) > 0)

  var corners = List<Point>(), at = Point { x: 0, y: -calipers.max_coordinate }
  for _ in 0..4 {
    for edit step in steps {
      corners.push(at)
      at = Point { x: at.x + step.x, y: at.y + step.y }
      step = Vector { x: -step.y, y: step.x }
    }
  }

  corners
}

fn timed<T, E>(call: Str, work: fn() -> T fails E) -> T fails E {
  start = Clock.monotonic()
  answer = work()
  Console.print("{call}: {(Clock.monotonic() - start).ms()} ms")
  answer
}

fn measure(corners: [Point]) {
  var longest = 0, thinnest = Fraction(i128.max_value()), thinnest_edge = 0
  for edge in 0..corners.size / 4 {
    span = corners[edge].to(corners[edge + corners.size / 2])
    along = corners[edge].to(corners[edge + 1])
    longest = max(longest, span.dot(span))
    height = Fraction(i128(along.cross(span)) * along.cross(span), along.dot(along))
    if height.compare(thinnest) < 0 {
      thinnest = height
      thinnest_edge = edge
    }
  }

  start = Clock.monotonic()
  outline = Outline(corners)
  Console.print("accepting {corners.size} corners: {(Clock.monotonic() - start).ms()} ms")

  diameter = timed("diameter", () => outline.diameter())
  if diameter.squared != longest { fail WrongAnswer { call: "diameter" } }

  width = timed("width", () => outline.width())
  if (width.edge, width.squared) != (thinnest_edge, thinnest) { fail WrongAnswer { call: "width" } }

  smallest = timed("least area", () => outline.least_area_rectangle())
  if (smallest.edge, smallest.area()) != (thinnest_edge, thinnest) {
    fail WrongAnswer { call: "least_area_rectangle" }
  }

  shortest = timed("least perimeter", () => outline.least_perimeter_rectangle())
  if shortest.edge != thinnest_edge { fail WrongAnswer { call: "least_perimeter_rectangle" } }

  // It's a rounded square, which fits upright or on its side.
  passage = timed("slot", () => outline.through_slot(longest.isqrt() - 1_000_000))
  if not (passage is :within(ranges) and ranges.size == 2) {
    fail WrongAnswer { call: "through_slot" }
  }
}

// Its points are rounded, so none is more than 2 deep.
fn disc(radius: F64) -> List<Point> {
  List.filled_by(scan_size, at => {
    angle = tau * F64(at) / F64(scan_size)
    x = (radius * angle.cos()).round().to_int() else panic("it's finite")
    y = (radius * angle.sin()).round().to_int() else panic("it's finite")
    Point { x, y }
  })
}

// Every point but three is in one notch, and is deeper than the one before.
fn deepening_notch() -> List<Point> {
  far = calipers.max_coordinate
  notch = List.filled_by(scan_size, at => Point { x: 0, y: at * 999 - far + 2 })
  [Point { x: -far, y: -far }] + notch + [Point { x: far, y: 1 - far }, Point { x: 0, y: far }]
}

// Makes every call, and returns the answers that don't depend on the points' order.
fn measure_scan(points: [Point], tolerance: Int) -> (Int, Int, Fraction, Fraction, Fraction) {
  scan = Scan(points, tolerance)
  corners = scan.wrap_corners()
  for at in 1..corners.size {
    if scan.side_end(corners[at - 1]) != corners[at] { fail WrongAnswer { call: "side_end" } }
  }

  // On the large disc, this gap has thousands of ranges.
  diameter = scan.diameter().squared
  if scan.through_slot(diameter.isqrt() - 1) is not :within(_) {
    fail WrongAnswer { call: "through_slot" }
  }

  (
    corners.size,
    diameter,
    scan.width().squared,
    scan.least_area_rectangle().area(),
    scan.least_perimeter_rectangle().squared_half_perimeter(),
  )
}

fn measure_in_any_order(name: Str, take points: List<Point>, depth: Int) {
  var rng = random.new(1)
  limits = tasks.Limits { cpu: :total(scan_cpu_limit) }
  traced = tasks.isolated(limits: limits, () => timed(name, () => measure_scan(points, depth)))
  rng.shuffle(edit points)
  shuffled = tasks.isolated(
    limits: limits,
    () => timed("{name}, shuffled", () => measure_scan(points, Int.max_value())),
  )
  if shuffled != traced { fail WrongAnswer { call: name } }
}

// Every point is a corner, so the wrap has to be just the points that remain.
fn leave_out(scan: Scan, count: Int) {
  var rng = random.new(1), numbers = List.filled_by(scan.points.size, at => at)
  rng.shuffle(edit numbers)
  rest = tasks.isolated(
    limits: tasks.Limits { cpu: :total(scan_cpu_limit) },
    () => timed("leaving out {count} of {numbers.size}", () => scan.without(numbers[..count])),
  )
  if rest.wrap_corners() != numbers[count..].sorted() { fail WrongAnswer { call: "without" } }
}

// The notch's last point is its deepest. Without it, the one before decides.
fn set_tolerance() {
  scan = Scan(deepening_notch()).without([scan_size])
  depth = scan.points[scan_size - 1].y + calipers.max_coordinate
  passed = timed("setting a tolerance", () => scan.with_tolerance(depth))
  if passed.wrap_corners() != scan.wrap_corners() { fail WrongAnswer { call: "with_tolerance" } }

  _ = scan.with_tolerance(depth - 1) catch refusal {
    if refusal is :dent(dent) and dent.point == scan_size - 1 { return }
  }

  fail WrongAnswer { call: "with_tolerance, a unit too strict" }
}

fn main() {
  corners = rounded_square(longest_step)
  tasks.isolated(limits: tasks.Limits { cpu: :total(cpu_limit) }, () => {
    measure(corners)
    measure(corners.reversed())
  })

  measure_in_any_order("a scan of nothing but corners", rounded_square(longest_scan_step), 0)
  measure_in_any_order("a large disc", disc(1e9), 2)
  measure_in_any_order("a small disc, with many repeats", disc(10_000.0), 2)
  measure_in_any_order("a deepening notch", deepening_notch(), calipers.max_coordinate)

  scan = Scan(rounded_square(longest_scan_step), tolerance: 0)
  for count in [1, scan.points.size / 2, scan.points.size - 3] { leave_out(scan, count) }
  tasks.isolated(limits: tasks.Limits { cpu: :total(scan_cpu_limit) }, () => set_tolerance())
}
