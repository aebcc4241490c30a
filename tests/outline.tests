import calipers { Outline, Point, Refusal, max_coordinate }
import random

import ./support/model { is_flat }
import ./support/shapes {
  grid_paths, leftness, outline_of, previous_point, random_corners, samples, squared_distance,
}

test "a coordinate beyond the bound makes no point" {
  far = max_coordinate
  expect Point.of(far, -far) == Point { x: 1_000_000_000, y: -1_000_000_000 }
  expect Point.of(far + 1, 0) is none and Point.of(0, -far - 1) is none
}

test "a dent is named, whichever way the outline runs" {
  expect outline_of([(0, 0), (4, 0), (4, 4), (2, 3), (0, 4)]) fails :dent(3)
  expect outline_of([(0, 4), (2, 3), (4, 4), (4, 0), (0, 0)]) fails :dent(1)
  expect outline_of([(2, 3), (0, 4), (0, 0), (4, 0), (4, 4)]) fails :dent(0)
}

test "the first dent is named, even where most corners are dents" {
  expect outline_of([(0, 0), (10, 0), (6, 1), (4, 2), (2, 4), (1, 6), (0, 10)]) fails :dent(2)
}

test "a dent isn't hidden by a repeated corner" {
  expect outline_of([(0, 0), (4, 0), (4, 4), (2, 3), (2, 3), (0, 4)]) fails :dent(4)
  expect outline_of([(2, 3), (0, 4), (0, 0), (4, 0), (4, 4), (2, 3)]) fails :dent(0)
}

test "the slightest dent is found in the largest outline" {
  far = max_coordinate
  expect outline_of([(-far, -far), (far - 1, far - 2), (far, far - 1), (far, -far)]) fails :dent(1)
}

test "an outline that doubles back is refused" {
  expect outline_of([(0, 0), (6, 0), (4, 0), (4, 4)]) fails :spike(1)
}

test "a spike goes by its own number, whatever repeats or runs straight before it" {
  expect outline_of([(0, 0), (2, 0), (2, 0), (6, 0), (4, 0), (4, 4)]) fails :spike(3)
  expect outline_of([(0, 0), (6, 0), (6, 0), (4, 0), (4, 4)]) fails :spike(2)
}

test "of a dent and a spike, the lower-numbered is named" {
  expect outline_of([(0, 0), (6, 0), (4, 0), (4, 4), (2, 3), (0, 4)]) fails :spike(1)
  expect outline_of([(2, 3), (0, 4), (0, 0), (6, 0), (4, 0), (4, 4)]) fails :dent(0)
}

test "an outline with no inside is refused" {
  expect Outline([]) fails :flat
  expect outline_of([(1, 1)]) fails :flat
  expect outline_of([(1, 1), (2, 2)]) fails :flat
  expect outline_of([(1, 1), (1, 1), (1, 1)]) fails :flat
  expect outline_of([(0, 0), (2, 2), (1, 1), (5, 5)]) fails :flat
}

test "an outline that crosses or retraces itself is refused" {
  expect outline_of([(0, 5), (-3, -4), (5, 2), (-5, 2), (3, -4)]) fails :winds_more_than_once
  expect outline_of([(0, 0), (1, 0), (0, 1), (0, 0), (1, 0), (0, 1)]) fails :winds_more_than_once
  expect outline_of([(0, 0), (2, 0), (0, 2), (2, 2)]) fails :dent(2)
}

test "an outline that crosses itself can be refused at a sound corner" {
  expect outline_of([(0, 0), (100, 0), (100, 10), (50, -30), (0, 10)]) fails :dent(0)
}

test "a refusal says what's wrong" {
  expect "{calipers.Refusal.dent(3)}" == "the outline has a dent at corner 3"
  expect "{calipers.Refusal.spike(1)}" == "the outline doubles back at corner 1"
  expect "{calipers.Refusal.flat}" == "the outline needs three corners that aren't on one line"
  expect "{calipers.Refusal.winds_more_than_once}" == "the outline goes around more than once"
}

test "a convex outline is accepted as it was given" (seed: u64) {
  for corners in samples(seed) { expect Outline(corners).corners == corners }
}

test "pushing a side in makes a dent there" (seed: u64) {
  var rng = random.new(seed)
  var corners = random_corners(edit rng)
  corners.dedup()
  if corners.any(point => max(point.x.abs(), point.y.abs()) > 1000) { return }

  // At this scale, the mean of the corners is a whole point, and it's strictly inside.
  count = corners.size
  inside = Point { x: corners.sum(point => point.x), y: corners.sum(point => point.y) }
  var dented = corners.map(point => Point { x: point.x * count, y: point.y * count })
  at = 1 + rng.below(count - 1)
  dented.insert(at, inside)
  expect Outline(dented) fails :dent(corner) and corner == at
}

// A path is convex if it isn't flat, has all its corners to one side of every edge, and doesn't
// pass the start of any edge twice.
fn is_convex(corners: [Point]) -> Bool {
  edges = List
    .filled_by(corners.size, at => (corners[at], corners[(at + 1) % corners.size]))
    .filter(((from, to)) => from != to)
  has_left = edges.any(((from, to)) => corners.any(point => leftness(from, to, point) > 0))
  has_right = edges.any(((from, to)) => corners.any(point => leftness(from, to, point) < 0))
  has_left != has_right
    and edges.all(((start, _)) => { edges.count(((from, to)) => passes(from, to, start)) == 1 })
}

fn passes(from: Point, to: Point, point: Point) -> Bool {
  length = squared_distance(from, to)
  leftness(from, to, point) == 0
    and squared_distance(from, point) < length
    and squared_distance(point, to) <= length
}

// Works out the refusal for a path that isn't convex, one corner at a time.
fn plain_refusal(corners: [Point]) -> Refusal {
  if is_flat(corners) { return :flat }

  var area: i128 = 0
  for at in 1..corners.size { area += leftness(corners[0], corners[at - 1], corners[at]) }

  for at, corner in corners {
    next = corners[(at + 1) % corners.size]
    if next == corner { continue }

    previous = previous_point(corners, at)
    turn = leftness(previous, corner, next)
    if (area >= 0 and turn < 0) or (area < 0 and turn > 0) { return :dent(at) }

    longer_edge = max(squared_distance(previous, corner), squared_distance(corner, next))
    if turn == 0 and squared_distance(previous, next) < longer_edge { return :spike(at) }
  }

  :winds_more_than_once
}

fn expect_plain_verdict(corners: [Point]) {
  if is_convex(corners) {
    expect Outline(corners) succeeds
  } else {
    expect Outline(corners) fails refusal and refusal == plain_refusal(corners)
  }
}

test "of all short paths on a 3 by 3 grid, the convex are accepted and the rest are told why not" {
  set_time_limit(120s)
  for corners in grid_paths(6) { expect_plain_verdict(corners) }
}

test "any path at all gets the verdict that's worked out plainly" (corners: List<Point>) {
  expect_plain_verdict(corners)
}

test "an outline with a corner copied elsewhere, or traced twice, gets the plain verdict" (
  seed: u64,
) {
  var rng = random.new(seed)
  for corners in samples(seed) {
    var damaged = copy corners
    damaged.insert(rng.below(corners.size + 1), corners[rng.below(corners.size)])
    expect_plain_verdict(damaged)
    expect_plain_verdict(corners + damaged)
  }
}
