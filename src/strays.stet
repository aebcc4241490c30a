// Leaves stray points out of a scan, without changing the numbers of the rest.
//
// In place of each point that's left out goes *padding*: a copy of the next point that remains. A
// run of equal points counts as one and goes by its last number, so padding changes no answer and
// is never named.

part of calipers

// The scan never had a point with this number.
pub data NoSuchPoint { number: Int }

NoSuchPoint is Shown {
  fn text(self) -> Text { "the scan has no point {@number}" }
}

// Returns the same scan without the numbered points. The rest keep their numbers, and have to meet
// the same tolerance. The numbers may be in any order, repeated or already left out.
pub fn Scan.without(self, numbers: [Int]) -> Scan fails NoSuchPoint | ScanRefusal {
  claim never panics
  claim terminates

  // Only the numbered points go, and the others stay where they were.
  claim if succeeds {
    result.points.size == @points.size and every at in 0..@points.size {
      result.is_left_out[at] == (@is_left_out[at] or numbers.has(at))
        and (result.is_left_out[at] or result.points[at] == @points[at])
    }
  }

  // A dent that's too deep is never measured, now or after more points go.
  claim if succeeds {
    result.tolerance == @tolerance and meets(result.points, @tolerance)
  }

  // The first unknown number is refused. Otherwise, it's refused just as a list of the rest would
  // be.
  spec unknown = numbers.find_where(number => number < 0 or number >= @points.size)
  spec kept = @numbers_without(numbers, @points.size)
  spec rest = @points_without(numbers)
  claim (fails NoSuchPoint { .. }) == (unknown is not none)
  claim if fails NoSuchPoint { number } { unknown is some(at) and number == numbers[at] }
  claim (fails ScanRefusal.flat) == (unknown is none and is_on_one_line(rest))
  claim succeeds == (unknown is none and not is_on_one_line(rest) and meets(rest, @tolerance))
  claim if succeeds { is_padding(result.points, rest, kept) }

  // A refusal doesn't name a point that has gone, either.
  claim if fails ScanRefusal.dent(dent) {
    kept.has(dent.point) and kept.has(dent.contacts.0) and kept.has(dent.contacts.1)
  }

  // Nothing else about the original has any effect.
  claim if succeeds {
    (Scan(result.points, @tolerance) catch _ { none }) is some(fresh)
      and identical(result.wrap, fresh.wrap)
      and identical(result.positions, fresh.positions)
  }

  var is_left_out = @is_left_out
  for done, number in numbers {
    invariant is_left_out.size == @points.size and every at in 0..@points.size {
      is_left_out[at] == (@is_left_out[at] or numbers[..done].has(at))
    }

    if not (0 <= number < @points.size) { fail NoSuchPoint { number } }
    is_left_out[number] = true
  }

  points = pad(@points, is_left_out) else fail ScanRefusal.flat
  proof padding_keeps_places(points, rest, kept)
  proof padding_keeps_depths(points, rest, kept)
  proof padding_keeps_tolerance(points, rest, kept, @tolerance)

  // It's safe to make a scan from padded points here. Padding changes none of its answers, and
  // could only be named after the point that it copies is left out too. This scan keeps
  // `is_left_out`, so that step will replace the padding as well, where a caller's new scan would
  // keep it.
  Scan { ..Scan(points, @tolerance), is_left_out }
}

// What's left measures the same as a scan whose strays were deleted by hand. It runs the same way,
// and has the same deepest dent by the original numbers.
pub proof fn leaving_out_is_like_deleting(scan: Scan, strays: [Int], by_hand: Scan) {
  require by_hand.points == scan.points_without(strays)

  spec numbers = scan.numbers_without(strays, scan.points.size)
  claim if (scan.without(strays) catch _ { none }) is some(rest) {
    measure_alike(rest, by_hand)
      and direction_of_travel(rest.points) == direction_of_travel(by_hand.points)
      and is_renumbered(rest.deepest_dent(), by_hand.deepest_dent(), numbers)
  }

  if (scan.without(strays) catch _ { none }) is some(rest) {
    padding_keeps_places(rest.points, by_hand.points, numbers)
    same_places_measure_alike(rest, by_hand)
    padding_keeps_direction(rest.points, by_hand.points, numbers)
    padding_keeps_deepest(
      rest.points,
      by_hand.points,
      numbers,
      rest.deepest_dent(),
      by_hand.deepest_dent(),
    )
  }
}

// Unless the first step is refused, two steps give the same scan as one, or both are refused.
pub proof fn steps_are_like_one(scan: Scan, first: [Int], second: [Int], both: [Int]) {
  require both == first + second
  claim if (scan.without(first) catch _ { none }) is some(halfway) {
    identical(halfway.without(second) catch _ { none }, scan.without(both) catch _ { none })
  }

  if (scan.without(first) catch _ { none }) is some(halfway) {
    numbers = scan.numbers_without(both, scan.points.size)
    same_numbers_remain(halfway, second, scan, both, scan.points.size)
    prove halfway.points_without(second) == scan.points_without(both)
    in_steps = halfway.without(second) catch _ { none }
    at_once = scan.without(both) catch _ { none }
    if in_steps is some(a) and at_once is some(b) {
      padding_is_unique(a.points, b.points, scan.points_without(both), numbers)
    }
  }
}

// Replaces each point that's left out with a copy of the next that remains, going round past the
// end. Returns none if no point remains.
fn pad(points: [Point], is_left_out: [Bool]) -> List<Point>? {
  proved require is_left_out.size == points.size
  claim (result is none) == every at in 0..points.size { is_left_out[at] }
  claim if result is some(padded) {
    padded.size == points.size and every at in 0..points.size {
      if is_left_out[at] { not has_length(padded, at) } else { padded[at] == points[at] }
    }
  }

  first = try is_left_out.find(false)
  var padded = copy points, next = points[first]
  for at in reverse 0..points.size {
    invariant next == if at < points.size { padded[at] } else { points[first] }
    invariant every other in 0..points.size { is_left_out[other] or padded[other] == points[other] }
    invariant every done in at..points.size {
      if is_left_out[done] {
        padded[done] == if done + 1 < points.size { padded[done + 1] } else { points[first] }
      }
    }

    if is_left_out[at] { padded[at] = next } else { next = points[at] }
  }

  padded
}
