// Compares leaving points out with deleting them from the list and putting the numbers back.
import random

import calipers { NoSuchPoint, Point, Scan, ScanRefusal, Tolerance }

import ./support/answers { Answers, answers_of, renumbered_dent }
import ./support/model { is_flat }
import ./support/shapes { grid_paths, numbers_of, sample_scans }

type Outcome = measured(Answers) | refused(ScanRefusal)

// Returns the answers of the scan that's made, or its refusal.
fn outcome(numbers: [Int], make: fn() -> Scan fails NoSuchPoint | ScanRefusal) -> Outcome {
  scan = make() catch ScanRefusal(refusal) {
    return match refusal {
      :flat => :refused(:flat)
      :dent(dent) => :refused(:dent(renumbered_dent(dent, numbers)))
    }
  }

  :measured(answers_of(scan, numbers))
}

fn by_hand(points: [Point], strays: [Int], tolerance: Tolerance?) -> Outcome {
  kept = numbers_of(points).filter(number => not strays.has(number))
  outcome(kept, () => Scan(kept.map(number => points[number]), tolerance))
}

fn expect_same_as_deleting(points: [Point], strays: [Int], tolerance: Tolerance? = none) {
  original = Scan(points, tolerance)
  expect outcome(numbers_of(points), () => original.without(strays))
    == by_hand(points, strays, tolerance)
}

// Some numbers in any order, perhaps with repeats.
fn random_strays(edit rng: random.Rng, points: [Point]) -> List<Int> {
  List.filled_by(rng.below(points.size), _ => rng.below(points.size))
}

// The deepest dent's depth, rounded down.
fn whole_depth(scan: Scan) -> Int {
  (scan.deepest_dent()?.depth() else 0.0).to_int() else panic("it's finite")
}

test "in 2,000 short scans on a 3 by 3 grid, every choice of strays is the same as deleting them" {
  set_time_limit(120s)
  var rng = random.new(1), all = grid_paths(5).filter(points => not is_flat(points))
  rng.shuffle(edit all)
  for points in all.first_items(2000) {
    for choice in 0..1 << points.size {
      expect_same_as_deleting(points, numbers_of(points).filter(at => ((choice >> at) & 1) == 1))
    }
  }
}

test "a random scan gets the answers or the refusal that deleting its strays gives" (seed: u64) {
  var rng = random.new(seed)
  for points in sample_scans(seed) {
    strays = random_strays(edit rng, points)
    expect_same_as_deleting(points, strays)

    // The whole scan only just meets this tolerance.
    expect_same_as_deleting(points, strays, whole_depth(Scan(points)) + 1)
  }
}

test "several steps measure the same as one, and change no earlier scan" (seed: u64) {
  var rng = random.new(seed)
  for points in sample_scans(seed) {
    numbers = numbers_of(points)
    original = Scan(points)
    var scan = original.without([]), strays = List<Int>()
    for _ in 0..3 {
      more = random_strays(edit rng, points)
      strays += more
      at_once = original.without(strays) catch ScanRefusal.flat {
        expect scan.without(more) fails ScanRefusal.flat
        break
      }

      scan = scan.without(more)
      expect scan.points == at_once.points
        and answers_of(scan, numbers) == answers_of(at_once, numbers)
    }

    expect answers_of(original, numbers) == answers_of(Scan(points), numbers)
  }
}

test "any mix of tolerances and strays is like deleting, with the latest tolerance" (seed: u64) {
  var rng = random.new(seed)
  for points in sample_scans(seed) {
    numbers = numbers_of(points)
    var scan = Scan(points), strays = List<Int>(), tolerance: Tolerance? = none
    for _ in 0..6 {
      if rng.below(2) == 0 {
        more = [rng.below(points.size)]
        expect outcome(numbers, () => scan.without(more))
          == by_hand(points, strays + more, tolerance)
        scan = scan.without(more) catch _ { continue }
        strays += more
      } else {
        limit = [0, whole_depth(scan), whole_depth(scan) + 1, Int.max_value()][rng.below(4)]
        expect outcome(numbers, () => scan.with_tolerance(limit)) == by_hand(points, strays, limit)
        scan = scan.with_tolerance(limit) catch _ { continue }
        tolerance = limit
      }
    }
  }
}
