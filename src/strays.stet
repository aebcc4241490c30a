// Leaves stray points out of a scan, without changing the numbers of the rest.
//
// Each point that's left out gives way to a copy of the next one that remains. A run of equal
// points counts as one and goes by its last number, so the copy changes no answer and is never
// named.

part of calipers

// The scan never had a point with this number.
pub data NoSuchPoint { number: Int }

NoSuchPoint is Shown {
  fn text(self) -> Text { "the scan has no point {@number}" }
}

// Returns the same scan without the numbered points. The rest keep their numbers, and have to meet
// the same tolerance. The numbers may be in any order, repeated or already left out.
pub fn Scan.without(self, numbers: [Int]) -> Scan fails NoSuchPoint | ScanRefusal {
  var is_left_out = @is_left_out
  for number in numbers {
    if not (0 <= number < @points.size) { fail NoSuchPoint { number } }
    is_left_out[number] = true
  }

  points = fill_gaps(@points, is_left_out) else fail ScanRefusal.flat
  Scan { ..Scan(points, @tolerance), is_left_out }
}

// Replaces each point that's left out with the next that remains, going round past the end. Returns
// none if no point remains.
fn fill_gaps(points: [Point], is_left_out: [Bool]) -> List<Point>? {
  first = try is_left_out.find(false)
  var filled = copy points, next = points[first]
  for at in reverse 0..points.size {
    if is_left_out[at] { filled[at] = next } else { next = points[at] }
  }

  filled
}
