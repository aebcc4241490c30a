// Why padding a list with copies changes nothing about it but the numbers that its points go by.

part of calipers

// Whatever lies between two of the numbers, going round past the end, is a copy of the later point.
proof fn gap_holds_copies(padded: [Point], points: [Point], numbers: [Int], at: Int, number: Int) {
  require is_padding(padded, points, numbers), 0 <= at < points.size, 0 <= number < padded.size
  require if at > 0 {
    numbers[at - 1] < number <= numbers[at]
  } else {
    number <= numbers[0] or numbers[numbers.size - 1] < number
  }

  decreases if number <= numbers[at] {
    numbers[at] - number
  } else {
    numbers[at] - number + padded.size
  }

  claim padded[number] == points[at]

  if number != numbers[at] {
    prove not numbers.has(number)
    gap_holds_copies(padded, points, numbers, at, successor(number, padded.size))
  }
}

proof fn padding_keeps_places(padded: [Point], points: [Point], numbers: [Int]) {
  require is_padding(padded, points, numbers)
  claim have_same_places(padded, points)
  claim is_on_one_line(padded) == is_on_one_line(points)

  prove every number in 0..padded.size { points.has(padded[number]) } by {
    next = numbers.find_where(kept => kept >= number) else 0
    gap_holds_copies(padded, points, numbers, next, number)
  }
}

proof fn padding_keeps_contact(padded: [Point], points: [Point], numbers: [Int], at: Int) {
  require is_padding(padded, points, numbers), 0 <= at < points.size
  claim has_length(padded, numbers[at]) == has_length(points, at)
  claim is_contact(padded, numbers[at]) == is_contact(points, at)

  gap_holds_copies(
    padded,
    points,
    numbers,
    successor(at, points.size),
    successor(numbers[at], padded.size),
  )
  padding_keeps_places(padded, points, numbers)
  prove every toward: Direction {
    sticks_out(padded, points[at], toward) == sticks_out(points, points[at], toward)
  }
}

// The number that a contact goes by once it's padded, or -1 if there's no contact.
spec fn padded_number(numbers: [Int], contact: Int) -> Int {
  if 0 <= contact < numbers.size { numbers[contact] } else { -1 }
}

proof fn padding_keeps_flanks(padded: [Point], points: [Point], numbers: [Int], at: Int) {
  require is_padding(padded, points, numbers), 0 <= at < points.size
  claim contact_before(padded, numbers[at]) == padded_number(numbers, contact_before(points, at))
  claim contact_after(padded, numbers[at]) == padded_number(numbers, contact_after(points, at))

  prove every other in 0..points.size {
    is_contact(padded, numbers[other]) == is_contact(points, other)
  } by {
    padding_keeps_contact(padded, points, numbers, other)
  }

  prove latest_contact(padded, numbers[at]) == padded_number(numbers, latest_contact(points, at))
  prove latest_contact(padded, padded.size)
    == padded_number(numbers, latest_contact(points, points.size))
  prove earliest_contact(padded, numbers[at])
    == padded_number(numbers, earliest_contact(points, at))
  prove earliest_contact(padded, 0) == padded_number(numbers, earliest_contact(points, 0))
}

proof fn padding_keeps_depths(padded: [Point], points: [Point], numbers: [Int]) {
  require is_padding(padded, points, numbers)
  claim every at in 0..points.size { dent_at(padded, numbers[at]) == dent_at(points, at) } by {
    padding_keeps_contact(padded, points, numbers, at)
    padding_keeps_flanks(padded, points, numbers, at)
  }

  claim every number in 0..padded.size { numbers.has(number) or dent_at(padded, number).top == 0 }
}

proof fn padding_keeps_tolerance(
  padded: [Point],
  points: [Point],
  numbers: [Int],
  tolerance: Tolerance?,
) {
  require is_padding(padded, points, numbers)
  claim meets(padded, tolerance) == meets(points, tolerance)

  padding_keeps_depths(padded, points, numbers)
}
