// Why padding a list with copies changes nothing about it but the numbers that its points go by.

part of calipers

// Whatever lies between two of the numbers, going round past the end, is a copy of the later point.
proof fn padding_copies_next(
  padded: [Point],
  points: [Point],
  numbers: [Int],
  at: Int,
  number: Int,
) {
  require is_padding(padded, points, numbers), 0 <= at < points.size, 0 <= number < padded.size
  require if at > 0 {
    numbers[at - 1] < number <= numbers[at]
  } else {
    number <= numbers[0] or numbers[numbers.size - 1] < number
  }

  decreases if number <= numbers[at] {
    numbers[at] - number
  } else {
    numbers[at] - number + padded.size
  }

  claim padded[number] == points[at]

  if number != numbers[at] {
    padding_copies_next(padded, points, numbers, at, successor(number, padded.size))
  }
}

proof fn padding_keeps_places(padded: [Point], points: [Point], numbers: [Int]) {
  require is_padding(padded, points, numbers)
  claim have_same_places(padded, points)
  claim is_on_one_line(padded) == is_on_one_line(points)

  prove every number in 0..padded.size { points.has(padded[number]) } by {
    next = numbers.find_where(kept => kept >= number) else 0
    padding_copies_next(padded, points, numbers, next, number)
  }
}

proof fn padding_keeps_contact(padded: [Point], points: [Point], numbers: [Int], at: Int) {
  require is_padding(padded, points, numbers), 0 <= at < points.size
  claim has_length(padded, numbers[at]) == has_length(points, at)
  claim is_contact(padded, numbers[at]) == is_contact(points, at)

  padding_copies_next(
    padded,
    points,
    numbers,
    successor(at, points.size),
    successor(numbers[at], padded.size),
  )
  padding_keeps_places(padded, points, numbers)
  prove every toward: Direction {
    sticks_out(padded, points[at], toward) == sticks_out(points, points[at], toward)
  }
}

proof fn padding_keeps_flanks(padded: [Point], points: [Point], numbers: [Int], at: Int) {
  require is_padding(padded, points, numbers), 0 <= at < points.size
  claim contact_before(padded, numbers[at]) == padded_number(numbers, contact_before(points, at))
  claim contact_after(padded, numbers[at]) == padded_number(numbers, contact_after(points, at))

  prove every other in 0..points.size {
    is_contact(padded, numbers[other]) == is_contact(points, other)
  } by {
    padding_keeps_contact(padded, points, numbers, other)
  }

  prove latest_contact(padded, numbers[at]) == padded_number(numbers, latest_contact(points, at))
  prove latest_contact(padded, padded.size)
    == padded_number(numbers, latest_contact(points, points.size))
  prove earliest_contact(padded, numbers[at])
    == padded_number(numbers, earliest_contact(points, at))
  prove earliest_contact(padded, 0) == padded_number(numbers, earliest_contact(points, 0))
}

proof fn padding_keeps_depths(padded: [Point], points: [Point], numbers: [Int]) {
  require is_padding(padded, points, numbers)
  claim every at in 0..points.size { dent_at(padded, numbers[at]) == dent_at(points, at) } by {
    padding_keeps_contact(padded, points, numbers, at)
    padding_keeps_flanks(padded, points, numbers, at)
  }

  claim every number in 0..padded.size { numbers.has(number) or dent_at(padded, number).top == 0 }
}

proof fn padding_keeps_tolerance(
  padded: [Point],
  points: [Point],
  numbers: [Int],
  tolerance: Tolerance?,
) {
  require is_padding(padded, points, numbers)
  claim meets(padded, tolerance) == meets(points, tolerance)

  padding_keeps_depths(padded, points, numbers)
}

proof fn padding_keeps_deepest(
  padded: [Point],
  points: [Point],
  numbers: [Int],
  in_padded: Dent?,
  in_points: Dent?,
) {
  require is_padding(padded, points, numbers)
  require is_deepest(in_padded, padded, padded.size), is_deepest(in_points, points, points.size)
  claim is_renumbered(in_padded, in_points, numbers)

  padding_keeps_depths(padded, points, numbers)
  if in_padded is some(same) and in_points is some(dent) {
    prove same.point == numbers[dent.point]
    padding_keeps_flanks(padded, points, numbers, dent.point)
    equal_ratios_compare_alike(
      ratio_of(same.squared_depth),
      dent_at(points, dent.point),
      ratio_of(dent.squared_depth),
    )
    fraction.equality_compares_values(same.squared_depth, dent.squared_depth)
  }
}

// An edge of no length adds no area.
proof fn copies_add_no_area(path: [Point], from: Int, to: Int) {
  require 0 <= from <= to <= path.size, every at in from..to { not has_length(path, at) }
  decreases to - from
  claim shoelace(path, to) == shoelace(path, from)

  if from < to { copies_add_no_area(path, from, to - 1) }
}

proof fn padding_keeps_area(padded: [Point], points: [Point], numbers: [Int], count: Int) {
  require is_padding(padded, points, numbers), 0 <= count <= points.size
  decreases count

  spec end = if count < points.size { numbers[count] } else { padded.size }
  claim shoelace(padded, end) == shoelace(points, count)

  if count == 0 {
    // Only copies come before the first number.
    copies_add_no_area(padded, 0, end)
  } else {
    last = numbers[count - 1]
    padding_keeps_area(padded, points, numbers, count - 1)
    padding_copies_next(
      padded,
      points,
      numbers,
      successor(count - 1, points.size),
      successor(last, padded.size),
    )
    copies_add_no_area(padded, last + 1, end)
  }
}

proof fn padding_keeps_direction(padded: [Point], points: [Point], numbers: [Int]) {
  require is_padding(padded, points, numbers)
  claim direction_of_travel(padded) == direction_of_travel(points)

  padding_keeps_area(padded, points, numbers, points.size)
}

proof fn padding_is_unique(a: [Point], b: [Point], points: [Point], numbers: [Int]) {
  require is_padding(a, points, numbers), is_padding(b, points, numbers), a.size == b.size
  claim a == b

  prove every number in 0..a.size { a[number] == b[number] } by {
    next = numbers.find_where(kept => kept >= number) else 0
    padding_copies_next(a, points, numbers, next, number)
    padding_copies_next(b, points, numbers, next, number)
  }
}

proof fn same_numbers_remain(a: Scan, from_a: [Int], b: Scan, from_b: [Int], count: Int) {
  require 0 <= count <= a.points.size, a.points.size == b.points.size
  require every at in 0..count {
    (a.is_left_out[at] or from_a.has(at)) == (b.is_left_out[at] or from_b.has(at))
  }

  decreases count
  claim a.numbers_without(from_a, count) == b.numbers_without(from_b, count)

  if count > 0 { same_numbers_remain(a, from_a, b, from_b, count - 1) }
}
