# calipers
Measures a convex outline or a raw scan, whichever way it happens to lie: its diameter, its narrowest width, its tightest enclosing rectangles, and the rotations at which it passes through a slot. Each answer names the corners that fix it.

Add the package with `stet add PATH/TO/THIS/FOLDER shop/calipers`, and then:

```stet
import shop/calipers { Outline, Point }

fn main() {
  outline = Outline([Point { x: 0, y: 0 }, Point { x: 40, y: 0 }, Point { x: 0, y: 30 }])

  diameter = outline.diameter()
  Console.print("{diameter.length()} from corner {diameter.first} to {diameter.second}")
  // 50 from corner 1 to 2

  width = outline.width()
  Console.print("{width.length()} from edge {width.edge} to corner {width.opposite}")
  // 24 from edge 1 to corner 0

  box = outline.least_perimeter_rectangle()
  Console.print("{box.base()} by {box.height()}, area {box.area()}")
  // 40 by 30, area 1200

  if outline.through_slot(25) is :within(ranges) {
    for range in ranges {
      from = range.from.angle.to_degrees().to_fixed(1)
      Console.print("turn it by {from} to {range.to.angle.to_degrees().to_fixed(1)} degrees")
      // turn it by 123.6 to 128.7 degrees
    }
  }
}
```

demo/main.stet is a longer program, which also handles a refusal.

## The outline
`Outline(corners)` takes the corners in order, clockwise or counterclockwise. Coordinates are whole numbers within ±1,000,000,000, so choose a unit that's fine enough, such as micrometers. For numbers from outside, use `Point.of(x, y)`, which returns none if one is out of range.

Corners are numbered from 0 as you gave them, and edge i runs from corner i to the next. A corner may repeat the one before it or lie in the middle of a side, and the last may repeat the first. Anything that isn't convex fails with a `Refusal`:

| Refusal | Meaning |
|-|-|
| `:dent(corner)` | The outline turns the wrong way there. |
| `:spike(corner)` | It goes back the way that it came there. |
| `:winds_more_than_once` | It always turns the same way, but crosses or retraces itself, as a star does. |
| `:flat` | It doesn't have three corners that are out of line. |

When an outline crosses itself, the corner that's named may be a sound one. In (0, 0), (100, 0), (100, 10), (50, -30), (0, 10), corner 3 is the stray, but the dent is reported at corner 0.

## A scan
A real scan is never quite convex, so give it to `Scan` as it is:

```stet
import shop/calipers { Point, Scan }

fn main() {
  pairs = [(0, 0), (40, 1), (80, 0), (79, 15), (80, 30), (40, 28), (0, 30), (0, 0)]
  points = pairs.map(((x, y)) => Point { x, y })
  scan = Scan(points, tolerance: 2)
  Console.print("{scan.wrap_corners()}")
  // [0, 2, 4, 6]

  width = scan.width()
  if scan.side_end(width.edge) is some(end) {
    Console.print("{width.length()} from side {width.edge}-{end} to point {width.opposite}")
    // 30 from side 0-2 to point 4
  }

  if scan.deepest_dent() is some(dent) {
    Console.print("point {dent.point} is {dent.depth()} deep, between {dent.contacts}")
    // point 5 is 2 deep, between (4, 6)
  }

  _ = Scan(points, tolerance: 1) catch refusal { Console.print("{refusal}") }
  // the scan has a dent of depth 2 at point 5
}
```

The points may be in any order, with repeats and inside points. What's measured is their *wrap*: the smallest convex outline that holds them all, with corners only where it really turns. A scan has all the measurements below, and each answer uses the scan's own numbers:
- A run of equal points counts as one and goes by its last number, so a closing copy of point 0 goes by 0. A corner that's visited several times goes by the lowest such number.
- `wrap_corners()` lists the corners from the lowest-numbered, in the scan's direction of travel. That's the sign of its area, and counterclockwise if that's 0.
- A result's `edge` is a side of the wrap, which goes by the corner where it starts. `side_end(side)` gives the corner where it ends, or none if no side goes by that number.

A point that lies at a corner of the wrap is a *contact*. Any other point's depth is its distance from the endless line through the contacts before and after it in the list, going round past the end, or from their place if they coincide. So a notch is measured from its mouth. `deepest_dent()` gives the `point`, its two `contacts`, the exact `squared_depth`, and `depth()` as a float. A tie goes to the lowest number, and it's none if no depth is above 0.

**Depths only mean something for points that were traced in order, once around the part.** For any others, leave the tolerance out.

The tolerance is any whole number from 0 up, and never changes a measurement. A scan fails with a `ScanRefusal`:

| Refusal | Meaning |
|-|-|
| `:dent(dent)` | This is its deepest dent, and it's deeper than the tolerance. An equal depth passes. The exact depth decides, so the rounded one in the text can look equal. |
| `:flat` | It doesn't have three points that are out of line. |

## Leaving strays out
One speck of dust can set a measurement. `without(numbers)` gives the same scan without those points, and the rest keep their numbers:

```stet
import shop/calipers { Point, Scan }

fn main() {
  pairs = [(0, 0), (40, -5), (80, 0), (80, 30), (40, 28), (0, 30)]
  scan = Scan(pairs.map(((x, y)) => Point { x, y }))
  Console.print("{scan.width().length()} wide, at point {scan.width().opposite}")
  // 35 wide, at point 1

  clean = scan.without([1])
  Console.print("{clean.width().length()} wide, with corners {clean.wrap_corners()}")
  // 30 wide, with corners [0, 2, 3, 5]
}
```

Every answer is the one that you'd get by deleting those points yourself, but with the original numbers. Another point at the same place stays, and the original scan doesn't change. The numbers may be in any order, repeated or already left out, and more can be left out of the result.

It fails with `NoSuchPoint { number }` for the first number that the scan never had. Otherwise it fails with a `ScanRefusal` if what remains is flat, or has a dent that's deeper than the scan's tolerance. **The tolerance still applies at each step,** and leaving a point out can uncover a deeper dent. If that's a stray too, leave both out in one call.

The result's `points` is as long as the original's, so an answer's numbers still index it. In place of a point that's left out, it has a copy of the next one that remains, going round past the end. Look a stray up in the original scan. **Don't make a new scan from a result's `points`.** It takes those copies for real points, so one that you left out can be named and measured again.

## Setting a tolerance afterwards
A speck makes false dents, so a scan with a tolerance may be refused before you can leave the speck out. Make it with no tolerance, leave the speck out, and then call `with_tolerance`:

```stet
import shop/calipers { Point, Scan }

fn main() {
  pairs = [(0, 0), (20, 0), (30, -6), (40, 0), (80, 0), (80, 30), (0, 30)]
  scan = Scan(pairs.map(((x, y)) => Point { x, y }))
  _ = scan.with_tolerance(4) catch :dent(dent) { Console.print("a dent at point {dent.point}") }
  // a dent at point 3

  clean = scan.without([2]).with_tolerance(4)
  Console.print("{clean.width().length()} wide, with corners {clean.wrap_corners()}")
  // 30 wide, with corners [0, 4, 5, 6]
}
```

It gives the same scan with that tolerance, in place of any earlier one, whether stricter or looser. Points that were left out stay out, and the rest keep their numbers. It fails with `:dent(dent)`, the deepest dent of the remaining points, if that's deeper than the tolerance. The original scan doesn't change, and keeps its own tolerance.

## The measurements
| Call | Exact | As floats | What fixes it |
|-|-|-|-|
| `diameter()` | `squared` | `length()` | Corners `first` and `second` |
| `width()` | `squared`, `direction` | `length()`, `direction.angle()` | `edge`, and corner `opposite` |
| `least_area_rectangle()`, `least_perimeter_rectangle()` | `area()`, `squared_half_perimeter()`, `along`, `inward` | `base()`, `height()`, `perimeter()`, `corners()`, `along.angle()` | `edge`, and corners `behind`, `ahead` and `opposite` |
| `through_slot(gap)` | Which ranges there are | Each range's `from.angle` and `to.angle` | `from.corners` and `to.corners`, the pairs that jam |

An exact value that needn't be whole is a `Fraction` in lowest terms, with `numerator`, `denominator`, `compare` and `to_float`. Where edges or sides tie, the lowest-numbered wins.

A slot's walls run along the y axis, `gap` apart. The outline is rotated first and then slides through, and may touch both walls. The answer is `:at_any_rotation`, `:at_no_rotation` or `:within(ranges)`. Angles are in radians, from the x axis toward the y axis. Each range includes its ends and repeats every half turn, and the first may start below 0, so test a rotation with `range.has(angle)`. An exact fit gives a range of one angle. The ends are rounded, so `has` counts an angle within 1e-14 radians of an end as that end. That covers the rounding in angles of up to four full turns either way.

The first range runs from 0 or below to 0 or above just when the part fits as it lies. Where a range starts or ends exactly at rotation 0, that end is exactly 0.

Each call takes time in proportion to the number of corners, apart from sorting a slot's ranges. For 3.5 million corners, the slowest took about a quarter of a second. Making a scan sorts its points. For a million of them, in order or shuffled, that and every measurement took about half a second in all.

## What's proved
These hold for every list of corners or points within the bounds, every gap and every tolerance. The claims are on the public calls, in words that src/terms.stet defines without the code's arithmetic. They take the standard library's claims, such as those about sorting, as given.

**The proofs cover the exact answers, and no float's value.** So `length()`, `depth()`, every angle, and a rectangle's `base()`, `height()`, `perimeter()` and `corners()` are only tested.

Accepting an outline:
- It's accepted just when it's convex: its corners aren't all on one line, none is outside any edge, and it doesn't turn at the same point twice.
- The refusal is `:flat` just when the corners are all on one line. Otherwise it names the lowest-numbered dent or spike, if there is one, and says which of the two it is. Any other refusal is `:winds_more_than_once`.

Accepting a scan:
- It's refused as `:flat` just when its points are all on one line. Otherwise it's refused just when there's a tolerance and some point is deeper, and the refusal has the deepest dent.
- The wrap holds every point, really turns at each of its corners, and has none twice. It runs in the direction of travel from its lowest number, and its corners are numbered as "A scan" says above. `side_end` gives the next corner, and none for any other number.
- The deepest dent's squared depth is exact, and its contacts are the nearest before and after it. No point is deeper, and no lower-numbered one is as deep. There's none just when every depth is 0.

Measuring an outline or a scan (for a scan, read "point" for "corner", and "side of the wrap" for "edge"):
- The squared diameter is exactly that of the two corners that are named, and no two corners are farther apart.
- Every corner is between the width's jaws and inside each rectangle. One jaw or side lies along the named edge, and the named corners touch the others.
- The squared width, the area and the squared half perimeter are exact. No direction gives a smaller one, whether or not it's an edge's, and no lower-numbered edge gives an equal one.
- In a scan, every point that a measurement or a slot names is one of `wrap_corners()`.
- Shuffling a scan, or changing its tolerance, changes neither its diameter, its width, its least area nor its least perimeter.
- Every fraction is in lowest terms, and reducing it kept its value. Comparing two is exact, by `compare` or by `==`.

A slot, for an outline or a scan:
- The answer is `:at_any_rotation` just when the outline fits in every direction, which is when the gap is at least the diameter.
- It's `:at_no_rotation` just when the outline fits in no direction, which is when the gap is less than the width.
- Otherwise there's at least one range, and each end names two corners, lower first, that are farther apart than the gap. **Which rotations pass is only tested.**

Leaving points out of a scan:
- Just the numbered points go, along with any that had gone already. The rest keep their numbers and places, and neither a refusal nor an answer of the result names one that has gone.
- It fails with `NoSuchPoint` just when the scan never had one of the numbers, and names the first. Otherwise it's refused just when the remaining points are all on one line, which gives `:flat`, or have a dent that's deeper than the scan's tolerance.
- The result has the same exact diameter, width, least area, least perimeter and direction of travel as a scan of just the remaining points. It has the same deepest dent too, by the original numbers.
- If a first step is accepted, a second gives the same scan as leaving all their points out at once, or both ways are refused.

Setting a scan's tolerance:
- It's refused just when the remaining points have a deeper dent, and the refusal has the scan's deepest dent.
- Otherwise the result has the new tolerance, and nothing else changes. The wrap, the deepest dent, every measurement and every slot's answer are the same.
- A point that was left out stays out, whatever tolerances are set and whatever is left out afterwards.

Every call:
- None overflows or panics, including those that return floats, as long as memory lasts. A number that's out of range panics before the call, as the last section says.
- Making an outline or a scan, leaving points out, setting a tolerance, finding the exact measurements or the deepest dent, and trying a slot always end.

"Every direction" means that of every vector with whole coordinates, however large, and those come as near as you like to any angle.

## What's only tested
- A slot's ranges: how many there are, their order, their angles, that the named corners are the ones that jam there, and `has`. They're compared with rotating the corners: at random, at and just past each end, at exact fits, and with each pair of corners broadside.
- That the first range has rotation 0 just when the part fits as it lies, and which ends are exactly 0. They're compared with whole-number answers, for random outlines and scans in gaps at and beside their extent along x.
- Which corners are named when several would do.
- That leaving points out gives the same wrap, the same named corners and sides, the same ranges in a slot and the same dent in a refusal as deleting them does.
- That making a scan with a tolerance changes no other part of an answer, and that a convex outline with no corner in the middle of a side gets the same answers as a scan.
- The value of every other float.
- `Point.of`, and the wording of refusals and fractions.
- The speed, by test/largest.stet, which fails if measuring 3.5 million corners takes over a minute, or if measuring a scan of a million points, leaving points out of it or setting its tolerance takes over 15 seconds.

## What's checked as it runs
Where your own code writes a `Point`, a `Vector`, a `Fraction`, a gap or a tolerance from a number that's out of range, it panics there. `Point.of` returns none instead.
