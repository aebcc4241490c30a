# calipers
This package measures a flat part, whichever way it happens to lie. It finds the part's diameter, its narrowest width, its tightest enclosing rectangles, and the rotations at which it passes through a slot. Each answer names the points that fix it.

Use a `Scan` for points that came from a real part. They may be noisy, repeated or in any order. What's measured is their *wrap*, which is the smallest convex outline that holds them all.

Use an `Outline` for a shape that must be exactly convex, such as one from a drawing. It refuses even the slightest dent, so it will refuse most real scans.

## Measuring a scanned part
Add the package with `stet add PATH/TO/THIS/FOLDER shop/calipers`. This program measures a block whose scan has some noise and a speck of dust:

```stet
import shop/calipers { Point, Scan }

fn main() {
  pairs = [(0, 0), (20, 1), (40, -6), (80, 0), (79, 15), (80, 30), (40, 28), (0, 30)]
  raw = Scan(pairs.map(((x, y)) => Point { x, y }))
  Console.print("{raw.width().length()} wide, at point {raw.width().opposite}")
  // 36 wide, at point 2

  // Point 2 is the speck. Leave it out, and then refuse any dent that's more than 2 deep.
  scan = raw.without([2]).with_tolerance(2)

  diameter = scan.diameter()
  length = diameter.length().to_fixed(1)
  Console.print("{length} long, from point {diameter.first} to {diameter.second}")
  // 85.4 long, from point 0 to 5

  Console.print("{scan.width().length()} wide")
  // 30 wide

  box = scan.least_area_rectangle()
  Console.print("it fits in a box of {box.base()} by {box.height()}")
  // it fits in a box of 80 by 30

  if scan.through_slot(35) is :within(ranges) {
    for range in ranges {
      from = range.from.angle.to_degrees().to_fixed(1)
      to = range.to.angle.to_degrees().to_fixed(1)
      Console.print("it passes a slot of 35 if it's turned by {from} to {to} degrees")
      // it passes a slot of 35 if it's turned by 86.4 to 93.6 degrees
    }
  }

  _ = scan.with_tolerance(1) catch refusal { Console.print("{refusal}") }
  // the scan has a dent of depth 2 at point 6
}
```

Coordinates are whole numbers within ±1,000,000,000, so choose a unit that's fine enough, such as micrometers. A gap or a tolerance is any whole number from 0 up. **Your code panics if it makes a `Point`, a `Vector`, a `Fraction`, a gap or a tolerance from a number that's out of range.** For coordinates from outside, use `Point.of(x, y)`, which returns none instead.

## Reading the answers
| Call | Exact | As floats | What fixes it |
|-|-|-|-|
| `diameter()` | `squared` | `length()` | `first` and `second` |
| `width()` | `squared`, `direction` | `length()`, `direction.angle()` | `edge` and `opposite` |
| `least_area_rectangle()`, `least_perimeter_rectangle()` | `area()`, `squared_half_perimeter()`, `along`, `inward` | `base()`, `height()`, `perimeter()`, `corners()`, `along.angle()` | `edge`, `behind`, `ahead` and `opposite` |
| `through_slot(gap)` | Which ranges there are | Each range's `from.angle` and `to.angle` | `from.corners` and `to.corners`, the pairs that jam |

Points are numbered from 0 as you gave them. In a scan, an `edge` is a side of the wrap, and goes by the corner where it starts. `side_end(side)` gives the corner where it ends, and `wrap_corners()` lists the wrap's corners. An exact value that needn't be whole is a `Fraction` in lowest terms. NOTES.md says which point is named when several would do.

A slot's walls run along the y axis, `gap` apart. The part is rotated first and then slides straight through, and it may touch both walls. The answer is `:at_any_rotation`, `:at_no_rotation` or `:within(ranges)`. Angles are in radians, from the x axis toward the y axis.

Each range includes its ends and repeats every half turn, and the first may start below 0, so **test a rotation with `range.has(angle)`.** The ends are rounded, so `has` counts an angle within 1e-14 radians of an end as that end. That covers angles of up to four full turns either way.

## Dents and strays in a scan
A point at a corner of the wrap is a *contact*. Any other point's *depth* is its distance from the endless line through the contacts before and after it in the list, so a notch is measured from its mouth. `deepest_dent()` returns the deepest point, or none if no depth is above 0.

`Scan(points, tolerance: 2)` and `scan.with_tolerance(2)` fail with `:dent(dent)` if the deepest dent is deeper than 2. The exact depth decides, so the rounded one in the refusal's text can look equal. A scan fails with `:flat` if its points are all on one line. `without(numbers)` gives the answers that deleting those points would, but with the original numbers. It fails with `NoSuchPoint` for a number that the scan never had. Both methods return a new scan, and leave the original as it was.

- **Depths only mean something for points that were traced in order, once around the part.** For any others, leave the tolerance out.
- **A speck makes false dents,** so leave it out before you set a tolerance, as the example does.
- **The tolerance applies each time that you leave points out,** and leaving one out can uncover a deeper dent. If that's a stray too, leave both out in one call.
- **Don't make a new scan from a result's `points`.** That list is padded with a copy of another point in place of each stray, so that the numbers still index it. A new scan takes the padding for real points, so a number that you left out can be named and measured again. Look a stray up in the original scan.

## Measuring an outline
`Outline(corners)` takes the corners in order, clockwise or counterclockwise, and has the same measurements. Edge i runs from corner i to the next. demo/main.stet shows one in use. Anything that isn't convex fails with a `Refusal`:

| Refusal | Meaning |
|-|-|
| `:dent(corner)` | The outline turns the wrong way there. |
| `:spike(corner)` | It goes back the way that it came there. |
| `:winds_more_than_once` | It always turns the same way, but crosses or retraces itself, as a star does. |
| `:flat` | It doesn't have three corners that are out of line. |

**When an outline crosses itself, the corner that's named may be a sound one.** In (0, 0), (100, 0), (100, 10), (50, -30), (0, 10), corner 3 is the stray, but the dent is reported at corner 0.

## Speed
Each call takes time in proportion to the number of points, apart from sorting a scan's points and a slot's ranges. **These times are for a native build,** such as `stet build` makes. On an outline of 3.5 million corners, the slowest call took about a quarter of a second. Making a scan of a million points and taking every measurement took up to about a second in all.

## What's proved
The proofs cover the exact answers, for every input within the bounds. They take the standard library's claims as given. The claims are on the public calls, and src/terms.stet defines their words, apart from those about fractions in src/fraction.stet.

- An outline is accepted just when it's convex. A scan is accepted just when it isn't flat and has no dent deeper than its tolerance. A refusal gives the true reason.
- A scan's wrap holds every point, and its deepest dent is exact.
- The diameter is exact, and no two points are farther apart.
- The whole part fits within the width and inside each rectangle, and the points that are named touch them. Their sizes are exact, no direction gives a smaller one, and a tie goes to the lowest-numbered edge. "Direction" means that of any vector with whole coordinates, and those come as near as you like to every angle.
- A slot says `:at_any_rotation` just when the gap is at least the diameter, and `:at_no_rotation` just when it's less than the width.
- Shuffling a scan changes neither its diameter, its width, its least area nor its least perimeter. Leaving points out gives the same four sizes and deepest dent as deleting them, and they're never named again. `with_tolerance` changes no answer.
- Fractions are in lowest terms, and compare exactly.
- No call overflows or panics, as long as memory lasts. Making a scan or an outline always ends, and so does each measurement.

## What's only tested
The tests in tests/ compare the package with worked cases and with slow models.

- **No float's value is proved.** That includes `length()`, `depth()`, every angle, and a rectangle's `base()`, `height()`, `perimeter()` and `corners()`.
- **Which rotations pass a slot is only tested.** So are the ranges' order, the corners that jam, `has`, and which ends are exactly 0.
- Which points a measurement names when several would do is only tested.
- Tests alone show that leaving points out gives the same wrap, named points, ranges and refused dent as deleting them.
- They also show that a tolerance given to `Scan` changes nothing that's named and no range, and that a convex outline with no corner in the middle of a side gets the same answers as a scan.
- `Point.of`, the wording of refusals and fractions, and the speed are only tested. test/largest.stet fails if 3.5 million corners take over a minute, or a scan of a million points takes over 15 seconds.
