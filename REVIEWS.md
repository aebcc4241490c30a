# Reviews

## 2027-01-06, second review, at 788c1f9
**No bug was found.**

### What was tried
This went where the review below didn't, again through a separate program that added the package.
- The answers for large inputs. 966 scans of 16 to a million points, and 277 outlines, agreed with a new model in exact numbers. They included noisy traces of tilted parts, small parts far from the origin, many laps, slivers, and sizes beside each power of two up to 131,072. Up to eight steps left out the whole wrap, the farthest pair, half the points or a stretch across the list's end. Of 9,052 slot ranges, no end was off by more than 1e-15 radians.
- The same cases built as JavaScript and as WebAssembly. The output was the same, byte for byte.
- The speed when the wrap is large: up to 4.3 million corners, coordinates that share a power of two, sides split into many edges, half discs, and shapes of constant width with up to 24,490 ranges. No step took over a second, and those that are convex measured the same as outlines. Ten million random points took under 4 s a call.
- `has`, given degrees that were converted to radians, at every quarter turn up to four turns either way. In 18 million tries, a part that touched both walls always passed, and never with a unit less.
- A negative gap or tolerance and an out-of-range `Point`, `Vector` or `Fraction` panic in the caller, as README.md says. The least and greatest Int as a point's number, and lists of under three points, are refused. 200 tasks that shared a scan got the same answers as one.
- `stet prove deps` passes in the caller's project, and `stet release --no-tests` in the package.

### For the owner to decide
There's nothing new, and the two questions below are still open. Two small things were seen, and neither is a wrong answer:
- A range that ends exactly at rotation 0 can be rounded to just under pi, and then it's listed last and not first. The scan (174112685,-19786299), (-528632686,520294269), (175566907,152600723), (-20944208,767404582), (371096683,452491995) with a gap of 899729369 gives 0.1504 to 3.1415926535897927. `has(0.0)` is still true, but a caller that compares the ends itself would miss it.
- Built as plain JavaScript, a scan of a million points took 2.3 to 2.8 s, and up to 6.5 s with a tolerance. As WebAssembly it took 0.6 s at most. README.md's times are for a native build.

## 2027-01-06, at 076d586
**No bug was found.**

### What was tried
All of it went through a separate program that added the package as a user would.
- 60,000 outlines and scans, compared with a brute-force model in exact numbers. They had many ties, repeats, corners inside a side, either direction of travel, slivers, stars and coordinates at the bounds. Every answer, named corner and refusal agreed, as did the floats to within rounding.
- The scans among them had tolerances at and beside the deepest dent, and up to three steps of leaving points out, with repeated and unknown numbers.
- Their slots, at gaps from 0 to the largest Int, gave 374,000 ranges, of which 53,000 were exact fits. They were compared with the jams of every pair of corners, worked to 60 digits. The count, the order, the named pairs and `has` agreed, and no end was off by more than 1.3e-15 radians.
- A million points as a square, a line, copies, a grid, a spiral, a circle, a cluster with strays and at random. With every measurement, and with leaving out up to all of them, the slowest took 0.7 s.
- README.md's three examples print what it says.

### For the owner to decide
These are gaps that README.md or NOTES.md already names, and that could hurt a user.

1. **Should a caller be able to set a tolerance after leaving points out?** A speck can make false dents, and a scan that's refused can't have points left out. So the caller makes it with no tolerance, leaves the speck out, and may then apply one by `Scan(clean.points, tolerance)`. That measures rightly, but it treats the stand-in copies in `points` as real, so leaving more out can go wrong with no warning. Take (0,0), (40,-5), (80,0), (80,30), (40,28), (0,30), and `clean = scan.without([1])`.
   - `clean.without([2])` has the wrap 0, 3, 5 and the width 28.09.
   - `Scan(clean.points, tolerance: 2).without([2])` has the wrap 0, 1, 3, 5 and the width 30. Point 1 is named again, at point 2's place.
2. **Should the tolerance apply at each step of leaving points out?** This is the open question in NOTES.md. Take (0,0), (0,30), (40,15), (80,0), (80,30), (0,30), with tolerance 14. Leaving out 1 and 2 at once passes, but leaving out 1 first is refused for a dent of depth 15 at point 2. The ticket says that several steps measure the same as one, and makes no exception. The caller does get a refusal, and not a wrong answer.

Two more were seen, which the owner has already settled as rules. An outline that crosses itself can be refused at a sound corner. And `has` can turn away an exact fit after many turns: for (0,0), (12,5), (2,29), (-10,24) and a gap of 13, it first did after 22.
