# Reviews

## 2027-01-06, at 076d586
**No bug was found.**

### What was tried
All of it went through a separate program that added the package as a user would.
- 60,000 outlines and scans, compared with a brute-force model in exact numbers. They had many ties, repeats, corners inside a side, either direction of travel, slivers, stars and coordinates at the bounds. Every answer, named corner and refusal agreed, as did the floats to within rounding.
- The scans among them had tolerances at and beside the deepest dent, and up to three steps of leaving points out, with repeated and unknown numbers.
- Their slots, at gaps from 0 to the largest Int, gave 374,000 ranges, of which 53,000 were exact fits. They were compared with the jams of every pair of corners, worked to 60 digits. The count, the order, the named pairs and `has` agreed, and no end was off by more than 1.3e-15 radians.
- A million points as a square, a line, copies, a grid, a spiral, a circle, a cluster with strays and at random. With every measurement, and with leaving out up to all of them, the slowest took 0.7 s.
- README.md's three examples print what it says.

### For the owner to decide
These are gaps that README.md or NOTES.md already names, and that could hurt a user.

1. **Should a caller be able to set a tolerance after leaving points out?** A speck can make false dents, and a scan that's refused can't have points left out. So the caller makes it with no tolerance, leaves the speck out, and may then apply one by `Scan(clean.points, tolerance)`. That measures rightly, but it treats the stand-in copies in `points` as real, so leaving more out can go wrong with no warning. Take (0,0), (40,-5), (80,0), (80,30), (40,28), (0,30), and `clean = scan.without([1])`.
   - `clean.without([2])` has the wrap 0, 3, 5 and the width 28.09.
   - `Scan(clean.points, tolerance: 2).without([2])` has the wrap 0, 1, 3, 5 and the width 30. Point 1 is named again, at point 2's place.
2. **Should the tolerance apply at each step of leaving points out?** This is the open question in NOTES.md. Take (0,0), (0,30), (40,15), (80,0), (80,30), (0,30), with tolerance 14. Leaving out 1 and 2 at once passes, but leaving out 1 first is refused for a dent of depth 15 at point 2. The ticket says that several steps measure the same as one, and makes no exception. The caller does get a refusal, and not a wrong answer.

Two more were seen, which the owner has already settled as rules. An outline that crosses itself can be refused at a sound corner. And `has` can turn away an exact fit after many turns: for (0,0), (12,5), (2,29), (-10,24) and a gap of 13, it first did after 22.
