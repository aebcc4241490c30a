// Measures a convex outline or a raw scan, whichever way it lies, by rolling parallel lines around
// it like the jaws of a caliper.
//
// Corners go by their positions in the list that `Outline.new` was given. Edge i runs from corner i
// to the next one, and the last edge returns to corner 0. A scan's points go by their positions
// too, and a side of its wrap goes by the corner where it starts.

pub module

// No call may overflow or crash, including one that's added later.
must not panic

part src/outline
part src/scan
part src/strays
part src/dent
part src/wrap
part src/jaw
part src/diameter
part src/tightest
part src/rectangle
part src/width
part src/slot
part src/terms
part proofs/arithmetic
part proofs/plane
part proofs/sides
part proofs/convexity
part proofs/refusal
part proofs/acceptance
part proofs/jaw
part proofs/diameter
part proofs/tightest
part proofs/wedge
part proofs/tilt
part proofs/half_turn
part proofs/slot
part proofs/stops
part proofs/chain
part proofs/ring
part proofs/dent
part proofs/shuffle
part proofs/padding

import ./src/fraction
import ./src/plane { Winding, after, before, edge_of }

pub const max_coordinate = plane.max_coordinate

pub type Coordinate = plane.Coordinate
pub type Offset = plane.Offset
pub type Point = plane.Point
pub type Vector = plane.Vector

pub type Fraction = fraction.Fraction
pub type Numerator = fraction.Numerator
pub type Denominator = fraction.Denominator
