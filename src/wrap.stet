// The polygon that the jaws roll around.

part of calipers

// The smallest convex polygon that holds some points. Answers name its vertices by their numbers
// among those points.
type Wrap {
  points: ProofOnly<List<Point>>,

  // The numbers of the points at which it turns, in the direction of travel.
  turns: List<Size>,

  // The places of those points. A side runs from each to the next.
  vertices: List<Point>,
  winding: Winding,
}
  claim @vertices.size >= 3 and are_vertices(@points, @turns, @vertices)
  claim every at in 0..@vertices.size { turns_inward(@vertices, @winding, at) }
  claim encloses(@vertices, @winding, @points)
  claim fans_out(@vertices, @winding, @vertices.size)
