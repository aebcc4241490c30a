// Wedges of directions, and why a jaw stays on one corner as it turns from one side to the next.

part of calipers

spec data Wedge { from: Direction, to: Direction }

spec fn Wedge.left(self) -> Wedge { Wedge { from: @from.left(), to: @to.left() } }

spec fn Wedge.negated(self) -> Wedge { Wedge { from: @from.negated(), to: @to.negated() } }

// It's left open at its start, so that two wedges that surround one direction have a real overlap.
spec fn Wedge.surrounds(self, winding: Winding, toward: Direction) -> Bool {
  sweep(winding, @from, @to) > 0
    and sweep(winding, @from, toward) > 0
    and sweep(winding, toward, @to) >= 0
}

spec fn Wedge.spans(self, winding: Winding, toward: Direction) -> Bool {
  sweep(winding, @from, @to) > 0
    and sweep(winding, @from, toward) >= 0
    and sweep(winding, toward, @to) >= 0
}

spec fn Wedge.contains(self, winding: Winding, other: Wedge) -> Bool {
  @spans(winding, other.from) and @spans(winding, other.to)
}

spec fn Wedge.overlap(self, winding: Winding, other: Wedge) -> Wedge {
  Wedge {
    from: if sweep(winding, @from, other.from) > 0 { other.from } else { @from },
    to: if sweep(winding, other.to, @to) > 0 { other.to } else { @to },
  }
}

// The weights that make a direction out of a wedge's two bounds.
spec fn Wedge.blend(self, winding: Winding, toward: Direction, at_from: Int, at_to: Int) -> Int {
  sweep(winding, toward, @to) * at_from + sweep(winding, @from, toward) * at_to
}

proof fn later_start_is_inside(winding: Winding, a: Wedge, b: Wedge, toward: Direction) {
  require a.surrounds(winding, toward), b.surrounds(winding, toward)
  claim if sweep(winding, a.from, b.from) >= 0 { sweep(winding, b.from, a.to) > 0 }

  turns_relate(winding, a.from, b.from, toward, a.to)
}

proof fn earlier_end_is_inside(winding: Winding, a: Wedge, b: Wedge, toward: Direction) {
  require a.surrounds(winding, toward), b.surrounds(winding, toward)
  claim if sweep(winding, b.to, a.to) >= 0 { sweep(winding, a.from, b.to) > 0 }

  if sweep(winding, a.from, b.from) >= 0 {
    later_start_is_inside(winding, a, b, toward)
    turns_relate(winding, a.from, b.from, b.to, a.to)
  }
}

proof fn overlap_is_inside(winding: Winding, a: Wedge, b: Wedge, toward: Direction) {
  require a.surrounds(winding, toward), b.surrounds(winding, toward)
  claim a.overlap(winding, b).surrounds(winding, toward)
  claim a.contains(winding, a.overlap(winding, b)) and b.contains(winding, a.overlap(winding, b))

  later_start_is_inside(winding, a, b, toward)
  earlier_end_is_inside(winding, a, b, toward)

  // Either wedge may be the one that starts later.
  later_start_is_inside(winding, b, a, toward)

  // Either may be the one that ends earlier.
  earlier_end_is_inside(winding, b, a, toward)
}

proof fn wedge_rotates(winding: Winding, wedge: Wedge, toward: Direction) {
  require wedge.surrounds(winding, toward)
  claim wedge.left().surrounds(winding, toward.left())
  claim wedge.negated().surrounds(winding, toward.negated())
}

// One jaw: it's steady in a wedge if the same corner is outermost at both bounds.

spec fn Wedge.middle(self) -> Direction { Direction { x: @from.x + @to.x, y: @from.y + @to.y } }

spec fn Wedge.pivot(self, corners: [Point]) -> Int { peak(corners, @middle(), corners.size) }

spec fn is_steady(corners: [Point], wedge: Wedge) -> Bool {
  corners.size > 0
    and is_outermost(corners, wedge.from, corners[wedge.pivot(corners)])
    and is_outermost(corners, wedge.to, corners[wedge.pivot(corners)])
}

proof fn shared_corner_is_steady(corners: [Point], wedge: Wedge, corner: Int) {
  require 0 <= corner < corners.size
  require is_outermost(corners, wedge.from, corners[corner]),
    is_outermost(corners, wedge.to, corners[corner])
  claim is_steady(corners, wedge)
}

proof fn level_blends(winding: Winding, wedge: Wedge, toward: Direction, point: Point) {
  claim sweep(winding, wedge.from, wedge.to) * level(point, toward)
    == wedge.blend(winding, toward, level(point, wedge.from), level(point, wedge.to))
}

proof fn reach_blends(corners: [Point], winding: Winding, wedge: Wedge, toward: Direction) {
  require is_steady(corners, wedge), wedge.spans(winding, toward)
  claim is_outermost(corners, toward, corners[wedge.pivot(corners)])
  claim sweep(winding, wedge.from, wedge.to) * reach(corners, toward)
    == wedge.blend(winding, toward, reach(corners, wedge.from), reach(corners, wedge.to))

  farthest = peak(corners, toward, corners.size)
  pivot = wedge.pivot(corners)
  level_blends(winding, wedge, toward, corners[farthest])
  level_blends(winding, wedge, toward, corners[pivot])
  mul_monotonic(
    level(corners[farthest], wedge.from),
    reach(corners, wedge.from),
    sweep(winding, toward, wedge.to),
  )
  mul_monotonic(
    level(corners[farthest], wedge.to),
    reach(corners, wedge.to),
    sweep(winding, wedge.from, toward),
  )
  prove sweep(winding, wedge.from, wedge.to) * reach(corners, toward)
    <= sweep(winding, wedge.from, wedge.to) * level(corners[pivot], toward)
}

proof fn stays_steady(corners: [Point], winding: Winding, wedge: Wedge, inner: Wedge) {
  require is_steady(corners, wedge), wedge.contains(winding, inner)
  claim is_steady(corners, inner)

  reach_blends(corners, winding, wedge, inner.from)
  reach_blends(corners, winding, wedge, inner.to)
}

spec fn Wrap.first_summit(self, toward: Direction) -> Int {
  top = peak(@vertices, toward, @vertices.size)
  if @is_first_summit(top, toward) { top } else { predecessor(top, @vertices.size) }
}

spec fn Wrap.wedge_at(self, at: Int) -> Wedge {
  Wedge { from: @out_of_side(predecessor(at, @vertices.size)), to: @out_of_side(at) }
}

proof fn side_is_outermost(wrap: Wrap, side: Int, toward: Direction) {
  require 0 <= side < wrap.vertices.size

  spec outward = wrap.out_of_side(side)
  spec rise = level(wrap.vertex_after(side), toward) - level(wrap.vertices[side], toward)
  claim has_length(wrap.vertices, side)
  claim is_outermost(wrap.points, outward, wrap.vertices[side])
  claim is_outermost(wrap.points, outward, wrap.vertex_after(side))
  claim (sweep(wrap.winding, outward, toward) > 0) == (rise > 0)

  area_is_level(
    wrap,
    side,
    wrap.points[peak(wrap.points, outward, wrap.points.size)],
    wrap.vertices[side],
  )
}

proof fn summit_has_wedge(wrap: Wrap, at: Int, toward: Direction) {
  require wrap.is_first_summit(at, toward)
  claim wrap.wedge_at(at).surrounds(wrap.winding, toward)
    and is_steady(wrap.points, wrap.wedge_at(at))

  wedge = wrap.wedge_at(at)
  previous = predecessor(at, wrap.vertices.size)
  side_is_outermost(wrap, previous, toward)
  side_is_outermost(wrap, previous, wedge.to)
  side_is_outermost(wrap, at, toward)
  level_points_are_in_line(
    wrap.winding,
    wedge.to,
    wrap.vertices[previous],
    wrap.vertices[at],
    wrap.vertex_after(at),
  )
  shared_corner_is_steady(wrap.points, wedge, wrap.turns[at])
}
