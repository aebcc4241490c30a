// Terms and facts about a wrap's sides, which the proofs of all the measurements share.

part of calipers

spec fn Wrap.vertex_before(self, at: Int) -> Point { @vertices[predecessor(at, @vertices.size)] }

spec fn Wrap.vertex_after(self, at: Int) -> Point { @vertices[successor(at, @vertices.size)] }

spec fn Wrap.side(self, at: Int) -> Direction { departure(@vertices, at) }

spec fn Wrap.into_side(self, side: Int) -> Direction { inward_of(@winding, @side(side)) }

spec fn Wrap.out_of_side(self, side: Int) -> Direction { @into_side(side).negated() }

proof fn area_is_level(wrap: Wrap, side: Int, a: Point, b: Point) {
  require 0 <= side < wrap.vertices.size
  claim twice_area(wrap.winding, wrap.vertices[side], wrap.vertex_after(side), a)
      - twice_area(wrap.winding, wrap.vertices[side], wrap.vertex_after(side), b)
    == level(a, wrap.into_side(side)) - level(b, wrap.into_side(side))
}
