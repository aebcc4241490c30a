// Why the slot's jaws, which only stop where one lies along a side, can speak for every rotation.

part of calipers

// The diameter and the width.

proof fn short_outline_slides(points: [Point], walls: Direction, gap: Int) {
  require points.size > 0
  require every a in points {
    every b in points { squared_distance(a, b) <= gap * gap }
  }

  claim slides_through(points, walls, gap)

  near = points[peak(points, walls.left().negated(), points.size)]
  far = points[peak(points, walls.left(), points.size)]
  prove squared_distance(near, far) <= gap * gap
  short_span_fits(walls, aim(near, far), gap)
}

proof fn long_pair_jams(points: [Point], a: Int, b: Int, gap: Int) {
  require 0 <= a < points.size, 0 <= b < points.size
  require squared_distance(points[a], points[b]) > gap * gap
  claim not slides_through(points, aim(points[a], points[b]).left(), gap)

  length = squared_distance(points[a], points[b])
  walls = aim(points[a], points[b]).left()
  is_within_reach(points, a, walls.left())
  is_within_reach(points, b, walls.left().negated())
  prove spread(points, walls.left()) >= length
  prove walls.squared() == length
}

proof fn diameter_decides(corners: [Point], diameter: Diameter, gap: Int) {
  require diameter.is_between_corners(corners)
  require every a in corners {
    every b in corners { squared_distance(a, b) <= diameter.squared }
  }

  claim always_slides_through(corners, gap) == (diameter.squared <= gap * gap)
  claim not (always_slides_through(corners, gap) and never_slides_through(corners, gap))

  if diameter.squared <= gap * gap {
    prove every walls: Direction { slides_through(corners, walls, gap) } by {
      short_outline_slides(corners, walls, gap)
    }

    prove slides_through(corners, Direction { x: 0, y: 1 }, gap)
  } else {
    long_pair_jams(corners, diameter.first, diameter.second, gap)
  }
}

proof fn width_decides(corners: [Point], across: Direction, width: Ratio, gap: Int) {
  require not across.is_zero(), width.equals(measure(:height, corners, across))
  require width.bottom > 0, is_least(:height, corners, width)
  claim never_slides_through(corners, gap) == (gap * gap * width.bottom < width.top)

  if gap * gap * width.bottom < width.top {
    prove every walls: Direction {
      if walls.x != 0 or walls.y != 0 { not slides_through(corners, walls, gap) }
    } by {
      ratio_decides(width, measure(:height, corners, walls.left()), gap * gap)
    }
  } else {
    ratio_decides(measure(:height, corners, across), width, gap * gap)
    prove slides_through(corners, across.left().negated(), gap)
  }
}

// The jaws: they stay pressed against the outline as they turn.

// The headings in which a jaw can rest on this vertex.
spec fn Wrap.headings_at(self, at: Int) -> Wedge {
  Wedge { from: @side(predecessor(at, @vertices.size)), to: @side(at) }
}

spec fn Wrap.grips(self, heading: Direction, near: Int, far: Int) -> Bool {
  (heading.x != 0 or heading.y != 0)
    and 0 <= near < @vertices.size
    and 0 <= far < @vertices.size
    and @headings_at(near).spans(@winding, heading)
    and @headings_at(far).negated().spans(@winding, heading)
}

proof fn side_rises(wrap: Wrap, side: Int, heading: Direction) {
  require 0 <= side < wrap.vertices.size

  spec inward = inward_of(wrap.winding, heading)
  claim level(wrap.vertex_after(side), inward) - level(wrap.vertices[side], inward)
    == sweep(wrap.winding, heading, wrap.side(side))
}

proof fn jaw_is_outermost(wrap: Wrap, heading: Direction, at: Int) {
  require 0 <= at < wrap.vertices.size, wrap.headings_at(at).spans(wrap.winding, heading)
  claim is_outermost(wrap.points, inward_of(wrap.winding, heading.negated()), wrap.vertices[at])

  previous = predecessor(at, wrap.vertices.size)
  side_rises(wrap, previous, heading.negated())
  side_rises(wrap, at, heading.negated())
  summit_is_outermost(wrap, at, inward_of(wrap.winding, heading.negated()))
}

proof fn grip_is_spread(wrap: Wrap, heading: Direction, near: Int, far: Int, gap: Int) {
  require wrap.grips(heading, near, far)
  claim sweep(wrap.winding, heading, wrap.span(near, far)) >= 0
  claim slides_through(wrap.points, heading, gap)
    == (leeway(heading, wrap.span(near, far), gap) >= 0)

  inward = inward_of(wrap.winding, heading)
  jaw_is_outermost(wrap, heading, near)
  jaw_is_outermost(wrap, heading.negated(), far)
  prove inward_of(wrap.winding, heading.negated()) == inward.negated()
  is_within_reach(wrap.points, wrap.turns[near], inward)
  prove spread(wrap.points, inward) == sweep(wrap.winding, heading, wrap.span(near, far))
}

proof fn is_on_bound(winding: Winding, wedge: Wedge, toward: Direction) {
  require wedge.spans(winding, toward), toward.x != 0 or toward.y != 0
  claim sweep(winding, toward, wedge.to) > 0 or is_same_way(toward, wedge.to)

  if is_same_way(toward, wedge.to.negated()) {
    same_way_turns_alike(toward, wedge.to.negated(), wedge.from)
  }
}

// Whatever is on the way from a direction in a wedge to the wedge's end is in it too.
proof fn stays_in_wedge(winding: Winding, wedge: Wedge, from: Direction, to: Direction) {
  require wedge.spans(winding, from), from.x != 0 or from.y != 0
  require sweep(winding, from, to) > 0 or is_same_way(from, to), sweep(winding, to, wedge.to) >= 0
  claim wedge.spans(winding, to)

  if is_same_way(from, to) {
    same_way_turns_alike(from, to, wedge.from)
  } else if is_same_way(from, wedge.to) {
    same_way_turns_alike(from, wedge.to, to)
  } else {
    turns_relate(winding, wedge.from, from, to, wedge.to)
  }
}

// The same two vertices are gripped on the way to whichever jaw next lies along a side.
spec fn Wrap.next_heading(self, near: Int, far: Int) -> Direction {
  far_side = @side(far).negated()
  if sweep(@winding, @side(near), far_side) > 0 { @side(near) } else { far_side }
}

proof fn grip_lasts(wrap: Wrap, heading: Direction, near: Int, far: Int) {
  require wrap.grips(heading, near, far)

  spec next = wrap.next_heading(near, far)
  claim wrap.grips(next, near, far)
  claim sweep(wrap.winding, heading, next) > 0 or is_same_way(heading, next)

  is_on_bound(wrap.winding, wrap.headings_at(near), heading)
  stays_in_wedge(wrap.winding, wrap.headings_at(near), heading, next)

  // The far jaw stays on its vertex too.
  stays_in_wedge(wrap.winding, wrap.headings_at(far).negated(), heading, next)
}

proof fn jaw_moves_on(wrap: Wrap, at: Int) {
  require 0 <= at < wrap.vertices.size

  spec wedge = wrap.headings_at(successor(at, wrap.vertices.size))
  claim wedge.spans(wrap.winding, wrap.side(at))
  claim wedge.negated().spans(wrap.winding, wrap.side(at).negated())
}

proof fn wedge_is_convex(winding: Winding, outer: Wedge, inner: Wedge, toward: Direction) {
  require outer.contains(winding, inner), inner.spans(winding, toward)
  claim outer.spans(winding, toward)

  turns_relate(winding, outer.from, inner.from, toward, inner.to)
  turns_relate(winding, inner.from, toward, inner.to, outer.to)
}

// The headings between two stops: each is a blend of the two.

// The leeway's cross term, when it's worked out for a blend of the wedge's bounds.
spec fn mixed_leeway(winding: Winding, wedge: Wedge, span: Direction, gap: Int) -> Int {
  gap * gap * wedge.from.dot(wedge.to)
    - sweep(winding, wedge.from, span) * sweep(winding, wedge.to, span)
}

proof fn leeway_scales(
  toward: Direction,
  scale: Int,
  scaled: Direction,
  span: Direction,
  gap: Int,
) {
  require scaled == Direction { x: scale * toward.x, y: scale * toward.y }
  claim leeway(scaled, span, gap) == scale * scale * leeway(toward, span, gap)
}

proof fn leeway_adds(
  winding: Winding,
  wedge: Wedge,
  a: Int,
  b: Int,
  blend: Direction,
  span: Direction,
  gap: Int,
) {
  require blend.x == a * wedge.from.x + b * wedge.to.x, blend.y == a * wedge.from.y + b * wedge.to.y
  claim leeway(blend, span, gap)
    == a * a * leeway(wedge.from, span, gap)
      + 2 * a * b * mixed_leeway(winding, wedge, span, gap)
      + b * b * leeway(wedge.to, span, gap)
}

proof fn leeway_blends(
  winding: Winding,
  wedge: Wedge,
  toward: Direction,
  span: Direction,
  gap: Int,
) {
  spec whole = sweep(winding, wedge.from, wedge.to)
  spec a = sweep(winding, toward, wedge.to)
  spec b = sweep(winding, wedge.from, toward)
  claim whole * whole * leeway(toward, span, gap)
    == a * a * leeway(wedge.from, span, gap)
      + 2 * a * b * mixed_leeway(winding, wedge, span, gap)
      + b * b * leeway(wedge.to, span, gap)

  // Scaled up, the direction is this blend of the bounds.
  blend = Direction { x: a * wedge.from.x + b * wedge.to.x, y: a * wedge.from.y + b * wedge.to.y }
  leeway_scales(toward, whole, blend, span, gap)
  leeway_adds(winding, wedge, a, b, blend, span, gap)
}

proof fn jam_is_mixed(winding: Winding, wedge: Wedge, span: Direction, gap: Int) {
  require sweep(winding, wedge.from, span) >= 0, sweep(winding, wedge.to, span) >= 0
  require leeway(wedge.from, span, gap) < 0, leeway(wedge.to, span, gap) < 0
  claim mixed_leeway(winding, wedge, span, gap) <= 0

  start = sweep(winding, wedge.from, span)
  end = sweep(winding, wedge.to, span)
  dot = gap * gap * wedge.from.dot(wedge.to)
  cross = gap * gap * sweep(:counterclockwise, wedge.from, wedge.to)
  start_room = gap * gap * wedge.from.squared()
  end_room = gap * gap * wedge.to.squared()
  prove start_room * end_room == dot * dot + cross * cross
  product_grows(start_room, end_room, start * start, end * end)
  root_is_smaller(dot, start * end)
}

proof fn fit_is_mixed(winding: Winding, wedge: Wedge, span: Direction, gap: Int) {
  require sweep(winding, wedge.from, span) >= 0, sweep(winding, wedge.to, span) >= 0
  require leeway(wedge.from, span, gap) >= 0, leeway(wedge.to, span, gap) >= 0
  require sweep(winding, wedge.from, wedge.to) > 0, span.squared() > gap * gap
  require wedge.from.dot(span) >= 0 or wedge.to.dot(span) <= 0
  claim mixed_leeway(winding, wedge, span, gap) >= 0

  length = span.squared()
  excess = length - gap * gap
  start = sweep(winding, wedge.from, span)
  end = sweep(winding, wedge.to, span)
  start_along = gap * wedge.from.dot(span)
  end_along = gap * wedge.to.dot(span)

  // The span leans the same way at both bounds.
  prove sweep(winding, wedge.from, wedge.to) * length
    == start * wedge.to.dot(span) - end * wedge.from.dot(span)
  prove wedge.from.dot(span) * wedge.to.dot(span) >= 0

  prove length * leeway(wedge.from, span, gap) == start_along * start_along - excess * start * start
  prove length * leeway(wedge.to, span, gap) == end_along * end_along - excess * end * end
  prove length * mixed_leeway(winding, wedge, span, gap)
    == start_along * end_along - excess * start * end
  products_keep_order(excess, start, end, start_along, end_along)
}

// The jaws pass no start or end of a range on the way from one heading to the next.
spec fn is_uneventful(from: Direction, to: Direction, span: Direction, gap: Int) -> Bool {
  not is_jam(from, to, span, gap) or (leeway(from, span, gap) < 0 and leeway(to, span, gap) < 0)
}

proof fn wedge_is_alike(
  winding: Winding,
  wedge: Wedge,
  toward: Direction,
  span: Direction,
  gap: Int,
) {
  require wedge.surrounds(winding, toward), is_uneventful(wedge.from, wedge.to, span, gap)
  require sweep(winding, wedge.from, span) >= 0, sweep(winding, wedge.to, span) >= 0
  claim (leeway(toward, span, gap) >= 0) == (leeway(wedge.from, span, gap) >= 0)

  if span.squared() <= gap * gap {
    short_span_fits(wedge.from, span, gap)
    return
  }

  if leeway(wedge.from, span, gap) < 0 {
    jam_is_mixed(winding, wedge, span, gap)
  } else {
    fit_is_mixed(winding, wedge, span, gap)
  }

  // All three of the blend's terms now have one sign.
  leeway_blends(winding, wedge, toward, span, gap)
}

// The half turn: until a range starts or ends, every heading fits just as the first did.

spec fn Wrap.is_like_first(self, walls: Direction, gap: Int) -> Bool {
  opaque

  slides_through(@points, walls, gap) == slides_through(@points, @side(0), gap)
}

spec fn Wrap.is_alike_until(self, heading: Direction, gap: Int) -> Bool {
  opaque

  @is_like_first(heading, gap) and every walls: Direction {
    if sweep(@winding, @side(0), walls) > 0 and sweep(@winding, walls, heading) >= 0 {
      @is_like_first(walls, gap)
    }
  }
}

proof fn grip_begins(wrap: Wrap, top: Int, gap: Int) {
  require wrap.is_top(top)
  claim wrap.grips(wrap.side(0), 1, top) and wrap.is_alike_until(wrap.side(0), gap)

  jaw_moves_on(wrap, 0)
  sides_turn_inward(wrap, top)
}

proof fn stays_alike(
  wrap: Wrap,
  heading: Direction,
  next: Direction,
  near: Int,
  far: Int,
  gap: Int,
) {
  require wrap.grips(heading, near, far), wrap.grips(next, near, far)
  require sweep(wrap.winding, heading, next) > 0 or is_same_way(heading, next)
  require wrap.is_alike_until(heading, gap), is_uneventful(heading, next, wrap.span(near, far), gap)
  claim wrap.is_alike_until(next, gap)

  winding = wrap.winding
  wedge = Wedge { from: heading, to: next }
  grip_is_spread(wrap, heading, near, far, gap)
  grip_is_spread(wrap, next, near, far, gap)
  short_span_fits(heading, wrap.span(near, far), gap)
  short_span_fits(next, wrap.span(near, far), gap)
  prove wrap.is_like_first(next, gap)
  prove every walls: Direction {
    if sweep(winding, wrap.side(0), walls) > 0 and sweep(winding, walls, next) >= 0 {
      wrap.is_like_first(walls, gap)
    }
  } by {
    if is_same_way(heading, next) {
      same_way_turns_alike(heading, next, walls)
    } else if sweep(winding, walls, heading) < 0 {
      wedge_is_convex(winding, wrap.headings_at(near), wedge, walls)
      wedge_is_convex(winding, wrap.headings_at(far).negated(), wedge, walls)
      grip_is_spread(wrap, walls, near, far, gap)
      wedge_is_alike(winding, wedge, walls, wrap.span(near, far), gap)
    }
  }
}

proof fn grip_goes_on(wrap: Wrap, heading: Direction, near: Int, far: Int, gap: Int) {
  require wrap.grips(heading, near, far)

  spec count = wrap.vertices.size
  spec next = wrap.next_heading(near, far)
  spec span = wrap.span(near, far)
  claim if sweep(wrap.winding, wrap.side(near), wrap.side(far).negated()) > 0 {
    wrap.grips(next, successor(near, count), far)
  } else {
    wrap.grips(next, near, successor(far, count))
  }

  claim if leeway(heading, span, gap) >= 0 or leeway(next, span, gap) >= 0 {
    not never_slides_through(wrap.points, gap)
  }

  claim if wrap.is_alike_until(heading, gap) and is_uneventful(heading, next, span, gap) {
    wrap.is_alike_until(next, gap)
  }

  grip_lasts(wrap, heading, near, far)
  jaw_moves_on(wrap, near)
  jaw_moves_on(wrap, far)
  grip_is_spread(wrap, heading, near, far, gap)
  grip_is_spread(wrap, next, near, far, gap)
  if wrap.is_alike_until(heading, gap) and is_uneventful(heading, next, span, gap) {
    stays_alike(wrap, heading, next, near, far, gap)
  }
}

proof fn walls_have_no_front(points: [Point], walls: Direction, gap: Int) {
  claim slides_through(points, walls.negated(), gap) == slides_through(points, walls, gap)
}

proof fn same_way_fits_alike(a: Direction, b: Direction, span: Direction, gap: Int) {
  require is_same_way(a, b)
  claim leeway(a, span, gap).sign() == leeway(b, span, gap).sign()

  signs_match(b.squared(), leeway(a, span, gap), a.squared(), leeway(b, span, gap))
}

proof fn same_way_is_alike(wrap: Wrap, top: Int, walls: Direction, gap: Int) {
  require wrap.grips(wrap.side(0), 1, top), is_same_way(wrap.side(0), walls)
  claim wrap.is_like_first(walls, gap)

  first = wrap.side(0)
  same_way_turns_alike(first, walls, wrap.headings_at(1).to)
  same_way_turns_alike(first, walls, wrap.headings_at(top).negated().to)
  stays_in_wedge(wrap.winding, wrap.headings_at(1), first, walls)
  grip_is_spread(wrap, first, 1, top, gap)
  grip_is_spread(wrap, walls, 1, top, gap)
  same_way_fits_alike(first, walls, wrap.span(1, top), gap)
}

proof fn any_heading_is_alike(wrap: Wrap, top: Int, walls: Direction, gap: Int) {
  require wrap.grips(wrap.side(0), 1, top), wrap.is_alike_until(wrap.side(0).negated(), gap)
  require walls.x != 0 or walls.y != 0
  claim wrap.is_like_first(walls, gap)

  first = wrap.side(0)
  walls_have_no_front(wrap.points, walls, gap)
  square_is_not_parallel(first, walls)
  if sweep(wrap.winding, first, walls) > 0 {
    prove sweep(wrap.winding, walls, first.negated()) > 0
  } else if sweep(wrap.winding, first, walls) < 0 {
    prove sweep(wrap.winding, first, walls.negated()) > 0
    prove sweep(wrap.winding, walls.negated(), first.negated()) > 0
    prove wrap.is_like_first(walls.negated(), gap)
  } else if first.dot(walls) > 0 {
    same_way_is_alike(wrap, top, walls, gap)
  } else {
    same_way_is_alike(wrap, top, walls.negated(), gap)
  }
}

proof fn half_turn_is_enough(wrap: Wrap, top: Int, gap: Int) {
  require wrap.grips(wrap.side(0), 1, top), wrap.is_alike_until(wrap.side(0).negated(), gap)
  claim always_slides_through(wrap.points, gap) or never_slides_through(wrap.points, gap)

  if slides_through(wrap.points, wrap.side(0), gap) {
    prove every walls: Direction { slides_through(wrap.points, walls, gap) } by {
      if walls.x != 0 or walls.y != 0 { any_heading_is_alike(wrap, top, walls, gap) }
    }
  } else {
    prove every walls: Direction {
      if walls.x != 0 or walls.y != 0 { not slides_through(wrap.points, walls, gap) }
    } by {
      any_heading_is_alike(wrap, top, walls, gap)
    }
  }
}
