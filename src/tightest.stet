// Finds the rectangle of least height, area or perimeter. The least height is the width. A best
// rectangle always stands on an edge, so each edge is tried.

part of calipers

// What a rectangle is judged by.
type Goal = height | area | perimeter

// An outline is tried on each of its own edges, even one that's only part of a side.
fn Outline.tightest(self, goal: Goal) -> Rectangle {
  claim result.is_best_on(goal, @corners, @route())
  claim is_least(goal, @corners, result.ratio(goal))

  best = @wrap.tightest(goal, @corners, numbers: none)
  proof best_edge_is_least(self, goal, best.edge, best.ratio(goal))
  best
}

// A scan is tried on each whole side of its wrap, and their numbers can come in any order.
fn Scan.tightest(self, goal: Goal) -> Rectangle {
  claim result.is_best_on(goal, @points, @wrap.turns) and result.rests_on(@wrap.turns)
  claim is_least(goal, @points, result.ratio(goal))

  best = @wrap.tightest(goal, @wrap.vertices, numbers: @wrap.turns)
  proof no_tilt_is_better(@wrap, goal, best.ratio(goal))
  best
}

// Rolls three jaws around the wrap, while a fourth lies along each edge of a path that follows it.
// The path's points go by these numbers, or by their positions if there are none.
fn Wrap.tightest(self, goal: Goal, path: [Point], numbers: [Size]?) -> Rectangle {
  spec route = if numbers is some(given) { given } else { range_list(0, path.size) }

  proved require @is_followed_by(route, path)
  claim result.is_best_on(goal, @points, route) and result.rests_on(@turns)

  var best: Rectangle? = none
  var jaws = Jaws {}
  for at, origin in path {
    invariant jaws.rest_on(self)
    invariant if best is some(leader) {
      leader.fits(@points, route)
        and leader.rests_on(@turns)
        and is_best_edge(goal, @points, route, leader.edge, leader.ratio(goal), at)
    } else {
      every earlier in 0..at { not has_length(path, earlier) }
    }

    end = path[after(at, path.size)]
    if end == origin { continue }

    proof edge_is_outermost(self, route, path, at)
    edge = if numbers is some(given) { given[at] } else { at }
    candidate = @rectangle_on(edge, origin, end, edit jaws)
    proof holder_has_measure(goal, @points, candidate)
    proof if best is some(rival) {
      better_stays_best(goal, @points, route, rival.edge, rival.ratio(goal), at)
    }

    if best is some(rival) and not candidate.beats(rival, goal) { continue }
    best = candidate
  }

  winner = best else panic("the path has an edge with some length")
  proof holder_has_measure(goal, @points, winner)
  winner
}

// The vertices that a rectangle's other three sides rest on.
type Jaws { behind: Size = 0, ahead: Size = 0, opposite: Size = 0 }

// Rolls the jaws on, and returns the rectangle that stands on an edge. The edge runs from `origin`
// to `end`, along all or part of a side. Without `inline`, a sweep takes a fifth longer.
inline fn Wrap.rectangle_on(
  self,
  edge: Size,
  origin: Point,
  end: Point,
  edit jaws: Jaws,
) -> Rectangle {
  proved require jaws.rest_on(self), edge < @points.size, origin == @points[edge], origin != end
  proved require is_outermost(@points, inward_of(@winding, aim(origin, end)).negated(), origin)
  claim jaws.rest_on(self)
  claim result.edge == edge and result.along == origin.to(end) and result.holds(@points)
  claim result.rests_on(@turns)

  along = origin.to(end)
  back = along.negated()
  inward = @winding.inward(along)
  behind = @roll_jaw(jaws.behind, back)
  ahead = @roll_jaw(jaws.ahead, along)
  opposite = @roll_jaw(jaws.opposite, inward)
  jaws = Jaws { behind, ahead, opposite }
  proof summit_is_outermost(self, behind, direction_of(back))
  proof summit_is_outermost(self, ahead, direction_of(along))
  proof summit_is_outermost(self, opposite, direction_of(inward))
  proof is_within_reach(@points, edge, direction_of(along))
  proof is_within_reach(@points, edge, direction_of(inward))
  proof triangle_is_bounded(@winding, origin, end, @vertices[opposite])

  // The height is that triangle's.
  prove inward.dot(origin.to(@vertices[opposite]))
    == twice_area(@winding, origin, end, @vertices[opposite])
  prove level(origin, direction_of(back)) <= level(@vertices[behind], direction_of(back))
  Rectangle {
    edge,
    behind: @corner_touched(behind, back),
    ahead: @corner_touched(ahead, along),
    opposite: @corner_touched(opposite, inward),
    along,
    inward,
    origin,
    reach_behind: back.dot(origin.to(@vertices[behind])),
    reach_ahead: along.dot(origin.to(@vertices[ahead])),
    reach_inward: inward.dot(origin.to(@vertices[opposite])),
  }
}

// A tie goes to the lower-numbered edge.
fn Rectangle.beats(self, other: Rectangle, goal: Goal) -> Bool {
  claim result == not is_no_better(@ratio(goal), other.ratio(goal), @edge < other.edge)

  order =
    fraction.compare_ratios(@score(goal), @squared_edge(), other.score(goal), other.squared_edge())
  order < 0 or (order == 0 and @edge < other.edge)
}

fn Rectangle.exact(self, goal: Goal) -> Fraction {
  claim ratio_of(result).equals(@ratio(goal))

  Fraction(@score(goal), @squared_edge())
}

// Returns the squared height, the area or the squared half perimeter, times the edge's squared
// length.
fn Rectangle.score(self, goal: Goal) -> Numerator {
  claim result == @ratio(goal).top

  base = i128(@scaled_base())
  height = i128(@reach_inward)
  match goal {
    :height => height * height
    :area => base * height
    :perimeter => (base + height) * (base + height)
  }
}
