// Finds the rectangle of least height, area or perimeter. The least height is the width. A best
// rectangle always stands on an edge, so each edge is tried.

part of calipers

// What a rectangle is judged by.
type Goal = height | area | perimeter

// Rolls three jaws around the outline, while a fourth lies along each edge in turn.
fn Outline.tightest(self, goal: Goal) -> Rectangle {
  claim result.fits(@corners)
  claim is_best_edge(goal, @corners, result.edge, result.ratio(goal), @corners.size)
  claim is_least(goal, @corners, result.ratio(goal))

  var best: Rectangle? = none
  var jaws = Jaws {}
  for edge in 0..@corners.size {
    invariant if best is some(leader) {
      leader.edge < edge
        and leader.fits(@corners)
        and is_best_edge(goal, @corners, leader.edge, leader.ratio(goal), edge)
    } else {
      every earlier in 0..edge { not has_length(@corners, earlier) }
    }

    end = @corners[after(edge, @corners.size)]
    if end == @corners[edge] { continue }

    proof edge_is_outermost(self, edge)
    candidate = @wrap.rectangle_on(edge, @corners[edge], end, edit jaws)
    proof holder_has_measure(goal, @corners, candidate)
    proof if best is some(rival) {
      better_stays_best(goal, @corners, rival.edge, rival.ratio(goal), edge)
    }

    if best is some(rival) and not candidate.beats(rival, goal) { continue }
    best = candidate
  }

  winner = best else panic("an outline has an edge with some length")
  proof best_edge_is_least(self, goal, winner.edge, winner.ratio(goal))
  winner
}

// Does the same with each side of the wrap. Their numbers can come in any order, so a later side
// can win a tie.
fn Scan.tightest(self, goal: Goal) -> Rectangle {
  claim result.fits_wrap(@points, @wrap.turns)
  claim result.rests_on(@wrap.turns)
  claim result.ratio(goal) == measure(goal, @points, direction_of(result.inward))
  claim is_best_side(goal, @points, @wrap.turns, result.edge, result.ratio(goal), @wrap.turns.size)
  claim is_least(goal, @points, result.ratio(goal))

  var jaws = Jaws {}
  var best = @wrap.rectangle_on_side(0, edit jaws)
  proof holder_has_measure(goal, @points, best)
  for side in 1..@wrap.vertices.size {
    invariant jaws.rest_on(@wrap) and best.fits_wrap(@points, @wrap.turns)
    invariant best.rests_on(@wrap.turns)
    invariant is_best_side(goal, @points, @wrap.turns, best.edge, best.ratio(goal), side)

    candidate = @wrap.rectangle_on_side(side, edit jaws)
    proof holder_has_measure(goal, @points, best)
    proof holder_has_measure(goal, @points, candidate)
    proof better_side_stays_best(@wrap, goal, best.edge, best.ratio(goal), side)
    wins = if candidate.edge < best.edge {
      not best.beats(candidate, goal)
    } else {
      candidate.beats(best, goal)
    }

    if wins { best = candidate }
  }

  proof holder_has_measure(goal, @points, best)
  proof best_side_is_least(@wrap, goal, best.ratio(goal))
  best
}

fn Wrap.rectangle_on_side(self, side: Size, edit jaws: Jaws) -> Rectangle {
  proved require side < @vertices.size, jaws.rest_on(self)
  claim jaws.rest_on(self) and result.holds(@points) and result.edge == @turns[side]
  claim direction_of(result.along) == along_side(@points, @turns, side)
  claim result.rests_on(@turns)

  proof side_is_outermost(self, side, @side(side))
  @rectangle_on(@turns[side], @vertices[side], @vertices[after(side, @vertices.size)], edit jaws)
}

// The vertices that a rectangle's other three sides rest on.
type Jaws { behind: Size = 0, ahead: Size = 0, opposite: Size = 0 }

// Rolls the jaws on, and returns the rectangle that stands on an edge. The edge runs from `origin`
// to `end`, along all or part of a side. Without `inline`, a sweep takes a fifth longer.
inline fn Wrap.rectangle_on(
  self,
  edge: Size,
  origin: Point,
  end: Point,
  edit jaws: Jaws,
) -> Rectangle {
  proved require jaws.rest_on(self), edge < @points.size, origin == @points[edge], origin != end
  proved require is_outermost(@points, inward_of(@winding, aim(origin, end)).negated(), origin)
  claim jaws.rest_on(self)
  claim result.edge == edge and result.along == origin.to(end) and result.holds(@points)
  claim result.rests_on(@turns)

  along = origin.to(end)
  back = along.negated()
  inward = @winding.inward(along)
  behind = @roll_jaw(jaws.behind, back)
  ahead = @roll_jaw(jaws.ahead, along)
  opposite = @roll_jaw(jaws.opposite, inward)
  jaws = Jaws { behind, ahead, opposite }
  proof summit_is_outermost(self, behind, direction_of(back))
  proof summit_is_outermost(self, ahead, direction_of(along))
  proof summit_is_outermost(self, opposite, direction_of(inward))
  proof is_within_reach(@points, edge, direction_of(along))
  proof is_within_reach(@points, edge, direction_of(inward))
  proof triangle_is_bounded(@winding, origin, end, @vertices[opposite])

  // The height is that triangle's.
  prove inward.dot(origin.to(@vertices[opposite]))
    == depth(@winding, origin, end, @vertices[opposite])
  prove level(origin, direction_of(back)) <= level(@vertices[behind], direction_of(back))
  Rectangle {
    edge,
    behind: @contact(behind, back),
    ahead: @contact(ahead, along),
    opposite: @contact(opposite, inward),
    along,
    inward,
    origin,
    reach_behind: back.dot(origin.to(@vertices[behind])),
    reach_ahead: along.dot(origin.to(@vertices[ahead])),
    reach_inward: inward.dot(origin.to(@vertices[opposite])),
  }
}

fn Rectangle.beats(self, other: Rectangle, goal: Goal) -> Bool {
  claim result == not other.ratio(goal).is_at_most(@ratio(goal))

  fraction.compare_ratios(@score(goal), @squared_edge(), other.score(goal), other.squared_edge())
    < 0
}

fn Rectangle.exact(self, goal: Goal) -> Fraction {
  claim ratio_of(result).equals(@ratio(goal))

  Fraction(@score(goal), @squared_edge())
}

// Returns the squared height, the area or the squared half perimeter, times the edge's squared
// length.
fn Rectangle.score(self, goal: Goal) -> Numerator {
  claim result == @ratio(goal).top

  base = i128(@scaled_base())
  height = i128(@reach_inward)
  match goal {
    :height => height * height
    :area => base * height
    :perimeter => (base + height) * (base + height)
  }
}
