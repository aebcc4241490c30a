// A jaw is a line that's pressed against the outline. Its position is the vertex that it rests on.

part of calipers

// Returns the vertex that's farthest in a direction. If a whole side is, returns that side's start.
//
// Any starting vertex gives the same answer, but a caller that turns the direction a little at a
// time and passes the last answer takes linear time for a whole turn.
fn Wrap.roll_jaw(self, from: Size, direction: Vector) -> Size {
  proved require from < @vertices.size, direction.x != 0 or direction.y != 0
  claim @is_first_summit(result, direction_of(direction))

  var at = from
  while direction.dot(@side_from(at)) > 0 {
    decreases @headroom(at, direction_of(direction))

    at = after(at, @vertices.size)
  }

  // A jaw that has climbed forward needn't look back.
  if at != from { return at }

  while direction.dot(@side_to(at)) < 0 {
    invariant at < @vertices.size
      and level(@vertex_after(at), direction_of(direction))
        <= level(@vertices[at], direction_of(direction))
    decreases @headroom(at, direction_of(direction))

    at = before(at, @vertices.size)
  }

  proof level_side_has_start(self, at, direction_of(direction))
  if direction.dot(@side_to(at)) == 0 { before(at, @vertices.size) } else { at }
}

fn Wrap.side_from(self, vertex: Size) -> Vector { edge_of(@vertices, vertex) }

fn Wrap.side_to(self, vertex: Size) -> Vector { edge_of(@vertices, before(vertex, @vertices.size)) }

// Returns the number of the corner that a jaw touches, or the lower one if it lies along a side.
fn Wrap.corner_touched(self, vertex: Size, direction: Vector) -> Size {
  proved require vertex < @vertices.size
  claim result < @points.size
    and level(@points[result], direction_of(direction))
      == level(@vertices[vertex], direction_of(direction))

  is_flush = direction.dot(@side_from(vertex)) == 0
  if is_flush { min(@turns[vertex], @turns[after(vertex, @turns.size)]) } else { @turns[vertex] }
}
