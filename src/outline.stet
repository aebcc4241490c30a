// Accepts the outlines that are convex, and says what's wrong with the rest.

part of calipers

// A convex polygon that's ready to be measured.
pub type Outline {
  pub readonly corners: List<Point>,

  // It has the corners at which the outline really turns, so each side covers one or more edges.
  wrap: Wrap,
}
  // It has no dent: no corner is outside any edge.
  claim encloses(@corners, @wrap.winding, @corners)
  claim @wrap.points == @corners and splits_into_sides(@corners, @wrap.turns)

pub type Refusal =
  // There aren't three corners that are out of line with each other.
  | flat
  // The outline turns the wrong way at this corner.
  | dent(corner: Size)
  // The outline goes back the way that it came at this corner.
  | spike(corner: Size)
  // Every corner turns the right way, but the outline crosses or retraces itself, as a star does.
  | winds_more_than_once

Refusal is Shown {
  fn text(self) -> Text {
    match self {
      :flat => "the outline needs three corners that aren't on one line"
      :dent(corner) => "the outline has a dent at corner {corner}"
      :spike(corner) => "the outline doubles back at corner {corner}"
      :winds_more_than_once => "the outline goes around more than once"
    }
  }
}

// Takes the corners in order, either clockwise or counterclockwise. A corner may repeat the one
// before it, or lie in the middle of a side. If there are several dents or spikes, the first is
// named.
pub fn Outline.new(take corners: List<Point>) -> Outline fails Refusal {
  claim never panics
  claim terminates

  spec path = old corners
  claim succeeds == is_convex(path)
  claim if succeeds { result.corners == path }

  // A refusal is true of the path, and names its first dent or spike if it has one.
  claim (fails :flat) == is_on_one_line(path)
  claim if fails :dent(corner) { is_dent(path, corner) and is_sound(path, corner) }
  claim if fails :spike(corner) { is_spike(path, corner) and is_sound(path, corner) }
  claim if succeeds or fails :winds_more_than_once { is_sound(path, path.size) }

  turns = turning_corners(corners)
  vertices = turns.map(corner => corners[corner])
  proof flat_means_one_line(corners, turns, vertices)
  if is_flat(vertices) { fail :flat }

  winding = winding_of(vertices)
  proof if is_convex(corners) { convex_passes_checks(corners, turns, vertices) }
  for at, corner in turns {
    invariant every earlier in 0..at { turns_inward(vertices, winding, earlier) }

    proof first_fault_is_named(corners, turns, vertices, at)
    turn = turn_at(vertices, winding, at)
    if turn < 0 { fail :dent(corner) }
    if turn == 0 { fail :spike(corner) }
  }

  proof sound_up_to(corners, turns, vertices, turns.size, corners.size)
  if not winds_once(vertices, winding) { fail :winds_more_than_once }
  proof checks_suffice(corners, turns, vertices, winding)
  proof fan_goes_around_once(corners, turns, vertices, winding)
  wrap = Wrap { points: proof_only(corners), turns, vertices, winding }
  Outline { corners, wrap }
}

// Returns the corners at which the heading changes. Of a run of equal corners, that's the last.
fn turning_corners(corners: [Point]) -> List<Size> {
  claim splits_into_sides(corners, result)
  claim are_true_corners(corners, result, corners.size) and sides_join(corners, result)

  var turns = List<Size>()
  last = last_edge_with_length(corners) else return turns
  var heading = edge_of(corners, last)
  for corner in 0..corners.size {
    invariant are_in_order(turns, corner)
    invariant heading == edge_of(corners, turns.last() else last)
      and (heading.x != 0 or heading.y != 0)

    // The heading is the one in which the path arrives here.
    invariant is_same_way(direction_of(heading), arrival(corners, corner))
    invariant every side in 1..turns.size { is_side(corners, turns[side - 1], turns[side]) }
    invariant every done in (turns.last() else 0)..corner { edge_keeps_to(heading, corners, done) }
    invariant are_true_corners(corners, turns, corner)
    invariant every side in 0..turns.size {
      leads_to(corners, if side == 0 { last } else { turns[side - 1] }, turns[side])
    }

    edge = edge_of(corners, corner)
    proof heading_finds_turn(corners, heading, corner, edge)
    if not edge.is_zero() and not edge.has_direction_of(heading) {
      turns.push(corner)
      heading = edge
    }
  }

  proof if turns.size > 0 {
    last_side_wraps(corners, turns[turns.size - 1], last, turns[0])
    same_way_is_shared(departure(corners, last), direction_of(heading), arrival(corners, turns[0]))
  }

  turns
}

fn last_edge_with_length(corners: [Point]) -> Size? {
  claim if result is some(last) { is_last_with_length(corners, last) }
  claim (result else -1) == latest_edge(corners, corners.size)

  for corner in reverse 0..corners.size {
    if not edge_of(corners, corner).is_zero() { return corner }
  }

  none
}

fn turn_at(vertices: [Point], winding: Winding, at: Int) -> Int {
  claim if 0 <= at < vertices.size { result == vertex_turn(vertices, winding, at) }

  winding.turn(edge_of(vertices, before(at, vertices.size)), edge_of(vertices, at))
}

fn is_flat(vertices: [Point]) -> Bool {
  claim result or vertices.size >= 3
  claim result == never_turns(vertices)

  for at in 0..vertices.size {
    if turn_at(vertices, :counterclockwise, at) != 0 { return false }
  }

  true
}

// Seen from the first vertex, the others have to go by in order, in less than half a turn.
fn winds_once(vertices: [Point], winding: Winding) -> Bool {
  claim result == fans_out(vertices, winding, vertices.size)

  for at in 2..vertices.size {
    sight = vertices[0].to(vertices[at])
    if winding.turn(vertices[0].to(vertices[at - 1]), sight) <= 0 { return false }
    if winding.turn(vertices[0].to(vertices[1]), sight) <= 0 { return false }
  }

  true
}
