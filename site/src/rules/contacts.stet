// Finds what the outline might run into during one step, and pushes it back out. Each contact's
// direction is fixed before the step, so even a point that overshoots goes back to the right side.
import ./body { outline_size }
import ./geometry { Point, Segment, area, edge, edges, outward, total_length }

// The outline keeps this far from the middle of a wall, which leaves room for the wall and the fur.
pub const clearance = 8.0

// Anything that's further off than this can't be reached in one step.
const lookahead = 7.0

// The cat can't be pinched thinner than this, and a fold of it keeps this far from itself.
pub const thinnest = 24.0
const fold_gap = 7.0

// Points that are close along the outline only have to keep this far apart for each edge between.
const shortest_edge = 3.5

// The place at `share` of the way along an edge has to stay beyond `limit`, along `normal`.
type WallContact { edge: Int, share: F64, normal: Point, limit: F64 }

// A point has to stay `gap` from a place on another part of the outline, along `normal`.
type SelfContact { point: Int, edge: Int, share: F64, normal: Point, gap: F64 }

pub type Contacts { walls: List<WallContact> = [], selves: List<SelfContact> = [] }

pub fn Contacts.new(outline: [Point], walls: [Segment]) -> Contacts {
  var contacts = Contacts {}
  sides = edges(outline)
  for wall in walls { contacts.add_wall(sides, wall) }

  // A cat that's stretched very long hasn't the area to be as thick as usual all the way along.
  thickness = min(thinnest, 1.5 * area(outline) / total_length(sides))
  for i, side in sides { contacts.add_side(outline, i, side, thickness) }
  contacts
}

// Whether some wall is nearer to the outline than a cat would lie to it.
pub fn is_pressed(outline: [Point], walls: [Segment]) -> Bool {
  reach = clearance - 0.5
  edges(outline).any(
    side => walls.any(
      wall => wall.is_within(side.from, reach)
        or side.is_within(wall.from, reach)
        or side.is_within(wall.to, reach)
    )
  )
}

fn Contacts.add_wall(edit self, sides: [Segment], wall: Segment) {
  reach = clearance + lookahead
  for i, side in sides {
    if wall.may_reach(side.from, reach) { @add_obstacle(i, side, 0.0, wall.nearest(side.from)) }

    // A wall's ends could otherwise slip in between two points.
    if side.may_reach(wall.from, reach) {
      @add_obstacle(i, side, side.share_nearest(wall.from), wall.from)
    }

    if side.may_reach(wall.to, reach) {
      @add_obstacle(i, side, side.share_nearest(wall.to), wall.to)
    }
  }
}

fn Contacts.add_obstacle(edit self, index: Int, side: Segment, share: F64, obstacle: Point) {
  away = side.at(share) - obstacle
  if away.length() > clearance + lookahead { return }
  normal = away.normalize_or_zero()
  @walls.push(WallContact { edge: index, share, normal, limit: obstacle.dot(normal) + clearance })
}

fn Contacts.add_side(edit self, outline: [Point], index: Int, side: Segment, thickness: F64) {
  for ahead in 2..outline_size {
    point = (index + ahead) % outline_size
    if not side.may_reach(outline[point], thickness + lookahead) { continue }
    share = side.share_nearest(outline[point])
    away = outline[point] - side.at(share)
    is_across_the_body = away.dot(outward(outline, point) - outward(outline, index)) > 0.0
    edges_between = F64(min(ahead - 1, outline_size - ahead))
    gap = min(if is_across_the_body { thickness } else { fold_gap }, shortest_edge * edges_between)

    // Near neighbors move together, so they can't close in as fast.
    if away.length() > gap + min(lookahead, 1.0 + edges_between) { continue }

    // A place that's already too thin swells gently, since a jolt would tangle it.
    eased = min(gap, away.length() + 1.5)
    @selves.push(SelfContact {
      point,
      edge: index,
      share,
      normal: away.normalize_or_zero(),
      gap: eased,
    })
  }
}

// The walls come last, since it matters most that they win.
pub fn Contacts.resolve(self, edit outline: List<Point>) {
  for _ in 0..3 {
    for contact in @selves { contact.resolve(edit outline) }
    for contact in @walls { contact.resolve(edit outline) }
  }
}

fn SelfContact.resolve(self, edit outline: List<Point>) {
  depth = @gap - (outline[@point] - edge(outline, @edge).at(@share)).dot(@normal)
  if depth <= 0.0 { return }
  outline[@point] += @normal * (depth / 2.0)
  shove(edit outline, @edge, @share, @normal * (-depth / 2.0))
}

fn WallContact.resolve(self, edit outline: List<Point>) {
  depth = @limit - edge(outline, @edge).at(@share).dot(@normal)
  if depth > 0.0 { shove(edit outline, @edge, @share, @normal * depth) }
}

// Moves the ends of an edge, as little as possible, so that a place on it moves by `push`.
fn shove(edit outline: List<Point>, index: Int, share: F64, push: Point) {
  rest = 1.0 - share
  scale = 1.0 / (share * share + rest * rest)
  outline[index] += push * (rest * scale)
  outline[(index + 1) % outline_size] += push * (share * scale)
}
