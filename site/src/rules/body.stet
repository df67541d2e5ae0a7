// The cat's body, and the rules that it never breaks. The physics only proposes an outline. This
// file decides whether the cat may take it, and no other file can change a Body.
import ./geometry { Point, Segment, area, edges, encloses, is_untangled, shifted }

pub const outline_size = 64
pub const most_dinners = 8

const unfed_area = 12_000
const area_of_a_dinner = 1_500

// The outline's area is never further than this from the cat's size. It's a thousandth of the
// smallest cat.
const area_tolerance = 12.0

pub type Dinners = Int where 0 <= it <= most_dinners

pub fn size_after(dinners: Dinners) -> Int { unfed_area + area_of_a_dinner * dinners }

// Each dinner makes the cat larger, but by no more than an eighth.
claim every dinners in 0..most_dinners {
  size_after(dinners) < size_after(dinners + 1) <= size_after(dinners) * 9 / 8
}

pub type Body {
  pub readonly outline: List<Point>,
  pub readonly dinners: Dinners,
  pub readonly walls: List<Segment>,
}
  claim @outline.size == outline_size
  claim has_size(@outline, @dinners)
  claim is_clear(@outline, @walls)
  claim is_untangled(@outline)
  claim every method except [shift] { (old self).can_become(self) }

// The wall meets none of the outline's edges, and doesn't begin inside it.
pub spec fn Body.keeps_off(self, wall: Segment) -> Bool {
  opaque

  not encloses(@outline, wall.from) and every i in 0..outline_size {
    not wall.meets(Segment { from: @outline[i], to: @outline[(i + 1) % outline_size] })
  }
}

// These are the rules in their own words, so that a slip in the checks below can't change both.
pub proof fn keeps_the_rules(body: Body) {
  claim 0 <= body.dinners <= 8 and body.outline.size == 64
  claim every wall in body.walls { body.keeps_off(wall) }

  // The area is off by no more than a thousandth of the cat's size.
  spec size = size_after(body.dinners)
  claim (area(body.outline) - F64(size)).abs() <= 12.0 and 12 * 1000 <= size
}

// The walls stay put, and the body either stays put too, or takes no point through one of them.
pub spec fn Body.can_become(self, next: Body) -> Bool {
  identical(next.walls, @walls)
    and (identical(next.outline, @outline) or every i in 0..outline_size {
      every wall in @walls {
        not wall.meets(Segment { from: @outline[i], to: next.outline[i] })
      }
    })
}

// The same, where walls may move. Seen from each wall, no point of the body goes through it.
pub spec fn Body.can_shift_to(self, next: Body) -> Bool {
  next.walls.size == @walls.size and every at, wall in next.walls {
    every i in 0..outline_size {
      not wall.meets(Segment {
        from: @outline[i] + (wall.from - @walls[at].from),
        to: next.outline[i],
      })
    }
  }
}

fn has_size(outline: [Point], dinners: Dinners) -> Bool {
  (area(outline) - F64(size_after(dinners))).abs() <= area_tolerance
}

// No wall touches the outline, and none is inside it.
fn is_clear(outline: [Point], walls: [Segment]) -> Bool {
  not any_meet(edges(outline), walls) and not walls.any(wall => encloses(outline, wall.from))
}

// Whether some point would go through a wall on its way from one outline to the other.
fn jumps_a_wall(before: [Point], after: [Point], walls: [Segment]) -> Bool {
  require before.size == after.size
  claim result == any i in 0..before.size {
    any wall in walls { wall.meets(Segment { from: before[i], to: after[i] }) }
  }

  any_meet(List.filled_by(before.size, i => Segment { from: before[i], to: after[i] }), walls)
}

fn any_meet(lines: [Segment], walls: [Segment]) -> Bool {
  walls.any(wall => lines.any(line => wall.meets(line)))
}

fn is_allowed(outline: [Point], dinners: Dinners, walls: [Segment]) -> Bool {
  outline.size == outline_size
    and has_size(outline, dinners)
    and is_clear(outline, walls)
    and is_untangled(outline)
}

pub fn Body.of(take outline: List<Point>, dinners: Dinners, take walls: List<Segment>) -> Body? {
  claim (result is not none) == is_allowed(outline, dinners, walls)
  claim if result is some(body) {
    identical(body.outline, outline) and body.dinners == dinners and identical(body.walls, walls)
  }

  if is_allowed(outline, dinners, walls) { Body { outline, dinners, walls } } else { none }
}

// Takes a new shape of the same size. Returns false, and stays as it was, if that breaks a rule.
pub fn Body.squeeze(edit self, outline: [Point]) -> Bool {
  claim @dinners == old @dinners

  @change_to(outline, @dinners)
}

// Moves sideways by `distance`, which may be 0, while each wall moves to its place in `walls`.
// Returns false, and stays as it was, if that breaks a rule.
pub fn Body.shift(edit self, distance: F64, take walls: List<Segment>) -> Bool {
  require walls.size == @walls.size
  claim @dinners == old @dinners
  claim if result {
    (old self).can_shift_to(self)
      and identical(@walls, walls)
      and identical(@outline, shifted(old @outline, distance))
  } else {
    identical(self, old self)
  }

  outline = shifted(@outline, distance)
  if not is_allowed(outline, @dinners, walls) { return false }
  for at, wall in walls {
    moved = wall.from - @walls[at].from
    for i in 0..outline_size {
      if wall.meets(Segment { from: @outline[i] + moved, to: outline[i] }) { return false }
    }
  }

  @outline = outline
  @walls = walls
  true
}

// Takes a new shape and size. Returns false, and stays as it was, if that breaks a rule.
pub fn Body.change_to(edit self, outline: [Point], dinners: Dinners) -> Bool {
  claim result
    == (is_allowed(outline, dinners, @walls) and not jumps_a_wall(old @outline, outline, @walls))
  claim if result {
    @dinners == dinners and identical(@outline[..], outline)
  } else {
    identical(self, old self)
  }

  claim identical(@walls, old @walls)

  if not is_allowed(outline, dinners, @walls) { return false }
  if jumps_a_wall(@outline, outline, @walls) { return false }
  @outline = outline
  @dinners = dinners
  true
}
