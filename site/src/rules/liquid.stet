// The forces that make a cat a liquid: weight that presses outward with depth, and a skin that
// pulls back like surface tension.
import math
import ./body { outline_size }
import ./geometry { Point, area, edges, outward, xy }

pub const gravity = 900.0

// A firm skin holds the cat up in a loaf, and a melted one lets it into corners.
pub const firm_skin = 9000.0
pub const melted_skin = 5000.0

// How much harder a long edge pulls than a short one, which keeps the points evenly spread.
const evenness = 2500.0
const bending_stiffness = 900.0

// Each force is added to the one for the same point of the outline.
pub fn add_pressure(edit forces: List<Point>, outline: [Point], share: F64) {
  weight_per_area = share * gravity * F64(outline_size) / area(outline)
  middle = geometry.average(outline).y
  for i, point in outline {
    forces[i] += outward(outline, i) * ((point.y - middle) * weight_per_area)
  }
}

pub fn add_skin(edit forces: List<Point>, outline: [Point], tension: F64) {
  sides = edges(outline)
  usual_length = math.sum_of(sides, side => side.length()) / F64(outline_size)
  for i, side in sides {
    (previous, next) = ((i + outline_size - 1) % outline_size, (i + 1) % outline_size)
    strength = max(tension + evenness * (side.length() - usual_length), 0.0)
    pull = (side.to - side.from).normalize_or_zero() * strength
    kink = (outline[previous] + side.to - side.from * 2.0) * bending_stiffness
    forces[previous] -= kink
    forces[i] += pull + kink * 2.0
    forces[next] -= pull + kink
  }
}

pub fn no_forces() -> List<Point> { List.filled(outline_size, xy(0, 0)) }
