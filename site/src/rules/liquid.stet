// The forces that make a cat a liquid: weight that presses outward with depth, and a skin that
// pulls back like surface tension.
import math
import ./body { outline_size }
import ./geometry { Point, area, distance, edges, outward, total_length }
import ./vessel { Vessel }

pub const gravity = 900.0

// A firm skin holds the cat up in a loaf, and a melted one lets it into corners.
const firm_skin = 9000.0
const melted_skin = 1800.0

// How much harder a long edge pulls than a short one, which keeps the points evenly spread.
const evenness = 2500.0
const bending_stiffness = 900.0

// Adds `share` of the cat's weight, as a pressure, to the force on each point of the outline.
pub fn add_pressure(edit forces: List<Point>, outline: [Point], share: F64, vessel: read Vessel?) {
  depths = outline.map(point => if vessel is some(bed) { depth_in(bed, point) } else { point.y })
  add_pressure_at(edit forces, outline, share, depths)
}

// The same, but with downhill toward `spot` from all sides.
pub fn add_suction(edit forces: List<Point>, outline: [Point], share: F64, spot: Point) {
  add_pressure_at(edit forces, outline, share, outline.map(point => -distance(point, spot)))
}

fn add_pressure_at(edit forces: List<Point>, outline: [Point], share: F64, depths: [F64]) {
  weight_per_area = share * gravity * F64(outline_size) / area(outline)
  usual_depth = math.sum(depths) / F64(outline_size)
  for i, depth in depths {
    forces[i] += outward(outline, i) * ((depth - usual_depth) * weight_per_area)
  }
}

// A true liquid that hung over a rim would siphon itself onto the floor. So for the part of the cat
// that's outside, downhill is mostly toward the mouth, which leaves it bulging like a muffin.
fn depth_in(vessel: Vessel, point: Point) -> F64 {
  if vessel.holds(point) { return point.y }
  entrance = vessel.mouth().nearest(point)
  entrance.y + 0.5 * (point.y - entrance.y) - 0.75 * distance(point, entrance)
}

// `melt` goes from 0 for a firm skin to 1 for a melted one.
pub fn add_skin(edit forces: List<Point>, outline: [Point], melt: F64) {
  tension = firm_skin + (melted_skin - firm_skin) * melt
  sides = edges(outline)
  usual_length = total_length(sides) / F64(outline_size)
  for i, side in sides {
    (previous, next) = ((i + outline_size - 1) % outline_size, (i + 1) % outline_size)
    strength = max(tension + evenness * (side.length() - usual_length), 0.0)
    pull = (side.to - side.from).normalize_or_zero() * strength
    kink = (outline[previous] + side.to - side.from * 2.0) * bending_stiffness
    forces[previous] -= kink
    forces[i] += pull + kink * 2.0
    forces[next] -= pull + kink
  }
}
