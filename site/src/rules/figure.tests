import ./dishes { Place }
import ./geometry { encloses, segments }
import ./handling { pour, settle }

test "in every dish, the face and paws are on the cat, and no ear or tail pokes through a wall" {
  set_time_limit(120s)
  for place in Place.all {
    for index in 0..place.vessels().size {
      var visit = pour(place.vessels(), index, if index == 2 { 8 } else { 1 })
      settle(edit visit)
      figure = Figure.of(visit.cat, [], 0.0, 0.0)
      expect encloses(figure.outline, figure.face)
      expect edges(figure.outline).all(side => side.distance_to(figure.face) > 24.0)
      expect figure.legs.all(leg => encloses(figure.outline, leg.to))
      limbs =
        segments(figure.tail) + figure.ears.map(ear => Segment { from: figure.face, to: ear.tip })
      expect not limbs.any(limb => visit.cat.flesh.body.walls.any(wall => wall.meets(limb)))
    }
  }
}
