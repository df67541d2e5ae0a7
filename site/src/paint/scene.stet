// Paints a whole frame, from the back of the room to the front.
import ../rules/dishes { Place }
import ../rules/room
import ../rules/visit { Visit }
import ./pen { Pen, box, fill, ink, stroke, trace_blob }
import ./pottery

pub fn paint(pen: Pen, place: Place, visit: Visit) {
  glazes = place.dishes().map(pottery.glaze_of)
  box(pen, 0, 0, room.width, room.height, "#fbeed5")
  for i, vessel in visit.vessels { pottery.paint_back(pen, vessel, glazes[i]) }
  trace_blob(pen, visit.cat.outline())
  fill(pen, "#f4a24c")
  stroke(pen, ink, 3)
  for i, vessel in visit.vessels { pottery.paint_front(pen, vessel, glazes[i]) }
}
