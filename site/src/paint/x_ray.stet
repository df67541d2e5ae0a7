// Shows what's going on inside: the spine, and the places where a vessel holds the cat up.
import browser
import ../rules/spine
import ../rules/support
import ../rules/visit { Visit }
import ./shapes { Pen, disc, fill, isolated, line, trace_blob }

const bone = "#e3f6ff"

pub fn paint(pen: Pen, visit: Visit) {
  outline = visit.cat.outline()
  trace_blob(pen, outline)
  fill(pen, "#12355bd0")
  isolated(pen, () => {
    pen.clip()
    line(pen, spine.vertebrae(outline), bone, 3)
    for number in 2..spine.rump by 2 {
      rib = spine.rib(outline, number)
      line(pen, [rib.at(0.15), rib.at(0.85)], "#e3f6ff50", 2)
      disc(pen, rib.at(0.5).x, rib.at(0.5).y, 4, bone)
    }
  })

  for vessel in visit.vessels {
    for stretch in support.supported_stretches(outline, vessel) {
      line(pen, [stretch.from, stretch.to], "#5cf29a", 5)
    }
  }
}
