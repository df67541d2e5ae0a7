// A slide's path, and how far the cat has got with it. The forces that move the cat are in
// cat.stet.
import ./cat { Cat }
import ./flesh { step_seconds }
import ./geometry { Bounds, Point, Segment, average, bounds, distance, xy }
import ./route
import ./snag { Snag }
import ./vessel { Vessel }

// This is in points of the path a second.
const usual_speed: F64 = 200.0 / route.spacing
const longest_lead = 60.0

// A cat that has welled up drifts this far above the rims, until its middle is this near the place
// where it rejoins its path.
const drifting_height = 100.0
const near_enough = 20.0

// The cat follows its path unless the vessel holds it back. Then it wells up out of the mouth,
// drifts to a spot above the rims, and follows the rest of the path from there.
pub type Phase = following(Snag) | welling_up | drifting(Point)

// How the head is keeping up with its goal, and how much of the usual speed that goal moves on at.
pub table Pace | share: F64 {
  keeping_up   | 1.0
  lagging      | 0.2
  past_the_end | 1.6
}

// A move from one of the room's vessels to another, or to the floor if `to` is none.
// The head is making for the point of the path that's `progress` along it, counted in points.
// Once the cat has welled up, the points before `rejoined` are left out.
pub data Slide {
  from: Int,
  to: Int?,
  path: List<Point>,
  progress: F64 = 0.0,
  rejoined: Int? = none,
  phase: Phase = :following(Snag()),
}

pub fn Slide.is_over(self) -> Bool { @progress > F64(@path.size) + 20.0 }

// The new path starts at the head. That's still led a little way along it, or a cat that was
// rerouted in every frame would never get anywhere.
pub fn Slide.rerouted(self, take path: List<Point>) -> Slide {
  Slide { ..self, path, progress: min(@progress, 3.0), rejoined: none }
}

// Where a vertebra that's `lag` points behind the head is making for, if it's on the path.
pub fn Slide.goal(self, lag: F64) -> Point? {
  behind = (@progress - lag).floor().to_int_clamped()
  @path.get(max(behind, @rejoined else behind))
}

pub fn Slide.pace(self, cat: Cat) -> Pace {
  lead = @goal(0.0) else return :past_the_end
  if distance(lead, cat.scruff()) > longest_lead { :lagging } else { :keeping_up }
}

pub fn Slide.advance(edit self, pace: Pace) { @progress += usual_speed * pace.share * step_seconds }

// Call this before each step.
pub fn Slide.choose_phase(edit self, cat: Cat, pace: Pace, vessels: [Vessel]) {
  origin = vessels[@from]
  is_inside = cat.points_in(origin) > 0
  match @phase {
    :following(_) if not is_inside => @phase = :following(Snag())
    :following(earlier) => {
      var snag = earlier
      snag.observe(cat.scruff(), pace == :lagging or @is_cut_off(cat, origin))
      if snag.is_caught() { @start_welling_up(vessels) } else { @phase = :following(snag) }
    }
    :welling_up | :drifting(_) => {
      // The path is a new one if a vessel has been moved.
      @skip_past_rims(vessels)
      @phase = if is_inside { :welling_up } else { @drift_or_follow(cat, vessels) }
    }
  }
}

// A head that's under a lip can keep up with a goal that's on top of it, and get no nearer to it.
fn Slide.is_cut_off(self, cat: Cat, origin: Vessel) -> Bool {
  reach = Segment { from: cat.scruff(), to: @goal(0.0) else return false }
  origin.walls().any(wall => wall.meets(reach))
}

// A short path can end before it has drawn the cat out.
pub fn Slide.has_fallen_short(self, cat: Cat, vessels: [Vessel]) -> Bool {
  if not @is_over() { return false }
  gained = if @to is some(to) { cat.points_in(vessels[to]) } else { 0 }
  cat.points_in(vessels[@from]) >= max(gained, 1)
}

pub fn Slide.start_welling_up(edit self, vessels: [Vessel]) {
  @skip_past_rims(vessels)
  @phase = :welling_up
}

// A cat that has welled up rejoins its path beyond every rim: at the mouth that it's making for, or
// else where it's past the last vessel. Any sooner, and its belly could hook on the same lip again.
fn Slide.skip_past_rims(edit self, vessels: [Vessel]) {
  clear_of_all = span_of(vessels).left - near_enough
  past = if @to is none { @path.find_where(point => point.x < clear_of_all) } else { none }
  index = past else @path.size - 1
  @rejoined = index
  @progress = F64(index)
}

fn Slide.drift_or_follow(self, cat: Cat, vessels: [Vessel]) -> Phase {
  rejoining = @goal(0.0) else panic("the cat rejoins its path at one of its points")
  if (rejoining.x - average(cat.outline()).x).abs() > near_enough {
    :drifting(xy(rejoining.x, span_of(vessels).top - drifting_height))
  } else {
    :following(Snag())
  }
}

fn span_of(vessels: [Vessel]) -> Bounds { bounds(vessels.flat_map(vessel => vessel.line)) }
