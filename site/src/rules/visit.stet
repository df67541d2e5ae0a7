// The cat's visit to one room: what it's doing, and what it does next.
import ./body { Dinners, keeps_the_rules, size_after }
import ./cat { Cat, Hold }
import ./conduct
import ./flesh { step_seconds }
import ./geometry { Point, average, edges, encloses, xy }
import ./room
import ./route
import ./slide { Slide }
import ./support { Percent }
import ./trial { Trial }
import ./verdict { Verdict }
import ./vessel { Vessel }

// With fewer of its points than this in a vessel, the cat has no more than a paw there.
const foothold = 3

const time_to_turn = 1.5
const longest_slide = 14.0

// A number is a vessel's place in the room's list. A cat that's eyeing none means to go to the
// floor. One that's doubting has turned to look the same way, but hasn't decided yet.
pub type Activity =
  | lounging
  | held(Hold)
  | settling(Int)
  | napping(Int)
  | doubting(Int, Int?)
  | eyeing(Int, Int?)
  | leaving(Slide)

// The vessel that the cat is resting in.
pub fn Activity.vessel(self) -> Int? {
  match self {
    :settling(index) | :napping(index) | :doubting(index, _) | :eyeing(index, _) => index
    :lounging | :held(_) | :leaving(_) => none
  }
}

pub type Visit {
  pub readonly vessels: List<Vessel>,
  pub readonly cat: Cat,
  pub readonly activity: Activity = :lounging,
  // How long the cat has been at this activity.
  pub readonly seconds: F64 = 0.0,
  // While the cat is leaving, this is what it had when it set off.
  pub readonly support: Percent = 0,
  // The vessels that the cat has left or given up on since it was last picked up or changed size.
  pub readonly tried: List<Int> = [],
  // Where the cat made for when it last set off.
  pub readonly last_goal: Int? = none,
  // The vessels that the cat has set off from since it was last picked up. Unlike `tried`, this
  // outlasts a dinner or a change of vessels, and has no say in where the cat goes.
  pub readonly slid_from: List<Vessel> = [],
  trial: Trial = Trial(),
}
  claim is_justified(@activity, @support)

  // The walls that stop the cat, and the vessels that it has in mind, are this room's.
  claim room.are_walls_of(@cat.flesh.body.walls, @vessels)
  claim is_within(@activity, @vessels.size)
  claim every index in @tried { 0 <= index < @vessels.size }
  claim if @last_goal is some(goal) { 0 <= goal < @vessels.size }
  claim every method except [shift_vessel] { identical(@vessels, old @vessels) }

  // Whatever is done to the cat, no point of it goes through a wall, and only a meal resizes it.
  // Where a vessel moves, `shift_vessel` and `reroute` claim the same things in their own terms.
  claim every pub method except [shift_vessel] { (old @cat.flesh.body).can_become(@cat.flesh.body) }
  claim every pub method except [digest] { @cat.flesh.body.dinners == old @cat.flesh.body.dinners }

  // Whatever is done to the cat, it keeps the rules about staying and leaving.
  claim has_given_up(@activity, @tried, @last_goal)
  claim every pub method {
    if conduct.has_true_gauge(old self) { conduct.has_true_gauge(self) }
  }
  claim every pub method { conduct.is_patient(old self, self, @trial.is_over(@support)) }
  claim every pub method { conduct.turns_down_fairly(old self, self) }
  claim every pub method except [reroute] { conduct.sets_off_as_chosen(old self, self) }
  claim every pub method except [pick_up, digest] { conduct.remembers(old self, self) }
  claim every pub method except [pick_up, digest] { conduct.sleeps_on(old self, self) }
  claim every pub method except [pick_up, shift_vessel] { conduct.notes_slides(old self, self) }

// The cat never naps without enough support, and never walks out on a vessel that gave it enough.
fn is_justified(activity: Activity, support: Percent) -> Bool {
  match activity {
    :napping(_) => support >= 55
    :leaving(_) => support < 55
    :lounging | :held(_) | :settling(_) | :doubting(_, _) | :eyeing(_, _) => true
  }
}

// Each vessel that the activity names is one of the `count` in the room.
spec fn is_within(activity: Activity, count: Int) -> Bool {
  match activity {
    :lounging | :held(_) => true
    :settling(index) | :napping(index) => 0 <= index < count
    :doubting(from, to) | :eyeing(from, to) | :leaving(Slide { from, to, .. }) => 0 <= from < count
      and if to is some(next) { 0 <= next < count and next != from }
  }
}

// If the cat is back in a vessel that it has left, the one that it was making for counts as tried.
spec fn has_given_up(activity: Activity, tried: [Int], last_goal: Int?) -> Bool {
  if activity.vessel() is some(index) and tried.has(index) and last_goal is some(goal) {
    tried.has(goal)
  }
}

// The walls that the cat keeps off aren't just any: they're those of the room and its vessels.
pub proof fn keeps_off_every_wall(visit: Visit) {
  spec body = visit.cat.flesh.body
  claim every side in 0..4 { body.keeps_off(room.side(side)) }
  claim every vessel in visit.vessels {
    every i in 1..vessel.line.size { body.keeps_off(vessel.stretch(i)) }
  }

  keeps_the_rules(body)
}

// The cat drops in from above. Returns none if a vessel is in the way.
pub fn Visit.begin(take vessels: List<Vessel>, dinners: Dinners) -> Visit? {
  claim if result is some(visit) {
    visit.cat.dinners() == dinners and visit.slid_from.is_empty()
  }

  claim if result is some(visit) {
    identical(visit.vessels, vessels) and conduct.has_true_gauge(visit)
  }

  cat = try Cat.at(xy(room.rug, 110), dinners, room.walls(vessels))
  Visit { vessels, cat }
}

// The cat stays where it is while the vessels change. Returns none if a new one is in its way.
pub fn Visit.refurnished(self, take vessels: List<Vessel>) -> Visit? {
  claim if result is some(visit) { visit.cat.dinners() == @cat.dinners() }
  claim if result is some(visit) { identical(visit.cat.outline(), @cat.outline()) }
  claim if result is some(visit) { identical(visit.slid_from, @slid_from) }
  claim if result is some(visit) {
    identical(visit.vessels, vessels) and conduct.has_true_gauge(visit)
  }

  cat = try @cat.among(room.walls(vessels))
  Visit { vessels, cat, slid_from: @slid_from }
}

pub fn Visit.is_on_cat(self, point: Point, reach: F64) -> Bool {
  encloses(@cat.outline(), point) or edges(@cat.outline()).any(side => side.is_within(point, reach))
}

pub fn Visit.chose_the_floor(self) -> Bool { not @tried.is_empty() and @last_goal is none }

// Whether the cat is in a vessel that it slid to from another, and hasn't been picked up since.
pub fn Visit.has_slid_in(self) -> Bool {
  @activity.vessel() is some(index) and @slid_from.any(left => left != @vessels[index])
}

pub fn Visit.pick_up(edit self, hand: Point) {
  claim @activity is :held(_) and @tried.is_empty() and @slid_from.is_empty()

  @tried.clear()
  @slid_from.clear()
  @start(:held(@cat.hold_at(hand)))
  @support = 0
}

pub fn Visit.move_hand(edit self, hand: Point) {
  claim old @activity is :held(_) or identical(self, old self)

  if edit @activity is :held(hold) {
    hold.hand = xy(hand.x.clamp(30.0, room.width - 30.0), hand.y.clamp(60.0, room.floor - 30.0))
  }
}

pub fn Visit.let_go(edit self) {
  claim if old @activity is :held(_) { @activity is :lounging } else { identical(self, old self) }

  if @activity is :held(_) { @start(:lounging) }
}

// Brings the cat one dinner nearer to the number that it's been served. If it's wedged too tightly
// for that, nothing happens, so call this until the two agree.
pub fn Visit.digest(edit self, served: Dinners) {
  spec before = old @cat.dinners()
  claim (@cat.dinners() - before).abs() <= 1
  claim min(before, served) <= @cat.dinners() <= max(before, served)

  // This is called for every frame, so unless a dinner goes down, it mustn't disturb a nap.
  claim if @cat.dinners() == before { identical(self, old self) } else { @tried.is_empty() }

  eaten = @cat.dinners()
  if eaten == served { return }
  @cat.resize(if served > eaten { eaten + 1 } else { eaten - 1 })
  if @cat.dinners() == eaten { return }

  // At a new size, every vessel deserves another chance.
  @tried.clear()
  if @activity.vessel() is some(index) { @settle_into(index) }
}

// The vessel that the cat is resting in, or else the one that has the most of it.
pub fn Visit.vessel_ridden(self) -> Int? { @activity.vessel() else try @vessel_entered() }

// Moves a vessel a little way along the floor, and the cat too if `is_carried`. Returns false, and
// changes nothing, if that would press the cat into a wall or end its nap.
pub fn Visit.shift_vessel(edit self, index: Int, distance: F64, is_carried: Bool) -> Bool {
  require 0 <= index < @vessels.size
  claim if not result { identical(self, old self) }
  claim if result { (old @cat.flesh.body).can_shift_to(@cat.flesh.body) }
  claim if result { conduct.moves_just_one(old self, self, index, distance) }
  claim if result {
    identical(
      @cat.flesh.body.outline,
      geometry.shifted(old @cat.flesh.body.outline, if is_carried { distance } else { 0.0 }),
    )
  }

  // The cat carries on as it was, and still knows which vessels it has left.
  claim identical(@activity, old @activity) and identical(@seconds, old @seconds)
  claim if result { conduct.follows_a_move(old self, self, index) }

  was = copy @vessels[index]
  var vessels = @vessels, cat = @cat
  vessels[index] = was.shifted(distance)
  if not cat.shift(if is_carried { distance } else { 0.0 }, room.walls(vessels)) { return false }
  if @activity.vessel() is some(bed) {
    measured = support.measured(cat.outline(), vessels[bed])
    if @activity is :napping(_) and measured < verdict.enough { return false }
    @support = measured
  }

  @slid_from = traded(@slid_from, was, vessels[index])
  @vessels = vessels
  @cat = cat
  true
}

// A twin that was put away may have stood just where a vessel now does, so the two trade places.
fn traded(vessels: [Vessel], was: Vessel, now: Vessel) -> List<Vessel> {
  vessels.map(vessel => if vessel == was { now } else if vessel == now { was } else { vessel })
}

// A cat that's sliding finds its way again from where it is, since a vessel has moved.
pub fn Visit.reroute(edit self) {
  claim identical(self, Visit { ..old self, activity: @activity })
  claim conduct.keeps_its_goal(old self, self)

  :leaving(slide) = @activity else return
  @activity = :leaving(slide.rerouted(@path_to(slide.to)))
}

pub fn Visit.step(edit self) {
  claim @cat.dinners() == old @cat.dinners()

  // Until the cat sets off, its support is that of the outline that it has now.
  claim if conduct.has_true_gauge(old self) and @activity.vessel() is some(index) {
    @support == @support_in(index)
  }

  claim if conduct.has_true_gauge(old self) { conduct.naps_on_enough(self) }
  claim conduct.is_prompt(self, @trial.is_over(@support))

  @seconds += step_seconds
  if @activity is :doubting(_, next) | :eyeing(_, next) { @cat.look_toward(@goal(next).x) }
  match edit @activity {
    :lounging => @cat.rest(none)
    :held(hold) => @cat.dangle(edit hold, @vessels)
    :settling(index) | :doubting(index, _) | :eyeing(index, _) => @cat.rest(@vessels[index])
    :napping(index) => return @doze(index)
    :leaving(slide) => @cat.slide(edit slide, @vessels)
  }

  @reconsider()
}

// A sleeping cat goes on oozing, but holds still where that would leave it too little support.
fn Visit.doze(edit self, index: Int) {
  proved require @activity == :napping(index)

  var oozed = @cat
  oozed.rest(@vessels[index])
  measured = support.measured(oozed.outline(), @vessels[index])
  if measured >= verdict.enough {
    @cat = oozed
    @support = measured
  }
}

fn Visit.start(edit self, take activity: Activity) {
  proved require is_justified(activity, @support) and is_within(activity, @vessels.size)
  proved require has_given_up(activity, @tried, @last_goal)

  // The cat neither turns down a vessel nor sets off from it while that supports enough of its
  // outline, as it is then.
  proved require if activity is :eyeing(index, _) { @support_in(index) < 55 }
  proved require if activity is :leaving(slide) { @support_in(slide.from) < 55 }

  // The cat only turns down a vessel that it's in, and only leaves the one that it turned down.
  proved require if activity is :eyeing(index, _) {
    @vessels.get(index) is some(vessel) and @cat.outline().count(point => vessel.holds(point)) >= 3
  }

  proved require if activity is :leaving(slide) {
    @activity is :eyeing(index, _) and index == slide.from
  }

  @activity = activity
  @seconds = 0.0
}

fn Visit.reconsider(edit self) {
  proved require @activity is not :napping(_)
  claim identical(@cat, old @cat)
  claim if @activity.vessel() is some(index) { @support == @support_in(index) }
  claim conduct.is_prompt(self, @trial.is_over(@support))
  claim conduct.is_patient(old self, self, @trial.is_over(@support))
  claim conduct.turns_down_fairly(old self, self)
  claim conduct.sets_off_as_chosen(old self, self)
  claim conduct.remembers(old self, self)
  claim conduct.notes_slides(old self, self)
  claim if old @activity.vessel() is not none or conduct.has_true_gauge(old self) {
    conduct.has_true_gauge(self)
  }

  if @activity.vessel() is some(index) { @feel(index) }
  match @activity {
    :held(_) | :napping(_) => {}
    :lounging => if @vessel_entered() is some(index) { @settle_into(index) }
    :settling(index) | :doubting(index, _) => @weigh_up(index)
    :eyeing(index, next) => if @seconds > time_to_turn { @leave_or_stay(index, next) }
    :leaving(slide) => if slide.is_over() or @seconds > longest_slide { @land() }
  }
}

fn Visit.feel(edit self, index: Int) {
  proved require @activity.vessel() == index and @activity is not :napping(_)

  @support = @support_in(index)
  @trial.observe(@cat, @support)
}

fn Visit.settle_into(edit self, index: Int) {
  proved require 0 <= index < @vessels.size

  // A cat that has fallen back gives up on the vessel that it was making for, or it might set off
  // and fall back for ever.
  if @tried.has(index) and @last_goal is some(goal) and not @tried.has(goal) { @tried.push(goal) }
  @start(:settling(index))
  @support = @support_in(index)
  @trial = Trial()
}

// The cat makes the best of wherever it has ended up.
fn Visit.land(edit self) {
  if @vessel_entered() is some(index) {
    @settle_into(index)
  } else {
    @start(:lounging)
    @support = 0
  }
}

fn Visit.support_in(self, index: Int) -> Percent {
  support.measured(@cat.outline(), @vessels[index])
}

fn Visit.points_in(self, index: Int) -> Int { @cat.points_in(@vessels[index]) }

// The vessel that has the most of the cat in it, unless that's no more than a paw.
fn Visit.vessel_entered(self) -> Int? {
  shares = @vessels.map(vessel => @cat.points_in(vessel))
  most = try shares.max()
  if most >= foothold { shares.find(most) } else { none }
}

fn Visit.weigh_up(edit self, index: Int) {
  proved require @activity.vessel() == index and @support == @support_in(index)

  inside = @points_in(index)
  if inside < foothold {
    // A cat that hangs on the outside of a rim may yet slip in, unless it has come to rest there.
    if (inside == 0 and @cat.is_on_floor()) or @trial.is_over(@support) { @land() }
  } else if @activity is :settling(_)
      and @support < verdict.enough
      and @trial.has_stopped_sloshing() {
    // Turning round can shake the cat further in, so it does that before it gives its answer.
    @start(:doubting(index, if @verdict_on(index) is :move_to(next) { next } else { none }))
    @trial.stir()
  } else if @trial.is_over(@support) {
    @give_verdict(index)
  }
}

fn Visit.verdict_on(self, index: Int) -> Verdict {
  claim if result is :move_to(next) { conduct.is_snuggest(self, index, next) }
  claim if result is :back_to_the_floor { conduct.is_snuggest(self, index, none) }

  size = F64(size_after(@cat.dinners()))
  prospects = @vessels.map(vessel => support.expected(size, vessel))
  verdict.decide(@support, prospects, @tried + [index])
}

fn Visit.give_verdict(edit self, index: Int) {
  proved require @activity.vessel() == index
  proved require @points_in(index) >= foothold and @support == @support_in(index)

  match @verdict_on(index) {
    :stay => @start(:napping(index))
    :move_to(next) => @start(:eyeing(index, next))
    :back_to_the_floor => @start(:eyeing(index, none))
  }
}

fn Visit.goal(self, next: Int?) -> Point {
  index = next else return xy(room.rug, room.floor - 40.0)
  @vessels[index].entrance()
}

fn Visit.path_to(self, next: Int?) -> List<Point> {
  (head, goal) = (@cat.scruff(), @goal(next))
  route.find(head, goal, @cat.flesh.body.walls) else route.overhead(head, goal)
}

fn Visit.leave_or_stay(edit self, index: Int, next: Int?) {
  proved require @activity == :eyeing(index, next) and @support == @support_in(index)

  if @support >= verdict.enough {
    if @trial.is_over(@support) { @start(:napping(index)) }
    return
  }

  @start(:leaving(Slide { from: index, to: next, path: @path_to(next) }))
  @tried.push(index)
  @slid_from.push(@vessels[index])
  @last_goal = next
}
