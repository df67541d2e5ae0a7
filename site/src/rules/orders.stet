// The pots that the neighbors have ordered, and the conditions that each has to meet.
import json { Json }
import ./body { Dinners, most_dinners }
import ./dishes { Place }
import ./measures { Measures }
import ./pots { Pot }
import ./support { Percent }
import ./visit { Visit }

pub table Order  | place: Place | label: Str         | least_support: Int {
  pie_dish       | :kitchen     | "pie dish"         | 60
  bread_crock    | :kitchen     | "bread crock"      | 80
  umbrella_stand | :new_flat    | "umbrella stand"   | 80
  box            | :new_flat    | "box to grow into" | 70
  planter        | :sunroom     | "planter"          | 70
  spare_bed      | :sunroom     | "spare bed"        | 65
  petri_dish     | :attic       | "petri dish"       | 55
  retort         | :attic       | "retort"           | 85
}

pub Order is Json

// This is what the box's first nap takes, with no dinners.
pub const first_nap_support = 70

// Lengths are in centimeters.
pub type Condition =
  | height_at_most(Int)
  | height_at_least(Int)
  | width_at_most(Int)
  | mouth_at_least(Int)
  | twice_as_wide_as_mouth
  | fully_fed
  | had_first_nap
  | slid_in
  | support_at_least(Int)

table particulars(order: Order) -> List<Condition> {
  :pie_dish       => [:height_at_most(18)]
  :bread_crock    => [:fully_fed]
  :umbrella_stand => [:height_at_least(40), :width_at_most(22)]
  :box            => [:had_first_nap, :fully_fed]
  :planter        => [:mouth_at_least(38)]
  :spare_bed      => [:slid_in]
  :petri_dish     => [:height_at_most(18), :fully_fed]
  :retort         => [:twice_as_wide_as_mouth]
}

pub fn Order.conditions(self) -> List<Condition> {
  particulars(self) + [Condition.support_at_least(@least_support)]
}

pub fn Order.title(self) -> Text {
  neighbor = @place.label
  if neighbor.ends_with("s") { "{neighbor}' {@label}" } else { "{neighbor}'s {@label}" }
}

pub table thanks(order: Order) -> Str {
  :pie_dish       => "Nana Bea says, “Thank you, dear. I'll rinse it before the pie goes in.”"
  :bread_crock    => "Nana Bea says, “Thank you, dear. It holds a whole loaf, I see.”"
  :umbrella_stand => "The Okafors say, “Thank you! Now we only have to find the umbrellas.”"
  :box            => "The Okafors say, “Thank you! They do grow up fast.”"
  :planter        => "Mr. Sato says, “Thank you. Something is thriving in it already.”"
  :spare_bed      => "Mr. Sato says, “Thank you. The best guests let themselves in.”"
  :petri_dish     => "Dr. Quill says, “Thank you. What a remarkable culture.”"
  :retort         => "Dr. Quill says, “Thank you. For once, I have no reply.”"
}

// How things stand with one drawn pot, or with none. The support is 0 unless the cat is in it.
pub data Fitting { pot: Pot?, dinners: Dinners, support: Percent = 0, has_slid_in: Bool = false }

// This is about the pot that the cat is in, or else the newest.
pub fn Fitting.of(visit: Visit, pots: [Pot]) -> Fitting {
  dinners = visit.cat.dinners()
  if visit.activity.vessel() is some(index)
      and pots.first_where(drawn => drawn.vessel() == visit.vessels[index]) is some(pot) {
    return Fitting { pot, dinners, support: visit.support, has_slid_in: visit.has_slid_in() }
  }

  Fitting { pot: pots.last(), dinners }
}

pub fn Fitting.size(self) -> Measures? { Measures.of((try @pot).vessel()) }

pub fn Fitting.meets(self, condition: Condition) -> Bool {
  match condition {
    :height_at_most(cm) => @size() is some(size) and size.height <= cm
    :height_at_least(cm) => @size() is some(size) and size.height >= cm
    :width_at_most(cm) => @size() is some(size) and size.width <= cm
    :mouth_at_least(cm) => @size() is some(size) and size.mouth >= cm
    :twice_as_wide_as_mouth => @size() is some(size) and size.width >= 2 * size.mouth
    :fully_fed => @dinners == most_dinners
    :had_first_nap => @pot is some(pot) and pot.has_had_first_nap
    :slid_in => @has_slid_in
    :support_at_least(percent) => @support >= percent
  }
}

pub fn Fitting.suits(self, order: Order) -> Bool {
  claim if @pot is some(pot) {
    result == is_as_ordered(order, pot, @dinners, @support, @has_slid_in)
  }

  order.conditions().all(condition => @meets(condition))
}

// The orders in the neighbors' own words, so that a slip in the tables above can't change both.
pub spec fn is_as_ordered(
  order: Order,
  pot: Pot,
  dinners: Int,
  support: Int,
  has_slid_in: Bool,
) -> Bool {
  size = Measures.of(pot.vessel())
  match order {
    :pie_dish => size.height <= 18 and support >= 60
    :bread_crock => dinners == 8 and support >= 80
    :umbrella_stand => size.height >= 40 and size.width <= 22 and support >= 80
    :box => dinners == 8 and pot.has_had_first_nap and support >= 70
    :planter => size.mouth >= 38 and support >= 70
    :spare_bed => has_slid_in and support >= 65
    :petri_dish => size.height <= 18 and dinners == 8 and support >= 55
    :retort => size.width >= 2 * size.mouth and support >= 85
  }
}

pub fn Condition.words(self) -> Text {
  match self {
    :height_at_most(cm) => "At most {cm} cm high"
    :height_at_least(cm) => "At least {cm} cm high"
    :width_at_most(cm) => "At most {cm} cm wide"
    :mouth_at_least(cm) => "A mouth of at least {cm} cm"
    :twice_as_wide_as_mouth => "At least twice as wide as its mouth"
    :fully_fed => "{most_dinners} dinners"
    :had_first_nap => "First, a nap of {first_nap_support}% or more in it with no dinners"
    :slid_in => "She slid there from another pot, and hasn't been picked up since"
    :support_at_least(percent) => "At least {percent}% snug"
  }
}

// The present figure that the condition goes by. It's none for a measure while there's no pot.
pub fn Fitting.figure_for(self, condition: Condition) -> Text? {
  match condition {
    :height_at_most(_) | :height_at_least(_) => "{(try @size()).height} cm"
    :width_at_most(_) => "{(try @size()).width} cm"
    :mouth_at_least(_) => "{(try @size()).mouth} cm"
    :twice_as_wide_as_mouth => @size().map(size => "{size.width} cm, mouth {size.mouth}")
    :fully_fed => "{@dinners}"
    :had_first_nap | :slid_in => if @meets(condition) { "yes" } else { "not yet" }
    :support_at_least(_) => "{@support}%"
  }
}
