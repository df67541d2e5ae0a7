// The reasons for which a pot is refused, and what the page says about each.
pub table Problem | advice: Str {
  too_shallow     | "That wouldn't hold any cat. Draw it deeper, like a U."
  no_opening      | "She needs a way in. Leave a wider opening at the top."
  tangled         | "That line crosses itself. Go down one side, along the bottom and up the other."
  no_room         | "There's no room on the floor for that. Draw it narrower, or put a pot away."
  too_many        | "Four pots is plenty. Put one away first."
}
