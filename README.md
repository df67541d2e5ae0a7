# The Cat Fits

Custard is a cat with no bones to speak of. This web page lets you pour her into the bowls, boxes and
vases of four households, or into a pot that you draw, and watch her take its shape.

## Running it

The page is written in Stet, and needs Node 22.15 or later. Run this in the project's folder, and open
the address that it prints.

    stet run --watch

## Your first nap

The page opens in Nana Bea's kitchen, with Custard on the rug.

1. Press on her, and drag her up near the top of the room, above the blue mixing bowl.
2. Hold her there for about five seconds, while the rest of her follows.
3. Let go. She oozes in, and the page says "The cat fits! Custard is asleep in the mixing bowl." The
   gauge shows about 60%, and her photo goes in the album below.

To use the keyboard instead, press Tab until the room has the focus. Press Up 11 times and Right 10
times, wait five seconds, and press Space. She falls asleep in the jam jar.

## What else you can do

- **Fill the album.** If a dish isn't snug, she slides off to try another. "Serve dinner" makes her
  larger and "Walk one off" makes her smaller, since some dishes only suit a small cat or a large one.
- **Draw a pot** in the fifth room, "Draw your own". Go down one side, along the bottom and up the other.
  By keys, press D there, move the pen with the arrows, and pin each corner with Space. Enter ends the
  line, and Escape gives it up. The button with a pot's name puts it away.
- **Slide a pot** by the handle below it, or 4 cm at a time with "Move left" and "Move right".
- **Take an order** from the frames beside the album. Draw a pot that meets its conditions, and have her
  nap in it. The neighbor keeps a small copy on a shelf, and you can bring the pot home again.
- **Turn on the X-ray** to see her spine, with green marks where she's supported.

Her dinners, your pots, the album and the orders are saved in the browser.

## The rules

What's marked **Proved** holds for every input, and **Only tested** points out what that proof leaves
out. Anything unmarked is only tested too, unless it says that it's checked as the page runs.

Five of the room's units make a centimeter. She gets a *fresh start* when the page opens, the room
changes, or a pot is added to her room or put away. She stays where she was if only the pots changed
and none landed on her, and otherwise she drops in above the rug.

### Her body

**Her size changes only by whole dinners.** She stops at eight, which is twice her first size.

- **Proved:** She has had from 0 to 8, and each makes her larger by at most an eighth. Only digesting
  changes the number, and by at most one, toward the number served.
- **Only tested:** A dinner does go down, even in a narrow neck, and she takes her size from room to
  room.

**Squeezing preserves her area, and her body never passes through a wall.** This is checked on every
step. The physics proposes an outline of 64 points, and her body refuses one that breaks the rule.

- **Proved:** Her area is within 0.1% of her size. Her outline doesn't cross itself, and neither touches
  nor surrounds a wall's center line. No step, dinner, handling or moving pot takes one of her points
  across such a line, though a fresh start may. Her body takes any outline that passes these checks.
  The walls are just the room's four sides and the lines of its containers.
- **Only tested:** The geometry in the checks is right, containers are painted where they stand, and
  the physics keeps finding outlines that pass, so she doesn't freeze. Fresh starts come only when they
  should, though the compiler checks that just three functions can give one. Her ears and tail are
  decoration, and stay out of the walls while she naps in the neighbors' dishes.

### Staying and leaving

**She stays when a container supports 55% of her outline's length.** She holds still in her sleep where
oozing on would take her under that mark. Lying across two containers, she judges the one that she
noticed.

- **Proved:** She never naps on less, and neither turns a container down nor sets off from it while she
  has that much. A nap only ends when she's picked up, changes size or gets a fresh start. Unless she's
  held, sliding or already in a container, she notices one as soon as 3 of her points are in it. The
  gauge then shows its support until she sets off, and shows 0 while she's held.
- **Only tested:** Her support is measured rightly, and the page names and photographs the container
  that she's in. The gauge is dimmed while she slides, since its number is then the old container's.

**She doesn't turn a container down while she's still sinking into it.** On 62% or more, she naps once
she has stopped sloshing, which is within 5 seconds of a clean pour. Any other answer waits until she's
at rest, which means that her middle has stayed within 2 mm for a second and a half, even if she's wedged
lopsided. A close fit, from 53% to 56%, waits until she has lain still for 3 seconds, and a nap in one
takes 3 unbroken seconds of 55%. After 17 seconds she decides on what she has, so she's asleep or on her
way within 20. In a fit that looks too poor, she turns toward the way out before she answers, since that
can shake her further in.

- **Proved:** On less than 62%, she gives no answer until her timers show that rest or those 17 seconds.
- **Only tested:** The timers keep true time, she waits longer in a close fit, and she turns first.

**She only complains about a container that she's in.** She calls it too small or too roomy, or too hard
to get into if it's large enough but she's stuck on top. She has missed it if she reaches the floor with
no points inside, or comes to rest with fewer than 3. Then she lies where she landed, and it doesn't
count as tried.

- **Proved:** At least 3 of her points are inside a container when she turns it down.
- **Only tested:** She notices a miss, and the page gives those words.

**She slides out toward a snugger container, or else goes back to the rug.** If a lip or a neck holds her
back, she goes limp and wells up out of the mouth, as she also does for a hand that's higher than the
rim. In a slide, she then drifts over the rims until she's above the pot that she chose, or past them
all on her way to the rug. On that way she can drop into another drawn pot, and then she judges that
one. A slide lasts 14 seconds at most.

- **Proved:** She chooses the untried container that promises the most support, if that's more than she
  has, and the floor only if there's none. She sets off for that place by the route that's found to it,
  if one is. The container that she left counts as tried until she's picked up, changes size or gets a
  fresh start. If she falls back into one that she has left, the one that she was making for counts as
  tried too, even if it would have fitted. Every container that she's in, is making for or has tried is
  one of the room's.
- **Only tested:** She finds a route, gets out and gets there. What a container promises is an estimate,
  which counts nothing below a neck under 8 cm wide. It's within 6 points of a clean pour into each of
  the neighbors' dishes, at 0, 4 and 8 dinners.

### The album

**The album keeps the snuggest nap in each dish.** A nap scores the highest that the gauge shows during
it, however short it is, with a picture of that moment.

- **Proved:** A dish keeps the better of its old and new scores, with the picture that came with it. The
  old one wins a tie, and no other dish's photo changes.
- **Only tested:** The score and the picture are from that moment, and they're saved and shown.

### Pots

**A pot lands as it was drawn, from whichever end, or it's refused with the reason.** It drops onto the
nearest free floor, and there can be four. None of this rule is proved. Only these things change a line:

- **A stroke of a mouse or a finger is smoothed** between its ends, and keeps at most 50 points. That
  rounds its corners, by up to about 4.4 cm at a narrow spike. Corners that are pinned by keys aren't
  smoothed, and there can be any number of them.
- **A rim that curls down** by more than 1 cm is cut back to that side's highest point.
- **A pot that's over 48 cm high** is then squashed to that.
- **A rim that flares out** more than 1 cm above the other is then cut back until the mouth clears its
  wall. A rim that neither curls nor flares that far is level, and stays, whether it turns in or out.

What's left is refused if its lower rim is under 7 cm high, if it crosses, touches or doubles back along
itself, if its mouth is under 12.8 cm, or if there's no room for it.

**Pots never overlap or stand on the rug, and moving one doesn't change it.** A pot stops at either end
of the free floor, and 6.4 cm from another pot. That it's off the rug is checked whenever it's made,
moved or loaded. Its handle takes a press anywhere in 44 by 44 pixels, which on a phone reaches a little
below the room. Each part of a drag is saved at once, so an interrupted drag leaves the pot where it has
got to, and other tabs follow it.

- **Proved:** A pot that's moved keeps its shape, size and color and the box's first nap, and no other
  pot changes. Two pots that had the gap still have it, and haven't changed sides. The shape is kept to
  within a billionth of a unit, and the gap to within a thousandth.
- **Only tested:** The right pot moves, and as far as it may. A new or returned pot lands with the gap.

**Moving a pot isn't a fresh start.** It carries her if she's in it, and pushes her along if she's on the
floor in its way. It goes at most 2 cm at a time, and stops early where it would squash her against a pot
or a wall, or run into her where she hangs over a rim. It can go on once she has been moved. If she's
sliding, she finds her way again to the same place, within the same 14 seconds.

- **Proved:** The move doesn't end her nap, change her size or change which containers she has tried.
  She rides along if she's resting in that pot, and stays put if she's resting in another.
- **Only tested:** The page gives her no fresh start after the move, and she isn't jammed or trapped.

### The orders

| Neighbor | Order | Conditions | Snugness, at least |
|-|-|-|-|
| Nana Bea | pie dish | At most 18 cm high | 60% |
| Nana Bea | bread crock | 8 dinners | 80% |
| The Okafors | umbrella stand | At least 40 cm high, at most 22 wide | 80% |
| The Okafors | box to grow into | 8 dinners, after a nap of 70% or more in that pot with none | 70% |
| Mr. Sato | planter | A mouth of at least 38 cm | 70% |
| Mr. Sato | spare bed | She slid there from another pot, and hasn't been picked up since | 65% |
| Dr. Quill | petri dish | At most 18 cm high, 8 dinners | 55% |
| Dr. Quill | retort | At least twice as wide as its mouth | 85% |

A pot is judged by the rounded figures that it shows, and its mouth is the sideways distance between its
line's ends. Dinners are those that have gone down.

While an order is chosen, the page opens in the drawing room, where guides show its limits on size. The
retort's guide is for a mouth of 18 cm, though any will do. A card shows the conditions for the pot that
she's in, or else for the newest. While she's asleep in a pot that no order holds, it says whether the
nap falls short of the conditions or doesn't beat the score.

**An order holds the snuggest real nap that has met all of its conditions.** Only the chosen order is
judged, in every frame of a nap in a drawn pot. It stays chosen once it's filled, so its score can rise
as she sleeps, and the neighbor only says thanks the first time.

- **Proved:** An order takes nothing but a moment at which she's asleep in that pot, with her outline,
  her dinners and the gauge's number as they are then. The chosen order takes that pot and photo just
  when the nap meets the table, beats any score that it has, and isn't in another order's pot. No other
  order changes. So a filled order stays filled, its score never falls, and a tie replaces nothing.
- **Only tested:** The pot is measured rightly, each frame is offered, and the orders are saved and shown.

**The box's first nap belongs to the very pot that she had it in,** until that's put away. A twin beside
it doesn't share it.

- **Proved:** A nap counts as the first just when the box is chosen, she has had no dinners and it's 70%
  or more. Noting it marks that pot and no other.
- **Only tested:** The page notes it, and a new or returned pot starts without one.

**The spare bed takes any slide from another pot.** Dropping in on her way to the rug counts, and falling
back into the only pot that she has left doesn't. A dinner or a change to the other pots doesn't undo the
slide, and moving a pot neither earns nor undoes it.

- **Proved:** She has slid in just when she has set off from a different pot since she was last picked up
  or dropped in above the rug.

**No two orders hold the same pot.** Twins count as the same pot. Those are pots of the same shape and
size, whose ends match and whose lines are less than 2 mm apart. Place and color make no difference, and
nor does a corner that's pinned along a straight side, even if the pot is squashed. A lopsided pot's
mirror image is a different pot. A pot that has been replaced is free again.

- **Proved:** An order never takes a pot that the page finds to be a twin of another order's. Two orders
  never hold pots with exactly the same corners, and saved orders that do aren't loaded.
- **Only tested:** Twins are told from other pots, even after a move.

**A pot comes home as it was.** Unless it or a twin is there already, it lands or is refused as a newly
drawn pot would. It takes another color if its own is in use. If it's refused, the page stays in the
room that it's in. Neither bringing it home nor putting it away changes its order.

- **Proved:** The other pots stay as they are, and nothing is added if it's there already or is refused.
- **Only tested:** It keeps its shape, and lands in the right place.

## Known flaws and limits

### Custard

- She can stick under a long shelf inside a pot, where the way out doubles back, since she wells up
  straight toward the mouth. Then she complains again, perhaps for good. Putting the pot away frees her.
- She only sometimes gets through a neck of 8 to 11 cm, though her estimate hopes that she will.
- Lying across a sliver of a pot, she may never decide, since she keeps losing it and noticing it again.
- She can give the wrong reason for leaving a lopsided or humped pot, such as "too roomy" for one that
  she spills out of.
- She can't see ahead, and a very slow creep counts as rest. If her support rises to 55% after she has
  complained, she doesn't set off after all.
- Dragging a pot while she slides can, rarely, make her miss the one that she set off for.

### Pots and orders

- A hump that stands over 1 cm above a rim can be taken for that side's top, and then what lies beyond
  it is trimmed too.
- A pot that she blocks stops with no reason given.
- If another tab moves a pot that would have to stop early for her in this one, it moves anyway, and she
  gets a fresh start here, even from a nap.
- In a pot that has filled the chosen order, the card always says that a snugger nap raises the score,
  even during a nap that misses another condition, and so won't.
- An older save can have two orders that hold one squashed pot, with and without an extra corner. It
  loads as it is, and both stay filled, but it takes another pot to raise either score.

### The page

- A damaged save opens empty, with no notice.
- On a screen of 320 by 256, the room is too small to play in while an order is chosen.
- Stet's pages are experimental, and this one has only been tried in Chromium.
- Nothing tests how the purr sounds.

## The code

`stet prove` proves the claims. `stet test` runs the tests, which takes some minutes and needs Chromium.

| In site/src | What it has |
|-|-|
| rules/ | These are plain values and functions, with no vars or views, and they have the claims. |
| paint/ | This paints everything that's on a canvas. |
| game.stet | This has the page's state, and what's saved. |
| gesture, pointer, keyboard | These turn the player's input into changes to the game. |
| the rest | These are the views, the canvases' frames and the purr. |

Within rules/, `body` guards her area and the walls, and `flesh`, `contacts`, `liquid` and `spine` are
the physics. `visit` decides what she does next, with the help of `trial`, `verdict` and `slide`, and
`cat` moves her. `sketch` has the steps from a drawing to a pot, `placing` and `moving` keep pots apart,
and `towing` moves one with her in the room. `album` and `ledger` keep the scores.

Some code says a rule a second time on purpose, so that one slip can't change both. Keep conduct.stet,
`keeps_the_rules`, `is_as_ordered`, `earns` and the tests' `inched` apart from the code that they check.

The page tests play by mouse, finger and keys, and read back words, figures and pixels, with the helpers
in player.tests. The tests of the rules have theirs in handling.tests, and both kinds draw the lines in
samples.tests.

The page uses Stet's look, tabs, toasts and icons. These parts might have fitted, and were left:

- widgets/shortcuts is for commands that work anywhere. The keys here only act while the room has the
  focus, so that they still scroll the page and move between the tabs.
- extra/gestures pans and zooms, and the room does neither. A handle only needs the pointer's place.
- extra/sortable reorders by dragging, and a pot never passes another.
- widgets/dialog and extra/undo could guard putting a pot away, but a pot is one stroke to draw again,
  and one that has filled an order can be brought home.
- extra/data_table sorts and filters rows, and an order's conditions are a checklist of two or three.
- widgets/tooltips has nothing to add, since every button has words on it and the panel explains the
  handles.
