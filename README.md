# The Cat Fits

Custard is a cat with no bones to speak of. Pour her into the bowls, boxes and vases of four
households, or into a pot that you draw, and watch her take its shape.

It's a web page on a 2D canvas, written in Stet. Stet's pages are experimental, and this one has only
been tried in Chromium.

    stet run --watch    # serves the page, and needs Node 22.15 or later
    stet test           # the page tests need Chromium
    stet prove

## How to play

- **Drag her** up, wait for the rest of her to follow, and let go over a container. With a keyboard,
  tab to the room, carry her with the arrow keys, and let go with Space.
- **If it's snug, she naps,** and a nap in a neighbor's dish earns a photo for the album. If it isn't,
  she slides off to try something else.
- **Serve dinner** to make her larger, or **walk one off**. Some dishes only suit a small cat, and
  some a large one.
- **Draw your own** pot in one line. With a keyboard, press D in that room, move the pen with the arrow
  keys, pin each corner with Space, and end with Enter, or give up with Escape. The pot drops onto the
  nearest free floor, [as you drew it](#drawing-a-pot). If it lands on her, she starts again on the rug.
  There can be four.
- **Slide a pot** along the floor by the handle below it, or 4 cm at a time with its "Move left" and
  "Move right" buttons. If she's in it, she rides along.
- **Take an order** from the frames beside the album. Draw a pot that meets its conditions, and have her
  nap in it. The neighbor keeps a small copy on a shelf, and you can bring the pot home again.
- **X-ray** shows her spine, and marks in green where she's supported.

Her dinners, your pots, the album and the orders are saved in the browser.

## The rules

**Her size changes only by whole dinners.** It's proved that she has had a whole number of them, from
0 to 8, and that each makes her larger by at most an eighth. It's proved that only digesting changes
the number, and by at most one, toward the number served. So time passing, picking her up, carrying
her and letting go all leave it alone. That a dinner does go down, even in a narrow neck, and that she
takes her size to the next household, are only tested.

**Squeezing preserves her area, and her body never passes through a wall.** These are checked on every
step. The physics proposes an outline, and [body.stet](site/src/rules/body.stet) refuses it unless:

- its area is within 0.1% of her size,
- it doesn't cross itself,
- it neither touches nor surrounds the center line of any wall, and
- none of its 64 points crosses such a line on its way from the last outline.

It's proved that she can't have an outline that fails the first three, that no step, dinner or handling
gives her one that fails the last, and that the body takes any that passes. It's proved that the walls
are the room's four sides and the lines of its containers, with none left out or added.

She gets a *fresh start* when the page opens, the room changes, or a pot is added to her room or put
away. She then drops in above the rug, or stays just where she was, and the last check doesn't apply.
The compiler checks that just three functions can give her one, but when they do is only tested.

These are only tested too: the geometry that the checks are written in, that the containers are painted
where they stand, and that the physics keeps proposing outlines that pass, so she doesn't freeze. Her
ears and tail are decoration, and are only tested to stay out of the walls while she naps in the
neighbors' dishes.

**She stays when enough of her outline is supported, and otherwise slides out toward a snugger
container.** Enough is 55% of its length. These are proved, most of them in the words of
[conduct.stet](site/src/rules/conduct.stet):

- She never naps on less. A nap only ends when she's picked up, changes size or gets a fresh start, so
  she holds still in her sleep where oozing on would take her under the mark.
- She neither turns a container down nor sets off from it while her outline, as it is then, has that
  much there. Lying across two, she judges just the one that she noticed.
- Unless she's held, sliding or already in one, she notices a container as soon as 3 of her 64 points
  are in it. The gauge then shows the support that it gives her, until she sets off. While she's held,
  the gauge shows 0.
- As she turns one down, she chooses the untried container that promises the most support, if that's
  more than she has then, and the floor only if there's none.
- She sets off for the place that she chose, by the route that's found to it, if one is.
- The container that she left counts as tried until she's picked up, changes size or gets a fresh
  start. If she falls back into it, she doesn't make for the same container again.
- Every container that she's in, is making for or has tried is one of the room's.

Measuring her support, estimating what a container promises, finding a route and getting there are only
tested. The estimate is within 6 points of a clean pour into each of the neighbors' dishes, at 0, 4 and
8 dinners. It counts nothing below a neck under 40 wide, which is thinner than she can be pinched. Up to
about 55 wide she only sometimes gets through, and the estimate hopes that she will. That she can get
out of a pot with a lip or a neck, and that the page names and photographs the container that she's in,
are only tested. Getting out is made of ordinary steps, so her area and the walls are checked on each.

One kind of pot can still keep her: one with a long shelf inside, so that the way out doubles back round
it. She wells up straight toward the mouth, so she can stick under the shelf, and then she complains
again, perhaps for good. That happened in 4 of 551 slides from such pots, and in none of some 9,000
from pots with lips, hoods, necks or flat rims. Putting the pot away frees her.

**She doesn't turn a container down while she's still sinking into it.** A plain fit is 62% or more, and
she naps in one as soon as she has stopped sloshing, which is within 5 seconds of a clean pour. Any
other answer waits until she's at rest: her middle has stayed within a thousandth of the room's width
for a second and a half. A creep that's slower than that counts as rest, and so does being wedged
lopsided. After 17 seconds in a container she decides on what she has, so that she's asleep or on her
way within 20. It's proved that on less than 62% she gives no answer until her timers show that rest or
those 17 seconds. That the timers keep true time, and so how long anything takes, is only tested. Lying
across a sliver of a pot, she may never decide, since she keeps losing it and noticing it again.

**A close fit, from 53% to 56%, gets its answer once she has lain still for 3 seconds,** and for a nap,
she has to have had 55% for 3 seconds without a break. In any fit that looks too poor, she turns toward
the way out before she answers, since turning can shake her further in. This is only tested, and the
limit is that she can't see ahead. If her support rises to 55% after she has complained, the mark wins,
and she doesn't set off.

**She only calls a container too small or too roomy if she's in it.** It's proved that at least 3 of her
64 points are inside it when she decides. She has missed if she reaches the floor with none inside, or
comes to rest with fewer than 3. Then she lies where she landed, and the container doesn't count as
tried. If a container is large enough but she's stuck on top of it, she calls it too hard to get into.
Noticing a miss, and the words on the page, are only tested. She can give the wrong reason for leaving a
lopsided or humped pot, such as "too roomy" for one that she spills out of.

**The album keeps the snuggest nap in each dish.** A nap scores the highest that the gauge shows during
it, however short it is, with a picture of that moment. It's proved that a new photo leaves its dish
with the better of the two scores and the picture that came with it, that the old one wins a tie, and
that no other dish's photo changes. That the score is the gauge's highest, that the picture is of that
moment, and saving and showing it, are only tested.

Page tests carry her by mouse, finger and keys, interrupt those gestures, draw good and bad pots by
mouse and keys, and read back the words, the figures and some of the canvas's pixels. Nothing tests how
the purr sounds.

## Drawing a pot

**A pot lands as it was drawn, from whichever end, or it's refused with the reason.** Only these three
things change it. All of this section is tested, on generated lines and in the page, and none is proved.

- **Smoothing.** A stroke of a mouse or a finger keeps its ends, where it was pressed and let go. Between
  them it's smoothed, which rounds a sharp corner by up to about 3 cm, and it keeps at most 50 points.
  Corners that are pinned by keys aren't smoothed, and there's no limit on how many there are.
- **Squashing.** A pot that's over 48 cm high is squashed to that, before a flare is trimmed.
- **Trimming.** A rim that dips by 1 cm or less, or stands above the other by 1 cm or less, counts as
  level, and lands as drawn, whether it turns in or out. One that curls down further is cut back to that
  side's highest point. One that flares out further above the other is cut back until the mouth clears
  its wall. A hump that stands over 1 cm above a rim can be taken for that side's top, and then what lies
  beyond it is trimmed too.

What's left is refused if its lower rim is under 7 cm high, if it crosses, touches or doubles back along
itself, if its mouth is under 12.8 cm, or if there's no room for it.

## Sliding a pot

**A pot that's moved keeps its shape, size and color,** and the box's first nap. That's proved, to within
a billionth of a unit, and so is that no other pot changes. That the right pot moves, and that an order
still knows it as the same pot, are only tested.

**Pots never overlap, or stand on the rug.** A pot stops at either end of the floor that new pots land
on, and at the usual gap of 32 units from another pot. It's proved that two pots that had that gap still
have it after a move, to within a thousandth, and haven't changed sides. That a pot is off the rug is
checked whenever one is made, moved or loaded. That a new or returned pot lands with the gap, and that a
moved one goes as far as it may, are only tested.

**Sliding a pot isn't a fresh start.** It's proved that the move itself doesn't end her nap, change her
size or make her forget the containers that she has tried. It's also proved that she rides along if she's
resting in that pot, and stays put if she's resting in another. That the page gives her no fresh start
after the move is only tested, and it can give her one in another tab, as the list below says.

**Her body never passes through a moving wall either.** A pot moves at most 2 cm at a time, and it's
proved that none of her points crosses a wall on the way. So a pot stops early where it would squash her.

The handles, the buttons, saving the new place, and that she isn't jammed or trapped afterward, are only
tested.

Where the ticket was silent:

- If she's on the floor in a pot's way, it pushes her along. It stops once she's up against another pot
  or the room's wall, and goes on when she has been moved.
- A pot also stops early if it would run into her where she hangs over a rim, its own or another's.
- If she's sliding when a pot moves, she finds her way again to the same place, within the same 14
  seconds.
- A move isn't a change of room. It doesn't give a container that she has tried another chance, and it
  neither earns nor undoes the spare bed's slide.
- Each part of a drag is saved at once, so an interrupted drag leaves the pot where it has got to.
- Another tab follows the move in the same way. If the pot would have to stop early for her there, it
  moves anyway, and she gets a fresh start in that tab, even from a nap.
- A handle takes a press anywhere in 44 by 44 pixels. On a phone that reaches a little below the room.

## The orders

| Neighbor | Order | Conditions | Snugness, at least |
|-|-|-|-|
| Nana Bea | pie dish | At most 18 cm high | 60% |
| Nana Bea | bread crock | 8 dinners | 80% |
| The Okafors | umbrella stand | At least 40 cm high, at most 22 wide | 80% |
| The Okafors | box to grow into | 8 dinners, after a nap of 70% or more in that pot with none | 70% |
| Mr. Sato | planter | A mouth of at least 38 cm | 70% |
| Mr. Sato | spare bed | She slid there from another pot, and hasn't been picked up since | 65% |
| Dr. Quill | petri dish | At most 18 cm high, 8 dinners | 55% |
| Dr. Quill | retort | At least twice as wide as its mouth | 85% |

Five of the room's units make a centimeter, and a pot is judged by the rounded figures that it shows.
Its mouth is the sideways distance between its line's two ends. Dinners are those that have gone down. The gauge
is dimmed while she slides, since its number is then the old container's.

**An order is filled only by a real nap that meets all of its conditions, in the pot that its photo
shows.** Only the chosen order is judged, in every frame of a nap in a drawn pot. The box's first nap
counts only while the box is chosen, and is remembered until that pot is put away. These are proved:

- An order takes nothing but a [Nap](site/src/rules/nap.stet), which can only be made while she's
  asleep in that pot. It has her outline, her dinners and the gauge's number at that moment.
- The chosen order takes a nap's pot and photo just when the nap meets the table above, beats any score
  that it has, and isn't in another order's pot. No other order changes.
- She counts as having slid in just when she has set off from a different pot since she was last picked
  up or dropped in above the rug. She needn't have been making for this one.
- A nap counts as the box's first just when the box is chosen, she has had no dinners and it's 70% or
  more. Noting it marks that pot and no other.

Measuring a pot, that the page offers each frame of a nap and notes a first one, and that a new or
returned pot has had no first nap, are only tested.

**A filled order stays filled, and its score never falls.** It's proved that only a snugger nap
replaces its photo, score and pot, so a tie doesn't. Saving them is only tested.

**No two orders hold the same pot.** Pots of the same shape and size are the same pot, wherever they
stand. Their ends have to match, and between those their lines have to be less than 2 mm apart. It's
proved that an order never takes a pot that the page takes for the same as another order's. It's also
proved that two orders never hold pots with exactly the same corners, and saved orders that do aren't
loaded. Telling whether two pots are the same is only tested. A pot that has been replaced is free again.

An older save can have two orders that hold one squashed pot, with and without an extra corner. It loads
as it is, and both stay filled, but it takes another pot to raise either score.

**A pot comes home as it was.** It lands, or is refused, as a newly drawn pot would, unless it's there
already. Neither that nor putting it away changes the order. It's proved that the room's other pots
stay as they are, and that nothing is added if it's there already or is refused. That it keeps its shape,
and where it lands, are only tested.

The frames, the list of conditions, the guides, the thanks, the shelves and the card's advice are only
tested. While she's asleep in a pot that no order holds, the card says whether the nap falls short of
the conditions or doesn't beat the score. In a pot that has filled the chosen order, it always says that
a snugger nap raises the score, even during one that misses another condition, and so won't.

Where the ticket was silent:

- An order stays chosen once it's filled, so its score can rise as she sleeps. The neighbor only says
  thanks the first time.
- While an order is chosen, the page opens in the drawing room.
- The conditions are shown for the pot that she's in, or else for the newest.
- Color doesn't make a pot different, and nor does a corner that's pinned along a straight side, even
  if the pot is squashed. A lopsided pot's mirror image is a different pot.
- The box's first nap belongs to the very pot that she had it in. A twin beside it doesn't share it,
  and a pot that's brought home needs a new one.
- For the spare bed, a dinner or a change to the other pots doesn't undo her slide. Dropping in on her
  way to the rug counts, and falling back into the only pot that she has left doesn't.
- A pot that's brought home takes another color if its own is in use. If it's refused, the page stays
  in the room that it's in.
- The retort's guide shows the proportion for one mouth, of 18 cm, though any will do.

## Where the brief was silent

- She stops at eight dinners, which is twice her first size. Walking one off was added so that no dish
  is lost for good.
- If nothing in the room is snugger, she goes back to the rug. She doesn't make for a container that
  she has tried until she's picked up, changes size or gets a fresh start.
- A slide lasts 14 seconds at most. If she's then back in a container that she has left, the one that
  she was making for counts as tried, even if it would have fitted.
- On her way to the rug she can drop into another drawn pot, and then she judges that one.
- Drawn pots have a fifth room to themselves, since the neighbors' floors are full.
- If a lip or a neck holds her back as she slides out, or as she's lifted by a hand that's higher than
  the rim, she goes limp and wells up out of the mouth. If she was sliding, she then drifts over the rims
  until she's above the pot that she chose, or past them all on her way to the rug.

## The code

| In site/src | What it has |
|-|-|
| rules/ | Plain values and functions, with no vars or views. `body` holds the rules, `flesh`, `contacts`, `liquid` and `spine` are the physics, and `cat`, `visit`, `support`, `trial`, `verdict`, `route` and `snag` are what she does. `sketch` turns a drawn line into a pot, and `towing` moves one with her in the room. `conduct` has only rules for `visit` to claim. `orders`, `measures`, `nap` and `ledger` are the neighbors' orders. |
| paint/ | Everything that's painted on a canvas. |
| game.stet | The page's state, and what's saved. |
| the rest | The views, the input and the purr. |

The page uses Stet's look, tabs, toasts and icons. These parts might have fitted, and were left:

- widgets/shortcuts is for commands that work anywhere. The keys here only act while the room has the
  focus, so that they still scroll the page and move between the tabs.
- extra/gestures pans and zooms, and the room does neither. A handle only needs the pointer's place.
- extra/sortable reorders by dragging, and a pot never passes another.
- widgets/dialog and extra/undo could guard putting a pot away, but a pot is one stroke to draw again,
  and one that has filled an order can be brought home.
- extra/data_table sorts and filters rows, and an order's conditions are a checklist of two or three.
- widgets/tooltips has nothing to add, since every button has words on it and the panel explains the
  handles.
