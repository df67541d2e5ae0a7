# Reviews

## 2027-01-08, at 54ea732

I played the built page in Chromium by mouse, finger and keys, on screens from 320 to 1366 wide: orders
filled, pots put away and brought home, reloads, two tabs, a frozen tab and full storage. Through 400
random moves of four pots with her asleep in one, every shape and gap held, and so did the nap. Against
the rules alone I ran 1,600 pours into random pots, and 1,600 sessions of moves and dinners. She never
froze, got trapped, failed to settle or left a dinner undigested.

### Bugs

Each starts in the drawing room with nothing saved. Corners are pinned with the keys, in the order given.

**1. A pot with a level rim is refused, or loses a wall or a lip.** Each of these goes down one side,
along the bottom and up the other, as the page advises. README.md only trims a rim that curls down or
flares out above the other, and these rims are flat and at one height. So each should land as drawn.

| Corners | Right answer | What the page did |
|-|-|-|
| (520, 460) (560, 460) (560, 540) (720, 540) (720, 460) (760, 460) | The ticket's tray with a flat rim, 16 cm high | Refused it: "That wouldn't hold any cat. Draw it deeper, like a U." |
| (560, 340) (600, 340) (600, 540) (680, 540) (680, 340) (720, 340) | A tube with a flat rim, 40 cm high | Refused it in the same words |
| (520, 420) (560, 420) (560, 500) (600, 540) (680, 540) (720, 500) (720, 420) (760, 420) | A bowl with two sides of 24 cm | Saved it with no warning, without its rims, and with its right side cut down to 8 cm |
| (600, 400) (540, 400) (540, 540) (740, 540) (740, 400) (680, 400) | A jar with two lips turned in, 40 cm wide with a mouth of 16, which suits the retort | Dropped the right lip with no warning. The mouth is 28, which fails the retort's condition |

The last one loses its left lip instead if it's drawn from the right. By mouse it loses a lip too, and
has a mouth of 26. The first and third keep their walls by mouse.

**2. A corner pinned along a straight side can let one pot fill two orders.** This one is minor.

1. Choose the bread crock, and draw (580, 280) (580, 500) (620, 540) (660, 540) (700, 500) (700, 280).
   Pour her in and serve 8 dinners, which fills it at 80%.
2. Put the pot away, walk off the dinners and choose the box to grow into.
3. Draw the same pot, but also pin (600, 520), halfway along its second stretch. Let her nap in it, and
   serve 8 dinners.

README.md says that such a corner doesn't make a pot different, and that no two orders hold the same
pot. So the card should say that this is Nana Bea's bread crock. Instead, the box is filled at 80%.

### For the owner to decide

I saw each of these, and none breaks a stated rule.

- **When the browser's storage is full, work is lost without a word.** The pie dish showed "Filled at
  64%", with thanks. After a reload, no order was filled. Should the page say that it can't save?
- **A move in another tab can end a nap.** Draw a tube, (600, 300) (600, 540) (680, 540) (680, 300), and
  its twin 280 further left. Let her nap in the first, and serve 8 dinners, so that she hangs over its
  left rim. Drag it left in a second tab, and her nap in the first tab ends. She also starts again on
  the rug if she's on the floor between the wall and a pot that another tab moves up to it.
- **The card can promise a score that it doesn't give.** With the spare bed filled at 73% in the jar,
  pour her straight in and serve 8 dinners. She naps at 81%, and the card says "A snugger nap raises the
  score". It stays at 73%, as she didn't slide in. The ticket's "falls short of the conditions" would fit.
- **A pot that she blocks stops with no reason given.** Draw the tray, and drop her at 880. It then stops
  at 642 to 802, and "Move right" does nothing, though the floor goes on to 980.
- **Dragging a pot while she slides can make her miss.** In 544 random slides, each tried with a drag of
  2 and of 7 seconds, she ended outside the pot that she had set off for 4 times. One press of a button
  never did that, and she missed once with no move at all. I only tried this against the rules.

## 2027-01-08, at dc9df7d

I looked at odd pots, at getting out of them, and at what the page says about them. Against the rules
alone I tried some 5,000 pours into scribbles, combs, tilted bowls and hooded pots, 1,200 sessions of
rough handling with dinners, and 1,000 drops in the neighbors' rooms. Only the pours found anything. In
the built page, in Chromium, I tried long strokes, tracing the guides, a second finger, a pot put away
during its drag, damaged saves, blocked and full storage, and screens from 320 to 2560 wide. Most of
those runs stepped the page's frames by a clock of my own.

### Bugs

Each was seen in the built page, and starts in the drawing room with nothing saved. Corners are pinned
with the keys, in the order given, and dinners are served before the pour. To pour at X, press on her at
(165, 520), move to (X, 80), hold for 5 seconds, and let go.

**1. She turns down a pot with a lip, and never gets out of it.**

| Corners | Dinners | Pour at | Snugness |
|-|-|-|-|
| (660, 400) (480, 420) (480, 540) (800, 540) (800, 380) (740, 360) | 4 | 705 | 49% to 50% |
| (480, 420) (420, 440) (420, 540) (860, 540) (860, 360) (620, 340) | 8 | 556 | 43% to 45% |

She should end up on the rug. SPEC.md says that she slides out when too little of her is supported, and
README.md that she wells up out of the mouth if a lip holds her back.

Instead the page says "The teal pot is too roomy. Custard is off to the floor." About 15 seconds later
she's oozing into the same pot, and it all starts again. In the first pot she complained 14 times in 5
minutes of real time, and was still in it. The second does the same if it's drawn by mouse.

It's rare: 7 of the random pours ended like this, two of them in smooth, tilted bowls. She leaves both
pots above at each of her other eight sizes, and she can be lifted out by hand.

**2. A large pot loses its neck and a shoulder, with no warning.** Choose the retort, and draw
(600, 300) (600, 320) (480, 320) (480, 540) (800, 540) (800, 320) (680, 320) (680, 300).

It should land as drawn, 64 cm wide with a mouth of 16, which meets the retort's proportion. It isn't
too tall, and its rims neither curl down nor flare, so README.md gives no reason to change it.

The page saved (600, 310) (480, 330) (480, 550) (800, 550) (800, 330). The neck and the whole right
shoulder are gone, and the card shows "64 cm, mouth 40", which fails. The same jar with its sides at 520
and 760 keeps every corner, unlike the level rims of the last review. By mouse, the large one keeps both
shoulders, and has a mouth of 18.

**3. She gives the wrong reason for leaving a lopsided or humped pot.** This one is minor.

| Corners | Dinners | Pour at | Right answer | What the page said |
|-|-|-|-|-|
| (580, 480) (580, 540) (700, 540) (700, 320) (680, 300) | 4 | 640 | Not too roomy, as she fills it from wall to wall and spills over the low side onto the floor | "The teal pot is too roomy", at 34% |
| (460, 360) (460, 540) (580, 540) (640, 420) (700, 540) (820, 540) (820, 360) | 3 | 640 | Too roomy, as all of her is inside with space to spare. README.md keeps "too hard to get into" for when she's stuck on top | "The teal pot is too hard to get into", at 29% |

**4. Lying across a sliver of a pot, she never makes up her mind.** This one is minor too. Draw
(640, 500) (800, 540) (720, 500), serve 5 dinners, and pour at 680.

README.md says that she either decides within 20 seconds, or has missed and lies where she landed.
Instead the page says "Custard is oozing into the teal pot…" for about 7 seconds, then "Custard lies
wherever she lands" for under one, and repeats. It was still doing so after 100 seconds.

### For the owner to decide

I saw each of these, and none breaks a stated rule.

- **Tracing an order's guides exactly by mouse fails the order.** For the umbrella stand, (585, 350)
  (585, 550) (695, 550) (695, 350) is 40 cm high and lands at 39. For the planter, (545, 350) (600, 400)
  (600, 550) (680, 550) (680, 400) (735, 350) has a mouth of 38 cm and lands with 35. Should a stroke
  keep its ends?
- **A damaged save opens as empty, with no notice.** I filled the pie dish, cut the last 5 characters off
  the saved orders, and reloaded. The page said "0 of 8 filled". The old text is kept in the browser's
  storage, but the player isn't told.
- **At 320 by 256, the room is too small to play in once an order is chosen.** It's under 60 pixels wide.
  That screen is what a window of 1280 by 1024 gives at 400% zoom.

The last review's item about full storage didn't happen for me. With storage filled before I drew the
pie dish, the page said "Your changes couldn't be saved on this device." It says so with storage blocked
too.
