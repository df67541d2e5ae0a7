# Reviews

## 2027-01-08, at 54ea732

I played the built page in Chromium by mouse, finger and keys, on screens from 320 to 1366 wide: orders
filled, pots put away and brought home, reloads, two tabs, a frozen tab and full storage. Through 400
random moves of four pots with her asleep in one, every shape and gap held, and so did the nap. Against
the rules alone I ran 1,600 pours into random pots, and 1,600 sessions of moves and dinners. She never
froze, got trapped, failed to settle or left a dinner undigested.

### Bugs

Each starts in the drawing room with nothing saved. Corners are pinned with the keys, in the order given.

**1. A pot with a level rim is refused, or loses a wall or a lip.** Each of these goes down one side,
along the bottom and up the other, as the page advises. README.md only trims a rim that curls down or
flares out above the other, and these rims are flat and at one height. So each should land as drawn.

| Corners | Right answer | What the page did |
|-|-|-|
| (520, 460) (560, 460) (560, 540) (720, 540) (720, 460) (760, 460) | The ticket's tray with a flat rim, 16 cm high | Refused it: "That wouldn't hold any cat. Draw it deeper, like a U." |
| (560, 340) (600, 340) (600, 540) (680, 540) (680, 340) (720, 340) | A tube with a flat rim, 40 cm high | Refused it in the same words |
| (520, 420) (560, 420) (560, 500) (600, 540) (680, 540) (720, 500) (720, 420) (760, 420) | A bowl with two sides of 24 cm | Saved it with no warning, without its rims, and with its right side cut down to 8 cm |
| (600, 400) (540, 400) (540, 540) (740, 540) (740, 400) (680, 400) | A jar with two lips turned in, 40 cm wide with a mouth of 16, which suits the retort | Dropped the right lip with no warning. The mouth is 28, which fails the retort's condition |

The last one loses its left lip instead if it's drawn from the right. By mouse it loses a lip too, and
has a mouth of 26. The first and third keep their walls by mouse.

**2. A corner pinned along a straight side can let one pot fill two orders.** This one is minor.

1. Choose the bread crock, and draw (580, 280) (580, 500) (620, 540) (660, 540) (700, 500) (700, 280).
   Pour her in and serve 8 dinners, which fills it at 80%.
2. Put the pot away, walk off the dinners and choose the box to grow into.
3. Draw the same pot, but also pin (600, 520), halfway along its second stretch. Let her nap in it, and
   serve 8 dinners.

README.md says that such a corner doesn't make a pot different, and that no two orders hold the same
pot. So the card should say that this is Nana Bea's bread crock. Instead, the box is filled at 80%.

### For the owner to decide

I saw each of these, and none breaks a stated rule.

- **When the browser's storage is full, work is lost without a word.** The pie dish showed "Filled at
  64%", with thanks. After a reload, no order was filled. Should the page say that it can't save?
- **A move in another tab can end a nap.** Draw a tube, (600, 300) (600, 540) (680, 540) (680, 300), and
  its twin 280 further left. Let her nap in the first, and serve 8 dinners, so that she hangs over its
  left rim. Drag it left in a second tab, and her nap in the first tab ends. She also starts again on
  the rug if she's on the floor between the wall and a pot that another tab moves up to it.
- **The card can promise a score that it doesn't give.** With the spare bed filled at 73% in the jar,
  pour her straight in and serve 8 dinners. She naps at 81%, and the card says "A snugger nap raises the
  score". It stays at 73%, as she didn't slide in. The ticket's "falls short of the conditions" would fit.
- **A pot that she blocks stops with no reason given.** Draw the tray, and drop her at 880. It then stops
  at 642 to 802, and "Move right" does nothing, though the floor goes on to 980.
- **Dragging a pot while she slides can make her miss.** In 544 random slides, each tried with a drag of
  2 and of 7 seconds, she ended outside the pot that she had set off for 4 times. One press of a button
  never did that, and she missed once with no move at all. I only tried this against the rules.
