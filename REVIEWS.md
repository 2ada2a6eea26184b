# Reviews

## 2027-01-08, at b8a1150

### What was tried

All of this was on the built page, in Chromium.

- 36 random games, on all three courses, of about 17,000 clicks in all. They loaded, sent, took back,
  staked, traded and took the tour. After each move, both saves, the standings and their reasons, the
  warning, the forecast, the months that suit and the plots marked for a trade were compared with a
  model written apart. They never differed.
- A real mouse, keys and touches, at 16 window sizes from 320 by 568 to 1920 by 950. Double clicks,
  Escape from most places, Tab with the map zoomed in and out, and moves while the cart is crossing.
- Two tabs, a tab that had fallen behind, full storage, and saves that were cut short or edited.

No rule was broken, and both bugs are in the layout.

### Bugs

**1. Tab pushes the map out of its frame when it isn't zoomed in.**

- Input: open a new game at 1366 by 768, and don't zoom. Tab to the big drum and press Enter. Tab to
  6 Low Street and press Enter. Tab to "Send the cart" and press Enter.
- Right: the whole map stays in view. README.md says that it follows Tab "when it's zoomed in", and
  here all of it already fits.
- Seen: each Tab moves the map, to put the focused piece or plot in the middle. With the drum picked,
  24 of the 32 plots are out of sight. At 6 Low Street the map is 435 pixels left of its place and 170
  above it, and three fifths of the frame is blank. It stays so after the cart is sent, with the
  volcano, the lava and 23 of the 24 pieces at home out of sight, and even after "Begin again". The
  zoom buttons are off the map, and "Show all" is grayed out. Clicking that anyway, dragging the map
  or pressing 0 on it puts it back. The way to "Send the cart" by Tab goes through 6 Low Street, so a
  player who uses the keyboard meets this every month.

**2. On the narrowest phones, the Plan switch's words are printed over each other.**

- Input: at 320 by 568, turn Plan on.
- Right: "Plan" and "Staking, not loading" can both be read. README.md says that the plan works on a
  phone.
- Seen: "Staking" is printed over the end of "Plan". At 360 wide they're clear of each other.

### For the owner to decide

Each of these was seen, and may be what you want. All are on the plaza course.

1. **A stake that can't be seen can block a trade.** Stake the crib at 1 High Street and the bell at
   2 Pine Lane, and send two empty carts, so that the crib is buried. With Plan off, load the drum for
   1 High Street, and trade the bell with it. The page says "The plan already has 1 High Street for
   the corn crib, so no other stake can go there." But that stake is shown nowhere and has no button to
   remove it, and once the drum is unloaded, the bell's stake can be moved there. README.md lists this
   refusal, but also says that a sleeping stake is "hidden and ignored".
2. **The plan forgets a trade between two loads.** Stake the cross at 1 High Street and the drum at
   2 High Street for March, and the bell at 2 Pine Lane. Load as planned, and trade the two loads.
   Trading the cross with the bell is now refused, since "The plan already has 2 High Street for the
   big drum", though the map has the drum bound for 1 High Street. Unload both and load as planned,
   and they're the wrong way round again. README.md lists this choice.
3. **A double click can turn a trade into a load.** With Plan off, stake the crib at 1 High Street and
   the Rangels at 2 Pine Lane. Press "Trade plots" on the crib's card, and double-click 2 Pine Lane.
   The stakes trade, and then the crib is put on the cart.
4. **"Begin again" erases a game that its tab hasn't seen.** A tab that had missed two months of play
   replaced them. README.md says that a move in such a tab "only brings that tab up to date".
5. **A trade between a stake and a load can be half saved.** This had to be forced, by loading another
   piece between its two saves, as a second tab might. The page said that the trade "wasn't made", but
   after a reload the load had the stake's plot, and the stake hadn't moved. A player is very unlikely
   to meet it.
6. **With storage full, the notice covers "Send the cart"** at 1366 by 768. Once it's dismissed,
   sending the cart isn't saved either, and no new notice says so.

## 2027-01-08, a second look, at 463df46

The code hasn't changed since the review above, so its findings stand, and aren't repeated here.

### What was tried

All of this was on the built page, in Chromium.

- The words and hints, in 60 random games on all three courses. A model that shares only the game's
  tables checked 221 ledgers, and the plots' hints and the family's distance for 6,210 picked pieces,
  with Plan on and off. It also checked every chronicle, and each tour's stops, deliveries, neighbors
  and tally. They never differed.
- The tour by keyboard, by touch and at seven window sizes. Short windows, phones on their side,
  tablets, large type, dark mode and high contrast.
- Double taps, a drag that starts on a plot, Enter held on "Send the cart", and Escape in a question.
- The browser's Back button after another tab had played on, storage that's forbidden, a restart of
  the browser's graphics, and the memory used in 90 idle seconds.

No rule was broken, and no saved work was lost. Both bugs are in the drawing, and both are rare.

### Bugs

**1. A map that opens very small is stretched and cut off, so a click chooses the wrong piece or plot.**

- Input: on an ordinary screen (one device pixel to a CSS pixel), make the page 1366 by 450. On the
  plaza course, send nine empty carts, and reload. Click the blue door where it's drawn. Then pick the
  jacaranda, and click 1 High Street where it's drawn.
- Right: the map is as it was before the reload. The first click picks the door, and the jacaranda is
  loaded for 1 High Street.
- Seen: the bottom fifth of the valley is missing, and the rest is stretched to fill the frame. The
  huts are cut off, and so is every piece at home but the door. The click on the door picks the dye
  vat, and the jacaranda is loaded for 2 Pine Lane.
- It happened whenever the map opened at under 300 device pixels wide, as it also does at 960 by 450,
  or in the tour at 320 by 568. It didn't at 960 by 480, or on a phone with a sharper screen.

**2. The map goes blank when the browser restarts its graphics.**

- Input: open a game in June, with the canvas drawn by the GPU process, and have that process
  restart. This had to be forced, by the DevTools command `Browser.crashGpuProcess`. A player would
  meet it when a graphics driver resets.
- Right: the map comes back once the browser has restored the canvas, as the smoke does.
- Seen: eight seconds later there was only smoke on a dark ground, with no valley, lava, pieces or
  plots. Picking a piece brought the map back, and the game was unharmed.

### For the owner to decide

Each of these was seen, and may be what you want.

1. **Turning a phone on its side leaves the map zoomed in, and it stops following.** Open the game at
   390 by 664, and turn to 750 by 342. Picking the bell now shows none of the 32 plots. The map is
   taller than the screen, and a swipe on it moves the map and not the page, so "Send the cart" is hard
   to reach without zooming out. A game that's opened on its side scrolls well.
2. **On a phone, the reason that a piece can't go is off the screen.** At 390 by 664, tap the oven in
   March. The map rings it, but "The Ortegas won't part with the oven yet." is 115 pixels below the
   screen's edge, and no message says to look there.
3. **On a phone, choosing a stop from the tour's list doesn't show its picture.** At 390 by 664, scroll
   down to the list and tap "Under the lava". The speech changes, and the picture stays above the
   screen.
