# The Hill in Our Corn

This is a game about what a village can keep when it has to move. A volcano has come up in a
cornfield, and you own the only cart. You have ten monthly loads in which to move eight families and
seventeen things across the river, and they won't all fit. Twelve customs depend on who and what
ends up side by side. Fifty years later, your grandchild gives a walking tour of what you made. The
village is invented, after the story of Parícutin.

It's a web page that draws on a 2D canvas, written in Stet. To play, run the first of these, and
open the address that it prints.

    stet run --watch    # serves the page, and needs Node 22.15 or later
    stet prove          # proves the claims
    stet test           # runs the tests, some of them in Chromium

## An example of play

A new game opens in March. The custom Seed Blessing needs the Rangels, the corn crib and the stone
cross, and you can save it with two carts.

1. Choose the stone cross on the map. Its card says "The lava arrives in April, after 2 more carts."
2. Choose 2 High Street, across the river. Then choose the Rangels, and 2 Pine Lane. The bar under
   the map says "The cart holds 4 of 4".
3. Press "Send the cart". It's now April, and the bar warns "The lava will bury the corn crib. Seed
   Blessing will lapse."
4. Choose the corn crib, and then 1 High Street, which has a star. The bar says "This will save Seed
   Blessing."
5. Press "Send the cart". The chronicle says "I carried the corn crib. We have Seed Blessing again.
   The Ortegas agreed to go."

## The rules

### The move

**Choose a piece, and then a plot.** A *piece* is a family or a thing. It's loaded just when it's at
home or on the cart, its owner (if it has one) agrees, its plot is free, and it fits on the cart,
which takes a weight of four. Loading or unloading changes no other piece, and a refused load
changes nothing. Sending the cart sets each load down on its plot, and moves the village on by one
month.

**A piece's card says when the lava will reach it.** If it can't go yet, the card says why, and what
would change its family's mind.

**Families agree according to the visible danger and who has gone.** Each has a distance at which
the lava alarms it, which grows by 100 paces for each family that it heeds and that has left. It
agrees once lava that has already come is that near, and never changes its mind.

**Everyone escapes.** A family that isn't carted walks to the river huts when the lava reaches its
house or the last cart has gone, and no sooner. No house is under lava before the first cart, and
the lava never reaches a hut or a plot.

**Every thing ends up moved, left standing or buried, exactly once.** A thing at home is buried just
when the lava covers it, and is left standing if it's still there after the last cart. A piece that
has been moved, has walked, or is buried or left standing is *settled*, and stays as it is.

**You can take back a month,** which undoes all of it, and puts its load back on the cart. If
anything is on the cart already, the page asks first, since that load is dropped. No, or Escape,
changes nothing. With an empty cart it doesn't ask, and there's no redo. You can also begin again,
with the lava on one of three courses. Each course has a game in which no custom lapses.

### Customs

**A custom survives only while its people and things are close.** It's *lost* once one of its pieces
is buried, has walked or is left standing, or two are set down more than 100 paces apart.

| A custom is | When |
|-|-|
| in the old village | all of its pieces are at home or on the cart, and then they're within 100 paces of each other |
| kept | all of them have been moved, to within 100 paces of each other |
| merged | it and its partner custom are both lost, and a certain family of one has been moved to within 100 paces of a certain moved thing of the other |
| lapsed | it's lost, and hasn't merged |
| parted | it's none of those, which is never so at the end |

A kept or merged custom stays so, a lapsed one can only merge, and two partners merge together.

**A lapsed custom keeps the reason that it lapsed with,** which is its earliest loss. If several
things end it in one month, a burial is blamed first, then a walk, then two pieces set too far
apart, and then a thing left behind. Between two of a kind, the order in which the custom lists its
pieces decides. The list of customs and the tour give the same reason.

**A custom with no room says so, and doesn't lapse early.** It has *no room* when it isn't lost, and
no way of giving free plots to its unmoved pieces would keep it. Only plots count, and not the carts
left, the lava or who has agreed, and each custom is judged by itself. In the list it keeps its
label, and gains the line "No plots are left that would keep it." The line goes when the custom is
lost. The list goes by the carts that have been sent, so loading doesn't change it.

**The map hints at good plots.** A star marks a plot that's beside whatever has been placed of one
of the picked piece's customs, and leaves room for the rest. A diamond marks one where two customs
would merge once both were lost. Neither says that there are enough carts left.

**The bar says what a cart will save, and names every cost and no others.** After saying if it's the
last cart, it names the burials, the walks, the things left standing, the customs that will lapse,
those that will be lost and merge at once, and those that have room now and will have none. A custom
that had already lapsed isn't named as a cost when it merges.

**The tour's picture has all that the guide points out.** A lapse's stop shows just what's blamed: a
family that walked at its hut, a thing that was buried or left standing where it stood, or both of
two pieces that were too far apart.

### The plan

**Turn on "Plan" to try the whole move first.** That opens the Plan tab, and choosing a piece and a
plot then sets a *stake*, and loads nothing. The piece stays picked, so that its card shows the
month that it got. While you plan, a question mark shows each piece at home that has no stake. The
switch belongs to one browser tab, and is off after a reload. Stakes are on the map and on their
cards with the switch off too.

**A stake gives a piece a plot and a month.** Any piece at home can be staked on a free plot,
willing or not. A piece or a plot has one stake at most. While you plan, a piece on the cart can't
be staked or sent to another plot, and choosing a plot that's both staked and taken picks the
stake's piece.

**A month suits a stake** if it would go then, without stopping another that now goes. A new stake
gets the latest that suits, or else the month when the lava reaches its piece, or else December. Its
card can remove it, or give it any month from this one to December, where it takes the last turn.
Choosing the month that it already has changes nothing. Changing its plot keeps its month and its
turn, and setting or moving it leaves every other stake that's awake as it was.

**A stake sleeps** while its piece is on the cart or settled. It's hidden and ignored until the
piece is back at home, and a stake that's set on its plot, or moved there, removes it.

**The Plan tab forecasts how it would all end.** It plays out the remaining months by the game's
rules, from the cart as it's loaded. Each month's stakes take their turns, and one that fails isn't
tried again. The forecast gives the first of these reasons that applies: its month has passed, the
lava gets there first, its owner won't have agreed, the cart will be too full, or its plot is taken.

**"Load as planned" adds this month's stakes that would go,** and is disabled if there are none. It
unloads nothing, and changes no plot on the cart. If you only do that and send the cart, each month,
every piece and custom ends as the forecast said.

**Planning changes nothing real.** No fate, agreement, refusal, warning, standing or tour depends on
a stake, and a stake reserves nothing. Only while the switch is on do the stars and diamonds count
stakes on free plots as placed, even those that fail.

**The plan lasts** through taking back a month and beginning again, and is out of sight after the
last cart. "Clear the plan" asks first, and removes sleeping stakes too.

### Trading plots

**Two stakes can trade plots, and so can two loads.** A piece is *bound* for a plot if it's on the
cart or has a stake that's awake. Press "Trade plots" on its card, and choose the other's plot.
While you choose, the card says so, and the map marks the plots that you can trade with. On a plot
that's both staked and taken, a stake trades with the stake, and a load with the load.

**Each gets the plot that the other had, and nothing else changes.** The first stays picked, a stake
keeps its month and its turn, and the cart carries what it carried, even when it's full. The plan
doesn't follow a trade between two loads, so their sleeping stakes stay where they were. Trading the
same two again puts everything back.

**Two loads trade only with Plan off, and a stake never trades with a load.** Two stakes trade with
Plan on or off, even if one's plot is taken. Choosing the plot of a piece that you can't trade with
gives a message, such as "A stake can't trade plots with what's on the cart." Nothing changes, and
you're still choosing.

**The button calls a trade off,** and so does the piece's own plot, or an empty one. Escape, picking
a piece, flipping the Plan switch or any other move calls it off too, and then does what it always
does. A move in another tab also calls it off, but what another tab does to the plan never stops two
loads from trading.

**While you choose, a double click or tap on any plot does just what a single one does.** A second
tap counts as part of the first if it comes within half a second and 30 pixels of it.

### Keys and screens

**The game, the plan and trades all work by keyboard, and on a phone.** Tab and Enter reach
everything on the map, and Escape puts a piece down. Tab never moves a map that isn't zoomed in. One
that is follows Tab, and stops at the valley's edges.

**Turning a phone or a tablet gives the view that a game opened that way would have,** with the same
piece picked. Resizing a desktop window keeps your own zoom. The two are told apart by whether the
main pointer is a finger.

**The page fits its window.** The map and the tour's picture keep their shape at any size, so a
click chooses what's drawn under it. A long warning fits on a phone's screen together with "Send the
cart". At 1366 by 650 the map shrinks to keep both in view, with the Plan switch and the zoom
buttons still on it. If the reason that a piece can't be loaded is below the screen's edge, a note
repeats it, clear of the piece and of "Send the cart".

### Saving

**The village is the one that your choices made.** The page saves them in a logbook, and rebuilds
the village from that alone, by loading each trip in order and sending it. If a logbook was edited
by hand, a load that the rules refuse stays behind, and trips past the tenth count for nothing. The
plan is saved apart from it, and a trade is one save, of the game or of the plan.

**Both saves are kept in the browser, and shared by its tabs.** A move in a tab that has fallen
behind only brings that tab up to date, but "Begin again" may replace a game that its tab hasn't
seen. If a save can't be read, the page says so and starts a new game, or an empty plan.

## What is proved and what is only tested

The claims are in `site/src/rules`, but for two in `site/src/app.stet`. Those of the rules hold for
any logbook, any plan and any lava that stays west of the river, and the compiler refuses a course
that doesn't. They measure distances and weigh the cart by their own arithmetic, and take the tables
of pieces, families, customs and plots as given. They're about the answers that the rules give, and
don't rule out a crash or a hang.

These are proved.

- **The move.** The rules of loading, sending, agreeing and fates are proved, and so is everyone's
  escape. So are replaying a logbook, taking back a month, the count of carts until the lava, and
  that a reason for refusing a piece is true.
- **Customs.** The table of standings and the line below it are proved, and so is a lapse's reason,
  but for the order between two of a kind. The game finds exactly the customs that have no room,
  whatever is loaded, and none of those is ever kept or has room again.
- **News.** Each list of what's newly buried, walked, left, kept, merged, lapsed or without room has
  all that's new and nothing else. A newly lost custom is in just one of the bar's lists.
- **The plan.** No piece or plot has two stakes, and staking a piece keeps the plot and month of any
  other that's awake. The forecast has just the stakes that are awake, and is right about which go
  and how it all ends, if you follow it by "Load as planned", which leaves other loads alone.
- **Trades.** Which two pieces can trade is proved, as is all that a trade changes and leaves alone
  in the game and the plan, and that a second undoes it. No stake changes or stops a trade of two
  loads.
- **Two questions.** By Stet's experimental model of a page, taking back a month never drops a load
  without a yes, and "Clear the plan" waits for one. That doesn't say that nothing else empties the
  plan.

Everything else is only tested.

- **The page.** Tests check that each button calls the right rule and shows its answer, in the right
  words. They cover saving, two tabs, what ends a pick or a trade, and all of "Keys and screens".
- **The remaining rules.** Tests cover the hints, the tour, the distance on a family's card, a
  stake's month, turn and sleep, the reason that a stake fails, and which piece a chosen plot stands
  for in a trade. They show that no house starts under lava, and that each course has a game with no
  lapse.
- **The drawing.** Tests read back a few pixels of some pieces, the lava and the map's marks. The
  rest was checked by eye.

## Known limits

- Stet's pages are experimental, and this one has only been tried in Chromium.
- On a screen 320 pixels wide, the Plan switch's "Staking, not loading" is printed over the end of
  "Plan".
- With storage full, the notice covers "Send the cart" at 1366 by 768. Once it's dismissed, later
  moves aren't saved either, and no new notice says so.
- If the browser restarts its graphics, the map goes blank until it next changes, as when you pick a
  piece. The game is unharmed.
- On a phone, choosing a stop from the tour's list changes the speech, but leaves its picture above
  the screen.

## The code

All of it is in `site/src`, and `app.stet` lays out the page.

| Where | What it does |
|-|-|
| `rules/` | It has the game and its claims, with no vars or views. The longer lemmas are in `rules/proofs/`, and `news.stet` works out what a month brings. |
| `story/` | It puts the game into words. |
| `paint/` | It draws the valley. |
| `views/` | It has the parts of the page. The map is `valley.stet`, with its zoom in `map_frame.stet` and `phone_view.stet`, and its buttons in `targets.stet`. |
| `game.stet`, `planning.stet` | They hold the two saves, and the moves that change them. The village and the forecast are rebuilt from these. |
| `hand.stet` | It holds what the player is doing with a piece, and lists all that ends a pick or a trade. |
| `choosing.stet`, `trading.stet` | They decide what a click on a plot means, and take a trade from its button to its save. |
| `walk.stet` | It holds where the tour has got to. |

Tests lie beside the module that they test. They share the games and plans in `rules/games.tests`,
the player's steps in `player.tests`, and the ways to read and aim at pixels in `screen.tests`.

The page uses Stet's look, icons, dialog, toasts, tooltips, tabs, data table and zoomable frame. It
leaves out these parts.

- It has no use for extra/undo, since the saved list of trips is already a history, and lasts
  through a reload, or for widgets/shortcuts, since Escape is its only shortcut.
- The Plan tab isn't a data table, since it's a list of months with sentences between, and has
  nothing to sort.
- The note about a piece that can't go isn't a toast or a widgets/floating panel, since neither can
  be kept clear of two things at once.
- `double_click.stet` has to stop a press before any handler hears it, so it can't use
  extra/gestures' `Taps`, which takes a handler's event.
