# The Hill in Our Corn

A volcano has come up in a cornfield, and you own the village's only cart. You have ten monthly
loads in which to move eight families and seventeen things across the river, and they won't all fit.
Twelve customs depend on who and what ends up side by side. Fifty years later, your grandchild gives
a walking tour of what you made.

It's a web page that draws on a 2D canvas, written in Stet. Stet's pages are experimental, and this
one has only been tried in Chromium. The village is invented, after the story of Parícutin.

    stet run --watch    # serves the page, and needs Node 22.15 or later
    stet prove          # proves the claims
    stet test           # runs the tests, some of them in Chromium

## How to play

1. Choose a family or a thing on the map. Its card says when the lava will reach it, and if it can't
   go yet, what would change its family's mind.
2. Choose a plot across the river. A star marks a plot that's beside whatever has been placed of one
   of its customs, and a diamond one where two lost customs could merge.
3. Fill the cart, which takes a weight of four, and send it. The bar first tells you what the month
   will save and what it will cost.

Tab and Enter reach everything on the map, and Escape puts a piece down. The game is saved in the
browser. You can take back a month, or begin again with the lava on one of three courses.

## The rules

The claims are in `site/src/rules/village.stet` and `customs.stet`. They hold for any course of the
lava, for calls that return.

**Everyone escapes.** A family that isn't carted walks to the river huts, when the lava reaches its
house or the last cart has gone. It's proved that no family is ever buried or left standing, and
that none is still at home once a month ends with lava on its house, or after the last cart. That
the lava never reaches the huts or the new site is only tested, on all three courses.

**Every thing ends up moved, left standing or buried, exactly once.** It's proved that each has one
fate, that all are settled after the last cart, and that neither loading nor sending changes a
settled fate. It's also proved that a load arrives at its plot, that no plot is given out twice, and
that a thing at home is buried just when the lava covers it.

**A custom survives only while its people and things are close.** It's proved that a custom is alive
exactly when none of its parts is buried and each is within 100 paces of the others, that a kept one
has wholly crossed the river, and that none is still called parted at the end. Two lost customs
merge if a certain family of one is beside a certain thing of the other. That those two are within
100 paces is proved. That both customs have to be lost first is only tested.

**A lapsed custom keeps the reason that it lapsed with,** until it merges or that month is taken
back. If several things end it in one month, a burial is blamed first, then a walk, then two pieces
set too far apart, and then a thing left behind. Between two of a kind, the order in which the
custom lists its pieces decides. It's proved that the reason names the custom's own pieces, that it
had already happened when the custom lapsed, and that no loading or sending changes it while the
custom stays lapsed. The order within a month is only tested. So is that the list and the tour give
the same reason, also after a reload, and that the tour shows the two pieces that were too far apart.

**Families agree according to the visible danger and who has gone.** Each has a distance at which
the lava alarms it, which grows by 100 paces for each family that it heeds and that has left. It's
proved that a family agrees exactly when lava that has already come is that near, and that time and
further departures never change its mind. It's proved that a load is accepted exactly when the piece
is still in the old village, its owner (if it has one) agrees, it fits on the cart and its plot is
free. The distance to the lava and the cart's weight come from helpers that the claims share with
the code, and those are only tested.

**Only tested:** the hints, warnings, chronicle, ledger and tour; saving, taking back and playing in
two tabs; and that each course has a game in which no custom lapses. Tests read back a few pixels of
the map, for the bell, the lava and its forecast, a hut, the countdowns, a family's alarm, a hint and
a kept custom. The rest of the drawing was checked by eye.

## The code

In `site/src`, `rules/` has the game, with no vars or views. `story/` puts it into words, `paint/`
draws it, and `views/` is the page. `game.stet` and `walk.stet` hold the state. Only the player's
choices are saved, and the village is rebuilt from them by the rules.

The page uses Stet's look, icons, dialog, toasts, tooltips, tabs, data table and zoomable frame. It
leaves out extra/undo, since the saved list of trips is already a history, and lasts through a
reload. It leaves out widgets/shortcuts, since Escape is its only shortcut.
