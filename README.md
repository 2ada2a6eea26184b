# The Hill in Our Corn

A volcano has come up in a cornfield, and you own the village's only cart. You have ten monthly
loads in which to move eight families and seventeen things across the river, and they won't all fit.
Twelve customs depend on who and what ends up side by side. Fifty years later, your grandchild gives
a walking tour of what you made.

It's a web page that draws on a 2D canvas, written in Stet. Stet's pages are experimental, and this
one has only been tried in Chromium. The village is invented, after the story of Parícutin.

    stet run --watch    # serves the page, and needs Node 22.15 or later
    stet prove          # proves the claims
    stet test           # runs the tests, some of them in Chromium

## How to play

1. Choose a family or a thing on the map. Its card says when the lava will reach it, and if it can't
   go yet, what would change its family's mind. If the reason that it can't be loaded is below the
   screen's edge, as on a phone, a note repeats it, clear of the piece and of "Send the cart".
2. Choose a plot across the river. A star marks a plot that's beside whatever has been placed of one
   of its customs, and leaves room for the rest. A diamond marks one where two customs would merge
   once both were lost. Neither says that there are enough carts left.
3. Fill the cart, which takes a weight of four, and send it. The bar first tells you what the month
   will save and what it will cost.

To try the whole move first, turn on "Plan". Choosing a piece and a plot then sets a stake, and loads
nothing. The Plan tab says how it would all end, and "Load as planned" follows it a month at a time.
While you plan, a question mark shows each piece at home that has no stake.

If two pieces are the wrong way round, press "Trade plots" on one's card, and choose the other's plot.

Tab and Enter reach everything on the map. Tab never moves a map that isn't zoomed in. One that is
follows Tab, and stops at the valley's edges. Escape puts a piece down. You can take back a month, or
begin again with the lava on one of three courses.

Turning a phone or a tablet gives the view that a game opened that way would have, with the same piece
picked. Resizing a desktop window keeps your own zoom. The two are told apart by whether the main
pointer is a finger.

The game and the plan are saved in the browser, and shared by its tabs. A move in a tab that has
fallen behind only brings that tab up to date, but "Begin again" may replace a game that its tab
hasn't seen. If a save can't be read, the page says so and starts a new game, or an empty plan.

## The rules

The claims are in `site/src/rules`, but for two in `site/src/app.stet`, and their longer lemmas are in
`rules/proofs`. They hold for any lava that stays west of the river. They measure distances and weigh
the cart by their own arithmetic, and take the tables of pieces, families, customs and plots as given.

The proofs are about the answers that the rules give, and don't rule out a crash or a hang. Of the
page itself, they cover only that taking back a month and clearing the plan wait for a yes, by Stet's
experimental model of a page. It's only tested that each button calls the right rule, that the page
shows the rule's answer, and that the game and the plan are saved and come back unchanged.

**Everyone escapes.** A family that isn't carted walks to the river huts, when the lava reaches its
house or the last cart has gone. It's proved that no family is ever buried or left standing, that no
month ends with one under the lava, and that all are across the river after the last cart. It's
proved that the lava never reaches a hut or a plot, and the compiler refuses a course that reaches the
river. That no house is under lava before the first cart is only tested.

**Every thing ends up moved, left standing or buried, exactly once.** It's proved that each has one
fate, that all are settled after the last cart, and that a settled fate never changes, unless you take
back its month or begin again. It's also proved that a load arrives at its plot, that no plot is given
out twice, that a thing at home is buried just when the lava covers it, that nobody walks before the
lava or the last cart makes them, and that the count of carts until the lava is right.

**A custom survives only while its people and things are close.** A custom is *lost* once one of its
pieces is buried, has walked or is left standing, or two are set down more than 100 paces apart. Each
standing is proved to be given exactly when this table says.

| A custom is | When |
|-|-|
| in the old village | all of its pieces are at home or on the cart, and then they're within 100 paces of each other |
| kept | all of them have been moved, to within 100 paces of each other |
| merged | it and its partner custom are both lost, and a certain family of one has been moved to within 100 paces of a certain moved thing of the other |
| lapsed | it's lost, and hasn't merged |
| parted | it's none of those, which is never so at the end |

It's proved that a kept or merged custom stays so, that a lapsed one can only merge, and that two
partners merge together.

**A custom with no room says so, and doesn't lapse early.** It has *no room* when it isn't lost, and
no way of giving free plots to its unmoved pieces would keep it. Only plots count, and not the carts
left, the lava or who has agreed, and each custom is judged by itself. In the list it keeps its
label, and gains the line "No plots are left that would keep it." The list goes by the carts that
have been sent, so loading doesn't change it. The line goes when the custom is lost, or when the
month that brought it is taken back. It's proved that the game finds exactly the customs that have no
room, that loading doesn't change which they are, and that such a custom never has room again and is
never kept, unless that month is taken back. That the list shows the line for just those is only
tested.

**The bar names every cost of a cart before it's sent, and no others.** After saying if it's the last
cart, it names the burials, the walks, the things left standing, the customs that will lapse, those
that will be lost and merge at once, and those that have room now and will have none. A custom that
had already lapsed isn't named again when it merges. It's proved that, from one time to another, each
of those six lists has all that's new and nothing else, and that a newly lost custom is in just one of
them. That the bar compares today with the month to come, and puts each list into its sentence, in
order and with no name twice, is only tested. So is that a long warning fits on a phone's screen
together with the button, and that at 1366 by 650 the map shrinks to keep both in view, with the Plan
switch and the zoom buttons still on it.

**Taking back a month asks first if anything is on the cart,** since that load is dropped. No, or
Escape, changes nothing. With an empty cart it doesn't ask, and there's no redo. It's proved that
the page takes a month back only if the cart is empty or the player has just said yes. What the
question asks, and the rest of this rule, are only tested.

**A lapsed custom keeps the reason that it lapsed with,** until it merges or that month is taken
back. If several things end it in one month, a burial is blamed first, then a walk, then two pieces
set too far apart, and then a thing left behind. Between two of a kind, the order in which the
custom lists its pieces decides. It's proved that the reason names the custom's own pieces, that it's
the earliest loss, that the four kinds are blamed in that order, and that no loading or sending
changes it while the custom stays lapsed. The order between two of a kind is only tested. So is that
the list and the tour give the same reason, also after a reload.

**A lapse's stop on the tour shows just what's blamed:** a family that walked at its hut, a thing that
was buried or left standing where it stood, or both of two pieces that were too far apart. This is
only tested.

**Families agree according to the visible danger and who has gone.** Each has a distance at which
the lava alarms it, which grows by 100 paces for each family that it heeds and that has left. It's
proved that a family agrees exactly when lava that has already come is that near, and that once it
has agreed, neither time nor further departures change its mind. It's proved that a load is accepted
exactly when the piece is at home or on the cart, its owner (if it has one) agrees, it fits on the
cart and its plot is free, and that a reason for refusing a piece is true. It's proved that the cart
never holds more than 4, nor anything whose owner hasn't agreed. The distance that a family's card
shows is only tested.

**The village is the one that your choices made.** The page keeps a logbook, and replays it. These
are proved for any logbook, even one that was edited by hand:

- Replaying loads each trip in order and sends it. A load that the rules refuse stays behind, and
  trips past the tenth count for nothing.
- Loading puts an accepted piece on the cart, and unloading takes one off. Neither changes any other
  piece, and a refused load changes nothing.
- Sending the cart moves the village on by one month, and what was settled before stands.
- Taking back a month restores the logbook as it was just before the last cart left, whatever has
  been loaded since.

**Only tested:** the hints, which the tests play out by the rules; the words of the warnings,
chronicle, ledger and tour, though it's proved which customs are found to be newly kept, merged or
lapsed; playing by keyboard, or in two tabs; where the map goes after Tab or a turn of the phone; the
note that repeats why a piece can't go; that the tour's picture has all that the guide points out;
that the map and that picture keep their shape at any size, so that a click chooses what's drawn under
it; and that each course has a game in which no custom lapses. Tests read back a few pixels of the
map, for the bell, the church, the lava and its forecast, a hut, the countdowns, a family's alarm, a
hint, a kept custom, a stake, a weight, a piece with no stake and a plot to trade with. The rest of
the drawing was checked by eye.

## The plan

**A stake gives a piece a plot and a month.** Any piece at home can be staked on a free plot, willing
or not. A piece or a plot has one stake at most. Changing a stake's plot keeps its month and its turn.
Its card can remove it, or give it any month from this one to December, where it takes the last turn.
Choosing the month that it already has changes nothing. It's proved that no piece or plot has two
stakes. It's also proved that when you stake a piece on a plot, any other stake that's awake keeps its
plot and its month. That it keeps its turn is only tested, like the rest of this rule and the next two.

**A month suits a stake** if it would go then, without stopping another that now goes. A new stake
gets the latest that suits, or else the month when the lava reaches its piece, or else December.

**A stake sleeps** while its piece is on the cart or settled. It's hidden and ignored until the piece
is back at home, and a stake that's set on its plot, or moved there, removes it.

**The forecast is true.** It plays out the remaining months by the game's rules, from the cart as it's
loaded. Each month's stakes take their turns, and one that fails isn't tried again. It shows the first
of these that applies: its month has passed, the lava gets there first, its owner won't have agreed,
the cart will be too full, or its plot is taken. "Load as planned" adds this month's stakes that would
go, and unloads nothing. If you only do that and send the cart, each month, every piece and custom
ends as the forecast said.

It's proved, for any plan and any logbook, that:

- If you only load as planned and send the cart, the forecast's ending never changes, and it's the
  village that you end with.
- Each stake that's awake is in the forecast, and none that sleeps. One that's said to go ends on its
  plot in its month, and one that's said to fail is never carried.
- Loading as planned gives this month's stakes their turns, unloads nothing, and changes no plot on
  the cart.

Which reason a failure is given is only tested, against a carter who loads each stake by hand. So is
that the map, the card and the Plan tab show what the forecast found, and when the button is disabled.

**Planning changes nothing real.** No fate, agreement, refusal, warning, standing or tour depends on a
stake, and a stake reserves nothing. Only while the switch is on do the map's stars and diamonds count
stakes on free plots as placed, even those that fail. The plan is saved apart from the logbook, and
the village is rebuilt from the logbook alone, so the claims above hold whatever is staked. That
staking leaves the logbook alone is only tested, and so are the hints and the question marks. It's
proved that no trade with a stake in it changes the game, and that the rules let no stake change or
refuse a trade between two loads.

**The plan lasts** through taking back a month and beginning again, and is out of sight after the last
cart. "Clear the plan" asks first, and removes sleeping stakes too. It's proved that this clearing
comes only after a yes, but not that nothing else empties the plan. The rest, and that all of the plan
works by keyboard, on a phone and in two tabs, is only tested.

The ticket left these open, and they were decided so:

- The switch belongs to one browser tab, and is off after a reload. Turning it on opens the Plan tab.
- Stakes are on the map and on their cards with the switch off too.
- A piece stays picked once it's staked, so that its card shows the month that it got.
- While planning, a piece on the cart can't be staked or sent to another plot. Choosing a plot that's
  both staked and taken picks the stake's piece.

## Trading plots

**Two stakes can trade plots, and so can two loads.** A piece is *bound* for a plot if it's on the
cart, or has a stake that's awake. Each gets the plot that the other had, and the first stays picked.
A stake keeps its month and its turn, and the cart carries what it carried, even when it's full. The
plan doesn't follow a trade between two loads, so their sleeping stakes stay where they were.

**A stake never trades with a load,** from either card, with Plan on or off. That plot isn't marked,
and choosing it says "A stake can't trade plots with what's on the cart."

**A trade is made whole or not at all, and moves no third piece.** Where it can't be made, a message
says why, and nothing changes.

**Trading the same two again puts everything back as it was.**

**While you choose,** the card says so, and the map marks the plots that you can trade with. The
button calls the trade off, and so does the piece's own plot, or an empty one. Escape, picking a piece
or any other move calls it off too, and then does what it always does. A double click or a double tap
on any plot does just what a single one does. A second tap counts as part of the first if it comes
within half a second and 30 pixels of it.

It's proved, for any plan, any logbook and any two pieces, that:

- Either each gets the other's plot, or neither the game nor the plan changes.
- The rules refuse a trade in just three cases: a piece isn't bound for a plot; one is a stake and
  the other a load; or both are loads and Plan is on. A full cart is never a reason.
- No third piece's fate or stake changes, even a stake that sleeps. Every stake keeps its month and
  its turn, the same pieces are on the cart, and the trips that have gone stay as they were.
- A second trade of the same two, in either order, gives back the same village and the same plan.
- Only a trade between two loads changes the game, and only one between two stakes changes the plan.
- A load that chooses another load's plot meets that load, and the village comes out the same whatever
  is staked.

Which piece any other chosen plot stands for is only tested. So are the marks, the messages, calling
off, double clicks, saving, the keyboard, a phone and two tabs. A trade is one save, of the game or of
the plan.

The ticket left these open, and they were decided so:

- Planning still changes nothing real, so a piece on the cart trades only with Plan off. Two stakes
  trade with it on or off, even if one's plot is taken.
- On a plot that's both staked and taken, a stake trades with the stake, and a load with the load.
- After a refusal you're still choosing. Flipping the Plan switch calls a trade off, and so does a
  move in another tab. But what another tab does to the plan never stops two loads from trading.

## The code

In `site/src`, `rules/` has the game, with no vars or views. `story/` puts it into words, `paint/`
draws it, and `views/` is the page. `game.stet`, `planning.stet` and `walk.stet` hold the state, and
`trading.stet` makes a trade in one of the first two. Only the player's choices and stakes are saved,
and the village and the forecast are rebuilt from them.

The page uses Stet's look, icons, dialog, toasts, tooltips, tabs, data table and zoomable frame. It
leaves out extra/undo, since the saved list of trips is already a history, and lasts through a
reload. It leaves out widgets/shortcuts, since Escape is its only shortcut. The Plan tab
isn't a data table, since it's a list of months with sentences between, and has nothing to sort. The
note about a piece that can't go isn't a toast or a widgets/floating panel, since neither can be kept
clear of two things at once. `double_click.stet` leaves out extra/gestures' `Taps`, which takes a
handler's event, since it has to stop a press before any handler hears it.
