// The unseen buttons that lie over the map, so that the pointer, the keyboard and a screen reader
// can all play.
import ../choosing
import ../game
import ../hand
import ../planning
import ../rules/land { Plot, Point }
import ../rules/pieces { Piece }
import ../rules/prospects
import ../story/lore
import ../story/names
import ../trading
import ./map_frame

pub view Targets() {
  for piece in Piece.all {
    if game.village.fate(piece) is not :moved(_, _)
        and game.village.position(piece) is some(point) {
      <Target
        at={point}
        aria-label={names.title(piece)}
        aria-description={planning_note(piece)}
        aria-pressed={hand.picked == piece}
        on.click={game.pick(piece)}
      />
    }
  }
  for plot in land.plots() {
    if game.village.is_over() and game.village.holder(plot) is none { continue }
    <Target
      at={land.center(plot)}
      aria-label={plot_label(plot)}
      aria-description={trade_note(plot)}
      data-tip={plot_hint(plot)}
      on.click={choosing.click_plot(plot, event.client_x, event.client_y)}
    />
  }
}

// Says in words what the map shows while planning.
fn planning_note(piece: Piece) -> Text? {
  if not planning.is_on or game.village.fate(piece) != :at_home { return none }
  weight = "Weight {piece.weight}"
  if planning.unstaked.has(piece) { "{weight}. No stake" } else { weight }
}

fn trade_note(plot: Plot) -> Text? {
  if trading.open_plots.has(plot) { "Marked for a trade" } else { none }
}

fn plot_label(plot: Plot) -> Text {
  var label = land.address(plot)
  if game.village.holder(plot) is some(holder) { label += ": {names.name(holder)}" }
  if planning.foreseen.outcome_at(plot) is some(outcome) {
    label += ", staked for {names.name(outcome.stake.piece)} in {names.month_name(outcome.stake.month)}"
    if outcome.failure is not none { label += ", which fails" }
  }

  label
}

// Says in words what the stars on a plot mean.
fn plot_hint(plot: Plot) -> Text? {
  piece = try choosing.placing
  stakes = planning.counted_stakes
  helped = prospects.helped(game.village, piece, plot, stakes: stakes)
  blended = prospects.blended(game.village, piece, plot, stakes: stakes)
  titles = helped.map(it => lore.of(it).title) + blended.map(it => lore.of_blend(it).title)
  if titles.is_empty() { none } else { "Helps {names.join(titles)}" }
}

// The frame would take two quick clicks on a target as a wish to zoom, so it hears only fingers.
view Target(at: Point, ...button) {
  left = 100.0 * F64(at.x) / F64(land.width)
  top = 100.0 * F64(at.y) / F64(land.height)
  <button
    class="plain target"
    style.left="{left}%"
    style.top="{top}%"
    on.focus={map_frame.follow_focus(at)}
    on.pointerdown={if not event.touch { event.stop_propagation() }}
    on.dblclick={event.stop_propagation()}
    ...
  ></button>
}
