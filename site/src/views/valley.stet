// The map. The canvas does all the drawing, and unseen buttons lie over it, so that the pointer,
// the keyboard and a screen reader can all play.
import browser
import page
import extra/gestures { Motion }
import extra/zoomable { Zoomable }
import extra/zoomable/zoom { Extent, Zoom }
import ../choosing
import ../game
import ../hand
import ../paint/scene { Scene }
import ../planning
import ../rules/land { Plot, Point }
import ../rules/pieces { Piece }
import ../rules/prospects
import ../story/lore
import ../story/names
import ../trading
import ../walk
import ./picture { Picture }
import ./plan_switch { PlanSwitch }

live scene = Scene {
  village: game.village,
  picked: hand.picked,
  placing: choosing.placing,
  trip: game.trip,
  outcomes: planning.foreseen.outcomes,
  is_planning: planning.is_on,
  counted_stakes: planning.counted_stakes,
  unstaked: planning.unstaked,
  open_to_trade: trading.open_plots,
}

fn is_narrow() -> Bool { Window.matches_media("(max-width: 600px)") }

// A phone has room for one bank of the river at a time, so it's shown the one that's needed next.
live phone_view = if game.trip < 1.0 or game.village.is_over() {
  Zoom()
} else if hand.picked is some(piece)
    and not (planning.is_on and hand.is_just_staked)
    and (hand.is_trading or choosing.placing == piece or game.village.site(piece) != piece.home) {
  Zoom(scale: 2.1, x: 0.76, y: 0.59)
} else {
  Zoom(scale: 2.0, x: 0.27, y: 0.59)
}

const most_zoom = 4.0

var shown = Zoom()

// The frame stops a gesture at the valley's edges, but shows a zoom that it's given just as it is.
// So this makes a gesture that goes nowhere.
fn stop_at_the_edges() {
  frame = page.rect(".frame") else return
  shape = F64(land.width) / F64(land.height)
  width = min(frame.width, frame.height * shape)
  (across, down) = (Extent(frame.width, width), Extent(frame.height, width / shape))
  @shown.follow(Motion { x: frame.width / 2.0, y: frame.height / 2.0 }, across, down, most_zoom)
}

// The map follows the keyboard. A click gives the focus too, but mustn't move the map.
fn follow_focus(at: Point) {
  if Window.find(".target:focus-visible", "class").is_empty() { return }
  (x, y) = (F64(at.x) / F64(land.width), F64(at.y) / F64(land.height))
  @shown = Zoom(scale: @shown.scale, x: x, y: y)
  stop_at_the_edges()
}

pub view Valley() {
  task follow_the_player {
    restart on @phone_view, hand.is_trading

    if is_narrow() { @shown = @phone_view }
  }

  // A desktop window can go from wide to tall too, but it keeps the player's zoom.
  task start_over_when_turned {
    upright = window.match_media("(orientation: portrait)")
    loop {
      _ = await upright.next_change()
      if not Window.matches_media("(pointer: coarse)") { continue }
      @shown = if is_narrow() { @phone_view } else { Zoom() }
    }
  }

  task zoom_out_for_the_tour {
    run while walk.is_on

    @shown = Zoom()
  }

  <div
    class="frame"
    class.moving={not game.village.is_over()}
    class.planning={planning.is_on}
    on.mount={ResizeObserver(_ => stop_at_the_edges()).observe(element)}
  >
    if not game.village.is_over() { <PlanSwitch/> }
    <Zoomable label="The valley" most={most_zoom} fills={true} zoom={edit @shown}>
      <div class="valley">
        if walk.postcard is some(postcard) {
          <Picture subject={:the_tour(postcard)} label="The valley, fifty years later"/>
        } else {
          <Picture subject={:the_move(@scene)} label="A map of the valley"/>
          <Targets/>
        }
      </div>
    </Zoomable>
  </div>
}

view Targets() {
  for piece in Piece.all {
    if game.village.fate(piece) is not :moved(_, _)
        and game.village.position(piece) is some(point) {
      <Target
        at={point}
        aria-label={names.title(piece)}
        aria-description={planning_note(piece)}
        aria-pressed={hand.picked == piece}
        on.click={game.pick(piece)}
      />
    }
  }
  for plot in land.plots() {
    if game.village.is_over() and game.village.holder(plot) is none { continue }
    <Target
      at={land.center(plot)}
      aria-label={plot_label(plot)}
      aria-description={trade_note(plot)}
      data-tip={plot_hint(plot)}
      on.click={choosing.click_plot(plot, event.client_x, event.client_y)}
    />
  }
}

// Says in words what the map shows while planning.
fn planning_note(piece: Piece) -> Text? {
  if not planning.is_on or game.village.fate(piece) != :at_home { return none }
  weight = "Weight {piece.weight}"
  if planning.unstaked.has(piece) { "{weight}. No stake" } else { weight }
}

fn trade_note(plot: Plot) -> Text? {
  if trading.open_plots.has(plot) { "Marked for a trade" } else { none }
}

fn plot_label(plot: Plot) -> Text {
  var label = land.address(plot)
  if game.village.holder(plot) is some(holder) { label += ": {names.name(holder)}" }
  if planning.foreseen.outcome_at(plot) is some(outcome) {
    label += ", staked for {names.name(outcome.stake.piece)} in {names.month_name(outcome.stake.month)}"
    if outcome.failure is not none { label += ", which fails" }
  }

  label
}

// Says in words what the stars on a plot mean.
fn plot_hint(plot: Plot) -> Text? {
  piece = try choosing.placing
  stakes = planning.counted_stakes
  helped = prospects.helped(game.village, piece, plot, stakes: stakes)
  blended = prospects.blended(game.village, piece, plot, stakes: stakes)
  titles = helped.map(it => lore.of(it).title) + blended.map(it => lore.of_blend(it).title)
  if titles.is_empty() { none } else { "Helps {names.join(titles)}" }
}

// The frame would take two quick clicks on a target as a wish to zoom, so it hears only fingers.
view Target(at: Point, ...button) {
  left = 100.0 * F64(at.x) / F64(land.width)
  top = 100.0 * F64(at.y) / F64(land.height)
  <button
    class="plain target"
    style.left="{left}%"
    style.top="{top}%"
    on.focus={follow_focus(at)}
    on.pointerdown={if not event.touch { event.stop_propagation() }}
    on.dblclick={event.stop_propagation()}
    ...
  ></button>
}
