// The frame round the map, which holds its controls, and moves the zoom for Tab, a phone and the
// tour.
import browser
import page
import extra/gestures { Motion }
import extra/zoomable { Zoomable }
import extra/zoomable/zoom { Extent, Zoom }
import ../game
import ../hand
import ../planning
import ../rules/land { Point }
import ../walk
import ./phone_view
import ./plan_switch { PlanSwitch }

const most_zoom = 4.0

var shown = Zoom()

// The frame stops a gesture at the valley's edges, but shows a zoom that it's given just as it is.
// So this makes a gesture that goes nowhere.
fn stop_at_the_edges() {
  frame = page.rect(".frame") else return
  shape = F64(land.width) / F64(land.height)
  width = min(frame.width, frame.height * shape)
  (across, down) = (Extent(frame.width, width), Extent(frame.height, width / shape))
  @shown.follow(Motion { x: frame.width / 2.0, y: frame.height / 2.0 }, across, down, most_zoom)
}

// The map follows the keyboard. A click gives the focus too, but mustn't move the map.
pub fn follow_focus(at: Point) {
  if Window.find(".target:focus-visible", "class").is_empty() { return }
  (x, y) = (F64(at.x) / F64(land.width), F64(at.y) / F64(land.height))
  @shown = Zoom(scale: @shown.scale, x: x, y: y)
  stop_at_the_edges()
}

pub view MapFrame(children: view()) {
  task follow_the_player {
    restart on phone_view.wanted, hand.is_trading

    if phone_view.is_narrow() { @shown = phone_view.wanted }
  }

  // A desktop window can go from wide to tall too, but it keeps the player's zoom.
  task start_over_when_turned {
    upright = window.match_media("(orientation: portrait)")
    loop {
      _ = await upright.next_change()
      if not Window.matches_media("(pointer: coarse)") { continue }
      @shown = if phone_view.is_narrow() { phone_view.wanted } else { Zoom() }
    }
  }

  task zoom_out_for_the_tour {
    run while walk.is_on

    @shown = Zoom()
  }

  <div
    class="frame"
    class.moving={not game.village.is_over()}
    class.planning={planning.is_on}
    on.mount={ResizeObserver(_ => stop_at_the_edges()).observe(element)}
  >
    if not game.village.is_over() { <PlanSwitch/> }
    <Zoomable label="The valley" most={most_zoom} fills={true} zoom={edit @shown}>
      children()
    </Zoomable>
  </div>
}
