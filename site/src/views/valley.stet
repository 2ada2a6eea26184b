// The map: a picture of the valley in its frame, with the buttons that lie over it.
import ../choosing
import ../game
import ../hand
import ../paint/scene { Scene }
import ../planning
import ../trading
import ../walk
import ./map_frame { MapFrame }
import ./picture { Picture }
import ./targets { Targets }

live scene = Scene {
  village: game.village,
  picked: hand.picked,
  placing: choosing.placing,
  trip: game.trip,
  outcomes: planning.foreseen.outcomes,
  is_planning: planning.is_on,
  counted_stakes: planning.counted_stakes,
  unstaked: planning.unstaked,
  open_to_trade: trading.open_plots,
}

pub view Valley() {
  <MapFrame>
    <div class="valley">
      if walk.postcard is some(postcard) {
        <Picture subject={:the_tour(postcard)} label="The valley, fifty years later"/>
      } else {
        <Picture subject={:the_move(@scene)} label="A map of the valley"/>
        <Targets/>
      }
    </div>
  </MapFrame>
}
