// Where the tour has got to.
import ./game
import ./hand
import ./motion
import ./paint/brush { spot }
import ./paint/camera
import ./paint/postcard { Postcard }
import ./rules/village { Village }
import ./story/tour { Stop }

pub var is_on = false
pub var position = 0

// The picture glides from where it was to the current stop, as `glide` goes from 0 to 1.
var departure: Postcard? = none
var glide = 1.0

pub live stops: List<Stop> = if @is_on and game.village.is_over() {
  tour.stops(game.village)
} else {
  []
}

pub live stop: Stop? = @stops.get(@position)
pub live postcard: Postcard? = @stop.map(it => on_the_way(view_of(game.village, it)))

fn view_of(village: Village, sight: Stop) -> Postcard {
  points = sight.pieces.map(piece => village.site(piece))

  // The guide stands beside the leftmost piece, where she hides nothing.
  guide = points.min_by(it => it.x).map(it => spot(it).plus(-39.0, 20.0))
    else spot(sight.at).plus(0.0, 14.0)
  Postcard { village, camera: camera.framing(points + sight.landmarks), guide, shown: sight.pieces }
}

fn on_the_way(to: Postcard) -> Postcard {
  from = @departure else return to
  eased = @glide * @glide * (3.0 - 2.0 * @glide)
  Postcard {
    ..to,
    camera: from.camera.toward(to.camera, eased),
    guide: from.guide.toward(to.guide, eased),
  }
}

pub fn begin() {
  hand.hear(:tour_begun)
  (@is_on, @position, @departure) = (true, 0, none)
}

pub fn leave() { @is_on = false }

// The ending may be taken back or replaced, or the game begun again, in this tab or another.
task leave_with_the_ending {
  restart on game.village

  leave()
}

pub action go_to(index: Int) {
  restart if running

  @departure = @postcard
  @position = index
  await motion.play(1.4s, share => @glide = share)
}
