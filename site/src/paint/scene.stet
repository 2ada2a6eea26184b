// The picture has two layers. The land is painted only when its Scene changes, and the air, which
// has whatever never stops moving, on every frame.
import ../rules/forecast { Outcome }
import ../rules/land { Plot }
import ../rules/lava { days_in_month }
import ../rules/pieces { Piece }
import ../rules/plan { Stake }
import ../rules/village { Village, cart_count }
import ./brush { Pen }
import ./journey
import ./marks
import ./settlement
import ./stakes
import ./terrain
import ./threads
import ./volcano

// `trip` says how much of the month that has just ended has been shown, from 0 to 1.
pub data Scene {
  village: Village,
  picked: Piece?,
  trip: F64,
  outcomes: List<Outcome>,
  is_planning: Bool,
  is_trading: Bool,
  open_to_trade: List<Plot>,
}

// The piece that's picked, if choosing a free plot would load or stake it.
pub fn Scene.placing(self) -> Piece? {
  if @is_trading { return none }
  piece = try @picked
  can_place = if @is_planning {
    @village.fate(piece) == :at_home
  } else {
    @village.refusal(piece) is none
  }

  if can_place { piece } else { none }
}

// The hints go by the stakes only while planning.
pub fn Scene.counted_stakes(self) -> List<Stake> {
  if @is_planning { @outcomes.map(outcome => outcome.stake) } else { [] }
}

// The pieces at home that the plan leaves out. They're marked only while planning.
pub fn Scene.unstaked(self) -> List<Piece> {
  if not @is_planning { return [] }
  Piece.all.filter(piece => {
    @village.fate(piece) == :at_home and @outcomes.all(it => it.stake.piece != piece)
  })
}

fn Scene.day(self) -> F64 {
  (F64(@village.month - 1) + journey.flowing(@trip)) * F64(days_in_month)
}

pub fn Scene.paint_land(self, pen: Pen) {
  @paint_ground(pen)
  marks.paint_plots(pen, @village, @placing() is not none)
  circles = threads.circles(@village)
    .filter(it => it.since != @village.month - 1 or journey.unloading(@trip) == 1.0)
  threads.paint_circles(pen, circles)
  if @picked is some(piece) { threads.paint_ties(pen, @village, piece) }
  if @picked is some(piece) { marks.paint_halo(pen, @village.site(piece)) }
  if @counted_stakes().first_where(it => it.piece == @picked) is some(stake) {
    marks.paint_halo(pen, land.center(stake.plot))
  }

  for plot in @open_to_trade { marks.paint_trade_ring(pen, plot) }
  settlement.paint_shells(pen, @village, @trip)
  threads.paint_bunting(pen, circles)
  settlement.paint_pieces(pen, @village, @trip)
  settlement.paint_tags(pen, @village, @trip)
  stakes.paint(pen, @village, @outcomes)

  if @picked is some(piece) { marks.paint_alarm(pen, @village, piece) }
  if @placing() is some(piece) { threads.paint_hints(pen, @village, piece, @counted_stakes()) }
  if @trip == 1.0 { marks.paint_badges(pen, @village) }
  if @is_planning { stakes.paint_weights(pen, @village) }
  for piece in @unstaked() { stakes.paint_no_stake(pen, piece) }
  for plot in @open_to_trade { marks.paint_trade_arrows(pen, plot) }
}

fn Scene.paint_ground(self, pen: Pen) {
  terrain.paint(pen, @day() / F64(cart_count * days_in_month))
  if @trip == 1.0 and not @village.is_over() {
    volcano.paint_forecast(pen, @village.lava, @day() + F64(days_in_month))
  }

  volcano.paint_lava(pen, @village.lava, @day())
  volcano.paint_cone(pen, @day())
}

pub fn Scene.paint_air(self, pen: Pen, seconds: F64) {
  volcano.paint_eruption(pen, @day(), seconds)
}
