// The picture has two layers. The land is painted only when its Scene changes, and the air, which
// has whatever never stops moving, on every frame.
import ../rules/lava { days_in_month }
import ../rules/pieces { Piece }
import ../rules/village { Village, cart_count }
import ./brush { Pen }
import ./marks
import ./settlement
import ./terrain
import ./threads
import ./volcano

pub data Scene { village: Village, picked: Piece? }

fn Scene.day(self) -> F64 { F64(@village.month * days_in_month) }

pub fn Scene.paint_land(self, pen: Pen) {
  terrain.paint(pen, @day() / F64(cart_count * days_in_month))
  if not @village.is_over() {
    volcano.paint_forecast(pen, @village.lava, @day() + F64(days_in_month))
  }

  volcano.paint_lava(pen, @village.lava, @day())
  volcano.paint_cone(pen, @day())
  settlement.paint_shells(pen, @village)
  marks.paint_plots(pen, @village, @picked is some(piece) and @village.refusal(piece) is none)
  threads.paint_circles(pen, @village)
  if @picked is some(piece) { threads.paint_ties(pen, @village, piece) }
  if @picked is some(piece) and @village.position(piece) is some(point) {
    marks.paint_halo(pen, point)
  }

  settlement.paint_pieces(pen, @village)
  marks.paint_promises(pen, @village)
  if @picked is some(piece) { marks.paint_alarm(pen, @village, piece) }
  if @picked is some(piece) and @village.refusal(piece) is none {
    threads.paint_hints(pen, @village, piece)
  }

  marks.paint_badges(pen, @village)
}

pub fn Scene.paint_air(self, pen: Pen, seconds: F64) {
  volcano.paint_eruption(pen, @day(), seconds)
}
