// The picture has two layers. The land is painted only when its Scene changes, and the air, which
// has whatever never stops moving, on every frame.
import ../rules/lava { days_in_month }
import ../rules/village { Village, cart_count }
import ./brush { Pen }
import ./settlement
import ./terrain
import ./volcano

pub data Scene { village: Village }

fn Scene.day(self) -> F64 { F64(@village.month * days_in_month) }

pub fn Scene.paint_land(self, pen: Pen) {
  terrain.paint(pen, @day() / F64(cart_count * days_in_month))
  volcano.paint_lava(pen, @village.lava, @day())
  volcano.paint_cone(pen, @day())
  settlement.paint_shells(pen, @village)
  settlement.paint_pieces(pen, @village)
}

pub fn Scene.paint_air(self, pen: Pen, seconds: F64) {
  volcano.paint_eruption(pen, @day(), seconds)
}
