// The lava is a heap of round lobes, each of which arrives on its own day and then stays for good.
import json { Json }
import ./land { Point }

pub const days_in_month = 30

// Where the ground first opened, in the Rangels' cornfield.
pub const vent = Point(280, 240)

pub type Radius = Int where 0 <= it <= land.width

// A lobe is on the map, and stops short of the river.
pub data Lobe { center: Point, radius: Radius, day: Int }
  where 0 <= center.x < land.west_bank - radius and 0 <= center.y <= land.height

pub data Lava { lobes: List<Lobe> }

// Whether there's any lava within `paces` of a point, once `months` have gone by. The claims use
// this, which shares no helper or constant with the code, so that one slip can't change both.
pub spec fn Lava.has_come_within(self, paces: Int, point: Point, months: Int) -> Bool {
  any lobe in @lobes {
    (across, down, reach) = (point.x - lobe.center.x, point.y - lobe.center.y, lobe.radius + paces)
    lobe.day <= 30 * months and across * across + down * down <= reach * reach
  }
}

pub spec fn Lava.has_reached(self, point: Point, months: Int) -> Bool {
  @has_come_within(0, point, months)
}

pub fn Lava.is_within(self, paces: Int, point: Point, months: Int) -> Bool {
  claim result == @has_come_within(paces, point, months)

  @lobes.any(
    lobe => lobe.day <= months * days_in_month and point.is_within(lobe.radius + paces, lobe.center)
  )
}

pub fn Lava.covers(self, point: Point, months: Int) -> Bool {
  claim result == @has_reached(point, months)

  @is_within(0, point, months)
}

// How far it is to the nearest lava, or none if there's none yet.
pub fn Lava.paces_from(self, point: Point, months: Int) -> Int? {
  arrived = @lobes.filter(lobe => lobe.day <= months * days_in_month)
  arrived.map(lobe => max(0, point.paces_to(lobe.center) - lobe.radius)).min()
}

// The way that the lava takes through the village.
pub type Course = plaza | orchards | bakery
pub Course is Json

// These are laid out by the compiler, so a course that reaches the river doesn't build.
const flows: List<Lava> = Course.all.map(course => course.flow())

pub fn Course.lava(self) -> Lava { flows[Int(self)] }

fn Course.flow(self) -> Lava {
  var lobes = @tongues().flat_map(bends => fill_in(bends))
  lobes.sort_by(lobe => lobe.day)
  Lava { lobes }
}

// Each tongue of lava is given by its bends, as (x, y, radius, day).
fn Course.tongues(self) -> List<List<Bend>> {
  source = (vent.x, vent.y, 48, 0)
  match self {
    :plaza => [
      [source, (232, 335, 66, 60), (186, 400, 62, 90), (84, 462, 46, 120), (44, 570, 40, 240)],
      [source, (310, 350, 56, 70), (286, 462, 54, 120), (214, 492, 52, 150)],
      [source, (356, 290, 50, 45), (404, 388, 52, 120), (466, 398, 46, 150), (546, 440, 38, 270)],
      [(214, 492, 52, 150), (262, 548, 60, 200), (264, 606, 44, 270)],
      [(350, 410, 50, 110), (366, 462, 48, 150), (422, 472, 46, 180)],
      [(422, 472, 46, 180), (404, 536, 44, 240), (466, 546, 40, 290)],
      [(150, 470, 48, 140), (140, 538, 44, 210), (168, 618, 42, 300)],
    ]
    :orchards => [
      [source, (368, 300, 52, 35), (412, 388, 54, 85), (480, 396, 48, 140), (550, 470, 42, 230)],
      [source, (284, 324, 52, 85), (318, 410, 52, 115), (356, 468, 46, 120), (428, 472, 48, 180)],
      [(428, 472, 48, 180), (446, 540, 62, 210), (504, 618, 50, 240), (500, 686, 40, 270)],
      [(446, 540, 62, 210), (424, 612, 46, 265), (406, 686, 38, 300)],
      [(284, 324, 52, 85), (200, 336, 48, 145), (216, 400, 48, 205), (150, 410, 38, 290)],
      [(318, 410, 52, 115), (282, 470, 46, 178), (324, 540, 46, 238)],
    ]
    :bakery => [
      [source, (186, 326, 56, 60), (132, 394, 54, 90), (84, 466, 46, 120), (116, 544, 48, 150)],
      [(116, 544, 48, 150), (166, 620, 50, 180), (222, 686, 44, 210), (300, 698, 38, 270)],
      [source, (270, 326, 50, 88), (222, 398, 52, 118), (176, 470, 50, 148), (210, 546, 48, 180)],
      [(210, 546, 48, 180), (256, 616, 46, 235), (340, 624, 40, 295)],
      [(270, 326, 50, 88), (318, 404, 50, 150), (276, 470, 48, 178), (304, 540, 42, 240)],
      [(318, 404, 50, 150), (388, 396, 40, 265)],
    ]
  }
}

const lobes_between_bends = 4

type Bend = (Int, Int, Int, Int)

fn fill_in(bends: [Bend]) -> List<Lobe> {
  var lobes: List<Lobe> = [lobe_between(bends[0], bends[1], 0)]
  for i in 1..bends.size {
    for step in 1..=lobes_between_bends { lobes.push(lobe_between(bends[i - 1], bends[i], step)) }
  }

  lobes
}

fn lobe_between(from: Bend, to: Bend, step: Int) -> Lobe {
  Lobe {
    center: Point(part_way(from.0, to.0, step), part_way(from.1, to.1, step)),
    radius: part_way(from.2, to.2, step),
    day: part_way(from.3, to.3, step),
  }
}

fn part_way(from: Int, to: Int, step: Int) -> Int {
  from + (to - from) * step / lobes_between_bends
}
