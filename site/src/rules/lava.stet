// The lava is a heap of round lobes, each of which arrives on its own day and then stays for good.
import json { Json }
import ./land { Point }

pub const days_in_month = 30

// Where the ground first opened, in the Rangels' cornfield.
pub const vent = Point(280, 240)

pub data Lobe { center: Point, radius: Int, day: Int }

pub data Lava { lobes: List<Lobe> }

// Whether there's any lava within `paces` of a point, once `months` have gone by.
pub fn Lava.is_within(self, paces: Int, point: Point, months: Int) -> Bool {
  @lobes.any(
    lobe => lobe.day <= months * days_in_month and point.is_within(lobe.radius + paces, lobe.center)
  )
}

pub fn Lava.covers(self, point: Point, months: Int) -> Bool { @is_within(0, point, months) }

// How far it is to the nearest lava, or none if there's none yet.
pub fn Lava.paces_from(self, point: Point, months: Int) -> Int? {
  arrived = @lobes.filter(lobe => lobe.day <= months * days_in_month)
  arrived.map(lobe => max(0, point.paces_to(lobe.center) - lobe.radius)).min()
}

// The way that the lava takes through the village.
pub type Course = plaza
pub Course is Json

pub fn Course.lava(self) -> Lava {
  var lobes = @tongues().flat_map(bends => fill_in(bends))
  lobes.sort_by(lobe => lobe.day)
  Lava { lobes }
}

// Each tongue of lava is given by the lobes at its bends.
fn Course.tongues(self) -> List<List<Lobe>> {
  source = Lobe { center: vent, radius: 48, day: 0 }
  match self {
    :plaza => [
      [
        source,
        bend(232, 335, 66, 60),
        bend(186, 400, 62, 90),
        bend(84, 462, 46, 120),
        bend(44, 570, 40, 240),
      ],
      [
        source,
        bend(310, 350, 56, 70),
        bend(286, 462, 54, 120),
        bend(214, 492, 52, 150),
        bend(262, 548, 60, 200),
        bend(264, 606, 44, 270),
      ],
      [
        source,
        bend(356, 290, 50, 45),
        bend(404, 388, 52, 120),
        bend(466, 398, 46, 150),
        bend(546, 440, 38, 270),
      ],
      [
        bend(350, 410, 50, 110), bend(366, 462, 48, 150), bend(422, 472, 46, 180),
        bend(404, 536, 44, 240), bend(466, 546, 40, 290),
      ],
      [bend(150, 470, 48, 140), bend(140, 538, 44, 210), bend(168, 618, 42, 300)],
    ]
  }
}

fn bend(x: Int, y: Int, radius: Int, day: Int) -> Lobe { Lobe { center: Point(x, y), radius, day } }

const lobes_between_bends = 4

fn fill_in(bends: [Lobe]) -> List<Lobe> {
  var lobes: List<Lobe> = [bends[0]]
  for i in 1..bends.size {
    (from, to) = (bends[i - 1], bends[i])
    for step in 1..=lobes_between_bends {
      x = part_way(from.center.x, to.center.x, step)
      y = part_way(from.center.y, to.center.y, step)
      radius = part_way(from.radius, to.radius, step)
      lobes.push(bend(x, y, radius, part_way(from.day, to.day, step)))
    }
  }

  lobes
}

fn part_way(from: Int, to: Int, step: Int) -> Int {
  from + (to - from) * step / lobes_between_bends
}
