// The valley's ground plan. Both villages are on one map, which is measured in paces from its top
// left corner, so "close enough" means the same on either side of the river.

pub const width = 1200
pub const height = 760

// The old village and the lava are west of this line, and the river is east of it.
pub const west_bank = 620

// On the new site, this reaches just the plots that touch.
pub const neighborly_paces = 100

pub const plot_count = 32

pub data Point { x: Int, y: Int }

pub fn Point.new(x: Int, y: Int) -> Point { Point { x, y } }

pub fn Point.is_within(self, paces: Int, other: Point) -> Bool {
  (across, down) = (@x - other.x, @y - other.y)
  across * across + down * down <= paces * paces
}

pub fn Point.is_close_to(self, other: Point) -> Bool { @is_within(neighborly_paces, other) }

pub fn Point.paces_to(self, other: Point) -> Int {
  (across, down) = (@x - other.x, @y - other.y)
  F64(across * across + down * down).sqrt().ceil().to_int_clamped()
}

// A place on the new site, with room for one family or one thing.
pub type Plot = Int where 0 <= it < plot_count

// Where a plot's piece goes when two plots are swapped.
pub fn swapped(plot: Plot, one: Plot, other: Plot) -> Plot {
  if plot == one { other } else if plot == other { one } else { plot }
}

pub const church = Point(322, 424)
pub const spring = Point(955, 397)

type Lot { center: Point, address: Text }

const streets: List<Text> = [
  "High Street", "Pine Lane", "Spring Street", "Middle Street", "Ox Lane", "Low Street",
]

const lots = survey()

// The streets have five and six plots by turns, like a honeycomb, and the spring takes up one.
fn survey() -> List<Lot> {
  var found = List<Lot>()
  for row, street in streets {
    (count, left) = if row % 2 == 0 { (5, 799) } else { (6, 760) }
    for column in 0..count {
      center = Point(left + 78 * column, 265 + 66 * row)
      if center != spring { found.push(Lot { center, address: "{column + 1} {street}" }) }
    }
  }

  found
}

pub fn plots() -> List<Plot> {
  claim every plot: Plot { result.has(plot) }

  var all = List<Plot>()
  for plot in 0..plot_count { all.push(plot) }
  all
}

pub fn center(plot: Plot) -> Point {
  // Every plot is across the river, and north of the road that the huts are on.
  claim 760 <= result.x <= width and 0 <= result.y <= 600

  lots[plot].center
}

pub fn address(plot: Plot) -> Text { lots[plot].address }
