// The drawings of people, houses and things. Each stands on its origin, and is about 56 paces wide
// and 48 high.
import ../rules/pieces { Piece }

// A shape with a `line` is stroked that thickly, and any other is filled and outlined.
pub data Shape { color: Literal, path: Literal, line: F64? = none, x: F64 = 0.0, scale: F64 = 1.0 }

fn solid(color: Literal, path: Literal) -> Shape { Shape { color, path } }

fn line(color: Literal, width: F64, path: Literal) -> Shape { Shape { color, path, line: width } }

const wood: Literal = "#a9713f"
const dark_wood: Literal = "#5d3d24"
const stone: Literal = "#a9a59c"
const gold: Literal = "#f2c14e"

// A piece as it stands on the ground.
pub fn standing(piece: Piece) -> List<Shape> {
  if not piece.is_family() { return riding(piece) }
  house(color(piece), "#fbf1dc", "#c45f3c")
    + riding(piece).map(shape => Shape { ..shape, x: shape.x + 14.0 })
}

// A piece as it travels, which for a family is without its house.
pub fn riding(piece: Piece) -> List<Shape> {
  match piece {
    :rangels | :ortegas | :bravos | :galvans =>
      man(color(piece), -9.0, 1.0) + woman(color(piece), 2.0) + man(color(piece), 11.0, 0.68)
    :tapias => woman(color(piece), -9.0) + woman(color(piece), 1.0) + woman(color(piece), 11.0)
    :anselmo | :chela => woman(color(piece), 0.0)
    :fausto => man(color(piece), 0.0, 1.0) + [line(dark_wood, 1.5, "M8 2V-9q-1 -3 -4 -1")]
    :crib => [
      line(dark_wood, 3.0, "M-14 0V-9M14 0V-9"),
      solid(gold, "M-17 -8L-19 -30H19L17 -8Z"),
      line("#b8452f", 3.0, "M-12 -26h5M3 -26h5M-5 -19h5M9 -19h4M-12 -12h5M4 -12h5"),
      line(wood, 2.2, "M-18 -22.5H18M-17 -15.5H17"),
      solid("#c9a25c", "M-25 -29L0 -46L25 -29Z"),
    ]
    :cross => [
      solid(stone, "M-15 0V-6H-9V-11H9V-6H15V0Z"),
      solid("#d2cdc0", "M-4 -11V-28H-14V-36H-4V-46H4V-36H14V-28H4V-11Z"),
      line("#f08a24", 4.0, "M-8 -30h.1M-5 -26h.1M0 -24h.1M5 -26h.1M8 -30h.1"),
    ]
    :grindstone => [
      solid("#7d7a78", "M-21 -22Q0 -9 21 -13L19 -6L16 0H11L10 -5H-9L-11 0H-17Z"),
      solid("#f6e7b4", "M5 -13Q12 -24 19 -13Z"),
      solid(stone, "M-13 -20Q-15 -27 -8 -26L3 -21Q6 -14 -1 -14Z"),
    ]
    :oven => [
      solid(stone, "M-24 0V-7H24V0Z"),
      solid("#b5643a", "M6 -30V-41H14V-27Z"),
      solid("#d98c55", "M-21 -7C-22 -44 22 -44 21 -7Z"),
      solid("#38221a", "M-9 -7C-10 -26 10 -26 9 -7Z"),
      line("#ffa52e", 3.5, "M-4 -10v-2M0 -10v-6M4 -10v-3"),
    ]
    :long_table => [
      line(dark_wood, 3.0, "M-24 0V-13M0 0V-13M24 0V-13"),
      solid(wood, "M-30 -11V-15L-25 -23H25L30 -15V-11Z"),
      solid("#fdf8ec", "M-13 -7V-15L-11 -23H11L13 -15V-7Z"),
      line("#f08a24", 6.0, "M-19 -21h.1M19 -21h.1"),
      line("#c98b3c", 7.0, "M-3 -21h6"),
    ]
    :bell => [
      line(dark_wood, 4.0, "M-21 0L-18 -42M21 0L18 -42M-23 -42H23"),
      line(dark_wood, 5.0, "M0 -9h.1M0 -39h.1"),
      solid("#d9a334", "M-15 -11Q-9 -17 -9 -28C-9 -41 9 -41 9 -28Q9 -17 15 -11Z"),
      line(dark_wood, 1.0, "M-11 -17H11M4 -11l-2 -8l3 -5"),
    ]
    :saint => [
      solid(wood, "M-14 0V-6H14V0Z"),
      line(gold, 20.0, "M0 -36h.1"),
      solid("#3f8a5c", "M-10 -6L-6 -30H6L10 -6Z"),
      solid("#b8452f", "M-6 -30L7 -17L10 -6L6 -30Z"),
      line("#c98d5e", 10.0, "M0 -35h.1"),
      line(dark_wood, 1.8, "M-13 -6V-38"),
    ]
    :drum => [
      solid("#cf3f35", "M-17 -26V-6Q0 5 17 -6V-26Z"),
      line(gold, 1.5, "M-16 -22L-11 -4L-6 -19L0 -2L6 -19L11 -4L16 -22"),
      solid("#f8ecd0", "M-17 -26a17 7 0 1 0 34 0a17 7 0 1 0 -34 0"),
      line(dark_wood, 2.2, "M3 -28L19 -39"),
    ]
    :jacaranda => tree("#9b7fd1") + [
      line("#d3c2f5", 4.5, "M-15 -31h.1M-5 -40h.1M8 -37h.1M16 -28h.1M0 -28h.1"),
      line("#9b7fd1", 2.5, "M-16 0h.1M-9 2h.1M11 1h.1M18 -1h.1"),
    ]
    :pear_tree =>
      tree("#5f9a48") + [line("#f0dc5a", 5.0, "M-15 -31v1M-5 -40v1M8 -37v1M16 -28v1M0 -28v1")]
    :anvil => [
      solid(wood, "M-13 0L-11 -13H11L13 0Z"),
      solid("#59616c", "M-11 -13Q-3 -18 -8 -23Q-19 -24 -25 -31H18V-25Q3 -22 11 -13Z"),
      line("#b9c4cf", 1.5, "M-17 -29H15"),
    ]
    :radio => [
      line(dark_wood, 1.2, "M9 -28L18 -43"),
      solid("#8c4f2c", "M-15 0V-18C-15 -38 15 -38 15 -18V0Z"),
      solid("#efdcaa", "M-9 -12V-18C-9 -30 9 -30 9 -18V-12Z"),
      line("#8c4f2c", 1.5, "M-4 -13V-25M0 -13V-26M4 -13V-25"),
      line(gold, 4.5, "M-7 -6h.1M7 -6h.1"),
    ]
    :loom => [
      line("#fffaf0", 1.3, "M-12 -38V-20M-7 -38V-20M-2 -38V-20M3 -38V-20M8 -38V-20M12 -38V-20"),
      solid("#34509c", "M-14 -7V-24H14V-7Z"),
      line("#cfe0fa", 1.5, "M-12 -19H12M-12 -12H12"),
      line(dark_wood, 3.2, "M-19 0V-42M19 0V-42M-22 -38H22M-22 -6H22"),
    ]
    :dye_vat => [
      solid("#b9683c", "M-17 -27C-28 -12 -16 0 -10 0H10C16 0 28 -12 17 -27Z"),
      solid("#2b3f8c", "M-18 -27a18 6 0 1 0 36 0a18 6 0 1 0 -36 0"),
      line("#2b3f8c", 3.0, "M-9 -22v8M-3 -21v4"),
      line(dark_wood, 2.5, "M4 -27L15 -43"),
    ]
    :door => [
      solid("#efe0c0", "M-17 0V-45H17V0Z"),
      solid("#3a86c8", "M-12 0V-40H12V0Z"),
      line("#28629a", 1.0, "M-4 -1V-39M4 -1V-39"),
      line("#ffffff", 1.3, "M-11 -10h5M-11 -14h4M-11 -19h5M-11 -22h4M-11 -28h5"),
      line(gold, 3.5, "M8 -19h.1"),
    ]
    :hives => [
      line(dark_wood, 3.0, "M-24 -6H24M-18 0V-6M18 0V-6"),
      solid("#e6b54a", "M-23 -8C-24 -36 0 -36 -1 -8ZM1 -8C0 -42 24 -42 23 -8Z"),
      line(wood, 1.2, "M-21 -16H-3M-19 -22H-5M3 -16H21M4 -22H20M7 -28H17"),
      line(dark_wood, 3.5, "M-12 -11h.1M12 -11h.1M-8 -38h1M-19 -34h1"),
    ]
    :bench => [
      line(dark_wood, 3.0, "M-18 0V-29M18 0V-29"),
      solid("#4f9587", "M-22 -23V-29H22V-23ZM-22 -16V-21H22V-16ZM-25 -8L-22 -14H22L25 -8Z"),
    ]
  }
}

// What a family wears, and paints along the foot of its walls.
table color(piece: Piece) -> Literal {
  :rangels => "#5d9a3c"
  :ortegas => "#e08a26"
  :anselmo => "#35303c"
  :bravos  => "#d23c38"
  :galvans => "#5a7486"
  :tapias  => "#3652a8"
  :chela   => "#c23f86"
  else     => "#2f9488"
}

fn man(clothes: Literal, x: F64, scale: F64) -> List<Shape> {
  [
    line(dark_wood, 2.2, "M-2 2V-5M2 2V-5"),
    solid(clothes, "M-5 -4L-3.5 -14H3.5L5 -4Z"),
    line("#b97c50", 7.0, "M0 -17h.1"),
    solid("#f0d58c", "M-7 -19L-3 -21L-2 -25H2L3 -21L7 -19Z"),
  ].map(shape => Shape { ..shape, x, scale })
}

// This does for a cassock too.
pub fn woman(clothes: Literal, x: F64) -> List<Shape> {
  [
    solid(clothes, "M-6 2L-3 -14H3L6 2Z"),
    line("#2c2020", 8.5, "M0 -18h.1"),
    line("#b97c50", 6.0, "M0 -16.5h.1"),
  ].map(shape => Shape { ..shape, x })
}

pub fn guide() -> List<Shape> {
  woman("#e8408a", 0.0)
    + [line(dark_wood, 1.0, "M5 -9L4 -28"), solid("#ffc93a", "M-8 -26Q3 -41 15 -27Z")]
}

fn tree(leaves: Literal) -> List<Shape> {
  [
    solid(dark_wood, "M-4 0L-2 -22H2L4 0Z"),
    solid(
      leaves,
      "M-13 -19C-29 -18 -29 -38 -16 -39C-14 -51 4 -51 7 -45C17 -48 23 -41 21 -35C31 -28 23 -16 12 -20Q0 -14 -13 -19Z",
    ),
  ]
}

pub fn house(trim: Literal, walls: Literal, roof: Literal) -> List<Shape> {
  [
    solid(walls, "M-24 -3V-28H22V-3Z"),
    solid(trim, "M-24 -3V-10H-1V-3Z"),
    solid(dark_wood, "M-17 -3V-21H-7V-3Z"),
    solid(roof, "M-29 -27L-19 -43H17L27 -27Z"),
    line(
      "rgb(60 30 20 / 0.3)",
      1.2,
      "M-18 -28L-12 -42M-9 -28L-6 -42M-1 -28V-42M8 -28L5 -42M17 -28L11 -42",
    ),
  ]
}

// A family takes its roof and its door with it.
pub fn ruin() -> List<Shape> {
  [solid("#c4b79f", "M-24 -3V-25H-16V-20H-8V-3ZM2 -3V-17H9V-12H16V-21H22V-3Z")]
}

pub fn hut(family: Piece) -> List<Shape> {
  shack: List<Shape> = [
    solid("#a58a66", "M-22 -2V-20H10V-2Z"),
    solid("#c9ad68", "M-26 -18L-6 -35L14 -18Z"),
  ]
  shack + riding(family).map(shape => Shape { ..shape, x: shape.x + 7.0 })
}

// The tower is all that shows once the lava has filled the nave.
pub fn tower() -> List<Shape> {
  [
    solid("#e9d9bd", "M-27 0V-52H-8V0Z"),
    solid("#c9805a", "M-29 -52Q-28 -63 -17.5 -68Q-7 -63 -6 -52Z"),
    solid("#4a3428", "M-22 -34V-43Q-17.5 -51 -13 -43V-34Z"),
    line("#cdb78f", 1.8, "M-17.5 -69V-78M-21 -75H-14M-26 -28H-9"),
  ]
}

pub fn nave() -> List<Shape> {
  [
    solid("#f3e6cc", "M-8 0V-30L10 -43L28 -30V0Z"),
    solid(dark_wood, "M3 0V-14Q10 -25 17 -14V0Z"),
    line("#5c9db0", 6.0, "M10 -29h.1"),
  ]
}
