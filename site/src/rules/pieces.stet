// Who and what there is to move.
import json { Json }
import ./land { Point }

// A piece is anything that can ride on the cart, whether a family or a thing. Its owner has to
// agree before it goes. A family owns itself, and what has no owner belongs to the whole village.
pub table Piece | weight: Int | owner: Family? | home: Point {
  rangels       | 2           | :rangels       | Point(226, 420)
  ortegas       | 2           | :ortegas       | Point(180, 490)
  anselmo       | 2           | :anselmo       | Point(226, 564)
  bravos        | 2           | :bravos        | Point(270, 634)
  galvans       | 2           | :galvans       | Point(360, 636)
  tapias        | 2           | :tapias        | Point(446, 634)
  chela         | 2           | :chela         | Point(402, 562)
  fausto        | 2           | :fausto        | Point(444, 488)
  crib          | 3           | :rangels       | Point(180, 352)
  cross         | 2           | none           | Point(266, 350)
  grindstone    | 1           | :rangels       | Point(138, 416)
  oven          | 3           | :ortegas       | Point(92, 486)
  long_table    | 2           | none           | Point(132, 562)
  bell          | 4           | none           | Point(270, 492)
  saint         | 1           | :anselmo       | Point(314, 560)
  drum          | 1           | :bravos        | Point(228, 708)
  jacaranda     | 3           | none           | Point(180, 642)
  anvil         | 2           | :galvans       | Point(316, 706)
  radio         | 1           | :galvans       | Point(402, 708)
  loom          | 2           | :tapias        | Point(534, 640)
  dye_vat       | 3           | :tapias        | Point(492, 708)
  door          | 1           | :chela         | Point(488, 560)
  pear_tree     | 2           | none           | Point(358, 490)
  hives         | 1           | none           | Point(402, 414)
  bench         | 1           | :fausto        | Point(490, 418)
}

pub Piece is Json

// A family agrees to go once the lava is within `alarm_paces` of its door, and sooner if those that
// it `heeds` have gone. If it has to leave on foot, it ends up in its `hut` on the river road.
pub table Family | piece: Piece | alarm_paces: Int | heeds: List<Family>  | hut: Point {
  rangels        | :rangels     | 150              | [:ortegas]           | Point(750, 716)
  ortegas        | :ortegas     | 30               | [:rangels, :anselmo] | Point(808, 725)
  anselmo        | :anselmo     | 10               | [:ortegas, :bravos]  | Point(866, 716)
  bravos         | :bravos      | 350              | [:galvans]           | Point(924, 725)
  galvans        | :galvans     | 110              | [:bravos, :tapias]   | Point(982, 716)
  tapias         | :tapias      | 50               | [:galvans, :chela]   | Point(1040, 725)
  chela          | :chela       | 60               | [:ortegas, :tapias]  | Point(1098, 716)
  fausto         | :fausto      | 0                | [:chela]             | Point(1156, 725)
}

pub fn Piece.is_family(self) -> Bool {
  claim result == any family: Family { family.piece == self }

  @owner is some(family) and family.piece == self
}

pub fn things() -> List<Piece> { Piece.all.filter(piece => not piece.is_family()) }

pub fn families() -> List<Piece> { Piece.all.filter(piece => piece.is_family()) }
