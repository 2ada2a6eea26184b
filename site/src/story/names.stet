// What everyone and everything is called.
import ../rules/pieces { Piece }

// `tag` goes on the map, and `name` in the middle of a sentence.
type Words { tag: Text, name: Text, about: Text }

fn Words.new(tag: Str, name: Str, about: Str) -> Words { Words { tag, name, about } }

table words(piece: Piece) -> Words {
  :rangels    => Words("Rangels", "the Rangels", "It was their cornfield. Dionisio tried to fill the crack with stones.")
  :ortegas    => Words("Ortegas", "the Ortegas", "They are bakers, and say that they have worked beside worse heat.")
  :anselmo    => Words("Anselmo", "Father Anselmo", "He has written to the bishop, and is waiting for a reply.")
  :bravos     => Words("Bravos", "the Bravos", "The family is also the band. They are always packed for somewhere.")
  :galvans    => Words("Galváns", "the Galváns", "They are smiths, and take a professional interest in the lava.")
  :tapias     => Words("Tapias", "the Tapia sisters", "All three weave, and all three must agree, which takes time.")
  :chela      => Words("Chela", "Doña Chela", "She delivered everyone under fifty, and takes orders from none of them.")
  :fausto     => Words("Fausto", "Don Fausto", "He doesn't believe in the volcano. He would never follow Doña Chela anywhere.")
  :crib       => Words("corn crib", "the corn crib", "It holds nine generations of red seed corn, and not one nail.")
  :cross      => Words("cross", "the stone cross", "It has kept hail off the fields since 1790. Nobody asked it about this.")
  :grindstone => Words("grindstone", "the grindstone", "Four Rangel grandmothers have worn it to the shape of a saddle.")
  :oven       => Words("oven", "the oven", "It hasn't been cold since the Revolution, and will have to travel warm.")
  :long_table => Words("long table", "the long table", "It seats twenty of the living and any number of the dead.")
  :bell       => Words("bell", "the bell", "Her name is María Gorda. She is cracked, and needs the whole cart.")
  :saint      => Words("saint", "the wooden saint", "This is San Isidro, who is in charge of rain. He weighs no more than a child.")
  :drum       => Words("drum", "the big drum", "Until February, it was the loudest thing in the valley.")
  :jacaranda  => Words("jacaranda", "the jacaranda", "Most of the village was proposed to under it. The roots go deep.")
  :anvil      => Words("anvil", "the anvil", "It came from Bilbao, and rings a true B flat.")
  :radio      => Words("radio", "the radio", "It runs on a truck battery, and gets one station when the wind is right.")
  :loom       => Words("loom", "the loom", "There is half a shawl on it, which mustn't be jogged.")
  :dye_vat    => Words("dye vat", "the dye vat", "The indigo in it is alive, and older than the sisters. It has to go full.")
  :door       => Words("blue door", "the blue door", "The height of every child that Doña Chela delivered is cut in its edge.")
  :pear_tree  => Words("pear tree", "the pear tree", "Its roots are in one yard, and its pears fall in another.")
  :hives      => Words("beehives", "the beehives", "The bees belong to nobody. They knew about the volcano in January.")
  :bench      => Words("bench", "the bench", "Don Fausto made it for two, and has sat on the left of it ever since.")
}

pub fn tag(piece: Piece) -> Text { words(piece).tag }

pub fn name(piece: Piece) -> Text { words(piece).name }

pub fn title(piece: Piece) -> Text { capitalized(name(piece)) }

pub fn about(piece: Piece) -> Text { words(piece).about }

pub fn capitalized(text: Str) -> Text {
  first = text.first_bytes(1)
  first.upper_ascii() + text[first.size..]
}

pub fn list(pieces: [Piece]) -> Text { join(pieces.map(piece => name(piece))) }

pub fn join(items: [Text]) -> Text {
  if items.size < 2 { return items.join("") }
  "{items[..items.size - 1].join(", ")} and {items[items.size - 1]}"
}

const months: List<Text> = [
  "March", "April", "May", "June", "July", "August", "September", "October", "November", "December",
]

pub fn month_name(month: Int) -> Text { months[month] }

pub fn short_month_name(month: Int) -> Text { months[month].first_bytes(3) }
