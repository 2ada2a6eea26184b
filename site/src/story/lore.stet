// What each custom is, and how to say where it stands.
import ../rules/customs { Blend, Custom, Loss, Standing }
import ./names { name }

pub data Lore { title: Text, color: Literal, practice: Text }

pub fn Lore.new(title: Str, color: Literal, practice: Str) -> Lore {
  Lore { title, color, practice }
}

pub fn of(custom: Custom) -> Lore {
  match custom {
    :seed_blessing => Lore(
      "Seed Blessing",
      "#c9452c",
      "Each spring the Rangels carry the reddest ears three times around the cross.",
    )
    :telling_bees => Lore(
      "Telling the Bees",
      "#d99a14",
      "Every evening Don Fausto sits down and tells the bees the news.",
    )
    :first_tortilla => Lore(
      "First Tortilla",
      "#6a9e2e",
      "The day's first tortilla goes over the wall, and its first roll comes back.",
    )
    :brides_blue => Lore(
      "Bride's Blue",
      "#3652a8",
      "Every bride gets a shawl, dipped once for each year that he kept her waiting.",
    )
    :souls_supper => Lore(
      "Souls' Supper",
      "#ea7a1a",
      "In November the Ortegas lay a hot loaf for everyone who has ever lived here.",
    )
    :purple_waltz => Lore(
      "Purple Waltz",
      "#8a62cc",
      "When the jacaranda drops its flowers, the Bravos play until they're danced flat.",
    )
    :bread_bell => Lore(
      "Bread Bell",
      "#1f9aa6",
      "Father Anselmo owns no clock, and rings for dawn when he smells the bread.",
    )
    :anvil_salute => Lore(
      "Anvil Salute",
      "#5a7486",
      "On feast days the Galváns strike the anvil, and the band tunes to it.",
    )
    :saints_walk => Lore(
      "Saint's Walk",
      "#2f9a5c",
      "In a dry year the priest and the band take the saint out to see the damage.",
    )
    :radio_night => Lore(
      "Radio Night",
      "#b0602c",
      "On Thursdays the Tapias come to the Galváns' to shout advice at the serial.",
    )
    :measuring => Lore(
      "Measuring Day",
      "#2f8ae0",
      "Doña Chela stands each child against her door, and the Tapias weave to fit.",
    )
    :pear_quarrel => Lore(
      "Pear Quarrel",
      "#d0428c",
      "Each August Doña Chela and Don Fausto dispute the pears, and then share them.",
    )
  }
}

pub fn of_blend(blend: Blend) -> Lore {
  match blend {
    :honeyed_seed => Lore(
      "Honeyed Seed",
      "#d99a14",
      "The Rangels dip their seed corn in honey, and tell it the news as they plant it.",
    )
    :blue_tortillas => Lore(
      "Blue Tortillas",
      "#3652a8",
      "The Tapias grind blue corn for every bride, and throw the first tortilla over her wall.",
    )
    :table_dance => Lore(
      "Table Dance",
      "#8a62cc",
      "In November the Bravos climb on the long table, and play waltzes for the dead.",
    )
    :iron_angelus => Lore(
      "Iron Angelus",
      "#5a7486",
      "The priest rings for dawn on the anvil, so the whole village wakes in B flat.",
    )
    :radio_sermon => Lore(
      "Radio Sermon",
      "#2f9a5c",
      "In a dry year the priest carries the radio around the fields until it forecasts rain.",
    )
    :disputed_inch => Lore(
      "Disputed Inch",
      "#d0428c",
      "The Tapias measure each child against the pear tree. It grows too, so every result is disputed.",
    )
  }
}

pub table label(standing: Standing) -> Str {
  :in_old_village => "in the old village"
  :parted         => "parted"
  :kept           => "kept"
  :merged         => "merged"
  :lapsed(_)      => "lapsed"
}

pub fn cause(loss: Loss) -> Text {
  match loss {
    :buried(thing) => "{name(thing)} went under the lava"
    :left_behind(thing) => "{name(thing)} stayed in the old village"
    :walked(family) => "{name(family)} had to walk to the river huts"
    :too_far(one, other) => "{name(one)} and {name(other)} were set down too far apart"
  }
}

pub fn merge_hint(custom: Custom) -> Text {
  blend = custom.blend
  other = titles(blend.parents().filter(parent => parent != custom))
  "If this and {other} are both lost, {name(blend.family)} beside {name(blend.thing)} would merge them."
}

pub fn titles(list: [Custom]) -> Text { names.join(list.map(custom => of(custom).title)) }
