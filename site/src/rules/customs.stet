// A custom's standing is never stored. It's worked out from each piece's fate, and when that came.
import ./pieces { Piece }
import ./village { Village, cart_count }

part proofs/customs

// A custom that's lost may live on in its `blend`, which it shares with one other custom.
pub table Custom | needs: List<Piece>                | blend: Blend {
  seed_blessing  | [:rangels, :crib, :cross]         | :honeyed_seed
  telling_bees   | [:fausto, :hives, :bench]         | :honeyed_seed
  first_tortilla | [:rangels, :ortegas, :grindstone] | :blue_tortillas
  brides_blue    | [:tapias, :loom, :dye_vat]        | :blue_tortillas
  souls_supper   | [:ortegas, :oven, :long_table]    | :table_dance
  purple_waltz   | [:bravos, :drum, :jacaranda]      | :table_dance
  bread_bell     | [:ortegas, :anselmo, :bell]       | :iron_angelus
  anvil_salute   | [:bravos, :galvans, :anvil]       | :iron_angelus
  saints_walk    | [:anselmo, :bravos, :saint]       | :radio_sermon
  radio_night    | [:galvans, :tapias, :radio]       | :radio_sermon
  measuring      | [:tapias, :chela, :door]          | :disputed_inch
  pear_quarrel   | [:chela, :fausto, :pear_tree]     | :disputed_inch
}

// A new custom, made by a family from one old custom and a thing from the other.
pub table Blend  | family: Piece | thing: Piece {
  honeyed_seed   | :rangels      | :hives
  blue_tortillas | :tapias       | :grindstone
  table_dance    | :bravos       | :long_table
  iron_angelus   | :anselmo      | :anvil
  radio_sermon   | :anselmo      | :radio
  disputed_inch  | :tapias       | :pear_tree
}

pub fn Blend.parents(self) -> List<Custom> { Custom.all.filter(custom => custom.blend == self) }

pub fn Blend.needs(self) -> List<Piece> { [@family, @thing] }

pub type Loss = buried(Piece) | left_behind(Piece) | walked(Piece) | too_far(Piece, Piece)

// A custom is `parted` while the river divides it. Nobody keeps it then, but it isn't lost yet.
pub type Standing = in_old_village | parted | kept | merged | lapsed(Loss)

pub fn Standing.is_alive(self) -> Bool {
  claim result == (self is not (:parted | :merged | :lapsed(_)))

  self is :in_old_village | :kept
}

pub fn standing(village: Village, custom: Custom) -> Standing {
  claim never panics
  claim terminates
  claim result.is_alive() == is_together(village, custom)

  // What's called kept has really crossed the river, so the lava can't take it back.
  claim (result == :kept) == is_kept(village, custom)

  claim (result == :in_old_village)
    == every piece in custom.needs { village.fate(piece) is :at_home | :on_cart(_) }

  // A custom is given up in the very month that it's lost, and is only parted until then.
  claim (result is :merged | :lapsed(_)) == is_lost(village, custom)
  claim (result == :merged) == can_merge(village, custom.blend)

  // No reason is given before it has happened, even in the month of the lapse.
  claim if result is :lapsed(reason) { concerns(custom, reason) and has_happened(village, reason) }

  // The first loss is the one that's blamed.
  claim if result is :lapsed(reason) { is_first(village, custom, reason) }

  // Once the bridge is closed, no custom is left undecided.
  claim if village.is_over() { result != :parted }

  proof together_or_lost(village, custom)
  if are_together(village, custom.needs) {
    has_crossed = custom.needs.all(piece => village.fate(piece) is :moved(_, _))
    return if has_crossed { :kept } else { :in_old_village }
  }

  cause = loss(village, custom) else return :parted
  if has_begun(village, custom.blend) { :merged } else { :lapsed(cause) }
}

// What's kept or merged stays so, and a custom that was given up can't come back to life.
pub proof fn standing_lasts(earlier: Village, later: Village, custom: Custom) {
  require later.follows(earlier)

  claim if standing(earlier, custom) == :kept { standing(later, custom) == :kept }
  claim if standing(earlier, custom) == :merged { standing(later, custom) == :merged }
  claim if standing(earlier, custom) is :lapsed(_) {
    standing(later, custom) is :lapsed(_) | :merged
  }

  claim if can_merge(earlier, custom.blend) { can_merge(later, custom.blend) }

  // A loss is for good, and what has a plot stays on it.
  prove every it: Custom {
    if is_lost(earlier, it) { is_lost(later, it) }
  }

  proof neighbors_last(earlier, later, custom.blend.family, custom.blend.thing)
  prove if can_merge(earlier, custom.blend) { can_merge(later, custom.blend) }

  if standing(earlier, custom) == :kept {
    prove every a in custom.needs {
      every b in custom.needs { within_100_paces(later, a, b) }
    }
  }
}

// No custom is merged away from under people who still keep it, or who are waiting to.
pub proof fn customs_merge_together(village: Village, one: Custom, other: Custom) {
  require one.blend == other.blend

  claim if standing(village, one) == :merged { standing(village, other) == :merged }
}

// While a custom stays lapsed, its reason never changes. So whatever is blamed later on had already
// happened when the custom lapsed.
pub proof fn reason_lasts(earlier: Village, later: Village, custom: Custom) {
  require later.follows(earlier)

  claim if standing(earlier, custom) is :lapsed(first)
      and standing(later, custom) is :lapsed(last) {
    last == first and has_happened(earlier, last)
  }

  // A loss that had happened keeps its month, and any other comes later.
  prove every reason: Loss {
    if month_of(earlier, reason) is some(month) {
      month < earlier.month and month_of(later, reason) == month
    } else {
      month_of(later, reason) is not some(month) or month >= earlier.month
    }
  }
}

spec fn is_together(village: Village, custom: Custom) -> Bool {
  every a in custom.needs {
    every b in custom.needs { within_100_paces(village, a, b) }
  }
}

pub spec fn is_kept(village: Village, custom: Custom) -> Bool {
  is_together(village, custom)
    and every piece in custom.needs { village.fate(piece) is :moved(_, _) }
}

pub spec fn is_lapsed(village: Village, custom: Custom) -> Bool {
  is_lost(village, custom) and not can_merge(village, custom.blend)
}

// One of its pieces will never have a plot, or two of them have plots that are too far apart.
pub spec fn is_lost(village: Village, custom: Custom) -> Bool {
  opaque

  any reason: Loss { concerns(custom, reason) and has_happened(village, reason) }
}

// Both of its customs are lost, and its family and its thing are side by side on the new site.
pub spec fn can_merge(village: Village, blend: Blend) -> Bool {
  village.fate(blend.family) is :moved(_, _)
    and village.fate(blend.thing) is :moved(_, _)
    and within_100_paces(village, blend.family, blend.thing)
    and every custom: Custom { custom.blend != blend or is_lost(village, custom) }
}

spec fn has_happened(village: Village, reason: Loss) -> Bool {
  match reason {
    :buried(thing) => village.fate(thing) is :buried(_)
    :left_behind(thing) => village.fate(thing) == :left_standing
    :walked(family) => village.fate(family) is :walked(_)
    :too_far(a, b) => village.fate(a) is :moved(_, _)
      and village.fate(b) is :moved(_, _)
      and not within_100_paces(village, a, b)
  }
}

// No other loss came in an earlier month, or in the same month and is of a kind that's blamed
// first.
spec fn is_first(village: Village, custom: Custom, reason: Loss) -> Bool {
  every other: Loss {
    if concerns(custom, other) and has_happened(village, other) {
      date(village, reason) < date(village, other)
        or (date(village, reason) == date(village, other) and rank(reason) <= rank(other))
    }
  }
}

spec fn date(village: Village, reason: Loss) -> Int {
  match reason {
    :buried(piece) | :left_behind(piece) | :walked(piece) => village.fate(piece).month() else 0
    :too_far(a, b) => max(village.fate(a).month() else 0, village.fate(b).month() else 0)
  }
}

spec fn rank(reason: Loss) -> Int {
  match reason {
    :buried(_) => 1
    :walked(_) => 2
    :too_far(_, _) => 3
    :left_behind(_) => 4
  }
}

spec fn concerns(custom: Custom, reason: Loss) -> Bool {
  match reason {
    :buried(piece) | :left_behind(piece) | :walked(piece) => custom.needs.has(piece)
    :too_far(a, b) => custom.needs.has(a) and custom.needs.has(b)
  }
}

spec fn within_100_paces(village: Village, a: Piece, b: Piece) -> Bool {
  village.position(a) is some(p)
    and village.position(b) is some(q)
    and (p.x - q.x) * (p.x - q.x) + (p.y - q.y) * (p.y - q.y) <= 100 * 100
}

// People only make a new custom once both of the old ones are past saving.
pub fn has_begun(village: Village, blend: Blend) -> Bool {
  claim result == can_merge(village, blend)

  proof strangers_meet_on_the_new_site(village, blend)
  are_close(village, blend.family, blend.thing)
    and blend.parents().all(custom => loss(village, custom) is not none)
}

pub fn are_close(village: Village, a: Piece, b: Piece) -> Bool {
  claim never panics
  claim result == within_100_paces(village, a, b)

  village.position(a) is some(here)
    and village.position(b) is some(there)
    and here.is_close_to(there)
}

fn are_together(village: Village, pieces: [Piece]) -> Bool {
  pieces.all(a => pieces.all(b => are_close(village, a, b)))
}

// What first put a custom past saving, if anything has.
pub fn loss(village: Village, custom: Custom) -> Loss? {
  claim (result is not none) == is_lost(village, custom)
  claim if result is some(reason) { concerns(custom, reason) and has_happened(village, reason) }

  claim if result is some(reason) { is_first(village, custom, reason) }

  // One that hasn't happened counts as later than any month.
  first = try possible_losses(custom).min_by(it => month_of(village, it) else cart_count)
  if month_of(village, first) is none { none } else { first }
}

// Of several that happen in one month, the first in this list is blamed.
fn possible_losses(custom: Custom) -> List<Loss> {
  claim every reason: Loss { result.has(reason) == concerns(custom, reason) }
  claim every j in 0..result.size {
    every i in 0..j { rank(result[i]) <= rank(result[j]) }
  }

  needs = custom.needs
  buried = needs.map(thing => Loss.buried(thing))
  walked = needs.map(family => Loss.walked(family))
  apart = needs.flat_map(a => needs.map(b => Loss.too_far(a, b)))
  left = needs.map(thing => Loss.left_behind(thing))
  prove every a in needs {
    buried.has(:buried(a)) and walked.has(:walked(a)) and left.has(:left_behind(a))
  }

  prove every a in needs {
    every b in needs {
      needs.map(it => Loss.too_far(a, it)).has(:too_far(a, b)) and apart.has(:too_far(a, b))
    }
  }

  prove every it in buried { rank(it) == 1 }
  prove every it in walked { rank(it) == 2 }
  prove every it in apart { rank(it) == 3 }
  prove every it in left { rank(it) == 4 }
  buried + walked + apart + left
}

// When a loss happened, if it has.
fn month_of(village: Village, reason: Loss) -> Int? {
  claim (result is not none) == has_happened(village, reason)
  claim if result is some(month) { month == date(village, reason) and month < 10 }

  match reason {
    :buried(thing) if village.fate(thing) is :buried(month) => month
    :walked(family) if village.fate(family) is :walked(month) => month
    :left_behind(thing) if village.fate(thing) == :left_standing => cart_count - 1
    :too_far(a, b)
      if (village.fate(a), village.fate(b)) is (:moved(_, one), :moved(_, other))
        and not are_close(village, a, b) => max(one, other)
    else => none
  }
}

pub fn needing(piece: Piece) -> List<Custom> {
  Custom.all.filter(custom => custom.needs.has(piece))
}

pub fn kept(village: Village) -> List<Custom> {
  claim every custom: Custom { result.has(custom) == is_kept(village, custom) }

  Custom.all.filter(custom => standing(village, custom) == :kept)
}

pub fn merged(village: Village) -> List<Custom> {
  claim every custom: Custom { result.has(custom) == can_merge(village, custom.blend) }

  Custom.all.filter(custom => standing(village, custom) == :merged)
}

pub fn lapsed(village: Village) -> List<Custom> {
  claim every custom: Custom { result.has(custom) == is_lapsed(village, custom) }

  Custom.all.filter(custom => standing(village, custom) is :lapsed(_))
}

pub fn blends(village: Village) -> List<Blend> {
  claim every blend: Blend { result.has(blend) == can_merge(village, blend) }

  Blend.all.filter(blend => has_begun(village, blend))
}
