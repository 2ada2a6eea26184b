import ./games { best_game, mixed_game, play }
import ./lava { Course }
import ./logbook { Logbook }

test "every custom is alive in the old village at the start" (custom: Custom) {
  expect standing(play([]).village(), custom) == :in_old_village
}

test "every piece matters to some custom" (piece: Piece) { expect not needing(piece).is_empty() }

test "a blend joins strangers from two customs" (blend: Blend) {
  [one, other] = blend.parents() else panic("a blend has two parents")
  expect blend.family.is_family() and not blend.thing.is_family()
  expect one.needs.has(blend.family) == other.needs.has(blend.thing)
  expect one.needs.has(blend.family) != other.needs.has(blend.family)
  expect one.needs.has(blend.thing) != other.needs.has(blend.thing)
  expect not blend.family.home.is_close_to(blend.thing.home)
}

test "a custom is parted by the move, and kept once all of it is close again" {
  expect standing(play([[(:bravos, 0), (:drum, 1)]]).village(), :purple_waltz) == :parted
  village = play([[(:bravos, 0), (:drum, 1)], [(:jacaranda, 6)]]).village()
  expect kept(village) == [Custom.purple_waltz]
}

test "three in a row aren't close enough, since the ends don't touch" {
  village = play([[(:bravos, 0), (:drum, 1)], [(:jacaranda, 2)]]).village()
  expect standing(village, :purple_waltz) == :lapsed(:too_far(:bravos, :jacaranda))
}

// How a custom stands after each cart, beginning with March's.
fn standings(book: Logbook, custom: Custom) -> List<Standing> {
  book.history()[1..].map(village => standing(village, custom))
}

fn lapsed_for(months: Size, reason: Loss) -> List<Standing> {
  List.filled(months, Standing.lapsed(reason))
}

test "a later burial isn't blamed for pieces that were set too far apart" {
  book = play([[(:bravos, 0), (:drum, 4)]], months: 10)
  expect book.village().fate(:jacaranda) == :buried(9)
  expect standings(book, :purple_waltz) == lapsed_for(10, :too_far(:bravos, :drum))
}

test "a later placement doesn't change which pieces were too far apart" {
  book = play([[(:drum, 0), (:jacaranda, 4)], [(:bravos, 1)]], months: 10)
  expect standings(book, :purple_waltz) == lapsed_for(10, :too_far(:drum, :jacaranda))
}

test "two pieces aren't too far apart until the second is set down" {
  village = play([[(:cross, 0)], [], [(:rangels, 4)]]).village()
  expect standing(village, :seed_blessing) == :lapsed(:buried(:crib))
}

test "a later burial isn't blamed for a walk" {
  book = play([], months: 10)
  expect standings(book, :saints_walk)
    == List.filled(5, Standing.in_old_village) + lapsed_for(5, :walked(:anselmo))
  expect standings(book, :measuring)
    == List.filled(7, Standing.in_old_village) + lapsed_for(3, :walked(:chela))
}

test "of two burials the earlier is blamed, or in one month the one that the custom lists first" {
  east = play([], months: 10, course: :orchards)
  expect east.village().fate(:crib) == :buried(4)
  expect standings(east, :seed_blessing)
    == List.filled(2, Standing.in_old_village) + lapsed_for(8, :buried(:cross))
  expect standings(play([], months: 10), :seed_blessing)
    == List.filled(1, Standing.in_old_village) + lapsed_for(9, :buried(:crib))
}

test "within a month, a burial is blamed first, then a walk, a placement and what's left behind" {
  idle = play([], months: 10).village()
  expect idle.fate(:grindstone) == :buried(2) and idle.fate(:rangels) == :walked(2)
  expect standing(idle, :first_tortilla) == :lapsed(:buried(:grindstone))

  august = play([[], [], [], [], [], [(:bravos, 0), (:saint, 4)]], months: 10).village()
  expect august.fate(:anselmo) == :walked(5)
  expect standing(august, :saints_walk) == :lapsed(:walked(:anselmo))

  december = play([[(:bravos, 0)], [], [], [], [], [], [], [], [], [(:galvans, 4)]]).village()
  expect december.fate(:anvil) == :left_standing
  expect standing(december, :anvil_salute) == :lapsed(:too_far(:bravos, :galvans))
}

test "of two walks or two distances in one month, the one that the custom lists first is blamed" {
  idle = play([], months: 10).village()
  expect idle.fate(:galvans) == :walked(9) and idle.fate(:tapias) == :walked(9)
  expect standing(idle, :radio_night) == :lapsed(:walked(:galvans))

  april = play([[(:drum, 0), (:jacaranda, 1)], [(:bravos, 4)]]).village()
  expect standing(april, :purple_waltz) == :lapsed(:too_far(:bravos, :drum))
}

test "a lapsed custom keeps its reason until it merges" {
  book = play([[(:rangels, 0), (:cross, 4)], [(:hives, 1)]], months: 5)
  expect standings(book, :seed_blessing)
    == lapsed_for(4, :too_far(:rangels, :cross)) + [Standing.merged]
  expect blends(book.village()) == [Blend.honeyed_seed]
}

test "two customs merge only once both are lost" {
  history = play([[(:rangels, 0), (:hives, 1)]], months: 5).history()
  expect standing(history[4], :seed_blessing) == :lapsed(:buried(:crib))
  expect standing(history[4], :telling_bees) == :parted
  expect standing(history[5], :seed_blessing) == :merged
  expect standing(history[5], :telling_bees) == :merged
}

test "two lost customs don't merge at a distance" {
  expect blends(play([[(:rangels, 0), (:hives, 2)]], months: 10).village()).is_empty()
}

test "a whole game ends as it was worked out by hand" {
  village = mixed_game().village()
  expect kept(village)
    == [Custom.first_tortilla, :purple_waltz, :bread_bell, :saints_walk, :measuring]
  expect blends(village) == [Blend.honeyed_seed]
  expect standing(village, :brides_blue) == :lapsed(:left_behind(:loom))
  expect standing(village, :souls_supper) == :lapsed(:buried(:oven))
  expect standing(village, :anvil_salute) == :lapsed(:too_far(:bravos, :galvans))
  expect standing(village, :radio_night) == :lapsed(:left_behind(:radio))
  expect standing(village, :pear_quarrel) == :lapsed(:walked(:fausto))
}

// The page promises both of these.
test "the carts can't carry everything" {
  expect Piece.all.sum(piece => piece.weight) > village.cart_count * village.cart_capacity
}

test "whichever way the lava runs, there's a game in which nothing lapses" {
  ending = best_game(each(Course.plaza, Course.orchards, Course.bakery)).village()
  expect kept(ending).size == 8 and blends(ending).size == 2 and lapsed(ending).is_empty()
}
