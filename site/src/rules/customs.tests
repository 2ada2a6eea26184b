import ./games { best_game, mixed_game, play }
import ./lava { Course }

test "every custom is alive in the old village at the start" (custom: Custom) {
  expect standing(play([]).village(), custom) == :in_old_village
}

test "every piece matters to some custom" (piece: Piece) { expect not needing(piece).is_empty() }

test "a blend joins strangers from two customs" (blend: Blend) {
  [one, other] = blend.parents() else panic("a blend has two parents")
  expect blend.family.is_family() and not blend.thing.is_family()
  expect one.needs.has(blend.family) == other.needs.has(blend.thing)
  expect one.needs.has(blend.family) != other.needs.has(blend.family)
  expect one.needs.has(blend.thing) != other.needs.has(blend.thing)
  expect not blend.family.home.is_close_to(blend.thing.home)
}

test "a custom is parted by the move, and kept once all of it is close again" {
  expect standing(play([[(:bravos, 0), (:drum, 1)]]).village(), :purple_waltz) == :parted
  village = play([[(:bravos, 0), (:drum, 1)], [(:jacaranda, 6)]]).village()
  expect kept(village) == [Custom.purple_waltz]
}

test "three in a row aren't close enough, since the ends don't touch" {
  village = play([[(:bravos, 0), (:drum, 1)], [(:jacaranda, 2)]]).village()
  expect standing(village, :purple_waltz) == :lapsed(:too_far(:bravos, :jacaranda))
}

test "two customs merge only once both are lost" {
  history = play([[(:rangels, 0), (:hives, 1)]], months: 5).history()
  expect standing(history[4], :seed_blessing) == :lapsed(:buried(:crib))
  expect standing(history[4], :telling_bees) == :parted
  expect standing(history[5], :seed_blessing) == :merged
  expect standing(history[5], :telling_bees) == :merged
}

test "two lost customs don't merge at a distance" {
  expect blends(play([[(:rangels, 0), (:hives, 2)]], months: 10).village()).is_empty()
}

test "a whole game ends as it was worked out by hand" {
  village = mixed_game().village()
  expect kept(village)
    == [Custom.first_tortilla, :purple_waltz, :bread_bell, :saints_walk, :measuring]
  expect blends(village) == [Blend.honeyed_seed]
  expect standing(village, :brides_blue) == :lapsed(:left_behind(:loom))
  expect standing(village, :souls_supper) == :lapsed(:buried(:oven))
  expect standing(village, :anvil_salute) == :lapsed(:too_far(:bravos, :galvans))
  expect standing(village, :radio_night) == :lapsed(:left_behind(:radio))
  expect standing(village, :pear_quarrel) == :lapsed(:walked(:fausto))
}

// The page promises both of these.
test "the carts can't carry everything" {
  expect Piece.all.sum(piece => piece.weight) > village.cart_count * village.cart_capacity
}

test "whichever way the lava runs, there's a game in which nothing lapses" {
  ending = best_game(each(Course.plaza, Course.orchards, Course.bakery)).village()
  expect kept(ending).size == 8 and blends(ending).size == 2 and lapsed(ending).is_empty()
}
