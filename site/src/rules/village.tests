import ./lava { Course }

fn after(months: Int) -> Village {
  var village = Village(Course.plaza.lava())
  for _ in 0..months { village.send_cart() }
  village
}

test "a load stays at home until the cart goes, and then stands on its plot" {
  var village = after(0)
  village.load(:cross, 0)
  expect village.position(:cross) == Point(266, 350)
  village.send_cart()
  expect village.fate(:cross) == :moved(0, 0) and village.position(:cross) == Point(799, 265)
  expect village.cargo().is_empty()
  expect village.load(:cross, 1) fails Refusal.already_settled
}

test "the cart takes a weight of four, and a plot takes one piece" {
  var village = after(0)
  village.load(:crib, 0)
  expect village.load(:cross, 1) fails Refusal.too_heavy
  expect village.load(:hives, 0) fails Refusal.plot_taken
  village.load(:hives, 1)
  expect village.cargo_weight() == 4

  // Changing a plot adds no weight, and frees the first one.
  village.load(:crib, 2)
  expect village.holder(0) is none and village.holder(2) == Piece.crib
}

test "a family agrees once it sees the danger" {
  expect Family.all.filter(family => after(0).agrees(family)) == [Family.rangels, Family.bravos]
  expect not after(2).agrees(:ortegas) and after(3).agrees(:ortegas)
}

test "a family follows one that has gone, but not one that's only on the cart" {
  var village = after(2)
  village.load(:rangels, 0)
  expect village.load(:ortegas, 1) fails Refusal.unwilling(:ortegas)

  village = after(1)
  village.load(:rangels, 0)
  village.send_cart()
  expect village.agrees(:ortegas)
}

test "a family that won't go keeps its things" {
  var village = after(0)
  expect village.load(:oven, 0) fails Refusal.unwilling(:ortegas)
}

test "the last cart before the lava still gets away" {
  var village = after(1)
  expect village.carts_left_for(:cross) == 1 and village.carts_left_for(:crib) == 1
  village.load(:cross, 0)
  village.send_cart()
  expect village.fate(:cross) == :moved(0, 1) and village.fate(:crib) == :buried(1)
}

test "if the carter does nothing, everyone walks out" {
  village = after(10)
  expect village.fate(:rangels) == :walked(2) and village.fate(:tapias) == :walked(9)
  expect village.position(:tapias) == Family.tapias.hut
  expect village.fate(:loom) == :left_standing and village.position(:bell) is none
  expect after(11) == village
}

type Step = load(Piece, Plot) | send

test "the cart is never overloaded, and nobody takes back their agreement" (steps: List<Step>) {
  var village = after(0)
  for step in steps {
    willing = Family.all.filter(family => village.agrees(family))
    match step {
      :load(piece, plot) => village.load(piece, plot) catch _ { continue }
      :send => village.send_cart()
    }

    expect village.cargo_weight() <= 4
    expect willing.all(family => village.agrees(family))
  }
}
