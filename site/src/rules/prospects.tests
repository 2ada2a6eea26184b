import ./games { best_game, mixed_game, plan_of, play, seed_plan, touch, with_loads }
import ./land { Point }
import ./lava { Lava, Lobe }

fn good_plots(village: Village, piece: Piece, stakes: [Stake] = []) -> List<Plot> {
  land.plots().filter(plot => not helped(village, piece, plot, stakes: stakes).is_empty())
}

test "a plot is good if it touches all of a custom that has a plot, even on the cart" {
  book = play([[(:bravos, 6)]])
  expect good_plots(book.village(), :jacaranda) == [0, 1, 5, 7, 11, 12]
  expect good_plots(with_loads(book, [(:drum, 7)]).village(), :jacaranda) == [1, 12]
  apart = with_loads(book, [(:drum, 8)]).village()
  expect good_plots(apart, :jacaranda).is_empty()
  expect good_plots(apart, :cross).is_empty()
}

test "no plot is good for a custom that's already lost" {
  history = play([[(:rangels, 0)], [], [(:ortegas, 5)]], months: 4).history()
  expect good_plots(history[3], :long_table) == [6, 11]
  expect good_plots(history[4], :long_table).is_empty()
}

test "a blend is hinted at only while it's possible" {
  village = play([[(:rangels, 0)]]).village()
  expect blended(village, :hives, 1) == [Blend.honeyed_seed]
    and blended(village, :hives, 2).is_empty()
  expect not can_begin(play([[(:rangels, 0), (:hives, 2)]]).village(), :honeyed_seed)
  expect not can_begin(play([[(:rangels, 0)]], months: 4).village(), :honeyed_seed)
  expect not can_begin(play([[(:rangels, 0), (:cross, 1)], [(:crib, 6)]]).village(), :honeyed_seed)
}

test "a piece on the cart is hinted at by the others' plots, and not by its own" {
  expect good_plots(with_loads(play([]), [(:drum, 0)]).village(), :drum).is_empty()
  expect good_plots(with_loads(play([]), [(:drum, 0), (:bravos, 4)]).village(), :drum) == [3, 9, 10]
}

test "a blend isn't hinted at once one of its customs is kept" {
  village = play([[(:bravos, 0), (:drum, 1)], [(:jacaranda, 6)]]).village()
  expect village.holder(5) is none and blended(village, :long_table, 5).is_empty()
}

test "a blend is still possible while its pair waits side by side" {
  expect can_begin(play([[(:rangels, 0), (:hives, 1)]]).village(), :honeyed_seed)
}

test "a plot isn't good if it leaves no plot for the custom's last piece" {
  // With the drum on 1 Pine Lane, only the beehives' plot would touch both it and the Bravos.
  village = play([[(:bravos, 0), (:hives, 6)]]).village()
  expect good_plots(village, :drum).is_empty()
  expect good_plots(play([[(:bravos, 1), (:hives, 6)]]).village(), :drum) == [2, 7]
}

test "a blend isn't hinted at on a plot that would keep one of its customs" {
  village = play([[(:drum, 0), (:jacaranda, 1)], [(:long_table, 7)]]).village()
  expect helped(village, :bravos, 6) == [Custom.purple_waltz]
  expect blended(village, :bravos, 6).is_empty()
  expect blended(village, :bravos, 2) == [Blend.table_dance]
}

test "a blend isn't possible once its family has no free plot beside it" {
  history = play([[(:bravos, 0), (:hives, 6), (:drum, 5)], [(:cross, 1)]]).history()
  expect can_begin(history[1], :table_dance)
  expect not can_begin(history[2], :table_dance)
}

test "a stake counts as placed, unless its plot is taken" {
  book = play([])
  stakes = plan_of([(:crib, 0, 1), (:cross, 1, 0)]).stakes
  expect good_plots(book.village(), :rangels, stakes: stakes) == [6]
  expect good_plots(book.village(), :rangels).is_empty()
  expect good_plots(with_loads(book, [(:drum, 1)]).village(), :rangels, stakes: stakes) == [5, 6]
}

test "a staked piece is hinted at by the others' plots, and may give up its own" {
  village = play([]).village()
  expect good_plots(village, :crib, stakes: seed_plan().stakes) == [7]
  expect good_plots(village, :drum, stakes: plan_of([(:bravos, 0, 9), (:drum, 6, 9)]).stakes)
    == [1, 5]
}

test "two plots are close just when they touch" {
  for a in land.plots() {
    for b in land.plots() {
      expect land.center(a).is_close_to(land.center(b)) == (a == b or touch(a, b))
    }
  }
}

test "all through a game, the star for a custom's last piece marks just the plots that save it" {
  book = if each(true, false) { mixed_game() } else { best_game(:bakery) }
  var stars = 0
  for village in book.history() {
    for custom in Custom.all {
      [piece] = custom.needs.filter(it => village.fate(it) is not :moved(_, _)) else continue
      for plot in land.plots() {
        var tried = copy village
        tried.load(piece, plot) catch _ { continue }
        is_starred = helped(village, piece, plot).has(custom)
        expect is_starred == (customs.standing(tried.a_month_on(), custom) == :kept)
        if is_starred { stars += 1 }
      }
    }
  }

  expect stars >= 5
}

// The tests below play each hint out by the rules. The lava is a speck by every door, so that
// nothing is buried and every family agrees, though Don Fausto does only once Doña Chela has gone.
fn harmless_lava() -> Lava {
  specks = pieces.families().map(family => Point(family.home.x + 1, family.home.y))
  Lava { lobes: specks.map(center => Lobe { center, radius: 0, day: 0 }) }
}

// Some pieces are crowded into the first three streets, around a custom's `first` piece. Any that
// the rules refuse stay at home, and the last of them are still on the cart, unless it `is_sent`.
type NearPlot = Int where 0 <= it < 15

data Crowd { first: (Custom, NearPlot), others: [(Piece, NearPlot); 9], is_sent: Bool }

fn Crowd.village(self) -> Village {
  var village = Village(harmless_lava())
  (custom, plot) = @first
  var loads: List<(Piece, Plot)> = [(:chela, 20), (custom.needs[plot % 3], plot)]
  for (piece, near) in @others { loads.push((piece, near)) }
  for (piece, to) in loads {
    if village.refusal(piece) == :too_heavy and village.month < 7 { village.send_cart() }
    village.load(piece, to) catch _ { continue }
  }

  if @is_sent { village.send_cart() }
  village
}

// The village once a piece has been carried to a plot, if the rules allow that.
fn carried(take village: Village, piece: Piece, plot: Plot) -> Village? {
  village.load(piece, plot) catch _ { return none }
  village.a_month_on()
}

fn can_keep(village: Village, custom: Custom) -> Bool {
  last = custom.needs.first_where(piece => village.fate(piece) == :at_home)
    else return customs.standing(village, custom) == :kept
  land.plots().any(plot => carried(village, last, plot) is some(next) and can_keep(next, custom))
}

// Whether a blend comes about if nothing more is carried.
fn ends_with(take village: Village, blend: Blend) -> Bool {
  while not village.is_over() { village.send_cart() }
  customs.has_begun(village, blend)
}

test "a star marks just the plots from which its custom can be kept" (crowd: Crowd) {
  village = crowd.village()
  custom = crowd.first.0
  for piece in custom.needs {
    has_partner = custom.needs.any(it => it != piece and village.fate(it).plot() is not none)
    for plot in land.plots().filter(it => village.holder(it) is none) {
      next = carried(village, piece, plot) else continue
      expect helped(village, piece, plot).has(custom) == (has_partner and can_keep(next, custom))
    }
  }
}

test "a diamond marks just the plots from which its blend comes about" (crowd: Crowd) {
  village = crowd.village()
  blend = crowd.first.0.blend
  for piece in blend.needs() {
    for plot in land.plots().filter(it => village.holder(it) is none) {
      next = carried(village, piece, plot) else continue
      expect blended(village, piece, plot).has(blend) == ends_with(next, blend)
    }
  }
}

test "once half of a blend has been moved, it's proposed just while it can come about" (
  crowd: Crowd,
) {
  village = crowd.village().a_month_on()
  for blend in Blend.all {
    [last] = blend.needs().filter(piece => village.fate(piece) == :at_home) else continue
    expect can_begin(village, blend)
      == land.plots().any(it => carried(village, last, it) is some(next) and ends_with(next, blend))
  }
}

test "stakes give the hints that their pieces would, if they'd been carried" (crowd: Crowd) {
  carted = crowd.village()
  stakes = Piece.all.filter_map(piece => carted.fate(piece)
    .plot()
    .map(plot => Stake { piece, plot, month: 0 }))
  start = Village(harmless_lava())
  for piece in crowd.first.0.needs.filter(it => not carted.fate(it).is_settled()) {
    for plot in land.plots() {
      expect helped(start, piece, plot, stakes: stakes) == helped(carted, piece, plot)
      expect blended(start, piece, plot, stakes: stakes) == blended(carted, piece, plot)
    }
  }
}
