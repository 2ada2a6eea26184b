// The carter's choices. Only these are saved, and the village is rebuilt from them by the rules, so
// even a logbook that was edited by hand can't make a village that breaks one.
import json { Json }
import ./land { Plot }
import ./lava { Course }
import ./pieces { Piece }
import ./village { Fate, Village, cart_count }

part proofs/logbook

pub data Load { piece: Piece, plot: Plot }
pub Load is Json

pub data Logbook { course: Course = :plaza, trips: List<List<Load>> = [], cart: List<Load> = [] }
pub Logbook is Json

// The village that some trips make, if each is loaded in order and then sent.
spec fn after_trips(course: Course, trips: [List<Load>]) -> Village {
  claim result.month == min(trips.size, 10) and result.lava == course.lava()
  claim result.has_empty_cart()

  if trips.size == 0 { return Village(course.lava()) }
  after_loads(after_trips(course, trips[..trips.size - 1]), trips[trips.size - 1]).a_month_on()
}

spec fn after_loads(start: Village, loads: [Load]) -> Village {
  claim if start.has_empty_cart() { result.adds_cargo_to(start) }

  if loads.size == 0 { return start }
  loaded(after_loads(start, loads[..loads.size - 1]), loads[loads.size - 1])
}

// Trips past the tenth count for nothing.
spec fn Logbook.month_start(self) -> Village {
  after_trips(@course, @trips[..min(@trips.size, 10)])
}

spec fn Logbook.today(self) -> Village { after_loads(@month_start(), @cart) }

// The village at the start, and after each trip.
pub fn Logbook.history(self) -> List<Village> {
  claim result.size == min(@trips.size, 10) + 1
  claim every month, village in result { village == after_trips(@course, @trips[..month]) }

  var village = Village(@course.lava())
  var history: List<Village> = [village]
  for done, trip in @trips {
    invariant done <= 10 and history.size == done + 1
    invariant village == after_trips(@course, @trips[..done])

    if village.is_over() { break }
    village = load_all(village, trip).a_month_on()
    history.push(village)
  }

  history
}

// The village today, with this month's cart loaded.
pub fn Logbook.village(self) -> Village {
  claim result == @today()

  load_all(@history().last() else panic("a history has at least its start"), @cart)
}

fn load_all(take village: Village, loads: [Load]) -> Village {
  claim result == after_loads(old village, loads)

  for done, load in loads {
    invariant village == after_loads(old village, loads[..done])

    village = loaded(village, load)
  }

  village
}

// A load that the rules refuse stays behind.
pub fn loaded(take village: Village, load: Load) -> Village {
  claim never panics
  claim terminates
  claim if (old village).accepts(load.piece, load.plot) {
    result.fate(load.piece) == :on_cart(load.plot)
  } else {
    result == old village
  }

  claim every other: Piece {
    other == load.piece or result.fate(other) == (old village).fate(other)
  }

  village.load(load.piece, load.plot) catch _ { return village }
  village
}

// However a game went, today has the past of each earlier month. So all that's proved to last, such
// as a fate or a custom's standing, lasts in the game that the player sees.
pub proof fn the_past_stands(book: Logbook, month: Int) {
  require 0 <= month <= min(book.trips.size, 10)

  claim book.today().follows(after_trips(book.course, book.trips[..month]))

  trips_follow(book.course, book.trips[..min(book.trips.size, 10)], month)
}

// Does nothing if the rules refuse the load. Either way, nothing else gets on or off.
pub fn Logbook.load(edit self, piece: Piece, plot: Plot) {
  spec before = (old self).today()
  claim @course == old @course and @trips == old @trips
  claim if before.accepts(piece, plot) {
    @today().fate(piece) == :on_cart(plot)
  } else {
    self == old self
  }

  claim every other: Piece { other == piece or @today().fate(other) == before.fate(other) }
  claim @today() == loaded(before, Load { piece, plot })

  var village = @village()
  village.load(piece, plot) catch _ { return }
  @cart = manifest(village)

  // Replaying the new cart gives the very village that accepted the load.
  proof cargo_replays(@month_start(), village, @cart)
  prove every it: Piece { @today().fate(it) == village.fate(it) }
}

pub fn Logbook.unload(edit self, piece: Piece) {
  spec before = (old self).today()
  claim @course == old @course and @trips == old @trips
  claim @today().fate(piece)
    == if before.fate(piece) is :on_cart(_) { Fate.at_home } else { before.fate(piece) }
  claim every other: Piece { other == piece or @today().fate(other) == before.fate(other) }

  @cart = manifest(@village()).filter(load => load.piece != piece)
  proof cargo_replays(@month_start(), before, @cart)
}

// Any load that's bound for either plot is sent to the other. Nothing gets on or off.
pub fn Logbook.swap_plots(edit self, one: Plot, other: Plot) {
  proved require @today().is_unsettled(one) and @today().is_unsettled(other)

  spec before = (old self).today()
  claim @course == old @course and @trips == old @trips
  claim every piece: Piece {
    @today().fate(piece) == before.fate(piece).swapped(one, other)
  }

  var village = @village()
  village.swap_plots(one, other)
  @cart = manifest(village)
  proof cargo_replays(@month_start(), village, @cart)
}

// What's really on the cart. A saved cart may also list loads that the rules refuse, and those must
// not get on once there's room.
fn manifest(village: Village) -> List<Load> {
  claim every load: Load {
    result.has(load) == (village.fate(load.piece) == :on_cart(load.plot))
  }

  var loads = List<Load>()
  for piece in Piece.all {
    if village.fate(piece) is :on_cart(plot) { loads.push(Load { piece, plot }) }
  }

  loads
}

// This logbook's latest trip is the one that `earlier` had on its cart.
spec fn Logbook.is_a_month_after(self, earlier: Logbook) -> Bool {
  earlier.trips.size < 10
    and @course == earlier.course
    and @trips[..min(@trips.size, 10)] == earlier.trips + [earlier.cart]
}

pub fn Logbook.send_cart(edit self) {
  claim @today() == (old self).today().a_month_on()
  claim if old @trips.size < 10 { @is_a_month_after(old self) } else { self == old self }

  if @trips.size < cart_count { @trips.push(replace(edit @cart, [])) }
}

// Goes back to just before the last cart left, with its load still on it.
pub fn Logbook.take_back(edit self) {
  // Loading and unloading leave the trips alone, so this holds whatever was done since.
  claim every earlier: Logbook {
    if (old self).is_a_month_after(earlier) { self == earlier }
  }

  claim if old @trips.is_empty() { self == old self } else { (old self).is_a_month_after(self) }

  @trips.truncate(cart_count)
  @cart = @trips.pop() else return
}
