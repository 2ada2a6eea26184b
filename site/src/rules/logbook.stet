// The carter's choices. Only these are saved, and the village is rebuilt from them by the rules, so
// even a logbook that was edited by hand can't make a village that breaks one.
import json { Json }
import ./land { Plot }
import ./lava { Course }
import ./pieces { Piece }
import ./village { Village, cart_count }

pub data Load { piece: Piece, plot: Plot }
pub Load is Json

pub data Logbook { course: Course = :plaza, trips: List<List<Load>> = [], cart: List<Load> = [] }
pub Logbook is Json

// The village at the start, and after each trip.
pub fn Logbook.history(self) -> List<Village> {
  var village = Village(@course.lava())
  var history: List<Village> = [village]
  for trip in @trips {
    if village.is_over() { break }
    load_all(edit village, trip)
    village.send_cart()
    history.push(village)
  }

  history
}

// The village today, with this month's cart loaded.
pub fn Logbook.village(self) -> Village {
  var village = @history().last() else panic("a history has at least its start")
  load_all(edit village, @cart)
  village
}

// A load that the rules refuse stays behind.
fn load_all(edit village: Village, loads: [Load]) {
  for load in loads {
    village.load(load.piece, load.plot) catch _ { continue }
  }
}

// Does nothing if the rules refuse the load.
pub fn Logbook.load(edit self, piece: Piece, plot: Plot) {
  var village = @village()
  village.load(piece, plot) catch _ { return }
  @cart = manifest(village)
}

pub fn Logbook.unload(edit self, piece: Piece) {
  @cart = manifest(@village()).filter(load => load.piece != piece)
}

// What's really on the cart. A saved cart may also list loads that the rules refuse, and those must
// not get on once there's room.
fn manifest(village: Village) -> List<Load> {
  var loads = List<Load>()
  for piece in Piece.all {
    if village.fate(piece) is :on_cart(plot) { loads.push(Load { piece, plot }) }
  }

  loads
}

pub fn Logbook.send_cart(edit self) {
  if @trips.size < cart_count { @trips.push(replace(edit @cart, [])) }
}

// Goes back to just before the last cart left, with its load still on it.
pub fn Logbook.take_back(edit self) {
  @trips.truncate(cart_count)
  @cart = @trips.pop() else return
}
