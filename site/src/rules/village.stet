// The move itself: where everything is, what may go on the cart, and what a month does.
import ./land { Plot, Point }
import ./lava { Lava }
import ./pieces { Family, Piece }

part proofs/village

// There's one cart a month, until the bridge is closed.
pub const cart_count = 10
pub const cart_capacity = 4

// For each family that it heeds and that has gone, a family takes fright this much further off.
pub const paces_per_example = 100

// The months are numbered from 0.
pub type Fate =
  | at_home
  | on_cart(plot: Plot)
  | moved(plot: Plot, month: Int)
  | walked(month: Int)
  | buried(month: Int)
  | left_standing

pub fn Fate.is_settled(self) -> Bool {
  claim result == (self is :moved(_, _) | :walked(_) | :buried(_) | :left_standing)

  self is not (:at_home | :on_cart(_))
}

// The plot that a piece has, or is on its way to.
pub fn Fate.plot(self) -> Plot? {
  claim if self is :on_cart(plot) | :moved(plot, _) { result == plot } else { result is none }

  match self {
    :on_cart(plot) | :moved(plot, _) => plot
    else => none
  }
}

pub fn Fate.swapped(self, one: Plot, other: Plot) -> Fate {
  if self is :on_cart(plot) { :on_cart(land.swapped(plot, one, other)) } else { self }
}

// The month in which a fate was settled. Nothing is left standing until the last.
pub spec fn Fate.month(self) -> Int? {
  match self {
    :at_home | :on_cart(_) => none
    :moved(_, month) | :walked(month) | :buried(month) => month
    :left_standing => cart_count - 1
  }
}

// What's on the cart, for the claims, which don't take `cargo_weight`'s word for it.
spec fn weight_on_cart(fates: [Fate]) -> Int {
  require fates.size == Piece.all.size

  Piece.all.sum(piece => burden(piece, fates[Int(piece)]))
}

spec fn burden(piece: Piece, fate: Fate) -> Int {
  if fate is :on_cart(_) { piece.weight } else { 0 }
}

// Only lava that has come counts as danger, and only a family that has left sets an example.
spec fn is_alarmed(family: Family, lava: Lava, month: Int, fates: [Fate]) -> Bool {
  require fates.size == Piece.all.size

  examples = family.heeds.count(other => fates[Int(other.piece)] is :moved(_, _) | :walked(_))
  lava.has_come_within(family.alarm_paces + 100 * examples, family.piece.home, month)
}

// The lava settles a fate in the very month that it reaches the home, and the last cart settles the
// rest.
spec fn is_due(fate: Fate, lava: Lava, home: Point) -> Bool {
  match fate {
    :at_home | :on_cart(_) => true
    :moved(_, month) => month == 0 or not lava.has_reached(home, month)
    :buried(month) =>
      lava.has_reached(home, month + 1) and (month == 0 or not lava.has_reached(home, month))
    :walked(month) => (month == 9 or lava.has_reached(home, month + 1))
      and (month == 0 or not lava.has_reached(home, month))
    :left_standing => not lava.has_reached(home, 10)
  }
}

pub type Refusal = already_settled | unwilling(Family) | too_heavy | plot_taken

// `month` counts the months that have gone by.
pub type Village { pub readonly lava: Lava, pub readonly month: Int, fates: List<Fate> }
  claim 0 <= @month <= cart_count
  // Every piece has exactly one fate.
  claim @fates.size == Piece.all.size
  // No family is ever buried or left behind, and no thing walks.
  claim every piece: Piece {
    if piece.is_family() {
      @fates[Int(piece)] is not (:buried(_) | :left_standing)
    } else {
      @fates[Int(piece)] is not :walked(_)
    }
  }
  // Nobody and nothing is still waiting where the lava has flowed, or after the last cart.
  claim every piece: Piece {
    if @month == cart_count or (@month > 0 and @lava.has_reached(piece.home, @month)) {
      @fates[Int(piece)].is_settled()
    }
  }
  // Whatever is settled was settled in a month that has gone by.
  claim every piece: Piece {
    if @fates[Int(piece)].month() is some(month) { 0 <= month < @month }
  }
  // Nothing is buried, and nobody walks, before the lava has come or the last cart has gone.
  claim every piece: Piece { is_due(@fates[Int(piece)], @lava, piece.home) }
  // No plot is given out twice.
  claim every a: Piece {
    every b: Piece {
      a == b or @fates[Int(a)].plot() is none or @fates[Int(a)].plot() != @fates[Int(b)].plot()
    }
  }
  // The cart is never overloaded.
  claim weight_on_cart(@fates) <= 4
  // Nobody and nothing is on it against a family's will.
  claim every piece: Piece {
    if @fates[Int(piece)] is :on_cart(_) and piece.owner is some(family) {
      is_alarmed(family, @lava, @month, @fates)
    }
  }
  // No method, even one that's added later, rewrites the past or changes the lava's course.
  claim every method { @follows(old self) and @lava == old @lava }

pub fn Village.new(lava: Lava) -> Village {
  claim result.lava == lava
  claim result.month == 0 and every piece: Piece { result.fate(piece) == :at_home }

  Village { lava, month: 0, fates: List.filled(Piece.all.size, Fate.at_home) }
}

pub fn Village.fate(self, piece: Piece) -> Fate { @fates[Int(piece)] }

pub fn Village.is_over(self) -> Bool {
  claim result == (@month == 10)

  @month == cart_count
}

// This village has the same past as the earlier one, and whatever else has happened is dated since.
pub spec fn Village.follows(self, earlier: Village) -> Bool {
  @month >= earlier.month and every piece: Piece {
    if earlier.fate(piece).is_settled() {
      @fate(piece) == earlier.fate(piece)
    } else {
      @fate(piece).month() is not some(month) or month >= earlier.month
    }
  }
}

// Where a piece stands, unless it's buried. What's on the cart hasn't left yet.
pub fn Village.position(self, piece: Piece) -> Point? {
  claim if result is some(point) { 0 <= point.x <= land.width and 0 <= point.y <= land.height }

  // The claims on customs measure from here.
  claim (result is none) == (@fate(piece) is :buried(_))
  claim if @fate(piece) is :at_home | :on_cart(_) | :left_standing { result == piece.home }
  claim if @fate(piece) is :moved(plot, _) { result == land.center(plot) }
  claim every family: Family {
    if family.piece == piece and @fate(piece) is :walked(_) { result == family.hut }
  }

  match @fate(piece) {
    :at_home | :on_cart(_) | :left_standing => piece.home
    :moved(plot, _) => land.center(plot)
    :walked(_) => piece.owner?.hut
    :buried(_) => none
  }
}

// Whoever has left, and whatever was carried, is out of the lava's reach for good.
pub proof fn escape_is_final(village: Village, piece: Piece, months: Int) {
  require village.fate(piece) is :moved(_, _) | :walked(_)

  claim village.position(piece) is some(point) and not village.lava.has_reached(point, months)
}

// No month ends with a family under the lava, and after the last they're all across the river.
pub proof fn everyone_escapes(village: Village, family: Family) {
  require village.month > 0

  claim village.position(family.piece) is some(point)
    and not village.lava.has_reached(point, village.month)
    and (village.month < 10 or point.x > land.west_bank)
}

// Where a piece stands, or lies buried.
pub fn Village.site(self, piece: Piece) -> Point { @position(piece) else piece.home }

pub fn Village.holder(self, plot: Plot) -> Piece? {
  claim every piece: Piece { (result == piece) == (@fate(piece).plot() == plot) }

  Piece.all.first_where(piece => @fate(piece).plot() == plot)
}

pub fn Village.cargo(self) -> List<Piece> {
  claim every piece: Piece { result.has(piece) == (@fate(piece) is :on_cart(_)) }

  Piece.all.filter(piece => @fate(piece) is :on_cart(_))
}

pub fn Village.cargo_weight(self) -> Int {
  claim result == weight_on_cart(@fates)

  proof filter_sum(Piece.all, piece => @fate(piece) is :on_cart(_), piece => piece.weight)
  proof sum_same(
    Piece.all,
    piece => if @fate(piece) is :on_cart(_) { piece.weight } else { 0 },
    piece => burden(piece, @fates[Int(piece)]),
  )
  @cargo().sum(piece => piece.weight)
}

pub fn Village.moved_in(self, month: Int) -> List<Piece> {
  Piece.all.filter(piece => @fate(piece) is :moved(_, when) and when == month)
}

pub fn Village.settled_in(self, month: Int) -> List<Piece> {
  claim every piece: Piece { result.has(piece) == (@fate(piece).month() == month) }

  Piece.all.filter(piece => match @fate(piece) {
    :at_home | :on_cart(_) => false
    :moved(_, when) | :walked(when) | :buried(when) => when == month
    :left_standing => month == cart_count - 1
  })
}

pub fn Village.has_gone(self, family: Family) -> Bool {
  claim result == (@fate(family.piece) is :moved(_, _) | :walked(_))

  @fate(family.piece).is_settled()
}

// How near the lava has to come before a family agrees to go.
pub fn Village.alarm_paces(self, family: Family) -> Int {
  family.alarm_paces + paces_per_example * family.heeds.count(other => @has_gone(other))
}

pub fn Village.agrees(self, family: Family) -> Bool {
  claim result == is_alarmed(family, @lava, @month, @fates)

  @lava.is_within(@alarm_paces(family), family.piece.home, @month)
}

// The carter can count on a family's word, whoever else leaves and however long it has to wait.
pub proof fn agreement_lasts(earlier: Village, later: Village, family: Family) {
  require later.lava == earlier.lava and later.month >= earlier.month
  require every other: Family {
    if earlier.has_gone(other) { later.has_gone(other) }
  }

  claim if earlier.agrees(family) { later.agrees(family) }
}

// How many carts will leave before the lava reaches a piece, counting this month's. It's none if
// the piece is in no danger.
pub fn Village.carts_left_for(self, piece: Piece) -> Int? {
  // The countdown is to the month that the lava arrives, and "no danger" can be relied on.
  claim if result is some(carts) {
    1 <= carts <= 10 - @month
      and @lava.has_reached(piece.home, @month + carts)
      and (carts == 1 or not @lava.has_reached(piece.home, @month + carts - 1))
  }

  claim (result is none) == (@fate(piece).is_settled() or not @lava.has_reached(piece.home, 10))

  if @fate(piece).is_settled() { return none }
  for months in (@month + 1)..=cart_count {
    if @lava.covers(piece.home, months) { return months - @month }
  }

  none
}

// Why a piece can't go on this month's cart, to whatever plot.
pub fn Village.refusal(self, piece: Piece) -> Refusal? {
  // The card asks for a plot just when a free one would be accepted, and gives no false reason.
  claim every plot: Plot {
    if @holder(plot) is none { (result is none) == @accepts(piece, plot) }
  }

  claim if result == :already_settled { @fate(piece).is_settled() }
  claim if result is :unwilling(family) {
    piece.owner == family and not is_alarmed(family, @lava, @month, @fates)
  }

  claim if result == :too_heavy { weight_on_cart(@fates) + piece.weight > 4 }
  claim result != :plot_taken

  if @fate(piece).is_settled() { return :already_settled }
  if piece.owner is some(family) and not @agrees(family) { return :unwilling(family) }
  if @fate(piece) == :at_home and @cargo_weight() + piece.weight > cart_capacity {
    return :too_heavy
  }

  none
}

pub spec fn Village.accepts(self, piece: Piece, plot: Plot) -> Bool {
  is_allowed = piece.owner is not some(family) or is_alarmed(family, @lava, @month, @fates)
  has_room = @fate(piece) is :on_cart(_) or weight_on_cart(@fates) + piece.weight <= 4
  is_free = every other: Piece { other == piece or @fate(other).plot() != plot }
  not @fate(piece).is_settled() and is_allowed and has_room and is_free
}

pub spec fn Village.has_empty_cart(self) -> Bool {
  every piece: Piece { @fate(piece) is not :on_cart(_) }
}

// This is the other village, with the same load on the cart and perhaps more.
pub spec fn Village.adds_cargo_to(self, other: Village) -> Bool {
  @month == other.month and @lava == other.lava and every piece: Piece {
    @fate(piece) == other.fate(piece)
      or (other.fate(piece) == :at_home and @fate(piece) is :on_cart(_))
  }
}

// Puts a piece on the cart, or changes its plot if it's there already.
pub fn Village.load(edit self, piece: Piece, plot: Plot) {
  claim never panics
  claim terminates
  claim succeeds == (old self).accepts(piece, plot)
  claim if fails { identical(self, old self) } else { @fate(piece) == :on_cart(plot) }
  claim every other: Piece { other == piece or @fate(other) == old @fate(other) }
  claim @month == old @month
  claim @follows(old self)

  if @refusal(piece) is some(reason) { fail reason }
  if @holder(plot) is some(holder) and holder != piece { fail Refusal.plot_taken }
  spec before = @fates
  @fates[Int(piece)] = :on_cart(plot)
  proof sum_differs_at(
    Piece.all,
    Int(piece),
    it => burden(it, before[Int(it)]),
    it => burden(it, @fates[Int(it)]),
  )
}

// Nothing has been set down on the plot.
pub spec fn Village.is_unsettled(self, plot: Plot) -> Bool {
  every piece: Piece { @fate(piece) is not :moved(at, _) or at != plot }
}

// Any load that's bound for either plot is sent to the other.
pub fn Village.swap_plots(edit self, one: Plot, other: Plot) {
  proved require @is_unsettled(one) and @is_unsettled(other)

  claim @month == old @month
  claim every piece: Piece { @fate(piece) == (old @fate(piece)).swapped(one, other) }

  spec before = @fates
  @fates = @fates.map(fate => fate.swapped(one, other))
  proof sum_same(Piece.all, it => burden(it, before[Int(it)]), it => burden(it, @fates[Int(it)]))
}

// The cart crosses first, and then the lava has its month.
pub fn Village.send_cart(edit self) {
  claim never panics
  claim terminates
  claim @month == min(old @month + 1, cart_count)
  claim @follows(old self)

  // A fate is settled just once.
  claim every piece: Piece {
    if old @fate(piece).is_settled() { @fate(piece) == old @fate(piece) }
  }

  // What was loaded arrives at its plot, and nothing else is given one.
  claim every piece: Piece {
    if old @fate(piece) is :on_cart(plot) { @fate(piece) == :moved(plot, old @month) }
  }

  claim every piece: Piece { @fate(piece).plot() == old @fate(piece).plot() }

  // A thing at home is buried just when the lava covers it.
  claim every piece: Piece {
    if old @fate(piece) == :at_home and not piece.is_family() {
      (@fate(piece) is :buried(_)) == @lava.has_reached(piece.home, @month)
    }
  }

  // Nobody is turned out, and nothing is given up, while there's still time.
  claim every piece: Piece {
    if old @fate(piece) == :at_home
        and not @is_over()
        and not @lava.has_reached(piece.home, @month) {
      @fate(piece) == :at_home
    }
  }

  if @is_over() { return }
  @fates = Piece.all.map(piece => @next_fate(piece))
  @month += 1
  proof sum_bounds(Piece.all, piece => burden(piece, @fates[Int(piece)]), 0, 0)
}

// The village once this cart has gone. The warnings look ahead by it, and the logbook replays by
// it.
pub fn Village.a_month_on(take self) -> Village {
  claim never panics
  claim terminates
  claim result.month == min(old @month + 1, 10) and result.follows(old self)
  claim every piece: Piece { result.fate(piece).plot() == old @fate(piece).plot() }

  @send_cart()
  self
}

fn Village.next_fate(self, piece: Piece) -> Fate {
  if @fate(piece) is :on_cart(plot) { return :moved(plot, @month) }
  if @fate(piece).is_settled() { return @fate(piece) }

  is_reached = @lava.covers(piece.home, @month + 1)
  if not is_reached and @month + 1 < cart_count { return :at_home }
  if piece.is_family() { return :walked(@month) }
  if is_reached { :buried(@month) } else { :left_standing }
}
