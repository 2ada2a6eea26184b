// What's new in the village between one time and a later one. The bar, the chronicle and the Plan
// tab all get their news here. It comes in parts, since finding who has no room is slow, and only
// the bar asks for that.
import ./customs { Blend, Custom }
import ./pieces { Piece }
import ./room
import ./village { Village }

// The pieces that were settled without the cart.
pub data Uncarted { buried: List<Piece>, walked: List<Piece>, left_standing: List<Piece> }

fn uncarted_among(village: Village, pieces: [Piece]) -> Uncarted {
  Uncarted {
    buried: pieces.filter(piece => village.fate(piece) is :buried(_)),
    walked: pieces.filter(piece => village.fate(piece) is :walked(_)),
    left_standing: pieces.filter(piece => village.fate(piece) == :left_standing),
  }
}

pub fn uncarted_in(village: Village, month: Int) -> Uncarted {
  claim every piece: Piece {
    result.buried.has(piece) == (village.fate(piece) == :buried(month))
  }

  claim every piece: Piece {
    result.walked.has(piece) == (village.fate(piece) == :walked(month))
  }

  claim every piece: Piece {
    result.left_standing.has(piece) == (village.fate(piece) == :left_standing and month == 9)
  }

  uncarted_among(village, village.settled_in(month))
}

pub data Gains { kept: List<Custom>, begun: List<Blend> }

pub fn gains(before: Village, after: Village) -> Gains {
  // The bar and the chronicle leave out no news, and repeat none.
  claim every custom: Custom {
    result.kept.has(custom)
      == (customs.is_kept(after, custom) and not customs.is_kept(before, custom))
  }

  claim every blend: Blend {
    result.begun.has(blend)
      == (customs.can_merge(after, blend) and not customs.can_merge(before, blend))
  }

  Gains {
    kept: customs.kept(after).filter(custom => customs.standing(before, custom) != :kept),
    begun: customs.blends(after).filter(blend => not customs.has_begun(before, blend)),
  }
}

pub fn newly_lapsed(before: Village, after: Village) -> List<Custom> {
  claim every custom: Custom {
    result.has(custom)
      == (customs.standing(after, custom) is :lapsed(_) and not customs.is_lost(before, custom))
  }

  Custom.all.filter(
    it => customs.standing(after, it) is :lapsed(_) and customs.loss(before, it) is none
  )
}

// Nothing lapses once it has merged. So in a game, the newly lapsed are just those that hadn't
// lapsed before, and one list serves both the bar and the chronicle.
pub proof fn a_lapse_is_news_once(before: Village, after: Village, custom: Custom) {
  require after.follows(before)

  claim newly_lapsed(before, after).has(custom)
    == (customs.is_lapsed(after, custom) and not customs.is_lapsed(before, custom))

  customs.standing_lasts(before, after, custom)
  prove newly_lapsed(before, after).has(custom)
    == (customs.is_lapsed(after, custom) and not customs.is_lost(before, custom))
}

// A custom that's lost is in `lapsed`, or in `merged` if it lives on at once.
pub data Costs {
  uncarted: Uncarted,
  lapsed: List<Custom>,
  merged: List<Custom>,
  without_room: List<Custom>,
}

pub fn costs(before: Village, after: Village) -> Costs {
  // Each list has all that has come about, and nothing that was so already.
  claim every piece: Piece {
    result.uncarted.buried.has(piece)
      == (after.fate(piece) is :buried(_) and not before.fate(piece).is_settled())
  }

  claim every piece: Piece {
    result.uncarted.walked.has(piece)
      == (after.fate(piece) is :walked(_) and not before.fate(piece).is_settled())
  }

  claim every piece: Piece {
    result.uncarted.left_standing.has(piece)
      == (after.fate(piece) == :left_standing and not before.fate(piece).is_settled())
  }

  claim every custom: Custom {
    result.lapsed.has(custom)
      == (customs.standing(after, custom) is :lapsed(_) and not customs.is_lost(before, custom))
  }

  claim every custom: Custom {
    result.merged.has(custom)
      == (customs.standing(after, custom) == :merged and not customs.is_lost(before, custom))
  }

  claim every custom: Custom {
    result.without_room.has(custom)
      == (room.is_shut_out(after, custom) and not room.is_shut_out(before, custom))
  }

  waiting = Piece.all.filter(piece => not before.fate(piece).is_settled())
  Costs {
    uncarted: uncarted_among(after, waiting),
    lapsed: newly_lapsed(before, after),
    merged: newly_merged(before, after),
    without_room: newly_without_room(before, after),
  }
}

// No custom is given up without a word, and none is counted against the carter twice.
pub proof fn a_loss_is_named_once(before: Village, after: Village, custom: Custom) {
  require not customs.is_lost(before, custom) and customs.is_lost(after, custom)

  spec named = costs(before, after)
  claim named.lapsed.has(custom) != named.merged.has(custom) and not named.without_room.has(custom)

  prove not room.is_shut_out(after, custom)
  prove named.merged.has(custom) == (customs.standing(after, custom) == :merged)
}

// These two repeat claims of `costs`, as `newly_lapsed` does, since the prover can manage each list
// by itself, but gives up when they're worked out inside `costs`.
fn newly_merged(before: Village, after: Village) -> List<Custom> {
  claim every custom: Custom {
    result.has(custom)
      == (customs.standing(after, custom) == :merged and not customs.is_lost(before, custom))
  }

  Custom.all.filter(
    it => customs.standing(after, it) == :merged and customs.loss(before, it) is none
  )
}

fn newly_without_room(before: Village, after: Village) -> List<Custom> {
  claim every custom: Custom {
    result.has(custom) == (room.is_shut_out(after, custom) and not room.is_shut_out(before, custom))
  }

  Custom.all.filter(it => room.has_no_room(after, it) and not room.has_no_room(before, it))
}
