// What the village gives up between one time and a later one.
import ./customs { Custom }
import ./pieces { Piece }
import ./room
import ./village { Village }

// A custom that's lost is in `lapsed`, or in `merged` if it lives on at once.
pub data Costs {
  buried: List<Piece>,
  walked: List<Piece>,
  left_standing: List<Piece>,
  lapsed: List<Custom>,
  merged: List<Custom>,
  without_room: List<Custom>,
}

pub fn between(before: Village, after: Village) -> Costs {
  // Each list has all that has come about, and nothing that was so already.
  claim every piece: Piece {
    result.buried.has(piece)
      == (after.fate(piece) is :buried(_) and not before.fate(piece).is_settled())
  }

  claim every piece: Piece {
    result.walked.has(piece)
      == (after.fate(piece) is :walked(_) and not before.fate(piece).is_settled())
  }

  claim every piece: Piece {
    result.left_standing.has(piece)
      == (after.fate(piece) == :left_standing and not before.fate(piece).is_settled())
  }

  claim every custom: Custom {
    result.lapsed.has(custom)
      == (customs.standing(after, custom) is :lapsed(_) and not customs.is_lost(before, custom))
  }

  claim every custom: Custom {
    result.merged.has(custom)
      == (customs.standing(after, custom) == :merged and not customs.is_lost(before, custom))
  }

  claim every custom: Custom {
    result.without_room.has(custom)
      == (room.is_shut_out(after, custom) and not room.is_shut_out(before, custom))
  }

  waiting = Piece.all.filter(piece => not before.fate(piece).is_settled())
  Costs {
    buried: waiting.filter(piece => after.fate(piece) is :buried(_)),
    walked: waiting.filter(piece => after.fate(piece) is :walked(_)),
    left_standing: waiting.filter(piece => after.fate(piece) == :left_standing),
    lapsed: newly_lapsed(before, after),
    merged: newly_merged(before, after),
    without_room: newly_without_room(before, after),
  }
}

// No custom is given up without a word, and none is counted against the carter twice.
pub proof fn a_loss_is_named_once(before: Village, after: Village, custom: Custom) {
  require not customs.is_lost(before, custom) and customs.is_lost(after, custom)

  spec costs = between(before, after)
  claim costs.lapsed.has(custom) != costs.merged.has(custom) and not costs.without_room.has(custom)

  prove not room.is_shut_out(after, custom)
  prove costs.merged.has(custom) == (customs.standing(after, custom) == :merged)
}

fn newly_lapsed(before: Village, after: Village) -> List<Custom> {
  claim every custom: Custom {
    result.has(custom)
      == (customs.standing(after, custom) is :lapsed(_) and not customs.is_lost(before, custom))
  }

  Custom.all.filter(
    it => customs.standing(after, it) is :lapsed(_) and customs.loss(before, it) is none
  )
}

fn newly_merged(before: Village, after: Village) -> List<Custom> {
  claim every custom: Custom {
    result.has(custom)
      == (customs.standing(after, custom) == :merged and not customs.is_lost(before, custom))
  }

  Custom.all.filter(
    it => customs.standing(after, it) == :merged and customs.loss(before, it) is none
  )
}

fn newly_without_room(before: Village, after: Village) -> List<Custom> {
  claim every custom: Custom {
    result.has(custom) == (room.is_shut_out(after, custom) and not room.is_shut_out(before, custom))
  }

  Custom.all.filter(it => room.has_no_room(after, it) and not room.has_no_room(before, it))
}
