// What a month will cost, if the cart leaves as it is.
import ./customs { Custom }
import ./pieces { Piece }
import ./room
import ./village { Village }

// A custom that's lost is in `lapsed`, or in `merged` if it lives on at once.
pub data Costs {
  buried: List<Piece>,
  walked: List<Piece>,
  left_standing: List<Piece>,
  lapsed: List<Custom>,
  merged: List<Custom>,
  without_room: List<Custom>,
}

pub fn of(village: Village) -> Costs {
  spec after = village.a_month_on()

  // Each list has all that sending the cart brings about, and nothing that was so already.
  claim every piece: Piece {
    (was, will_be) = (village.fate(piece), after.fate(piece))
    result.buried.has(piece) == (will_be is :buried(_) and was is not :buried(_))
      and result.walked.has(piece) == (will_be is :walked(_) and was is not :walked(_))
      and result.left_standing.has(piece) == (will_be == :left_standing and was != :left_standing)
  }

  claim every custom: Custom {
    is_news = customs.is_lost(after, custom) and not customs.is_lost(village, custom)
    result.lapsed.has(custom) == (is_news and customs.standing(after, custom) is :lapsed(_))
      and result.merged.has(custom) == (is_news and customs.standing(after, custom) == :merged)
  }

  claim every custom: Custom {
    result.without_room.has(custom)
      == (room.is_shut_out(after, custom) and not room.is_shut_out(village, custom))
  }

  // No custom is given up without a word, and none is counted against the carter twice.
  claim every custom: Custom {
    if customs.standing(village, custom) is not (:lapsed(_) | :merged)
        and customs.standing(after, custom) is :lapsed(_) | :merged {
      result.lapsed.has(custom) != result.merged.has(custom) and not result.without_room.has(custom)
    }
  }

  next = village.a_month_on()
  waiting = Piece.all.filter(piece => village.fate(piece) == :at_home)
  unlost = Custom.all.filter(custom => customs.loss(village, custom) is none)
  Costs {
    buried: waiting.filter(piece => next.fate(piece) is :buried(_)),
    walked: waiting.filter(piece => next.fate(piece) is :walked(_)),
    left_standing: waiting.filter(piece => next.fate(piece) == :left_standing),
    lapsed: unlost.filter(custom => customs.standing(next, custom) is :lapsed(_)),
    merged: unlost.filter(custom => customs.standing(next, custom) == :merged),
    without_room: unlost.filter(it => room.has_no_room(next, it) and not room.has_no_room(village, it)),
  }
}
