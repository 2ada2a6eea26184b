// Repeats the card's reason that a piece can't be loaded, while that's below the screen's edge.
import page { Rect }
import ../game
import ../hand
import ../planning
import ../story/remarks

const gap = 8.0

pub view RefusalNote() {
  if not planning.is_on
      and hand.picked is some(piece)
      and game.village.fate(piece) == :at_home
      and game.village.refusal(piece) is some(refusal) {
    <Note key={piece} sentence={remarks.refusal(piece, refusal)}/>
  }
}

// A screen reader has heard the card already.
view Note(sentence: Str) {
  var top: F64? = none

  // The page may be scrolled or turned, and the map moved, at any time.
  task keep_clear {
    await next_draw()
    loop {
      @top = clear_top()
      _ = await Window.next_frame()
    }
  }

  <p class="note" class.shown={@top is not none} style.top="{@top else 0.0}px" aria-hidden="true">
    {sentence}
  </p>
}

// The note goes at the top of the screen, or else just under whatever it would have covered there.
// It goes nowhere if the card's own reason is no longer below the edge.
fn clear_top() -> F64? {
  bottom = F64(Window.size().1)
  (note, original) = (try page.rect(".note"), try page.rect("#card .refused"))
  if original.y + original.height <= bottom { return none }

  spared = [try page.rect(".target[aria-pressed=true]"), try page.rect(".cart .primary")]
  tops = [gap] + spared.map(it => max(gap, it.y + it.height + gap))
  tops.first_where(
    y => y + note.height <= bottom and not spared.any(it => it.overlaps(Rect { ..note, y }))
  )
}
