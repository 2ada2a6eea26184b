// Every custom and how it stands, or just those of the piece that's picked.
import ../game
import ../hand
import ../rules/customs { Custom }
import ../rules/pieces { Piece }
import ../rules/prospects
import ../rules/room
import ../story/lore
import ../story/names
import ./portrait { Portrait }
import ./standing_badge { StandingBadge }

pub view CustomList() {
  live shown = if hand.picked is some(piece) {
    customs.needing(piece)
  } else {
    Custom.all.map(it => it)
  }

  <ul class="customs" tabindex="-1">
    for custom in @shown { <Row custom={custom}/> }
  </ul>
  if hand.picked is not none {
    <button class="link" on.click={hand.hear(:put_down)}>"Show every custom"</button>
  }
}

view Row(custom: Custom) {
  live standing = customs.standing(game.village, custom)
  live shows_hint = (hand.picked is not none or @standing is :lapsed(_))
    and prospects.can_begin(game.village, custom.blend)

  <li>
    <header>
      <span aria-hidden="true" style.color={lore.of(custom).color}>"★"</span>
      <h3>{lore.of(custom).title}</h3>
      <StandingBadge standing={@standing}/>
    </header>
    <p>{lore.of(custom).practice}</p>
    <div class="needs">
      for piece in custom.needs { <Need piece={piece}/> }
    </div>
    if @standing is :lapsed(loss) {
      <p class="cause">"{names.capitalized(lore.cause(loss))}."</p>
    }
    if room.has_no_room(game.village, custom) {
      <p class="no-room">"No plots are left that would keep it."</p>
    }
    if @standing == :merged {
      blend = lore.of_blend(custom.blend)
      <p class="heir">"It lives on in "<b>{blend.title}</b>". {blend.practice}"</p>
    } else if @shows_hint {
      <p class="hint muted">"◆ {lore.merge_hint(custom)}"</p>
    }
  </li>
}

view Need(piece: Piece) {
  live fate = game.village.fate(piece)

  <button
    class="plain need"
    class.placed={@fate.plot() is not none}
    class.lost={@fate.is_settled() and @fate.plot() is none}
    on.click={game.pick(piece)}
  >
    <Portrait piece={piece}/>{names.tag(piece)}
  </button>
}
