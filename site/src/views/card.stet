// The card about whatever the player has picked, or about how to play.
import icons { Icon }
import ../game
import ../rules/pieces { Piece }
import ../story/names
import ../story/remarks
import ./portrait { Portrait }

pub view Card() {
  <section class="sheet about" aria-label="Details" aria-live="polite" tabindex="-1">
    if game.picked is some(piece) { <Details piece={piece}/> } else { <Guide/> }
  </section>
}

view Details(piece: Piece) {
  <header>
    <Portrait piece={piece}/>
    <div>
      <h2>{names.title(piece)}</h2>
      <small class="muted">"Weight {piece.weight}"</small>
    </div>
    <button class="ghost icon" aria-label="Close" on.click={game.put_down()}>
      <Icon name={icons.x}/>
    </button>
  </header>
  if not game.village.fate(piece).is_settled() { <p><em>{names.about(piece)}</em></p> }
  <p class="whereabouts">{remarks.whereabouts(game.village, piece)}</p>
  match game.village.refusal(piece) {
    none => <p class="advice">
      "Now choose a plot across the river. A ★ marks any that helps a custom."
    </p>
    some(:already_settled) => {}
    some(refusal) => {
      <p class="advice refused">{remarks.refusal(piece, refusal)}</p>
      if refusal is :unwilling(family) {
        <p class="reason">{remarks.reluctance(game.village, family)}</p>
      }
    }
  }
}

view Guide() {
  if game.entries.last() is some(entry) {
    <h2>{entry.month}</h2>
    <p><em>{entry.mood}</em></p>
    <p class="events">{entry.events}</p>
  } else {
    <p>
      "A smoking hill has come up in the Rangels' corn, and you own the only cart in San Isidro. "
      "There's time for ten loads, and ten won't be enough."
    </p>
    <p class="advice">
      "Choose a family or a thing on the map, then a plot across the river. Fill the cart, and send it."
    </p>
    <p>
      "Each colored triangle is a custom. It lives only while all three of its parts are next to each other."
    </p>
  }
  if not game.village.is_over() {
    <p class="legend muted">
      <span><b class="countdown">"2"</b>" carts until the lava"</span>
      <span><Icon name={icons.lock}/>" hasn't agreed to go"</span>
    </p>
  }
}
