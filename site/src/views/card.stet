// The card about whatever the player has picked, or about how to play.
import icons { Icon }
import ../game
import ../hand
import ../planning
import ../rules/pieces { Piece }
import ../story/names
import ../story/plan_remarks
import ../story/remarks
import ../trading
import ./portrait { Portrait }
import ./stake_card { StakeCard }

pub view Card() {
  <section id="card" class="sheet about" aria-label="Details" aria-live="polite" tabindex="-1">
    if hand.picked is some(piece) { <Details piece={piece}/> } else { <Guide/> }
  </section>
}

view Details(piece: Piece) {
  <header>
    <Portrait piece={piece}/>
    <div>
      <h2>{names.title(piece)}</h2>
      <small class="muted">"Weight {piece.weight}"</small>
    </div>
    <button class="ghost icon" aria-label="Close" on.click={hand.hear(:put_down)}>
      <Icon name={icons.x}/>
    </button>
  </header>
  if not game.village.fate(piece).is_settled() and not planning.is_on {
    <p><em>{names.about(piece)}</em></p>
  }
  <div class="going">
    <p class="whereabouts">{remarks.whereabouts(game.village, piece)}</p>
    if trading.is_offered(piece) {
      <button
        class="small"
        aria-pressed={hand.is_trading}
        on.click={trading.begin_or_call_off(piece)}
      >
        <Icon name={icons.arrow_left_right}/>"Trade plots"
      </button>
    }
  </div>
  if hand.is_trading {
    <TradingAdvice/>
  } else if planning.is_on {
    <StakingAdvice piece={piece}/>
  } else {
    <LoadingAdvice piece={piece}/>
  }
  if planning.foreseen.outcome_of(piece) is some(outcome) { <StakeCard outcome={outcome}/> }
}

view TradingAdvice() {
  <p class="advice">
    if trading.open_plots.is_empty() {
      "You're trading plots, but there's none to trade with."
    } else {
      "You're trading plots. Choose a marked one."
    }
    " Press the button again to call it off."
  </p>
}

view StakingAdvice(piece: Piece) {
  if game.village.fate(piece).is_settled() { return }
  if plan_remarks.refusal(game.village, piece) is some(refusal) {
    <p class="advice refused">{refusal}</p>
  } else if planning.foreseen.outcome_of(piece) is none {
    <p class="advice penciled">"Now choose a plot to stake. A ★ marks any that helps a custom."</p>
  } else {
    <p class="advice penciled">"Choose another plot to move the stake."</p>
  }
  if game.village.refusal(piece) is some(:unwilling(family)) {
    <p class="reluctance">
      "{remarks.refusal(piece, :unwilling(family))} {remarks.reluctance(game.village, family)}"
    </p>
  }
}

view LoadingAdvice(piece: Piece) {
  match game.village.refusal(piece) {
    none => <p class="advice">
      "Now choose a plot across the river. A ★ marks any that helps a custom."
    </p>
    some(:already_settled) => {}
    some(refusal) => {
      <p class="advice refused">{remarks.refusal(piece, refusal)}</p>
      if refusal is :unwilling(family) {
        <p class="reluctance">{remarks.reluctance(game.village, family)}</p>
      }
    }
  }
}

view Guide() {
  if planning.is_on {
    <p class="advice penciled">
      "You're planning. Choose a family or a thing, willing or not, then a plot to stake it on."
    </p>
    <p>
      "A stake loads nothing, and reserves nothing. Its card can change its month, and marks those that suit: it would go then, and stop no other."
    </p>
  } else if game.entries.last() is some(entry) {
    <h2>{entry.month}</h2>
    <p><em>{entry.mood}</em></p>
    <p class="events">{entry.events}</p>
  } else {
    <p>
      "A smoking hill has come up in the Rangels' corn, and you own the only cart in San Isidro. "
      "There's time for ten loads, and ten won't be enough."
    </p>
    <p class="advice">
      "Choose a family or a thing on the map, then a plot across the river. Fill the cart, and send it."
    </p>
    <p>
      "Each colored triangle is a custom. It lives only while all three of its parts are next to each other."
    </p>
    <p class="penciled">"Turn on Plan to pencil in the whole move first, and see how it ends."</p>
  }
  if not game.village.is_over() {
    <p class="legend muted">
      <span><b class="countdown">"2"</b>" carts until the lava"</span>
      <span><Icon name={icons.lock}/>" hasn't agreed to go"</span>
      if planning.is_on {
        <span><b class="heft">"2"</b>" its weight"</span>
        <span><b class="unstaked">"?"</b>" has no stake"</span>
      }
    </p>
  }
}
