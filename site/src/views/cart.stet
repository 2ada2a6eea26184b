// The bar under the map, which shows this month's load and sends it.
import icons { Icon }
import ../game
import ../planning
import ../rules/village { cart_capacity }
import ../story/names
import ../story/remarks
import ./portrait { Portrait }

pub view Cart() {
  live weight = game.village.cargo_weight()

  <section class="sheet cart" aria-label="The cart" tabindex="-1">
    <div class="bed">
      for piece in game.village.cargo() {
        <button
          class="load"
          style.grid-column="span {piece.weight}"
          aria-label="Unload {names.name(piece)}"
          on.click={game.unload(piece)}
        >
          <Portrait piece={piece}/>
          <Icon name={icons.x}/>
        </button>
      }
      for space in @weight..cart_capacity key space { <div class="space"></div> }
    </div>
    <div class="outlook" role="status">
      <strong class="weight">"The cart holds {@weight} of {cart_capacity}"</strong>
      " "
      <strong class="gain">{remarks.promise(game.village)}</strong>
      <p class="cost">{remarks.warning(game.village)}</p>
    </div>
    <div class="actions">
      <button class="small" disabled={not planning.has_load} on.click={planning.follow()}>
        "Load as planned"
      </button>
      <button class="primary" on.click={game.send_cart()}>
        "Send the cart"<Icon name={icons.arrow_right}/>
      </button>
    </div>
  </section>
}
