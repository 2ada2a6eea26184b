import icons { Icon }
import ../game
import ../hand
import ../rules/village { cart_count }
import ../story/names
import ../walk
import ./new_game { NewGame }

pub view Masthead() {
  var is_asking = false
  live month = game.village.month

  fn ask_to_begin_again() {
    hand.hear(:begin_again_pressed)
    @is_asking = true
  }

  <header class="dark">
    <h1>"The Hill in Our Corn"</h1>
    <div class="calendar">
      <p class="date">
        if walk.is_on {
          "New San Isidro, 1993"
        } else if game.village.is_over() {
          "New Year, 1944"
        } else {
          "{names.month_name(@month)} 1943 · cart {@month + 1} of {cart_count}"
        }
      </p>
      <div class="months" aria-hidden="true">
        for each in 0..cart_count {
          <i class.past={each < @month} class.now={each == @month}></i>
        }
      </div>
    </div>
    <div class="row">
      if walk.is_on {
        <button class="ghost small" on.click={walk.leave()}>
          <Icon name={icons.undo_2}/>"Leave the tour"
        </button>
      } else {
        <button class="ghost small" disabled={@month == 0} on.click={game.take_back()}>
          <Icon name={icons.undo_2}/>"Take back a month"
        </button>
      }
      <button class="ghost small" on.click={ask_to_begin_again()}>
        <Icon name={icons.sprout}/>"Begin again"
      </button>
    </div>
  </header>
  if @is_asking { <NewGame on.close={@is_asking = false}/> }
}
