import widgets/dialog
import ../game
import ../rules/lava { Course }

table label(course: Course) -> Str {
  :plaza    => "Straight through the plaza"
  :orchards => "East, by the bees and the pear tree"
  :bakery   => "West, by the bakery"
}

pub view NewGame(on.close) {
  var course = game.course

  fn begin() {
    game.begin_again(@course)
    on.close()
  }

  <dialog.Dialog aria-label="Begin again" on.close={on.close()}>
    <form on.submit={begin()}>
      <h2>"Begin again?"</h2>
      <p>
        "This village will be forgotten. You can never keep every custom, but wherever the lava goes, there's a way to let none of them lapse."
      </p>
      <fieldset class="stack">
        <legend>"Which way does the lava run?"</legend>
        for each in Course.all {
          <label>
            <input type="radio" name="course" checked={@course == each} on.change={@course = each}/>
            {label(each)}
          </label>
        }
      </fieldset>
      <footer>
        <button type="button" on.click={on.close()}>"Cancel"</button>
        <button class="primary">"Back to March"</button>
      </footer>
    </form>
  </dialog.Dialog>
}
