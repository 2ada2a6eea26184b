// The Plan tab, which tells the forecast month by month, and then custom by custom.
import ../game
import ../planning
import ../rules/customs { Custom }
import ../rules/forecast { Outcome }
import ../rules/land
import ../rules/pieces { Piece }
import ../rules/village { cart_capacity, cart_count }
import ../story/lore
import ../story/names
import ../story/plan_remarks
import ./portrait { Portrait }
import ./standing_badge { StandingBadge }

pub view PlanSheet() {
  live failing = planning.foreseen.outcomes.count(outcome => outcome.failure is not none)

  <div class="verdict" role="status">
    <strong class="plan-tally">{plan_remarks.tally(planning.foreseen.ending)}</strong>
    if @failing > 0 {
      <span class="failing">"{@failing.with_noun("stake fails", "stakes fail")}."</span>
    }
  </div>
  if planning.foreseen.outcomes.is_empty() {
    <p class="blank muted">"There are no stakes. With Plan on, choose a piece and then a plot."</p>
  }
  for month in 0..cart_count { <MonthRows month={month}/> }
  <h3 class="part">"How the customs would end"</h3>
  <ul class="endings">
    for custom in Custom.all { <CustomRow custom={custom}/> }
  </ul>
  <button class="small" disabled={planning.current.stakes.is_empty()} on.click={planning.clear()}>
    "Clear the plan"
  </button>
}

// A month that has gone by is listed only for the stakes that it has left behind.
view MonthRows(month: Int) {
  live outcomes = planning.foreseen.outcomes.filter(outcome => outcome.stake.month == month)
  live ending = planning.foreseen.ending
  live weight = @ending.moved_in(month).sum(piece => piece.weight)
  live losses = plan_remarks.losses(@ending, month)

  has_passed = month < game.village.month

  if has_passed and @outcomes.is_empty() { return }
  <section class="month">
    <header>
      <h3>{names.month_name(month)}</h3>
      if not has_passed {
        <span class="carried muted">"carries {@weight} of {cart_capacity}"</span>
      }
    </header>
    if month == game.village.month and not game.village.cargo().is_empty() {
      <p class="aboard">"Already on the cart: {names.list(game.village.cargo())}."</p>
    }
    for outcome in @outcomes key outcome.stake.piece { <StakeRow outcome={outcome}/> }
    if not has_passed and not @losses.is_empty() { <p class="losses">{@losses}</p> }
  </section>
}

view StakeRow(outcome: Outcome) {
  piece = outcome.stake.piece

  <button class="plain turn" class.failed={outcome.failure is not none} on.click={show_card(piece)}>
    <Portrait piece={piece}/>
    <span>
      "{names.title(piece)}, {land.address(outcome.stake.plot)}."
      if outcome.failure is some(reason) { " "<strong>{plan_remarks.failure(reason)}</strong> }
    </span>
  </button>
}

// The card may be off a phone's screen, and is a long way back by Tab.
fn show_card(piece: Piece) {
  game.pick(piece)
  Window.focus("card")
}

view CustomRow(custom: Custom) {
  live standing = customs.standing(planning.foreseen.ending, custom)

  <li>
    <header>
      <h4>{lore.of(custom).title}</h4>
      " "
      <StandingBadge standing={@standing}/>
    </header>
    match @standing {
      :lapsed(loss) => <p class="muted">"{names.capitalized(lore.cause(loss))}."</p>
      :merged => <p class="muted">"It lives on in {lore.of_blend(custom.blend).title}."</p>
      else => {}
    }
  </li>
}
