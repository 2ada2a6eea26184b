// The part of a piece's card that's about its stake.
import ../game
import ../planning
import ../rules/forecast { Outcome }
import ../rules/land
import ../rules/staking
import ../story/names
import ../story/plan_remarks

pub view StakeCard(outcome: Outcome) {
  live stake = outcome.stake
  live suitable = staking.suitable_months(game.village, planning.current, @stake.piece, @stake.plot)

  <div class="stake">
    <p>
      <strong class="staked">
        "Staked at {land.address(@stake.plot)} for {names.month_name(@stake.month)}."
      </strong>
      " "
      if outcome.failure is some(reason) {
        <strong class="failure">{plan_remarks.failure(reason)}</strong>
      } else {
        "It would go."
      }
    </p>
    <div class="choices" role="group" aria-label="The stake's month">
      for month in staking.months_left(game.village) {
        suits = @suitable.has(month)
        <button
          class="plain"
          class.suits={suits}
          aria-label={names.month_name(month) + if suits { ", which suits" } else { "" }}
          aria-pressed={month == @stake.month}
          on.click={planning.set_month(@stake.piece, month)}
        >
          {names.short_month_name(month)}
          if suits { " ✓" }
        </button>
      }
    </div>
    <footer>
      <small>
        if @suitable.is_empty() { "No month suits." } else { "✓ marks a month that suits." }
      </small>
      <button class="link" on.click={planning.remove(@stake.piece)}>"Remove the stake"</button>
    </footer>
  </div>
}
