// The switch between loading and planning. It sits on the map, where the choosing is done.
import ../planning

pub view PlanSwitch() {
  <div class="mode" class.on={planning.is_on}>
    <label>
      <input
        type="checkbox"
        role="switch"
        checked={planning.is_on}
        on.change={planning.turn(checked)}
      />
      "Plan"
    </label>
    if planning.is_on { <span class="notice">"Staking, not loading"</span> }
  </div>
}
