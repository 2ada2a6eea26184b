// The three records that are kept beside the map, and the plan.
import widgets/tabs
import ../game
import ../planning
import ./custom_list { CustomList }
import ./ledger { Ledger }
import ./plan_sheet { PlanSheet }

table Leaf  | label: Str {
  customs   | "Customs"
  chronicle | "Chronicle"
  ledger    | "Ledger"
  plan      | "Plan"
}

pub view Notebook() {
  var chosen = Leaf.customs

  // After the last cart, the plan is out of sight.
  live leaves = Leaf.all.filter(leaf => leaf != :plan or not game.village.is_over())
  live leaf = if @leaves.has(@chosen) { @chosen } else { Leaf.customs }

  task open_the_plan {
    run while planning.is_on

    @chosen = :plan
  }

  <section class="sheet notebook">
    <tabs.Tabs
      id="notebook"
      aria-label="Notebook"
      items={@leaves}
      selected={@leaf}
      on.select={@chosen = value}
    >
      view label(each) { {each.label} }
    </tabs.Tabs>
    <tabs.Panel id="notebook" key={@leaf}>
      match @leaf {
        :customs => <CustomList/>
        :chronicle => <Chronicle/>
        :ledger => <Ledger/>
        :plan => <PlanSheet/>
      }
    </tabs.Panel>
  </section>
}

view Chronicle() {
  if game.entries.is_empty() {
    <p class="muted">"Nothing is written until the first cart has gone."</p>
  }
  for entry in game.entries {
    <article class="entry">
      <h3>{entry.month}</h3>
      <p><em>{entry.mood}</em></p>
      <p class="events">{entry.events}</p>
    </article>
  }
}
