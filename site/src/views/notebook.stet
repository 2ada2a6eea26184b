// The three records that are kept beside the map.
import widgets/tabs
import ../game
import ./custom_list { CustomList }
import ./ledger { Ledger }

table Leaf  | label: Str {
  customs   | "Customs"
  chronicle | "Chronicle"
  ledger    | "Ledger"
}

pub view Notebook() {
  var leaf = Leaf.customs

  <section class="sheet notebook">
    <tabs.Tabs
      id="notebook"
      aria-label="Notebook"
      items={Leaf.all}
      selected={@leaf}
      on.select={@leaf = value}
    >
      view label(each) { {each.label} }
    </tabs.Tabs>
    <tabs.Panel id="notebook" key={@leaf}>
      match @leaf {
        :customs => <CustomList/>
        :chronicle => <Chronicle/>
        :ledger => <Ledger/>
      }
    </tabs.Panel>
  </section>
}

view Chronicle() {
  if game.entries.is_empty() {
    <p class="muted">"Nothing is written until the first cart has gone."</p>
  }
  for entry in game.entries {
    <article class="entry">
      <h3>{entry.month}</h3>
      <p><em>{entry.mood}</em></p>
      <p class="events">{entry.events}</p>
    </article>
  }
}
