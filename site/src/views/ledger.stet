// One row for each family and thing, with what has become of it.
import fields
import extra/data_table
import ../game
import ../rules/pieces { Piece }
import ../story/names
import ../story/remarks

data Row { name: Text, weight: Int, fate: Text }
Row is fields.Fields

pub view Ledger() {
  // The most urgent come first.
  live rows = Piece.all
    .sorted_by(piece => game.village.carts_left_for(piece) else Int.max_value())
    .map(piece => Row {
      name: names.title(piece),
      weight: piece.weight,
      fate: remarks.whereabouts(game.village, piece),
    })

  live columns = [
    data_table.column("name", "Name"),
    data_table.column("weight", "Weight", numeric: true),
    data_table.column("fate", "Fate", sortable: false),
  ]
  live table = data_table.table(@rows, row => row.name, @columns)

  <data_table.Table table={@table} label="Ledger" cards={false} class="ledger"/>
}
