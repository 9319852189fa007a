// The standings, as a table in the treaty.
import extra/data_table
import ../rules/standings { Standings }
import ./wording

pub view Ledger(standings: Standings) {
  live columns = [
    data_table.column("name", "Sitting", sortable: false),
    data_table.column("town", "Town", sortable: false),
    data_table.column("country", "Country", sortable: false),
  ]
  live table = data_table.table(wording.rows(standings), row => row.name, @columns)

  <div class="ledger"><data_table.Table table={@table} label="The standings" cards={false}/></div>
}
