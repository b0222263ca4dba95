// The staff's list of lots.
import icons { Icon }
import router
import extra/data_table { DataTable }
import ../../share/warsaw
import ../../src/lots { ListedLot }
import ./layout { Shell }
import ./lot_forms { NewLotDialog }

view LotsScreen() at "/lots" in Shell {
  live on_file = await Server.lots.list()
  live columns = [
    data_table.column("heading.title", "Title", cell_class: "wrap"),
    data_table.column("maker", "Maker in the catalog", cell_class: "wrap"),
    data_table.column("heading.number", "Lot"),
    data_table.column("heading.sale", "Sale", filter: true, cell_class: "wrap"),
    data_table.column("heading.held_on", "Held on"),
  ]
  live table = data_table.table(@on_file, lot => lot.id, @columns, default_sort: "-heading.held_on")
  var is_adding = false

  <title>"Lots"</title>
  <header>
    <hgroup>
      <h1>"Lots"</h1>
      <p>"Each has one timeline, which every complaint about it shares."</p>
    </hgroup>
    <button class="primary" on.click={@is_adding = true}>
      <Icon name={icons.plus}/>"Add a lot"
    </button>
  </header>
  <DataTable table={@table} label="Lots" empty="No lots are on file yet.">
    view cell(lot, field) {
      match field {
        "heading.title" => <a class="row-link" href="/lots/{lot.id}">{lot.heading.title}</a>
        "heading.held_on" => "{warsaw.day_text(lot.heading.held_on)}"
        else => "{@table.cell_text(lot, field)}"
      }
    }
  </DataTable>
  if @is_adding {
    <NewLotDialog on.add={router.push("/lots/{value}")} on.close={@is_adding = false}/>
  }
}
